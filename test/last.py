#!/usr/bin/env python3
"""Checks that the built program ends at --last, though a busy detector never stops sending."""
import contextlib
import itertools
import json
import os
import socket
import struct
import subprocess
import threading
import zlib

# Nothing here takes more than a few seconds unless the builder is stuck.
PATIENCE = 60
LAST = 99_999
PARTS = ["tracker", "calo", "muon"]


def frame(part, trigger):
    header = struct.pack(">4s16sQII", b"FRAG", part.encode(), trigger, 0, zlib.crc32(b""))
    return header + struct.pack(">I", zlib.crc32(header))


def play(listener, part):
    """Sends as fast as the builder reads, until it hangs up."""
    with listener.accept()[0] as connection, contextlib.suppress(ConnectionError):
        for first in itertools.count(0, 1000):
            connection.sendall(b"".join(frame(part, first + n) for n in range(1000)))


def run(silent, hold):
    command = [os.environ["PROGRAM"], "--out", "run.jsonl", "--last", str(LAST), "--hold", hold]
    listeners = {part: socket.create_server(("127.0.0.1", 0)) for part in PARTS}
    for part, listener in listeners.items():
        command += ["--stream", f"{part}=127.0.0.1:{listener.getsockname()[1]}"]
        if part not in silent:
            threading.Thread(target=play, args=(listener, part), daemon=True).start()

    builder = subprocess.run(command, capture_output=True, text=True, timeout=PATIENCE)
    assert builder.returncode == 0 and f"reached the last trigger, {LAST}\n" in builder.stderr
    with open("run.jsonl") as lines:
        events = [json.loads(line) for line in lines]
    os.remove("run.jsonl")

    assert [event["trigger"] for event in events] == list(range(LAST + 1))
    reason = "deadline" if silent else "complete"
    assert all(event["missing"] == silent and event["closed_by"] == reason for event in events)
    for part, totals in json.loads(builder.stdout)["parts"].items():
        assert part in silent or (totals["accepted"] == LAST + 1 and totals["beyond"] > 0)


# A long hold keeps these exact on a busy machine, where a sender may be paused.
run(silent=[], hold="30s")
run(silent=["muon"], hold="5s")
