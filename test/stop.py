#!/usr/bin/env python3
"""Checks what the built program does at a stop with a part that isn't finished."""
import contextlib
import json
import os
import signal
import socket
import struct
import subprocess
import time
import zlib

# Nothing here takes more than a few seconds unless the builder is stuck.
PATIENCE = 30


def frame(trigger):
    header = struct.pack(">4s16sQII", b"FRAG", b"calo", trigger, 0, zlib.crc32(b""))
    return header + struct.pack(">I", zlib.crc32(header))


def stop_during(play):
    """Calls `play` with calo's connection and a function that stops the builder. Returns calo's
    totals and the log."""
    with socket.create_server(("127.0.0.1", 0)) as calo, socket.create_server(("127.0.0.1", 0)) as muon:
        calo.settimeout(PATIENCE)
        command = [os.environ["PROGRAM"], "--out", "run.jsonl", "--distance", "1", "--hold", "1h"]
        for part, listener in [("calo", calo), ("muon", muon)]:
            command += ["--stream", f"{part}=127.0.0.1:{listener.getsockname()[1]}"]
        builder = subprocess.Popen(command, stdout=subprocess.PIPE, stderr=subprocess.PIPE, text=True)
        try:
            with calo.accept()[0] as connection:
                connection.settimeout(PATIENCE)
                play(connection, lambda: builder.send_signal(signal.SIGTERM))
            totals, log = builder.communicate(timeout=PATIENCE)
        finally:
            builder.kill()
            os.remove("run.jsonl")

    assert builder.returncode == 0
    return json.loads(totals)["parts"]["calo"], log


def flood(connection, stop):
    """Repeats come faster than the builder can count them, so it never catches up."""
    repeats = frame(0) * 100_000
    connection.sendall(repeats)
    stop()
    deadline = time.monotonic() + PATIENCE
    with contextlib.suppress(ConnectionError):
        while True:
            connection.sendall(repeats)
            assert time.monotonic() < deadline


def reset(connection, stop):
    """The builder is held for muon until the stop, so only then does it find the reset."""
    connection.sendall(frame(0) + frame(1))
    time.sleep(1)
    connection.setsockopt(socket.SOL_SOCKET, socket.SO_LINGER, struct.pack("ii", 1, 0))
    connection.close()
    stop()


totals, log = stop_during(flood)
assert "calo: still sending at the stop" in log
assert totals["accepted"] == 1 and totals["left_unread"] == 1

totals, log = stop_during(reset)
assert "calo: the connection broke" in log and totals["disconnects"] == 1
