#!/usr/bin/env python3
"""Checks that the built program goes on, and stops, whatever becomes of its standard error."""
import contextlib
import json
import os
import re
import signal
import socket
import struct
import subprocess
import time
import zlib

# Nothing here takes more than a few seconds unless the builder is stuck.
PATIENCE = 20


def frame(trigger):
    header = struct.pack(">4s16sQII", b"FRAG", b"calo", trigger, 0, zlib.crc32(b""))
    return header + struct.pack(">I", zlib.crc32(header))


def fill(reading, writing):
    os.set_blocking(writing, False)
    with contextlib.suppress(BlockingIOError):
        while True:
            os.write(writing, b"\n" * 4096)
    os.set_blocking(writing, True)
    return reading, writing


def full_pipe():
    return fill(*os.pipe())


def full_socket():
    return fill(*(end.detach() for end in socket.socketpair()))


def written():
    with open("run.jsonl") as lines:
        return lines.read().count("\n")


@contextlib.contextmanager
def running(stderr, stdout=subprocess.PIPE):
    """Sends 30 events over 1.5 s, each with a late repeat, and waits for them to reach the file."""
    with socket.create_server(("127.0.0.1", 0)) as listener:
        listener.settimeout(PATIENCE)
        stream = f"calo=127.0.0.1:{listener.getsockname()[1]}"
        command = [os.environ["PROGRAM"], "--out", "run.jsonl", "--stream", stream]
        builder = subprocess.Popen(command, stdout=stdout, stderr=stderr)
        try:
            with listener.accept()[0] as connection:
                for trigger in range(30):
                    connection.sendall(frame(trigger) * 2)
                    time.sleep(0.05)

                deadline = time.monotonic() + PATIENCE
                while written() < 30 and time.monotonic() < deadline:
                    time.sleep(0.05)
                assert written() == 30
                yield builder
        finally:
            builder.kill()
            os.remove("run.jsonl")


def stop(builder):
    builder.send_signal(signal.SIGTERM)
    return builder.wait(PATIENCE)


def check_clean_stop(builder):
    assert stop(builder) == 0
    assert json.load(builder.stdout)["parts"]["calo"]["late"] == 30


def late_in(log):
    return sum(map(int, re.findall(r"^calo: (\d+) dropped as late$", log, re.MULTILINE)))


for make in (full_pipe, full_socket):
    print(f"a {make.__name__} that's never read")
    reading, writing = make()
    with running(writing) as builder:
        check_clean_stop(builder)

    print(f"a {make.__name__} that's read again, and then has every drop")
    reading, writing = make()
    with running(writing) as builder:
        os.close(writing)
        log = os.read(reading, 1 << 20)
        check_clean_stop(builder)
        with open(reading, "rb") as rest:
            log += rest.read()
        assert b"calo: connected\n" in log and late_in(log.decode()) == 30

print("a second signal, while the log is being waited for")
reading, writing = full_pipe()
with running(writing) as builder:
    builder.send_signal(signal.SIGHUP)
    time.sleep(0.3)
    check_clean_stop(builder)

print("a pipe whose reader has gone")
reading, writing = os.pipe()
os.close(reading)
with running(writing) as builder:
    check_clean_stop(builder)

print("a full pipe for both streams, so that the totals are lost")
reading, writing = full_pipe()
with running(writing, writing) as builder:
    assert stop(builder) == 1

print("a file for both streams, which already has a line")
with open("log", "w") as log:
    print("earlier", file=log, flush=True)
    with running(log, log) as builder:
        assert stop(builder) == 0
with open("log") as log:
    lines = log.read().splitlines()
assert lines[:2] == ["earlier", "calo: connected"] and late_in("\n".join(lines)) == 30
assert json.loads(lines[-1])["events"]["complete"] == 30
