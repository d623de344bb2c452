"""Helpers for the scripts that try the built program's log and its file."""
import contextlib
import json
import os
import re
import resource
import signal
import socket
import struct
import subprocess
import time
import zlib

# Nothing here takes more than a few seconds unless the builder is stuck.
PATIENCE = 20


def frame(trigger):
    header = struct.pack(">4s16sQII", b"FRAG", b"calo", trigger, 0, zlib.crc32(b""))
    return header + struct.pack(">I", zlib.crc32(header))


def fill(reading, writing):
    os.set_blocking(writing, False)
    with contextlib.suppress(BlockingIOError):
        while True:
            os.write(writing, b"\n" * 4096)
    os.set_blocking(writing, True)
    return reading, writing


def full_pipe():
    return fill(*os.pipe())


def full_socket():
    return fill(*(end.detach() for end in socket.socketpair()))


def written():
    with open("run.jsonl") as lines:
        return lines.read().count("\n")


def set_limit(pid, kind, soft):
    resource.prlimit(pid, kind, (soft, resource.getrlimit(kind)[1]))


@contextlib.contextmanager
def connected(stderr, stdout=subprocess.PIPE, limit=None):
    """Yields the builder and its one part's connection. `limit` is a resource and the builder's soft
    limit on it."""
    with socket.create_server(("127.0.0.1", 0)) as listener:
        listener.settimeout(PATIENCE)
        stream = f"calo=127.0.0.1:{listener.getsockname()[1]}"
        command = [os.environ["PROGRAM"], "--out", "run.jsonl", "--stream", stream, "--timeout", "1h"]
        restrict = limit and (lambda: set_limit(0, *limit))
        builder = subprocess.Popen(command, stdout=stdout, stderr=stderr, preexec_fn=restrict)
        try:
            with listener.accept()[0] as connection:
                yield builder, connection
        finally:
            builder.kill()
            os.remove("run.jsonl")


@contextlib.contextmanager
def running(stderr, stdout=subprocess.PIPE, limit=None):
    """Sends 30 events over 1.5 s, each with a late repeat, and waits for them to reach the file."""
    with connected(stderr, stdout, limit) as (builder, connection):
        for trigger in range(30):
            connection.sendall(frame(trigger) * 2)
            time.sleep(0.05)

        deadline = time.monotonic() + PATIENCE
        while written() < 30 and time.monotonic() < deadline:
            time.sleep(0.05)
        assert written() == 30
        yield builder


def stop(builder):
    builder.send_signal(signal.SIGTERM)
    return builder.wait(PATIENCE)


def check_clean_stop(builder):
    assert stop(builder) == 0
    assert json.load(builder.stdout)["parts"]["calo"]["late"] == 30


def late_in(log):
    return sum(map(int, re.findall(r"^calo: (\d+) dropped as late$", log, re.MULTILINE)))
