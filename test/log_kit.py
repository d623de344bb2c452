"""Helpers for the scripts that try the built program's log."""
import contextlib
import os
import re
import socket
import time

from kit import Builder, Detector, frame, output, wait_until

# This is below a write's usual time limit, so that waiting one out counts as being stuck.
PATIENCE = 20


def fill(reading, writing):
    os.set_blocking(writing, False)
    with contextlib.suppress(BlockingIOError):
        while True:
            os.write(writing, b"\n" * 4096)
    os.set_blocking(writing, True)
    return reading, writing


def full_pipe():
    return fill(*os.pipe())


def full_socket():
    return fill(*(end.detach() for end in socket.socketpair()))


@contextlib.contextmanager
def running(stderr, **settings):
    """Sends 30 events over 1.5 s, each with a late repeat, and waits for them to reach the file."""
    with (
        Detector(["calo"]) as detector,
        Builder(detector, ["--timeout", "1h"], stderr=stderr, patience=PATIENCE, **settings) as builder,
    ):
        connection = detector.accept("calo")
        for trigger in range(30):
            connection.sendall(frame("calo", trigger) * 2)
            time.sleep(0.05)

        wait_until(lambda: output().count(b"\n") == 30, PATIENCE)
        yield builder


def check_clean_stop(builder):
    assert builder.stop() == 0
    assert builder.totals["parts"]["calo"]["late"] == 30


def late_in(log):
    return sum(map(int, re.findall(r"^calo: (\d+) dropped as late$", log, re.MULTILINE)))
