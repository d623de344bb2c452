#!/usr/bin/env python3
"""Checks what the built program does at a stop with a part that isn't finished."""
import contextlib
import signal
import socket
import struct
import time

from kit import Builder, Detector, frame

# Nothing here takes more than a few seconds unless the builder is stuck.
PATIENCE = 30


def stop_during(play):
    """Calls `play` with calo's connection and a function that stops the builder. Returns calo's
    totals and the log."""
    options = ["--distance", "1", "--hold", "1h"]
    with Detector(["calo", "muon"]) as detector, Builder(detector, options, patience=PATIENCE) as builder:
        with detector.accept("calo") as connection:
            connection.settimeout(PATIENCE)
            play(connection, lambda: builder.send_signal(signal.SIGTERM))
        assert builder.finish() == 0
        return builder.totals["parts"]["calo"], builder.log


def flood(connection, stop):
    """Repeats come faster than the builder can count them, so it never catches up."""
    repeats = frame("calo", 0) * 100_000
    connection.sendall(repeats)
    stop()
    deadline = time.monotonic() + PATIENCE
    with contextlib.suppress(ConnectionError):
        while True:
            connection.sendall(repeats)
            assert time.monotonic() < deadline


def reset(connection, stop):
    """The builder is held for muon until the stop, so only then does it find the reset."""
    connection.sendall(frame("calo", 0) + frame("calo", 1))
    time.sleep(1)
    connection.setsockopt(socket.SOL_SOCKET, socket.SO_LINGER, struct.pack("ii", 1, 0))
    connection.close()
    stop()


totals, log = stop_during(flood)
assert "calo: still sending at the stop" in log
assert totals["accepted"] == 1 and totals["left_unread"] == 1

totals, log = stop_during(reset)
assert "calo: the connection broke" in log and totals["disconnects"] == 1
