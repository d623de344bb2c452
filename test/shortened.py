#!/usr/bin/env python3
"""Empties the built program's real file, while it's idle and while it's writing flat out."""
import contextlib
import os

from kit import Builder, Detector, frame, in_background, limit_file_size, output, wait_until


def send(connection, triggers):
    with contextlib.suppress(ConnectionError):
        for trigger in triggers:
            connection.sendall(frame("calo", trigger))


def empty_during(triggers, size_limit=None):
    with Detector(["calo"]) as detector, Builder(detector, ["--timeout", "1h"], patience=20) as builder:
        sender = in_background(send, detector.accept("calo"), triggers)
        wait_until(lambda: os.path.getsize("run.jsonl") >= 5000, builder.patience)

        os.truncate("run.jsonl", 0)
        if size_limit:
            limit_file_size(builder.pid, size_limit)
        assert builder.finish() == 1 and "shortened" in builder.log
        sender.join()
        assert b"\0" not in output()


empty_during(range(100))
for size_limit in [None, 5000] * 10:
    empty_during(range(100_000), size_limit)
