#!/usr/bin/env python3
"""Empties the built program's real file, while it's idle and while it's writing flat out."""
import contextlib
import os
import subprocess
import threading
import time
from resource import RLIMIT_FSIZE

from log_kit import PATIENCE, connected, frame, set_limit


def send(connection, triggers):
    with contextlib.suppress(ConnectionError):
        for trigger in triggers:
            connection.sendall(frame(trigger))


def empty_during(triggers, size_limit=None):
    with connected(subprocess.PIPE) as (builder, connection):
        sender = threading.Thread(target=send, args=(connection, triggers), daemon=True)
        sender.start()
        deadline = time.monotonic() + PATIENCE
        while os.path.getsize("run.jsonl") < 5000:
            assert time.monotonic() < deadline
            time.sleep(0.01)

        os.truncate("run.jsonl", 0)
        if size_limit:
            set_limit(builder.pid, RLIMIT_FSIZE, size_limit)
        assert builder.wait(PATIENCE) == 1 and b"shortened" in builder.stderr.read()
        sender.join()
        with open("run.jsonl", "rb") as file:
            assert b"\0" not in file.read()


empty_during(range(100))
for size_limit in [None, 5000] * 10:
    empty_during(range(100_000), size_limit)
