#!/usr/bin/env python3
"""Checks that the built program goes on, and stops, whatever becomes of its standard error."""
import itertools
import json
import os
import re
import signal
import time

from kit import limit_file_size
from log_kit import check_clean_stop, full_pipe, full_socket, late_in, running

for make in (full_pipe, full_socket):
    print(f"a {make.__name__} that's never read")
    reading, writing = make()
    with running(writing) as builder:
        check_clean_stop(builder)

    print(f"a {make.__name__} that's read again, and then has every drop")
    reading, writing = make()
    with running(writing) as builder:
        os.close(writing)
        log = os.read(reading, 1 << 20)
        check_clean_stop(builder)
        with open(reading, "rb") as rest:
            log += rest.read()
        assert b"calo: connected\n" in log and late_in(log.decode()) == 30

print("a second signal, while the log is being waited for")
reading, writing = full_pipe()
with running(writing) as builder:
    builder.send_signal(signal.SIGHUP)
    time.sleep(0.3)
    check_clean_stop(builder)

print("a pipe whose reader has gone")
reading, writing = os.pipe()
os.close(reading)
with running(writing) as builder:
    check_clean_stop(builder)

print("a full pipe for both streams, so that the totals are lost")
reading, writing = full_pipe()
with running(writing, stdout=writing) as builder:
    assert builder.stop() == 1

print("a file for both streams, which already has a line")
with open("log", "w") as log:
    print("earlier", file=log, flush=True)
    with running(log, stdout=log) as builder:
        assert builder.stop() == 0
with open("log") as log:
    lines = log.read().splitlines()
assert lines[:2] == ["earlier", "calo: connected"] and late_in("\n".join(lines)) == 30
assert json.loads(lines[-1])["events"]["complete"] == 30

# A limit on the size of files stands in for a full disk. The events never reach it.
FULL = 100_000


def log_on_full_disk(amounts_freed):
    """Returns the log, without the lines that are marked as cut short."""
    with open("log", "w") as log:
        print("\n" * FULL, end="", file=log, flush=True)
        with running(log, file_size_limit=FULL) as builder:
            for freed in amounts_freed:
                limit_file_size(builder.pid, FULL + freed)
                time.sleep(0.15)
            check_clean_stop(builder)
    with open("log") as log:
        return re.sub(r"(?m)^.*\.\.\.\n", "", log.read()[FULL:])


print("a file on a disk that's full for a while")
log = log_on_full_disk([FULL])
assert log.startswith("calo: connected\n") and late_in(log) == 30

print("a disk that fills at each byte of a note and of a report")
log = log_on_full_disk([*itertools.accumulate(range(32)), FULL])
assert re.fullmatch(r"calo: connected\n(calo: \d+ dropped as late\n)+", log) and late_in(log) == 30
