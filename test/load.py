#!/usr/bin/env python3
"""Plays a detector on real sockets, and checks the built program's file, totals and peak memory."""
import base64
import fileinput
import glob
import json
import shutil
import signal
import socket
import time

from kit import Builder, Detector, frame, in_background

MIB = 1 << 20


def payload(part, trigger, size):
    stamp = f"{part}:{trigger};".encode()
    return (stamp * (size // len(stamp) + 1))[:size]


def play(detector, part, triggers, size_of):
    """Sends as fast as the builder reads, and returns once it has read everything."""
    with detector.accept(part) as connection:
        with connection.makefile("wb", 1 << 16) as stream:
            for trigger in triggers:
                stream.write(frame(part, trigger, payload(part, trigger, size_of(trigger))))
        connection.shutdown(socket.SHUT_WR)
        connection.recv(1)


def run(title, sent, size_of, limit, options, kept=None):
    """`sent` has each part's triggers. Every one of them has to reach the file, or just those in
    `kept` if it's given. Returns the totals."""
    is_split = "--split" in options
    out = "run" if is_split else "run.jsonl"
    options = ["--memory", str(limit), *options]
    start = time.monotonic()
    with Detector(sent) as detector, Builder(detector, options, out, stderr=None) as builder:
        senders = [in_background(play, detector, part, sent[part], size_of) for part in sent if sent[part]]
        for sender in senders:
            sender.join()

        # The last reading covers the stop, which writes all that was still open.
        peak = builder.peak_memory()
        builder.send_signal(signal.SIGTERM)
        deadline = time.monotonic() + builder.patience
        while builder.poll() is None:
            assert time.monotonic() < deadline
            try:
                peak = builder.peak_memory()
            except (StopIteration, OSError):
                pass  # It has just exited.
            time.sleep(0.002)

        print(f"{title}: {time.monotonic() - start:.1f} s, {peak / MIB:.1f} of {limit / MIB:.0f} MiB")
        assert builder.finish() == 0
        assert peak <= limit
        check_files(sorted(glob.glob("run/0*.jsonl")) if is_split else [out], kept or sent, size_of)

    if is_split:
        shutil.rmtree(out)
    return builder.totals


def check_files(paths, sent, size_of):
    assert paths
    unwritten = set().union(*sent.values())
    with fileinput.input(paths) as lines:
        for event in map(json.loads, lines):
            trigger = event["trigger"]
            unwritten.remove(trigger)
            assert event["missing"] == [part for part in sent if trigger not in sent[part]]
            assert event["complete"] == (not event["missing"])
            assert {part: base64.b64decode(body) for part, body in event["fragments"].items()} == {
                part: payload(part, trigger, size_of(trigger)) for part in sent if trigger in sent[part]
            }
    assert not unwritten


# A long hold keeps these exact on a busy machine, where a sender may be paused.
PATIENT = ["--hold", "30s", "--timeout", "60s"]

parts = {f"part{n}": range(100_000) for n in range(4)}
totals = run("four flat-out parts", parts, lambda _: 100, 32 * MIB, ["--distance", "50", *PATIENT])
assert totals["events"]["complete"] == 100_000

# A hold for each stray would take over an hour. Only the last is too near the end to hold up another part.
muon = [trigger + (1 << 31) * (trigger % 100 == 50) for trigger in range(100_000)]
parts = {"tracker": range(100_000), "calo": range(100_000), "muon": muon}
kept = {**parts, "muon": {trigger for trigger in muon if trigger < 100_000}}
options = ["--distance", "100", "--hold", "5s", "--timeout", "60s"]
totals = run("a bit that keeps flipping", parts, lambda _: 10, 32 * MIB, options, kept)
assert totals["events"]["complete"] == 99_000 and totals["parts"]["muon"]["stray"] == 1000
assert all(part["late"] == 0 and part["held_ms"] < 60_000 for part in totals["parts"].values())

for title, gap, size in [("a long gap", 150_000, 1), ("a gap in large fragments", 3000, 15_000)]:
    muon = dict.fromkeys([*range(100), *range(100 + gap, 1100 + gap)])
    parts = {"tracker": range(1100 + gap), "calo": range(1100 + gap), "muon": muon}
    totals = run(title, parts, lambda _: size, 256 * MIB, PATIENT)
    assert totals["events"]["complete"] == 1100

# The parts are read ahead until there's no more room, and the others never get there.
muon = [trigger + (1 << 40) * (trigger >= 100) for trigger in range(20_000)]
parts = {"tracker": range(20_000), "calo": range(20_000), "muon": muon}
kept = {**parts, "muon": range(100)}
options = ["--distance", "100", "--hold", "3s", "--timeout", "60s"]
totals = run("a counter that has slipped", parts, lambda _: 5000, 64 * MIB, options, kept)
assert totals["parts"]["muon"]["stray"] == 19_900 and totals["events"]["memory"] == 0

parts = {f"part{n}": range(40) for n in range(3)}
totals = run("the largest fragments", parts, lambda _: MIB, 28 * MIB, PATIENT)
assert totals["events"]["complete"] == 40
run("the largest fragments, split", parts, lambda _: MIB, 28 * MIB, ["--split", "10M", *PATIENT])

parts = {f"part{n}": range(300) for n in range(100)}
run("a hundred parts", parts, lambda _: 50, 48 * MIB, ["--max-fragment", "1K", *PATIENT])

# With a silent part and a distant deadline, only the memory limit closes events.
for title, count, size_of in [
    ("empty", 300_000, lambda _: 0),
    ("large", 150, lambda _: MIB),
    ("growing", 20_000, lambda trigger: 1 << (9 + trigger // 3_300)),
]:
    parts = {"calo": range(count), "muon": range(0)}
    totals = run(f"a silent part, {title}", parts, size_of, 64 * MIB, ["--distance", "1000000"])
    assert totals["events"]["memory"] > 0 and totals["events"]["deadline"] == 0

parts = {"calo": range(100_000), "tracker": range(100_000), "muon": range(0)}
options = ["--distance", "1000000", "--max-fragment", "1K", "--hold", "5s", "--timeout", "60s"]
run("two parts in step, with the memory full", parts, lambda _: 100, 32 * MIB, options)

# Sizes that change during a run once fragmented the heap, and took the process over its limit.
sizes = [size for size in (0, 384, 1_000_000, 0, 768, 20_000) for _ in range(100 * MIB // (size + 400))]
parts = {"calo": range(len(sizes)), "muon": range(0)}
run("drifting sizes", parts, sizes.__getitem__, 128 * MIB, ["--distance", "2000000"])

# The stop closes a memory's worth of events at once, and they go into many files.
parts = {"calo": range(100_000), "muon": range(0)}
run("a silent part, split", parts, lambda _: 500, 64 * MIB, ["--distance", "1000000", "--split", "1M"])
