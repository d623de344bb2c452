#!/usr/bin/env python3
"""Plays dropouts, wrong numbers and a late detector in real time, with the default hold. It takes about
two minutes, and needs a quiet machine. Run it in an empty folder, with the built program in PROGRAM."""
import os
import sys
import time

sys.path.insert(0, os.path.join(os.path.dirname(__file__), "..", "test"))
from kit import PARTS, Builder, Detector, events, reserve


def check(builder, complete, lacking_muon, strays=0):
    time.sleep(1.5)
    assert builder.stop() == 0
    missing = [event["missing"] for event in events()]
    counts = (missing.count([]), missing.count(["muon"]), len(missing))
    assert counts == (complete, lacking_muon, complete + lacking_muon), (counts, builder.log)
    totals = builder.totals["parts"]
    assert [totals[part]["stray"] for part in PARTS] == [0, 0, strays], builder.log
    assert [totals[part]["late"] for part in PARTS] == [0, 0, 0], builder.log


def with_muon_changed(first, count, excess):
    """muon adds this to some of its triggers, or with None leaves them out."""
    return lambda part, n: n if part != "muon" or not first <= n < first + count else excess and n + excess


for options, gap in [([], 3000), (["--hold", "3s"], 3000), ([], 5900), ([], 6100), ([], 10_000)]:
    with Detector(listening=False) as detector, Builder(detector, options) as builder:
        detector.play(range(30_000), 10_000, number=with_muon_changed(10_000, gap, None))
        check(builder, 30_000 - gap, gap)

for body in [b"x", b"x" * 15_000]:
    with Detector(listening=False) as detector, Builder(detector) as builder:
        detector.play(range(100), body=body)
        detector.play(range(100, 20_000), body=body, number=with_muon_changed(100, 2100, None))
        check(builder, 17_900, 2100)

# The others need several holds to get through what was read ahead.
with Detector(listening=False) as detector, Builder(detector) as builder:
    detector.play(range(1_100_000), number=with_muon_changed(100, 1_000_000, None))
    time.sleep(5)
    check(builder, 100_000, 1_000_000)

for rate in [10_000, None]:
    for count, excess in [(1, 4096), (50, 4096), (50, 1 << 40), (3000, 1 << 40), (15_000, 100_000)]:
        with Detector(listening=False) as detector, Builder(detector) as builder:
            detector.play(range(20_000), rate, number=with_muon_changed(5000, count, excess))
            check(builder, 20_000 - count, count, strays=count)

for parts in [PARTS, PARTS, PARTS[:2]]:
    with Detector(listening=False) as detector, Builder(detector) as builder:
        time.sleep(6)
        detector.play(range(20_000), 5000, parts=parts)
        check(builder, *((20_000, 0) if "muon" in parts else (0, 20_000)))
        assert builder.log.count("muon: can't connect") == 1

for _ in range(3):
    with Detector(listening=False) as detector, Builder(detector) as builder:
        detector.play(range(1000))
        for part in PARTS:
            port = detector.listeners[part].getsockname()[1]
            detector.listeners[part].close()
            detector.connections.pop(part).close()
            detector.listeners[part] = reserve(port)
        time.sleep(6)
        detector.play(range(30_000, 30_500))
        check(builder, 1500, 0)
