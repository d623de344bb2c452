#!/usr/bin/env python3
"""Plays dropouts, wrong numbers and a late detector in real time, with the default hold. It takes about
two minutes, and needs a quiet machine. Run it in an empty folder, with the built program in PROGRAM."""
import json
import os
import sys
import time

sys.path.insert(0, os.path.join(os.path.dirname(__file__), "..", "test"))
from detector_kit import PARTS, Run, events, reserve


def check(run, complete, lacking_muon, strays=0):
    time.sleep(1.5)
    assert run.stop() == 0
    missing = [event["missing"] for event in events()]
    counts = (missing.count([]), missing.count(["muon"]), len(missing))
    assert counts == (complete, lacking_muon, complete + lacking_muon), (counts, run.log)
    totals = json.loads(run.totals)["parts"]
    assert [totals[part]["stray"] for part in PARTS] == [0, 0, strays], run.log
    assert [totals[part]["late"] for part in PARTS] == [0, 0, 0], run.log


def with_muon_changed(first, count, excess):
    """muon adds this to some of its triggers, or with None leaves them out."""
    return lambda part, n: n if part != "muon" or not first <= n < first + count else excess and n + excess


for options, gap in [([], 3000), (["--hold", "3s"], 3000), ([], 5900), ([], 6100), ([], 10_000)]:
    with Run(options) as run:
        run.play(range(30_000), 10_000, number=with_muon_changed(10_000, gap, None))
        check(run, 30_000 - gap, gap)

for body in [b"x", b"x" * 15_000]:
    with Run() as run:
        run.play(range(100), body=body)
        run.play(range(100, 20_000), body=body, number=with_muon_changed(100, 2100, None))
        check(run, 17_900, 2100)

# The others need several holds to get through what was read ahead.
with Run() as run:
    run.play(range(1_100_000), number=with_muon_changed(100, 1_000_000, None))
    time.sleep(5)
    check(run, 100_000, 1_000_000)

for rate in [10_000, None]:
    for count, excess in [(1, 4096), (50, 4096), (50, 1 << 40), (3000, 1 << 40), (15_000, 100_000)]:
        with Run() as run:
            run.play(range(20_000), rate, number=with_muon_changed(5000, count, excess))
            check(run, 20_000 - count, count, strays=count)

for parts in [PARTS, PARTS, PARTS[:2]]:
    with Run() as run:
        time.sleep(6)
        run.play(range(20_000), 5000, parts=parts)
        check(run, *((20_000, 0) if "muon" in parts else (0, 20_000)))
        assert run.log.count("muon: can't connect") == 1

for _ in range(3):
    with Run() as run:
        run.play(range(1000))
        for part in PARTS:
            port = run.listeners[part].getsockname()[1]
            run.listeners[part].close()
            run.connections.pop(part).close()
            run.listeners[part] = reserve(port)
        time.sleep(6)
        run.play(range(30_000, 30_500))
        check(run, 1500, 0)
