#!/usr/bin/env python3
"""Checks that parts which didn't answer at all are connected as soon as the one that refused."""
import time

from detector_kit import Run, events

with Run(["--hold", "1500ms", "--timeout", "60s", "--last", "4999"], unanswering=["calo", "muon"]) as run:
    # The kernel tries again after 7 s, and then not before 11 s.
    time.sleep(7.5)
    run.play(range(5000))
    assert run.finish() == 0
    assert sum(event["complete"] for event in events()) == 5000, run.log
