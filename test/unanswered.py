#!/usr/bin/env python3
"""Checks that parts which didn't answer at all are connected as soon as the one that refused."""
import time

from kit import Builder, Detector, events

options = ["--hold", "1500ms", "--timeout", "60s", "--last", "4999"]
with Detector(listening=False, unanswering=["calo", "muon"]) as detector, Builder(detector, options) as builder:
    # The kernel tries again after 7 s, and then not before 11 s.
    time.sleep(7.5)
    detector.play(range(5000))
    assert builder.finish() == 0
    assert sum(event["complete"] for event in events()) == 5000, builder.log
