#!/usr/bin/env python3
"""Checks that the built program ends at --last, though a busy detector never stops sending."""
import contextlib
import itertools

from kit import PARTS, Builder, Detector, events, frame, in_background

LAST = 99_999


def play(detector, part):
    """Sends as fast as the builder reads, until it hangs up."""
    with detector.accept(part) as connection, contextlib.suppress(ConnectionError):
        for first in itertools.count(0, 1000):
            connection.sendall(b"".join(frame(part, first + n) for n in range(1000)))


def run(silent, hold):
    with Detector() as detector, Builder(detector, ["--last", str(LAST), "--hold", hold]) as builder:
        senders = [in_background(play, detector, part) for part in PARTS if part not in silent]
        assert builder.finish() == 0 and f"reached the last trigger, {LAST}\n" in builder.log
        for sender in senders:
            sender.join()
        written = events()

    assert [event["trigger"] for event in written] == list(range(LAST + 1))
    reason = "deadline" if silent else "complete"
    assert all(event["missing"] == silent and event["closed_by"] == reason for event in written)
    for part, totals in builder.totals["parts"].items():
        assert part in silent or (totals["accepted"] == LAST + 1 and totals["beyond"] > 0)


# A long hold keeps these exact on a busy machine, where a sender may be paused.
run(silent=[], hold="30s")
run(silent=["muon"], hold="5s")
