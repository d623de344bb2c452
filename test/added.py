#!/usr/bin/env python3
"""Adds notes to the built program's real file, while it's busy and just before its disk is full."""
import time

from kit import Builder, Detector, in_background, output, wait_until


def add(note):
    with open("run.jsonl", "ab") as file:
        file.write(note)


def check_ending(builder):
    assert builder.stop() == 1, builder.log
    assert "added to" in builder.log and "run.jsonl" in builder.log and "may be torn" in builder.log, builder.log
    assert "shortened" not in builder.log, builder.log


def add_while_busy(triggers, rate, body, interval):
    with Detector(listening=False) as detector, Builder(detector) as builder:
        detector.play([])
        player = in_background(detector.play, triggers, rate, body)
        notes = 0
        while player.is_alive() and builder.poll() is None:
            time.sleep(interval)
            add(b"# note\n")
            notes += 1
        player.join()
        check_ending(builder)
        assert output().count(b"# note\n") == notes and b"\0" not in output()


def add_before_the_disk_fills():
    with Detector(listening=False) as detector, Builder(detector, file_size_limit=8192) as builder:
        detector.play(range(100, 110))
        wait_until(lambda: output().count(b"\n") == 10)
        kept = output() + b"#" * 499 + b"\n"
        add(kept[-500:])
        detector.play(range(110, 120))
        time.sleep(1.5)
        detector.play(range(120, 200))
        check_ending(builder)
        assert output().startswith(kept) and output().endswith(b"\n")


add_while_busy(range(1000), 200, b"x" * 200_000, interval=1)
add_while_busy(range(50_000), 5000, b"x", interval=0.1)
add_before_the_disk_fills()
