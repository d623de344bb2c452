#!/usr/bin/env python3
"""Adds notes to the built program's real file, while it's busy and just before its disk is full."""
import threading
import time

from detector_kit import Run, output, wait_until


def add(note):
    with open("run.jsonl", "ab") as file:
        file.write(note)


def check_ending(run):
    assert run.stop() == 1, run.log
    assert "added to" in run.log and "run.jsonl" in run.log and "may be torn" in run.log, run.log
    assert "shortened" not in run.log, run.log


def add_while_busy(triggers, rate, body, interval):
    with Run() as run:
        run.play([])
        player = threading.Thread(target=run.play, args=(triggers, rate, body))
        player.start()
        notes = 0
        while player.is_alive() and run.builder.poll() is None:
            time.sleep(interval)
            add(b"# note\n")
            notes += 1
        player.join()
        check_ending(run)
        assert output().count(b"# note\n") == notes and b"\0" not in output()


def add_before_the_disk_fills():
    with Run(file_size_limit=8192) as run:
        run.play(range(100, 110))
        wait_until(lambda: output().count(b"\n") == 10)
        kept = output() + b"#" * 499 + b"\n"
        add(kept[-500:])
        run.play(range(110, 120))
        time.sleep(1.5)
        run.play(range(120, 200))
        check_ending(run)
        assert output().startswith(kept) and output().endswith(b"\n")


add_while_busy(range(1000), 200, b"x" * 200_000, interval=1)
add_while_busy(range(50_000), 5000, b"x", interval=0.1)
add_before_the_disk_fills()
