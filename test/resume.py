#!/usr/bin/env python3
"""Kills and resumes the built program while its files are moved away, and resumes a large run."""
import contextlib
import json
import os
import random
import re
import subprocess
import threading
import time
import zlib

from kit import PARTS, Builder, Detector, frame, in_background, wait_until

COUNT = 100_000
MIB = 1 << 20


def replay(listener, frames):
    """Sends everything on each connection, and keeps it open until the builder has gone."""
    while True:
        with listener.accept()[0] as connection, contextlib.suppress(ConnectionError):
            connection.sendall(frames)
            connection.recv(1)


def move_finished():
    for name in os.listdir("run"):
        if re.fullmatch(r"\d+\.jsonl", name):
            assert not os.path.exists(f"store/{name}")
            os.rename(f"run/{name}", f"store/{name}")


def keep_moving(is_over):
    while not is_over.wait(0.001):
        with contextlib.suppress(FileNotFoundError):
            move_finished()


def has_last_event():
    for folder in ["run", "store"]:
        for name in sorted(name for name in os.listdir(folder) if re.match(r"\d+\.jsonl", name))[-1:]:
            with contextlib.suppress(FileNotFoundError), open(f"{folder}/{name}") as file:
                if f'"trigger":{COUNT - 1},' in file.read():
                    return True
    return False


def check_store():
    with open("run/index.jsonl") as lines:
        header, *entries = map(json.loads, lines)
    assert header == {"parts": PARTS}
    assert sorted(os.listdir("store")) == [f"{n + 1:06}.jsonl" for n in range(len(entries))]

    found = []
    for number, entry in enumerate(entries, 1):
        with open(f"store/{number:06}.jsonl", "rb") as file:
            data = file.read()
        events = [json.loads(line) for line in data.splitlines()]
        triggers = [event["trigger"] for event in events]
        assert all(event["complete"] for event in events)
        assert entry == {
            "file": f"{number:06}.jsonl", "bytes": len(data), "crc32": zlib.crc32(data),
            "events": len(events), "complete": len(events), "lowest": min(triggers), "highest": max(triggers),
        }
        found += triggers
    assert sorted(found) == list(range(COUNT))


def kill_twenty_times():
    detector = Detector()
    for part, listener in detector.listeners.items():
        listener.settimeout(None)
        in_background(replay, listener, b"".join(frame(part, trigger, b"x") for trigger in range(COUNT)))

    options = ["--split", "64K", "--resume", "--hold", "10s"]
    os.mkdir("store")
    is_over = threading.Event()
    mover = in_background(keep_moving, is_over)
    rng = random.Random(1)
    for _ in range(20):
        with Builder(detector, options, "run", stderr=subprocess.DEVNULL) as builder:
            # Some kills come as it starts or resumes, and the others once it's writing again.
            goal = min(len(os.listdir("store")) + rng.choice([0, rng.randrange(1, 15)]), 200)
            wait_until(lambda: len(os.listdir("store")) >= goal, patience=120)
            time.sleep(rng.random() * 0.008)
            assert builder.poll() is None

    with Builder(detector, options, "run") as builder:
        builder.stderr.readline()
        with Builder(detector, options, "run") as second:
            assert second.finish() == 2 and "in use" in second.log
        wait_until(has_last_event, patience=120)
        assert builder.stop() == 0

    is_over.set()
    mover.join()
    move_finished()
    check_store()


def resume_within_memory():
    """The folder's names, the index, an event and a torn end would each be too much to hold."""
    files, limit = 300_000, 18 * MIB
    os.mkdir("large")
    with open("large/index.jsonl", "w") as index:
        index.write('{"parts":["calo"]}\n')
        for number in range(1, files + 1):
            name = f"{number:06}.jsonl"
            index.write(f'{{"file":"{name}","bytes":1,"crc32":0,"events":1,"complete":1,"lowest":7,"highest":7}}\n')

            # Links are quicker to make than files.
            if number % 1000 == 1:
                original = f"large/{name}"
                open(original, "w").close()
            else:
                os.link(original, f"large/{name}")

    line = '{"trigger":9,"complete":true,"closed_by":"complete","missing":[],"conflicts":[],'
    line += f'"fragments":{{"calo":"{"eHh4" * (10 * MIB)}"}}}}\n'
    with open(f"large/{files + 1}.jsonl.open", "w") as file:
        file.write(line + line[:-1])

    options = ["--split", "1G", "--resume", "--memory", str(limit), "--max-fragment", "1K"]
    with Detector(["calo"], listening=False) as detector, Builder(detector, options, "large") as builder:
        assert f"{len(line) - 1} bytes" in builder.stderr.readline()
        assert "up to 9 " in builder.stderr.readline()
        assert builder.peak_memory() <= limit
        assert builder.stop() == 0
    assert os.path.getsize(f"large/{files + 1}.jsonl") == len(line)


kill_twenty_times()
resume_within_memory()
