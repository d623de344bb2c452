#!/usr/bin/env python3
"""Kills and resumes the built program while its files are moved away, and resumes a large run."""
import contextlib
import json
import os
import random
import re
import socket
import struct
import subprocess
import threading
import time
import zlib

PARTS = ["tracker", "calo", "muon"]
COUNT = 100_000
MIB = 1 << 20


def frame(part, trigger):
    header = struct.pack(">4s16sQII", b"FRAG", part.encode(), trigger, 1, zlib.crc32(b"x"))
    return header + struct.pack(">I", zlib.crc32(header)) + b"x"


def in_background(work, *arguments):
    thread = threading.Thread(target=work, args=arguments, daemon=True)
    thread.start()
    return thread


def replay(listener, frames):
    """Sends everything on each connection, and keeps it open until the builder has gone."""
    while True:
        with listener.accept()[0] as connection, contextlib.suppress(ConnectionError):
            connection.sendall(frames)
            connection.recv(1)


def move_finished():
    for name in os.listdir("run"):
        if re.fullmatch(r"\d+\.jsonl", name):
            assert not os.path.exists(f"store/{name}")
            os.rename(f"run/{name}", f"store/{name}")


def keep_moving(is_over):
    while not is_over.wait(0.001):
        with contextlib.suppress(FileNotFoundError):
            move_finished()


def wait_until(is_true):
    deadline = time.monotonic() + 120
    while not is_true():
        assert time.monotonic() < deadline
        time.sleep(0.001)


def has_last_event():
    for folder in ["run", "store"]:
        for name in sorted(name for name in os.listdir(folder) if re.match(r"\d+\.jsonl", name))[-1:]:
            with contextlib.suppress(FileNotFoundError), open(f"{folder}/{name}") as file:
                if f'"trigger":{COUNT - 1},' in file.read():
                    return True
    return False


@contextlib.contextmanager
def started(command, **options):
    builder = subprocess.Popen(command, stdout=subprocess.DEVNULL, **options)
    try:
        yield builder
    finally:
        builder.kill()
        builder.wait()


def check_store():
    with open("run/index.jsonl") as lines:
        header, *entries = map(json.loads, lines)
    assert header == {"parts": PARTS}
    assert sorted(os.listdir("store")) == [f"{n + 1:06}.jsonl" for n in range(len(entries))]

    found = []
    for number, entry in enumerate(entries, 1):
        with open(f"store/{number:06}.jsonl", "rb") as file:
            data = file.read()
        events = [json.loads(line) for line in data.splitlines()]
        triggers = [event["trigger"] for event in events]
        assert all(event["complete"] for event in events)
        assert entry == {
            "file": f"{number:06}.jsonl", "bytes": len(data), "crc32": zlib.crc32(data),
            "events": len(events), "complete": len(events), "lowest": min(triggers), "highest": max(triggers),
        }
        found += triggers
    assert sorted(found) == list(range(COUNT))


def kill_twenty_times():
    command = [os.environ["PROGRAM"], "--out", "run", "--split", "64K", "--resume", "--hold", "10s"]
    for part in PARTS:
        listener = socket.create_server(("127.0.0.1", 0))
        command += ["--stream", f"{part}=127.0.0.1:{listener.getsockname()[1]}"]
        in_background(replay, listener, b"".join(frame(part, trigger) for trigger in range(COUNT)))

    os.mkdir("store")
    is_over = threading.Event()
    mover = in_background(keep_moving, is_over)
    rng = random.Random(1)
    for _ in range(20):
        with started(command, stderr=subprocess.DEVNULL) as builder:
            # Some kills come as it starts or resumes, and the others once it's writing again.
            goal = min(len(os.listdir("store")) + rng.choice([0, rng.randrange(1, 15)]), 200)
            wait_until(lambda: len(os.listdir("store")) >= goal)
            time.sleep(rng.random() * 0.008)
            assert builder.poll() is None

    with started(command, stderr=subprocess.PIPE) as builder:
        builder.stderr.readline()
        second = subprocess.run(command, capture_output=True, timeout=60)
        assert second.returncode == 2 and b"in use" in second.stderr
        wait_until(has_last_event)
        builder.terminate()
        assert builder.wait(60) == 0

    is_over.set()
    mover.join()
    move_finished()
    check_store()


def resume_within_memory():
    """The folder's names, the index, an event and a torn end would each be too much to hold."""
    files, limit = 300_000, 18 * MIB
    os.mkdir("large")
    with open("large/index.jsonl", "w") as index:
        index.write('{"parts":["calo"]}\n')
        for number in range(1, files + 1):
            name = f"{number:06}.jsonl"
            index.write(f'{{"file":"{name}","bytes":1,"crc32":0,"events":1,"complete":1,"lowest":7,"highest":7}}\n')

            # Links are quicker to make than files.
            if number % 1000 == 1:
                original = f"large/{name}"
                open(original, "w").close()
            else:
                os.link(original, f"large/{name}")

    line = '{"trigger":9,"complete":true,"closed_by":"complete","missing":[],"conflicts":[],'
    line += f'"fragments":{{"calo":"{"eHh4" * (10 * MIB)}"}}}}\n'
    with open(f"large/{files + 1}.jsonl.open", "w") as file:
        file.write(line + line[:-1])

    command = [os.environ["PROGRAM"], "--out", "large", "--split", "1G", "--resume", "-s", "calo=127.0.0.1:1"]
    with started([*command, "--memory", str(limit), "--max-fragment", "1K"], stderr=subprocess.PIPE) as builder:
        assert f"{len(line) - 1} bytes".encode() in builder.stderr.readline()
        assert b"up to 9 " in builder.stderr.readline()
        with open(f"/proc/{builder.pid}/status") as status:
            assert int(re.search(r"VmHWM:\s*(\d+)", status.read())[1]) << 10 <= limit
        builder.terminate()
        assert builder.wait(60) == 0
    assert os.path.getsize(f"large/{files + 1}.jsonl") == len(line)


kill_twenty_times()
resume_within_memory()
