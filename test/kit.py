"""Helpers for every script: a detector on real sockets, and the built program."""
import contextlib
import json
import os
import resource
import signal
import socket
import struct
import subprocess
import threading
import time
import zlib
from concurrent.futures import ThreadPoolExecutor

# Nothing here takes more than a few seconds unless the builder is stuck.
PATIENCE = 60
PARTS = ["tracker", "calo", "muon"]


def frame(part, trigger, body=b""):
    """It's written from README.md's table."""
    header = struct.pack(">4s16sQII", b"FRAG", part.encode(), trigger, len(body), zlib.crc32(body))
    return header + struct.pack(">I", zlib.crc32(header)) + body


def reserve(port=0):
    """Returns a socket that has the port, and refuses connections until it listens."""
    holder = socket.socket()
    holder.setsockopt(socket.SOL_SOCKET, socket.SO_REUSEADDR, 1)
    holder.bind(("127.0.0.1", port))
    holder.settimeout(PATIENCE)
    return holder


def wait_until(condition, patience=PATIENCE):
    deadline = time.monotonic() + patience
    while not condition():
        assert time.monotonic() < deadline
        time.sleep(0.001)


def in_background(work, *arguments):
    thread = threading.Thread(target=work, args=arguments, daemon=True)
    thread.start()
    return thread


def limit_file_size(pid, size):
    """Stands in for a full disk."""
    resource.prlimit(pid, resource.RLIMIT_FSIZE, (size, resource.getrlimit(resource.RLIMIT_FSIZE)[1]))


def output():
    with open("run.jsonl", "rb") as file:
        return file.read()


def events():
    return [json.loads(line) for line in output().splitlines()]


class Detector:
    """The parts' end of the streams. Unless they're `listening`, they refuse connections until they
    play. Those that are `unanswering` ignore them instead."""

    def __init__(self, parts=PARTS, listening=True, unanswering=()):
        self.listeners = {part: reserve() for part in parts}
        self.connections = {}
        if listening:
            for listener in self.listeners.values():
                listener.listen()

        # A listener whose queue is full ignores connections, like a host that's switched off.
        self.plugs = {}
        for part in unanswering:
            self.listeners[part].listen(0)
            self.plugs[part] = socket.create_connection(self.listeners[part].getsockname())

    def __enter__(self):
        return self

    def __exit__(self, *_):
        for end in [*self.connections.values(), *self.listeners.values()]:
            end.close()

    def accept(self, part):
        """Returns the builder's next connection to this part."""
        connection = self.connections[part] = self.listeners[part].accept()[0]
        connection.settimeout(PATIENCE)
        return connection

    def play(self, triggers, rate=None, body=b"x", parts=PARTS, number=lambda part, trigger: trigger):
        """The parts listen, and make `rate` triggers a second, or all at once. Each sends what it has
        once it's connected. `number` gives what it sends for a trigger, or None for nothing."""

        def frames(part, made):
            numbers = (number(part, trigger) for trigger in made)
            return b"".join(frame(part, n, body) for n in numbers if n is not None)

        # A large backlog takes longer than the hold to make.
        backlogs = {} if rate else {part: frames(part, triggers) for part in parts}
        for part in parts:
            if part in self.plugs:
                self.listeners[part].accept()[0].close()
                self.plugs.pop(part).close()
            self.listeners[part].listen()
        start = time.monotonic()

        def send(part):
            if part not in self.connections:
                self.accept(part)
            with contextlib.suppress(ConnectionError):
                if not rate:
                    return self.connections[part].sendall(backlogs[part])
                sent = 0
                while sent < len(triggers):
                    due = int((time.monotonic() - start) * rate) + 1
                    self.connections[part].sendall(frames(part, triggers[sent:due]))
                    sent = due
                    time.sleep(0.001)

        with ThreadPoolExecutor(len(parts)) as senders:
            list(senders.map(send, parts))


class Builder(subprocess.Popen):
    """The built program, reading the detector's streams. At the end of a `with`, it's killed, and
    run.jsonl is removed if that's its output."""

    def __init__(
        self, detector, options=(), out="run.jsonl",
        stdout=subprocess.PIPE, stderr=subprocess.PIPE, file_size_limit=None, patience=PATIENCE,
    ):
        self.out, self.patience = out, patience
        command = [os.environ["PROGRAM"], "--out", out, *options]
        for part, listener in detector.listeners.items():
            command += ["--stream", f"{part}=127.0.0.1:{listener.getsockname()[1]}"]
        restrict = file_size_limit and (lambda: limit_file_size(0, file_size_limit))
        super().__init__(command, stdout=stdout, stderr=stderr, text=True, preexec_fn=restrict)

    def __exit__(self, *failure):
        self.kill()
        super().__exit__(*failure)
        if self.out == "run.jsonl":
            os.remove(self.out)

    def finish(self):
        """Waits for it to exit, keeps its `totals` and its `log`, and returns its exit code."""
        printed, self.log = self.communicate(timeout=self.patience)
        self.totals = json.loads(printed) if printed else None
        return self.returncode

    def stop(self):
        self.send_signal(signal.SIGTERM)
        return self.finish()

    def peak_memory(self):
        with open(f"/proc/{self.pid}/status") as status:
            return next(int(line.split()[1]) << 10 for line in status if line.startswith("VmHWM"))
