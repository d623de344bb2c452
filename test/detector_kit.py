"""Helpers for the scripts that play tracker, calo and muon on real sockets."""
import contextlib
import json
import os
import resource
import signal
import socket
import struct
import subprocess
import time
import zlib
from concurrent.futures import ThreadPoolExecutor

# Nothing here takes more than a few seconds unless the builder is stuck.
PATIENCE = 60
PARTS = ["tracker", "calo", "muon"]


def frame(part, trigger, body):
    header = struct.pack(">4s16sQII", b"FRAG", part.encode(), trigger, len(body), zlib.crc32(body))
    return header + struct.pack(">I", zlib.crc32(header)) + body


def reserve(port=0):
    """Returns a socket that has the port, and refuses connections until it listens."""
    holder = socket.socket()
    holder.setsockopt(socket.SOL_SOCKET, socket.SO_REUSEADDR, 1)
    holder.bind(("127.0.0.1", port))
    holder.settimeout(PATIENCE)
    return holder


def wait_until(condition):
    deadline = time.monotonic() + PATIENCE
    while not condition():
        assert time.monotonic() < deadline
        time.sleep(0.01)


def output():
    with open("run.jsonl", "rb") as file:
        return file.read()


def events():
    return [json.loads(line) for line in output().splitlines()]


class Run:
    """A builder, and the detector's end of its streams."""

    def __init__(self, options=(), file_size_limit=None, unanswering=()):
        self.listeners = {part: reserve() for part in PARTS}
        self.connections = {}

        # A listener whose queue is full ignores connections, like a host that's switched off.
        self.plugs = {}
        for part in unanswering:
            self.listeners[part].listen(0)
            self.plugs[part] = socket.create_connection(self.listeners[part].getsockname())

        command = [os.environ["PROGRAM"], "--out", "run.jsonl", *options]
        for part, listener in self.listeners.items():
            command += ["--stream", f"{part}=127.0.0.1:{listener.getsockname()[1]}"]
        self.builder = subprocess.Popen(command, stdout=subprocess.PIPE, stderr=subprocess.PIPE, text=True)
        if file_size_limit:
            resource.prlimit(self.builder.pid, resource.RLIMIT_FSIZE, (file_size_limit,) * 2)

    def __enter__(self):
        return self

    def __exit__(self, *_):
        self.builder.kill()
        self.builder.wait()
        for end in [*self.connections.values(), *self.listeners.values()]:
            end.close()
        os.remove("run.jsonl")

    def play(self, triggers, rate=None, body=b"x", parts=PARTS, number=lambda part, trigger: trigger):
        """The parts listen, and make `rate` triggers a second, or all at once. Each sends what it has
        once it's connected. `number` gives what it sends for a trigger, or None for nothing."""

        def frames(part, made):
            numbers = (number(part, trigger) for trigger in made)
            return b"".join(frame(part, n, body) for n in numbers if n is not None)

        # A large backlog takes longer than the hold to make.
        backlogs = {} if rate else {part: frames(part, triggers) for part in parts}
        for part in parts:
            if part in self.plugs:
                self.listeners[part].accept()[0].close()
                self.plugs.pop(part).close()
            self.listeners[part].listen()
        start = time.monotonic()

        def send(part):
            if part not in self.connections:
                self.connections[part] = self.listeners[part].accept()[0]
                self.connections[part].settimeout(PATIENCE)
            with contextlib.suppress(ConnectionError):
                if not rate:
                    return self.connections[part].sendall(backlogs[part])
                sent = 0
                while sent < len(triggers):
                    due = int((time.monotonic() - start) * rate) + 1
                    self.connections[part].sendall(frames(part, triggers[sent:due]))
                    sent = due
                    time.sleep(0.001)

        with ThreadPoolExecutor(len(parts)) as senders:
            list(senders.map(send, parts))

    def finish(self):
        """Waits for the builder to exit, and returns its exit code."""
        self.totals, self.log = self.builder.communicate(timeout=PATIENCE)
        return self.builder.returncode

    def stop(self):
        self.builder.send_signal(signal.SIGTERM)
        return self.finish()
