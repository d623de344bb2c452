#!/usr/bin/env python3
"""A toy detector with three parts, on ports 7001 to 7003. It sends 300 triggers in 3 seconds.

The calorimeter repeats itself now and then, and the muon chambers go silent for a while.
"""
import socket
import struct
import time
import zlib


def frame(part, trigger, payload):
    header = struct.pack(
        ">4s16sQII", b"FRAG", part.encode(), trigger, len(payload), zlib.crc32(payload)
    )
    return header + struct.pack(">I", zlib.crc32(header)) + payload


def copies(part, trigger):
    if part == "muon" and 100 <= trigger < 220:
        return 0
    return 2 if part == "calo" and trigger % 50 == 0 else 1


socket.setdefaulttimeout(30)
ports = {"tracker": 7001, "calo": 7002, "muon": 7003}
listeners = {part: socket.create_server(("127.0.0.1", port)) for part, port in ports.items()}
connections = {part: listener.accept()[0] for part, listener in listeners.items()}

for trigger in range(1, 301):
    for part, connection in connections.items():
        connection.sendall(frame(part, trigger, f"hits {trigger}".encode()) * copies(part, trigger))
    time.sleep(0.01)
