#!/usr/bin/env python3
"""Checks that a log that goes over TCP loses nothing in a stall that outlasts a write's usual limit."""
import socket
import time

from log_kit import check_clean_stop, fill, late_in, running

with socket.create_server(("127.0.0.1", 0)) as listener:
    writing = socket.create_connection(listener.getsockname())
    reading = listener.accept()[0]

# The system goes on making room for a moment.
for _ in range(5):
    fill(reading.fileno(), writing.fileno())
    time.sleep(0.3)

with running(writing.fileno()) as builder:
    writing.close()
    time.sleep(32)
    reading.settimeout(20)
    log = b""
    while b"calo" not in log:
        log += reading.recv(1 << 20)
    check_clean_stop(builder)
    log += reading.makefile("rb").read()

assert log.lstrip().startswith(b"calo: connected\n") and late_in(log.decode()) == 30
