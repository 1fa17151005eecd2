#!/usr/bin/env python3
"""Shuts down a session whose synthesizer has stopped reading. It has to give up, and say so."""
import os
import signal
import time

from harness import join, session


def record():
    with open("record") as file:
        return file.read()


# The pipe is full before the worker starts, so even its first command is blocked.
unread, output = os.pipe()
os.set_blocking(output, False)
try:
    while True:
        os.write(output, b"\n")
except BlockingIOError:
    os.set_blocking(output, True)

with session("-p keys=1 --rate 10000", stdout=output) as worker:
    keyboard = join("keys")

    # The mistake's line in the record shows that the lines before it were heard.
    keyboard.sendall(b"on 60 90\non 64 90\nmistake\n")
    deadline = time.monotonic() + 60
    while "ignored player=keys line=4" not in record():
        assert time.monotonic() < deadline
        time.sleep(0.05)

    signaled_at = time.monotonic()
    worker.send_signal(signal.SIGTERM)
    _, errors = worker.communicate(timeout=60)
    assert time.monotonic() - signaled_at >= 5
    assert worker.returncode == 1 and "notes may still be on" in errors, errors

assert record().count("reason=shutdown") == 2
