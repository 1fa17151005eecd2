#!/usr/bin/env python3
"""Tries the ways that a real TCP connection can begin and end, which a simulation doesn't have."""
import contextlib
import os
import signal
import socket
import subprocess

PORT = int(os.environ["PORT"])


@contextlib.contextmanager
def session():
    arguments = f"-p keys=1 --rate 1000 run --listen 127.0.0.1:{PORT} --record record"
    worker = subprocess.Popen(
        [os.environ["PROGRAM"], *arguments.split()],
        stdout=subprocess.PIPE, stderr=subprocess.PIPE, text=True)
    try:
        assert "listening" in worker.stderr.readline()
        assert "reset" in worker.stdout.readline()
        yield worker
    finally:
        worker.kill()
        worker.wait()


def join():
    device = socket.create_connection(("127.0.0.1", PORT), timeout=60)
    device.sendall(b"join keys\n")
    return device


def last_commands(worker):
    """Waits for the session to end, and returns its commands without their times."""
    assert worker.wait(timeout=60) == 0
    return [line.split(maxsplit=1)[1] for line in worker.stdout.read().splitlines()]


def devices_that_connected_before_the_signal_are_heard():
    with session() as worker:
        # While the worker isn't running, the system takes its connections and their lines.
        worker.send_signal(signal.SIGSTOP)
        os.waitpid(worker.pid, os.WUNTRACED)
        for number in range(100):
            with join() as device:
                device.sendall(f"knob {number} 99\n".encode())

        worker.send_signal(signal.SIGTERM)
        worker.send_signal(signal.SIGCONT)
        commands = last_commands(worker)
        expected = [f"knob number={number} position=99" for number in range(100)]
        assert sorted(commands) == sorted(expected), f"{len(commands)} of 100 knobs got through"


devices_that_connected_before_the_signal_are_heard()
