#!/usr/bin/env python3
"""Tries the ways that a real TCP connection can begin and end, which a simulation doesn't have."""
import contextlib
import ctypes
import os
import select
import signal
import socket
import struct
import sys
import time

from harness import join, session


@contextlib.contextmanager
def session_after_reset():
    with session("-p keys=1 --rate 1000") as worker:
        assert "reset" in worker.stdout.readline()
        yield worker


def unplug(device):
    """Makes the device deaf, by a Linux socket filter whose one instruction drops each packet."""
    so_attach_filter, return_constant = 26, 6
    drop_all = ctypes.create_string_buffer(struct.pack("HBBI", return_constant, 0, 0, 0))
    program = struct.pack("HP", 1, ctypes.addressof(drop_all))
    device.setsockopt(socket.SOL_SOCKET, so_attach_filter, program)


def next_command(worker):
    assert select.select([worker.stdout], [], [], 30)[0], "no command came in 30 s"
    return worker.stdout.readline().split(maxsplit=1)[1].strip()


def last_commands(worker):
    """Waits for the session to end, and returns its commands without their times."""
    assert worker.wait(timeout=60) == 0
    return [line.split(maxsplit=1)[1] for line in worker.stdout.read().splitlines()]


def devices_that_connected_before_the_signal_are_heard():
    with session_after_reset() as worker:
        # While the worker isn't running, the system takes its connections and their lines.
        worker.send_signal(signal.SIGSTOP)
        os.waitpid(worker.pid, os.WUNTRACED)
        for number in range(100):
            with join("keys") as device:
                device.sendall(f"knob {number} 99\n".encode())

        worker.send_signal(signal.SIGTERM)
        worker.send_signal(signal.SIGCONT)
        commands = last_commands(worker)
        expected = [f"knob number={number} position=99" for number in range(100)]
        assert sorted(commands) == sorted(expected), f"{len(commands)} of 100 knobs got through"


def a_device_that_errs_and_never_reads_leaves_its_knob_where_it_put_it():
    with session_after_reset() as worker:
        with join("keys") as device:
            device.sendall(b"bend 3\n")
            time.sleep(0.02)
            for position in range(1, 31):
                device.sendall(f"knob 74 {position}\n".encode())

        worker.send_signal(signal.SIGTERM)
        commands = last_commands(worker)
        assert commands[-1] == "knob number=74 position=30", commands


def an_unplugged_device_has_its_note_stopped(last_words):
    with session_after_reset() as worker, join("keys") as device:
        device.sendall(b"on 60 90\n")
        assert next_command(worker) == "on voice=0 player=keys pitch=60 velocity=90"
        unplug(device)
        device.sendall(last_words)
        assert next_command(worker) == "off voice=0 player=keys pitch=60"


def reset(device):
    device.setsockopt(socket.SOL_SOCKET, socket.SO_LINGER, struct.pack("ii", 1, 0))
    device.close()


def a_connection_that_breaks_has_just_its_unfinished_line_recorded(end, last_words):
    with session_after_reset() as worker, join("keys") as device:
        device.sendall(b"on 60 90\n" + last_words)
        assert next_command(worker) == "on voice=0 player=keys pitch=60 velocity=90"
        end(device)
        assert next_command(worker) == "off voice=0 player=keys pitch=60"
        worker.send_signal(signal.SIGTERM)
        assert last_commands(worker) == []

    with open("record") as record:
        entries = [line.split(maxsplit=1)[1] for line in record.read().splitlines()[1:]]
    assert entries == (["ignored player=keys line=3 reason=cut_off"] if last_words else []), entries


devices_that_connected_before_the_signal_are_heard()
a_device_that_errs_and_never_reads_leaves_its_knob_where_it_put_it()
a_connection_that_breaks_has_just_its_unfinished_line_recorded(reset, b"")
a_connection_that_breaks_has_just_its_unfinished_line_recorded(reset, b"knob 74 3")
if sys.platform == "linux":
    a_connection_that_breaks_has_just_its_unfinished_line_recorded(unplug, b"knob 74 3")
    an_unplugged_device_has_its_note_stopped(b"")
    an_unplugged_device_has_its_note_stopped(b"bend 3\n")
