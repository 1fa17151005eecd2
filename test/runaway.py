#!/usr/bin/env python3
"""Runs real sessions in which devices flood the record, while a keyboard plays triads."""
import argparse
import fcntl
import os
import signal
import socket
import threading
import time

from harness import finish, join, session

TRIAD = (60, 64, 67)
MOST_MEGABYTES = 100


def flood(player, lines, seconds, counts):
    device = join(player, no_delay=True)
    device.setsockopt(socket.SOL_SOCKET, socket.SO_SNDBUF, 1 << 16)  # Less is left to drain.
    repeats = 1000 // len(lines)
    burst = "".join(f"{line}\n" for line in lines).encode() * repeats
    count, end = 0, time.monotonic() + seconds
    while time.monotonic() < end:
        device.sendall(burst)
        count += repeats * sum(line != "leave" for line in lines)
    finish(device)
    counts.append(count)


def lock_record(seconds):
    time.sleep(0.5)
    with open("record") as record:
        fcntl.flock(record, fcntl.LOCK_EX)
        time.sleep(seconds)


def play_triads(count):
    """Returns when each note was played."""
    keyboard, times = join("keys", no_delay=True), []
    for _ in range(count):
        times += [time.monotonic()] * len(TRIAD)
        keyboard.sendall("".join(f"on {pitch} 90\n" for pitch in TRIAD).encode())
        time.sleep(0.2)
        keyboard.sendall("".join(f"off {pitch}\n" for pitch in TRIAD).encode())
        time.sleep(0.15)
    finish(keyboard)
    return times


def watch_starts(commands, starts, flood_starts):
    for line in commands:
        if " on " in line:
            (starts if line.endswith("velocity=90\n") else flood_starts).append(time.monotonic())


def run(lines, player="seq", devices=1, triads=6, locked_for=1.5, max_delay_ms=500):
    """Each of the flood's lines is a mistake, a note with velocity 9, or `leave`."""
    with session(f"-p keys=3 -p seq=0 --max-delay {max_delay_ms}ms") as worker:
        counts, starts, flood_starts = [], [], []
        watcher = threading.Thread(target=watch_starts, args=(worker.stdout, starts, flood_starts))
        others = [threading.Thread(target=lock_record, args=(locked_for,))]
        flooding = (player, lines, 0.375 * triads, counts)
        others += [threading.Thread(target=flood, args=flooding) for _ in range(devices)]
        for thread in [watcher, *others]:
            thread.start()
        time.sleep(0.2)
        played = play_triads(triads)
        for thread in others:
            thread.join()

        worker.send_signal(signal.SIGTERM)
        _, status, usage = os.wait4(worker.pid, 0)
        watcher.join()
        assert (status, worker.stderr.read()) == (0, "")

    recorded = 0
    with open("record", "rb") as record:
        while chunk := record.read(1 << 20) + record.readline():
            recorded += chunk.count(b" reason=")
    os.remove("record")

    megabytes = usage.ru_maxrss // 1024
    delay_ms = round(1000 * max(start - at for at, start in zip(played, starts)))
    print(f"{devices} of {player} sent {sum(counts)} of {lines[:2]}, locked for {locked_for} s:",
          f"{megabytes} MB, {len(starts)} of {len(played)} notes, within {delay_ms} ms")
    assert megabytes < MOST_MEGABYTES
    assert len(starts) == len(played) and delay_ms <= max_delay_ms
    assert recorded + len(flood_starts) == sum(counts) > 0, recorded


def run_short_floods():
    """The gate runs its scripts side by side, so these are short, and allow for a busy machine."""
    run(["clock"])
    run(["on 5 9"])  # These are dropped as later ones are heard,
    run([f"on {pitch} 9" for pitch in range(128)])  # many of these at their chord's turn,
    run(["on 5 9", "leave"])  # and these by a line that plays nothing.
    run(["on 500 9"], player="keys")
    run(["clock"], devices=8)


def run_long_floods():
    """slow/long_floods.sh asks for these, which take 9 s each at the default --max-delay."""
    for line in ("clock", "on 5 9"):
        for locked_for in (0, 4):
            run([line], triads=24, locked_for=locked_for, max_delay_ms=100)


parser = argparse.ArgumentParser(description=__doc__)
parser.add_argument("--long", action="store_true", help="run long floods, on an idle machine")
if parser.parse_args().long:
    run_long_floods()
else:
    run_short_floods()
