#!/usr/bin/env python3
"""Checks that a live chord goes out at the pace that was counted on when it was found in time."""
import signal

from harness import join, session

# A message takes 1.25 ms, so a timer that only counts whole milliseconds would make that 2.
RATE = 800
NOTES = 128

rig = f"-p keys=1 --voices {NOTES} --rate {RATE} --max-delay 1m --chord-window 200ms"
with session(rig) as worker:
    assert "reset" in worker.stdout.readline()
    keyboard = join("keys")
    keyboard.sendall("".join(f"on {n} 9\n" for n in range(NOTES)).encode())
    starts = [float(worker.stdout.readline().split()[0]) for _ in range(NOTES)]
    worker.send_signal(signal.SIGTERM)
    assert worker.wait(timeout=60) == 0

# A busy machine makes some messages late, so this judges the quickest quarter of them.
gaps = sorted(round(later - earlier, 3) for earlier, later in zip(starts, starts[1:]))
assert gaps[0] >= 1000 / RATE, gaps
assert gaps[NOTES // 4] < 1000 / RATE + 0.5, f"messages are {gaps[NOTES // 4]} ms apart"
