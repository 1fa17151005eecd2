#!/usr/bin/env python3
"""Runs a real session, in which two devices flood the worker while a keyboard plays chords."""
import signal
import threading
import time

from harness import finish, join, session

RATE = 200
FLOOD_NOTES = 50_000
CHORDS = 10


def flood_notes():
    device = join("sequencer", no_delay=True)
    device.sendall("".join(f"on {n % 3} 9\n" for n in range(FLOOD_NOTES)).encode())
    finish(device)


def flood_knobs():
    device = join("sequencer", no_delay=True)
    device.sendall("".join(f"knob {n % 4} {n % 101}\n" for n in range(200_000)).encode())
    device.sendall(b"knob 0 120\nknob 1 121\nknob 2 122\nknob 3 123\n")
    finish(device)


def play_chords(keyboard):
    for _ in range(CHORDS):
        keyboard.sendall(b"off 60\noff 64\non 60 90\non 64 90\n")
        time.sleep(0.1)


def parse(line):
    at, kind, *fields = line.split()
    return float(at), kind, dict(field.split("=") for field in fields)


def run_session():
    rig = f"-p keys=2 -p sequencer=1 --rate {RATE} --max-delay 500ms --chord-window 50ms"
    with session(rig) as worker:
        keyboard = join("keys", no_delay=True)
        floods = [threading.Thread(target=flood) for flood in (flood_notes, flood_knobs)]
        for flood in floods:
            flood.start()
        play_chords(keyboard)
        for flood in floods:
            flood.join()

        # The last chord is still held, and this knob is still on its way.
        time.sleep(1)
        keyboard.sendall(b"knob 4 124\n")
        worker.send_signal(signal.SIGINT)
        commands, errors = worker.communicate(timeout=30)
        assert (worker.returncode, errors) == (0, ""), errors

    with open("record") as record:
        return [parse(line) for line in commands.splitlines()], [parse(line) for line in record]


def count(lines, kind, player):
    return sum(found == kind and fields["player"] == player for _, found, fields in lines)


commands, losses = run_session()
sounding, knobs = {}, {}
for (before, _, _), (at, kind, fields) in zip(commands, commands[1:]):
    assert round(at - before, 3) >= 1000 / RATE, f"too soon at {at}"
    if kind == "on":
        assert fields["voice"] not in sounding
        sounding[fields["voice"]] = fields["pitch"]
    elif kind == "off":
        assert sounding.pop(fields["voice"]) == fields["pitch"]
    else:
        knobs[int(fields["number"])] = int(fields["position"])

assert not sounding
assert knobs == {number: 120 + number for number in range(5)}, knobs
assert count(commands, "on", "keys") == 2 * CHORDS
assert count(commands, "on", "sequencer") + count(losses, "dropped", "sequencer") == FLOOD_NOTES
for _, kind, fields in losses:
    assert kind != "stolen" or fields["player"] != "keys" or fields["was"] == "fading"
