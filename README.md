# Shared Synthesizer Voices

`voices` merges several players' keyboards, pedals and sequencers into one synthesizer that has few
voices and a slow cable. It prints timed commands for the synthesizer, and keeps a record of each
voice that it stole and each note that it dropped. `stet build` builds it as tmp/main.

## Try a rig on a written score

Each `-p` names a player and how many voices they're guaranteed. `--help` lists the other settings,
such as the cable's `--rate` and the `--max-delay` after which a note is dropped.

    $ tmp/main --voices 3 -p keys=2 -p bass=1 replay examples/duet.score
    10.000 on voice=0 player=keys pitch=67 velocity=90
    20.000 on voice=1 player=keys pitch=60 velocity=90
    30.000 on voice=2 player=keys pitch=64 velocity=90
    310.000 stolen voice=2 player=keys pitch=64 was=sustained by=bass for=36
    310.000 off voice=2 player=keys pitch=64
    320.000 on voice=2 player=bass pitch=36 velocity=110
    400.000 knob number=74 position=10
    450.000 knob number=74 position=80
    500.000 off voice=2 player=bass pitch=36
    610.000 stolen voice=2 player=bass pitch=36 was=fading by=keys for=72
    610.000 on voice=2 player=keys pitch=72 velocity=90
    620.000 off voice=0 player=keys pitch=67
    630.000 off voice=1 player=keys pitch=60
    640.000 off voice=2 player=keys pitch=72

## Play live

    tmp/main -p keys=2 -p bass=1 run --listen 127.0.0.1:7400 --record losses.txt

Each command is written to standard output at its time, so pipe that to the synthesizer's driver.
The `stolen` and `dropped` lines go to the record. Ctrl-C, SIGTERM, SIGHUP or SIGQUIT stops every
note, sends every knob and exits. Each device makes a TCP connection, as this does from bash:

    { printf 'join keys\non 60 100\non 64 100\nknob 74 30\n'; sleep 1; } > /dev/tcp/127.0.0.1/7400

| A device sends | To |
|-|-|
| `join PLAYER` | say whose it is, in its first line. A player may have several devices |
| `on PITCH VELOCITY`, `off PITCH` | press or lift a key. A velocity of 0 lifts it |
| `pedal down`, `pedal up` | sustain the notes of all that player's devices |
| `knob NUMBER POSITION` | turn one of the synthesizer's knobs |
| `leave` | let go of its notes and its pedal, as disconnecting does |

Numbers are from 0 to 127, and only a mistake is answered. There are no passwords, so listen only
where everyone is trusted.

The synthesizer gets `on`, `off` and `knob` as above, with times in milliseconds since the start. An
`on` cuts short whatever is fading on its voice. A live session begins with `reset`, which means
"silence every voice", in case the last session was killed.

The exit code is 2 if it couldn't begin, and 1 if commands or lines of the record were lost.

## What's proved

These are about the mixer, which both commands use, for any events at any times:

- Each voice's starts and stops alternate. A shutdown isn't over until every note that started has
  been stopped, and each message that it sends brings it closer to its end.
- When a note is given a voice, no held or sustained note is stolen while a voice is fading or
  unused, no player is pushed below their guarantee, and a player who's short of theirs gains one.
- The mixer never rests while a knob's last position is unsent.
- Its messages are never closer together than the cable's rate allows.

The rest is only tested: pedals, stopping a note when it's let go or its device leaves, chords,
lateness, thinning, taking turns under a flood, the record, the text formats, and all that touches
sockets, signals and the clock. Indexes are checked at run time. Noticing an unplugged device relies
on TCP's keepalive probes, and no test pulls a plug.

src/performance.tests judges generated performances by the rules in NOTES.md, src/main.tests runs
the program on a simulated machine, and test/ floods the built one.
