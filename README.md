# Shared Synthesizer Voices

`voices` merges several players' keyboards, pedals and sequencers into one synthesizer that has few
voices and a slow cable. It prints timed commands for the synthesizer, and keeps a record of each
voice that it stole and each note that it dropped. `stet build` builds it as tmp/main.

## Try a rig on a written score

Each `-p` names a player and how many voices they're guaranteed. `--help` lists the other settings,
such as the cable's `--rate` and the `--max-delay` after which a note is dropped. A rig is refused if
its cable is too slow for a player to take back even one guaranteed voice within that delay. If it's
too slow to take back a whole guarantee in one chord, the rig runs after a warning. Both name the
`--max-delay` that would do.

    $ tmp/main --voices 3 -p keys=2 -p bass=1 replay examples/duet.score
    10.000 on voice=0 player=keys pitch=67 velocity=90
    20.000 on voice=1 player=keys pitch=60 velocity=90
    30.000 on voice=2 player=keys pitch=64 velocity=90
    310.000 stolen voice=2 player=keys pitch=64 was=sustained by=bass for=36
    310.000 off voice=2 player=keys pitch=64
    320.000 on voice=2 player=bass pitch=36 velocity=110
    400.000 knob number=74 position=10
    450.000 knob number=74 position=80
    500.000 off voice=2 player=bass pitch=36
    610.000 stolen voice=2 player=bass pitch=36 was=fading by=keys for=72
    610.000 on voice=2 player=keys pitch=72 velocity=90
    620.000 off voice=0 player=keys pitch=67
    630.000 off voice=1 player=keys pitch=60
    640.000 off voice=2 player=keys pitch=72

## Limit a player's voices

A guarantee is a floor, and `--limit NAME=VOICES` is a ceiling, for either command. It's from 1 to
`--voices`, and no less than the player's guarantee. A larger chord keeps its outer notes, so a
sequencer can't fill the cable with one. A voice counts as theirs until another player takes it, and
at the limit they take only their own.

    $ tmp/main -p keys=2 -p seq=0 --limit seq=2 replay examples/crowd.score
    10.000 dropped player=seq pitch=74 reason=limit
    10.000 dropped player=seq pitch=76 reason=limit
    10.000 dropped player=seq pitch=78 reason=limit
    10.000 on voice=0 player=seq pitch=80 velocity=70
    20.000 on voice=1 player=seq pitch=72 velocity=70
    30.000 on voice=2 player=keys pitch=48 velocity=90
    40.000 off voice=0 player=seq pitch=80
    50.000 off voice=1 player=seq pitch=72
    60.000 off voice=2 player=keys pitch=48

A limit of 1 is a mono line. Hold one key and tap another, and the first comes back. Of several keys
that are down, the one pressed last does. It's `cancelled` if you lift it or strike a key before its
turn comes.

    $ tmp/main -p bass=1 --limit bass=1 replay examples/mono.score
    10.000 on voice=0 player=bass pitch=36 velocity=100
    110.000 stolen voice=0 player=bass pitch=36 was=held by=bass for=43
    110.000 off voice=0 player=bass pitch=36
    120.000 on voice=0 player=bass pitch=43 velocity=80
    200.000 off voice=0 player=bass pitch=43
    210.000 stolen voice=0 player=bass pitch=43 was=fading by=bass for=36
    210.000 on voice=0 player=bass pitch=36 velocity=100
    300.000 off voice=0 player=bass pitch=36

## Skip a knob's small movements

`--knob-step N` keeps a worn knob or a slow sweep from filling the cable, for either command. A
movement is skipped if it ends less than N from the position that was last sent, so small ones add
up. N is from 1 to 127, and the default of 1 skips no change. A move to 0 or 127 always counts as a
full step. The position where you leave a knob still gets through, once it has been still for 500 ms
or at shutdown, as the last line shows.

    $ tmp/main -p keys=2 --knob-step 8 replay examples/sweep.score
    0.000 knob number=74 position=40
    180.000 knob number=74 position=49
    800.000 knob number=74 position=55

## Play live

    tmp/main -p keys=2 -p bass=1 run --listen 127.0.0.1:7400 --record losses.txt |
      (trap '' INT TERM HUP QUIT; exec DRIVER)

Each command is written to standard output at its time, for the synthesizer's driver. The `stolen`
and `dropped` lines go to the record. Ctrl-C, SIGTERM, SIGHUP or SIGQUIT stops every note, sends
every knob and exits.

**The driver has to keep reading until its input ends.** Ctrl-C goes to the whole pipeline, so
without the `trap` the driver would die before the last stops reached it, and notes would stay on.

Each device makes a TCP connection, as this does from bash:

    { printf 'join keys\non 60 100\non 64 100\nknob 74 30\n'; sleep 1; } > /dev/tcp/127.0.0.1/7400

| A device sends | To |
|-|-|
| `join PLAYER` | say whose it is, in its first line. A player may have several devices |
| `on PITCH VELOCITY`, `off PITCH` | press or lift a key. A velocity of 0 lifts it |
| `pedal down`, `pedal up` | sustain the notes of all that player's devices |
| `knob NUMBER POSITION` | turn one of the synthesizer's knobs |
| `leave` | let go of its notes and its pedal, as disconnecting does |

Numbers are from 0 to 127. Only a bad `join` is answered, so a device never has to read. A later line
with a mistake is skipped, and listed in the record as `ignored`. So is a last line with no newline,
which may have been cut short, and a line of over 4,096 bytes, which also ends the connection. There
are no passwords, so listen only where everyone is trusted.

The synthesizer gets `on`, `off` and `knob` as above, with times in milliseconds since the start. An
`on` cuts short whatever is fading on its voice. A live session begins with `reset`, which means
"silence every voice", in case the last session was killed.

The exit code is 2 if it couldn't begin, and 1 if commands or lines of the record were lost.

## Limits

- **A busy cable can still cost you guaranteed notes.** Your chord goes ahead of those of players
  with no guarantee. But it waits for a chord that has begun, whoever played it, for an overdue knob
  and for other guaranteed players' turns. It then keeps only the notes that can still start within
  `--max-delay`, which may be none.
- **So can a change of pedal, if too few voices are free.** Your chord goes ahead of stops that
  would make it late, but only once all of it fits on unused or stopped voices, and only while stops
  have been waiting for no longer than `--max-delay`. The notes that you let go then ring a little
  longer.
- **At your limit, replacing a note that's on takes two messages,** even if other voices are unused.
  Rigs aren't checked for that, so a cable with no time for both drops the new note as late.
- **A mono line can fall silent with a key down.** Nothing comes back after another player steals
  its voice, or after a note that was waiting is dropped at its turn.
- **A chord is a player's, and not a device's.** A note just before it, or the same pitch from your
  other device, can cut it in two, and the halves are sent or dropped apart.
- **A knob that never stops trembling stays up to a step off** until shutdown, unless it rests at 0
  or 127 for long enough to get its turn on the cable. One that pauses for over 500 ms between
  trembles has each of them sent, and a shutdown skips none.
- **A knob that two connections turn at nearly the same time may end at either's position.** TCP
  gives no order between them, even if one device closes the first and opens the second.
- **With a wide `--chord-window`, guaranteed players can shut out one who is guaranteed 0,** even on
  an almost idle rig. That player has no turn while a guaranteed note is inside its window.
- **A knob that's turned during a shutdown can be lost.** The worker stops listening once all devices
  have been quiet for 100 ms, or after 2 s, plus up to 5 s that a device spends waiting for the
  record. Lines that are unread by then aren't recorded.
- **A device that floods the record is kept waiting** whenever thousands of its lines are unwritten,
  and so are its own stops and knobs. Other devices play on, unless their own player floods it from
  dozens of connections. Thousands of open connections still take memory and time.
- **A broken or slow disk can cost the record some lines.** A write to the record that fails or
  takes over 5 s is given up. Its lines are lost, the music goes on, and the exit code is 1.
- **A stalled driver gets its commands late.** The worker can't see what waits in the pipe, so those
  come all at once when the driver reads again.

## What's proved

These are about the mixer, the part of both commands that decides what to send and when. They hold
for any rig and any events at any times. The numbers are those of the rules in NOTES.md. The mixer
is *idle* when it has nothing left to send.

1. **Notes stop.** Each voice's starts and stops alternate. A note that's on is let go by just the
   events that should let it go, and no note is ever kept on by a key or a pedal that isn't down.
   Once a note is let go, only the rest of a chord, other stops and an urgent chord, as below, go
   ahead of its stop. No chord begins once stops have been waiting, without a break, for longer than
   `--max-delay`. A shutdown isn't over until every note has been stopped, and each message brings
   it closer to its end.
2. **Fading notes go first.** No held or sustained note is stolen while a voice is fading or unused.
   A player at their limit is the exception, and may steal their own if none of theirs is fading.
3. **Guarantees hold.** Another player only steals your held or sustained note if you have more than
   your guarantee, and no theft leaves you below it. Nothing that they do lets go of your notes that
   are on. Each note that your chord keeps gains you a voice until you have your guarantee.
   While you have a guarantee and a note waiting, no chord of a player who has none is begun.
4. **Knobs get through.** The mixer is never idle while a knob's last position is unsent, whatever
   the step is. How soon it's sent is only tested.
5. **The cable isn't overrun.** Messages are never closer together than its rate allows.
6. **Chords are unsplit and in time.** The notes of a chord that get a voice are sent with no other
   message between them, and the last starts within `--max-delay`. When your chord's turn comes,
   it's cut to your limit, and then starts as many of your guaranteed notes as can start in time.
   It's only thinned if there's no time for all its notes, and then to no more than your guarantee.
   It's only tested that your notes beyond the guarantee get a voice when there's one for them.
7. **Losses are reported.** By the time the mixer is idle, each note that was played has either
   started or been reported as dropped, and not both. A note that's on or still fading is reported
   as stolen when its voice is taken.
8. **Limits hold.** You never have more voices than your limit, counting those that have stopped.
9. **Limits leave guarantees alone.** Rule 3 holds whatever the limits are, and your limit never
   makes the notes that bring you up to your guarantee take longer to send.
10. **Only keys that are down come back.** A note that's coming back only waits on a mono line,
    while its key is down and you've struck no other. Rules 1 and 7 cover it like any note. When a
    note that you let go is stopped, a key comes back if you have one down, no note of yours is
    waiting and no shutdown has begun. So does one when your device leaves, if that drops a waiting
    note and you have none on. The stop for a stolen note brings nothing back.
11. **Trembles stay off the cable.** Until a shutdown begins, a position that's less than a step
    from its knob's last message is only sent if that knob has been still for 500 ms. Here and in
    rule 12, a move to 0 or 127 from any other position counts as a step.
12. **A full step keeps its place.** A knob that's turned a step or more away begins to wait for the
    cable without having to be still, and no movement costs it its place while it stays that far.
    Rule 4 says what's proved of sending it.

The mixer can't keep these by refusing to play. While a chord is ready and no stop is waiting, some
chord begins after one knob at most, though it may not be that one. A player's next chord is ready
when all of these are true:

- Its `--chord-window` has ended, and it isn't waiting for a guaranteed player.
- A voice is free or owed to its player or, at their limit, they have an earlier note to replace.
- There's time for all its notes, or for one that's guaranteed.

Likewise, while a knob is overdue by `--max-delay`, two chords never go in a row.

A guaranteed player's next chord is *urgent* if its window has ended and, cut to its limit, it can
start whole and in time on unused or stopped voices, but would be late after the waiting stops.
While there's one, an urgent chord begins in place of the next stop, unless rule 1 forbids it or
it's an overdue knob's turn. It starts whole, and takes no voice that's on.

Of a chord's notes that are kept on alike, the one that's picked for a steal is the middle one by
pitch, or the lower of the two in the middle. It's only tested that the mixer takes the one picked.

Outside the mixer, one thing is proved: nothing is written to a device once it has joined. An unread
answer could cost it its last lines, or hide that it was unplugged.

The proofs don't rule out a crash or a hang. They take it that each message is sent just when it's
due. Live, each is about 0.1 ms late, or more on a busy machine. That adds up, so a long chord can
end a little after `--max-delay`. The proofs that a chord keeps its guaranteed notes, and that a
player at their limit gets to play, also take it that no other chord began at the same instant, as
rule 5 implies.

## What's only tested

- Which notes make up a chord, the time that it counts as played, and the order of its notes. So
  it's only tested that a chord that's thinned or cut to its limit keeps its outer notes.
- Which key comes back, its velocity and the time that it counts as played, and that another takes
  its place if it's lifted.
- That a sustained note is stolen before a held one, and the oldest among equals.
- That a chord with no guarantee is only dropped if it would have been late, and that one with more
  notes than voices is judged by those that get a voice.
- The reason that's given for a drop, the order of the record's lines, and that a note that had
  faded away isn't reported as stolen.
- That on an idle cable there's time for a chord to take back its player's guaranteed voices, or at
  least one of them if the rig was warned about.
- Whose turn it is among equals, which knob goes next, and `--knob-gap`.
- That a note that's still waiting isn't let go too soon or dropped without cause, and is ended if
  its key is struck again.
- All else that's outside the mixer: options, the text formats, writing the record, keeping a device
  that floods it waiting, noticing that a device has left, signals and the clock.

Noticing an unplugged device relies on TCP's keepalive probes, which test/devices.py tries. Under a
flood, test/live.py checks that a keyboard loses no chord, and src/main.tests that each is sent
promptly. It does that in simulated time, so a busy machine can't change its answer.

test/runaway.py floods the record in six ways while it's locked, and checks a keyboard's notes, the
worker's memory and the record's lines. It allows notes 500 ms, for a busy machine. slow/long_floods.sh
holds 9 s floods to the default 100 ms, and is run by hand.

src/performance.tests plays generated performances on rigs with every setting varied, judges them by
the rules, and compares them with the plain mixer in src/model.tests. On rigs with a mono line, only
that comparison checks the thefts and the drops. src/main.tests runs the program on a simulated
machine, where it tries each option and compares live sessions with replays.
The scripts in test/ flood the built program, block its output, unplug its devices and time a chord.
