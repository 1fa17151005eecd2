# Shared Synthesizer Voices

This program, `voices`, lets several players share one synthesizer. The synthesizer can only sound a
few notes at once, each on one of its *voices*, and its cable only carries a few messages a second.
So the program decides which notes get a voice, which voices are stolen and which notes are dropped.
It prints timed commands for the synthesizer, and keeps a *record* of every steal and every drop.

Each player plays through one or more *devices*, such as a keyboard, a pedal or a sequencer, and has
a *guarantee*, which is how many voices nobody can take from them. The players, the synthesizer and
the cable together make a *rig*, which you describe with options.

`stet build` builds the program as tmp/main. Its `run` command plays live, and its `replay` command
shows what a rig would do with a written score.

## Play live

Paste this into bash. It starts a session for the player `keys`, who is guaranteed two voices. Then
it connects as a device, plays two notes, turns a knob, disconnects and ends the session.

    tmp/main -p keys=2 run --listen 127.0.0.1:7400 --record tmp/record.txt &
    sleep 1
    { printf 'join keys\non 60 100\non 64 100\nknob 74 30\n'; sleep 1; } > /dev/tcp/127.0.0.1/7400
    kill $!; wait $!

Each command is written to standard output at its time, which is in milliseconds since the start.
Your times will differ a little from these.

    0.000 reset
    1009.429 on voice=0 player=keys pitch=64 velocity=100
    1019.538 on voice=1 player=keys pitch=60 velocity=100
    1029.658 knob number=74 position=30
    2000.713 off voice=0 player=keys pitch=64
    2010.789 off voice=1 player=keys pitch=60

A live session begins with `reset`, which means "silence every voice", in case the last session was
killed. An `on` cuts short whatever is fading on its voice. Steals and drops are added to the file
that `--record` names, as the `stolen` and `dropped` lines that the replays below show.

Ctrl-C, SIGTERM, SIGHUP or SIGQUIT stops every note, sends every knob and exits. The exit code is 2
if the session couldn't begin, and 1 if commands or lines of the record were lost.

### What a device sends

Each device makes a TCP connection, and sends these lines.

| A device sends | To |
|-|-|
| `join PLAYER` | say whose it is, in its first line. A player may have several devices |
| `on PITCH VELOCITY`, `off PITCH` | press or lift a key. A velocity of 0 lifts it |
| `pedal down`, `pedal up` | sustain the notes of all that player's devices |
| `knob NUMBER POSITION` | turn one of the synthesizer's knobs |
| `leave` | let go of its notes and its pedal, as disconnecting does |

Numbers are from 0 to 127. Only a bad `join` is answered, so a device never has to read. A later
line with a mistake is skipped, and listed in the record as `ignored`. So is a last line with no
newline, which may have been cut short, and a line of over 4,096 bytes, which also ends the
connection. There are no passwords, so listen only where everyone is trusted.

### Driving a synthesizer

Pipe the commands to the program that drives your synthesizer. Here `cat` stands in for that driver.

    tmp/main -p keys=2 -p bass=1 run --listen 127.0.0.1:7400 --record tmp/record.txt |
      (trap '' INT TERM HUP QUIT; exec cat)

**The driver has to keep reading until its input ends.** Ctrl-C goes to the whole pipeline, so
without the `trap` the driver would die before the last stops reached it, and notes would stay on.

## Try a rig on a written score

A score is a text file with one event on each line, in the form `MILLISECONDS PLAYER EVENT`. The
time is a whole number, and can't be before the previous line's. The event is any line that a device
can send, except `join`. A comment begins with `#`, and blank lines are skipped.

To give a player another device, add a slash and any name. Below, `keys/foot` is a pedal that
belongs to the player `keys`, so it sustains the notes of their keyboard, which is plain `keys`.

    $ cat examples/duet.score
    # MILLISECONDS PLAYER[/DEVICE] EVENT
    0    keys/foot pedal down
    0    keys      on 60 90
    3    keys      on 64 90
    6    keys      on 67 90
    200  keys      off 64      # the pedal keeps it on
    300  bass      on 36 110   # takes back the voice that it's guaranteed
    400  bass      knob 74 10
    410  bass      knob 74 40
    420  bass      knob 74 80
    500  bass      leave
    600  keys      on 72 90
    $ tmp/main --voices 3 -p keys=2 -p bass=1 replay examples/duet.score
    10.000 on voice=0 player=keys pitch=67 velocity=90
    20.000 on voice=1 player=keys pitch=60 velocity=90
    30.000 on voice=2 player=keys pitch=64 velocity=90
    310.000 stolen voice=2 player=keys pitch=64 was=sustained by=bass for=36
    310.000 off voice=2 player=keys pitch=64
    320.000 on voice=2 player=bass pitch=36 velocity=110
    400.000 knob number=74 position=10
    450.000 knob number=74 position=80
    500.000 off voice=2 player=bass pitch=36
    610.000 stolen voice=2 player=bass pitch=36 was=fading by=keys for=72
    610.000 on voice=2 player=keys pitch=72 velocity=90
    620.000 off voice=0 player=keys pitch=67
    630.000 off voice=1 player=keys pitch=60
    640.000 off voice=2 player=keys pitch=72

A replay prints the commands and the record's lines together, without waiting for their times. Once
the score has played out, it stops the notes that are still on. Give `-` as the score to read
standard input. A score with a mistake plays nothing, and the program names the line and exits with
2.

## Set up a rig

The options are the same for both commands. Each `-p` names a player and how many voices they're
guaranteed. `--help` lists the others, such as the cable's `--rate`, the `--chord-window` within
which a player's notes make one chord, and the `--max-delay` after which a note is dropped.

A rig is refused if its cable is too slow for a player to take back even one guaranteed voice within
that delay. If it's too slow to take back a whole guarantee in one chord, the rig runs after a
warning. Both messages name the `--max-delay` that would do.

### Limit a player's voices

`--limit NAME=VOICES` is the most voices that a player may have. It's from 1 to `--voices`, and no
less than their guarantee. A larger chord keeps its outer notes, so a sequencer can't fill the cable
with one. A voice counts as theirs until another player takes it, even after its note has faded, and
at the limit they take only their own.

    $ cat examples/crowd.score
    # A sequencer plays a five-note chord, just ahead of the keyboard.
    0 seq on 72 70
    0 seq on 74 70
    0 seq on 76 70
    0 seq on 78 70
    0 seq on 80 70
    15 keys on 48 90
    $ tmp/main -p keys=2 -p seq=0 --limit seq=2 replay examples/crowd.score
    10.000 dropped player=seq pitch=74 reason=limit
    10.000 dropped player=seq pitch=76 reason=limit
    10.000 dropped player=seq pitch=78 reason=limit
    10.000 on voice=0 player=seq pitch=80 velocity=70
    20.000 on voice=1 player=seq pitch=72 velocity=70
    30.000 on voice=2 player=keys pitch=48 velocity=90
    40.000 off voice=0 player=seq pitch=80
    50.000 off voice=1 player=seq pitch=72
    60.000 off voice=2 player=keys pitch=48

A limit of 1 makes a *mono line*. If you hold one key and tap another, the first comes back. Of
several keys that are down, the one pressed last comes back. It's dropped as `cancelled` if you lift
it or strike a key before its turn comes.

    $ cat examples/mono.score
    # The bass holds one key and taps another.
    0 bass on 36 100
    100 bass on 43 80
    200 bass off 43
    300 bass off 36
    $ tmp/main -p bass=1 --limit bass=1 replay examples/mono.score
    10.000 on voice=0 player=bass pitch=36 velocity=100
    110.000 stolen voice=0 player=bass pitch=36 was=held by=bass for=43
    110.000 off voice=0 player=bass pitch=36
    120.000 on voice=0 player=bass pitch=43 velocity=80
    200.000 off voice=0 player=bass pitch=43
    210.000 stolen voice=0 player=bass pitch=43 was=fading by=bass for=36
    210.000 on voice=0 player=bass pitch=36 velocity=100
    300.000 off voice=0 player=bass pitch=36

### Skip a knob's small movements

`--knob-step N` keeps a worn knob or a slow sweep from filling the cable. A movement is skipped if
it ends less than N from the position that was last sent, so small ones add up. N is from 1 to 127,
and the default of 1 skips no change. A move to 0 or 127 always counts as a full step. The position
where you leave a knob still gets through, once it has been still for 500 ms or at shutdown, as the
last line shows.

    $ cat examples/sweep.score
    # A slow sweep, which ends less than a step from its last message.
    0 keys knob 74 40
    60 keys knob 74 43
    120 keys knob 74 46
    180 keys knob 74 49
    240 keys knob 74 52
    300 keys knob 74 55
    $ tmp/main -p keys=2 --knob-step 8 replay examples/sweep.score
    0.000 knob number=74 position=40
    180.000 knob number=74 position=49
    800.000 knob number=74 position=55

## Limits

- **A busy cable can still cost you guaranteed notes.** Your chord goes ahead of those of players
  with no guarantee. But it waits for a chord that has begun, whoever played it, for an overdue knob
  and for other guaranteed players' turns. It then keeps only the notes that can still start within
  `--max-delay`, which may be none.
- **So can a change of pedal, if too few voices are free.** Your chord goes ahead of stops that
  would make it late, but only once all of it fits on unused or stopped voices, and only while stops
  have been waiting for no longer than `--max-delay`. The notes that you let go then ring a little
  longer.
- **At your limit, replacing a note that's on takes two messages,** even if other voices are unused.
  Rigs aren't checked for that, so a cable with no time for both drops the new note as late.
- **A mono line can fall silent with a key down.** Nothing comes back after another player steals
  its voice, or after a note that was waiting is dropped at its turn.
- **A chord is a player's, and not a device's.** A note just before it, or the same pitch from your
  other device, can cut it in two, and the halves are sent or dropped apart.
- **A knob that never stops trembling stays up to a step off** until shutdown, unless it rests at 0
  or 127 for long enough to get its turn on the cable. One that pauses for over 500 ms between
  trembles has each of them sent, and a shutdown skips none.
- **A knob that two connections turn at nearly the same time may end at either's position.** TCP
  gives no order between them, even if one device closes the first and opens the second.
- **With a wide `--chord-window`, guaranteed players can shut out one who is guaranteed 0,** even on
  an almost idle rig. That player has no turn while a guaranteed note is inside its window.
- **A knob that's turned during a shutdown can be lost.** The program stops listening once all
  devices have been quiet for 100 ms, or after 2 s, plus up to 5 s that a device spends waiting for
  the record. Lines that are unread by then aren't recorded.
- **A device that floods the record is kept waiting** whenever thousands of its lines are unwritten,
  and so are its own stops and knobs. Other devices play on, unless their own player floods it from
  dozens of connections. Thousands of open connections still take memory and time.
- **A broken or slow disk can cost the record some lines.** A write to the record that fails or
  takes over 5 s is given up. Its lines are lost, the music goes on, and the exit code is 1.
- **A stalled driver gets its commands late.** The program can't see what waits in the pipe, so
  those come all at once when the driver reads again.

## What's proved

The numbers below are those of the rules in NOTES.md. The proofs are about the *mixer*, which is the
part of both commands that decides what to send and when. They hold for any rig and any events at
any times. The mixer is *idle* when it has nothing left to send.

The proofs don't rule out a crash or a hang, and they take it that each message is sent just when
it's due. Live, each is about 0.1 ms late, or more on a busy machine. That adds up, so a long chord
can end a little after `--max-delay`.

1. **Notes stop.** Each voice's starts and stops alternate. A note that's on is let go by just the
   events that should let it go, and no note is ever kept on by a key or a pedal that isn't down. A
   shutdown isn't over until every note has been stopped, and each message brings it closer to its
   end.
   - Once a note is let go, only the rest of a chord, other stops and an urgent chord go ahead of
     its stop. No chord begins once stops have been waiting, without a break, for longer than
     `--max-delay`.
   - A guaranteed player's next chord is *urgent* if its window has ended and, cut to its limit, it
     can start whole and in time on unused or stopped voices, but would be late after the waiting
     stops. While there's one, an urgent chord begins in place of the next stop, unless the stops
     have waited too long or it's an overdue knob's turn. It starts whole, and takes no voice that's
     on.
   - Nothing is written to a device once it has joined. An unread answer could hide that it was
     unplugged, or cost it its last lines. This is the one thing that's proved outside the mixer.
2. **Fading notes go first.** No held or sustained note is stolen while a voice is fading or unused.
   A player at their limit is the exception, and may steal their own if none of theirs is fading.
   - Of a chord's notes that are kept on alike, the one that's picked for a steal is the middle one
     by pitch, or the lower of the two in the middle. It's only tested that the mixer takes the one
     picked.
3. **Guarantees hold.** Another player only steals your held or sustained note if you have more than
   your guarantee, and no theft leaves you below it. Nothing that they do lets go of your notes that
   are on. Each note that your chord keeps gains you a voice until you have your guarantee.
   While you have a guarantee and a note waiting, no chord of a player who has none is begun.
4. **Knobs get through.** The mixer is never idle while a knob's last position is unsent, whatever
   the step is. While a knob is overdue by `--max-delay`, two chords never go in a row. How soon a
   knob is sent is only tested.
5. **The cable isn't overrun.** Messages are never closer together than its rate allows.
6. **Chords are unsplit and in time.** The notes of a chord that get a voice are sent with no other
   message between them, and the last starts within `--max-delay`. When your chord's turn comes,
   it's cut to your limit, and then starts as many of your guaranteed notes as can start in time.
   It's only thinned if there's no time for all its notes, and then to no more than your guarantee.
   It's only tested that your notes beyond the guarantee get a voice when there's one for them.
   - The mixer can't keep these rules by refusing to play. While a chord is ready and no stop is
     waiting, some chord begins after one knob at most, though it may not be that one.
   - A player's next chord is *ready* when three things are true. Its `--chord-window` has ended,
     and it isn't waiting for a guaranteed player. A voice is free or owed to its player or, at
     their limit, they have an earlier note to replace. There's time for all its notes, or for one
     that's guaranteed.
   - The proofs that a chord keeps its guaranteed notes, and that a player at their limit gets to
     play, take it that no other chord began at the same instant, as rule 5 implies.
7. **Losses are reported.** By the time the mixer is idle, each note that was played has either
   started or been reported as dropped, and not both. A note that's on or still fading is reported
   as stolen when its voice is taken. Writing those reports to the record is only tested, and a
   write that's given up loses its lines.
8. **Limits hold.** You never have more voices than your limit, counting those that have stopped.
9. **Limits leave guarantees alone.** Rule 3 holds whatever the limits are, and your limit never
   makes the notes that bring you up to your guarantee take longer to send.
10. **Only keys that are down come back.** A note that's coming back only waits on a mono line,
    while its key is down and you've struck no other. Rules 1 and 7 cover it like any note. When a
    note that you let go is stopped, a key comes back if you have one down, no note of yours is
    waiting and no shutdown has begun. So does one when your device leaves, if that drops a waiting
    note and you have none on. The stop for a stolen note brings nothing back.
11. **Trembles stay off the cable.** Until a shutdown begins, a position that's less than a step
    from its knob's last message is only sent if that knob has been still for 500 ms. Here and in
    rule 12, a move to 0 or 127 from any other position counts as a step.
12. **A full step keeps its place.** A knob that's turned a step or more away begins to wait for the
    cable without having to be still, and no movement costs it its place while it stays that far.
    Rule 4 says what's proved of sending it.
13. **That a flood of the record costs you no note isn't proved.** It's only tested, and so is the
    rule that no loss in a flood goes unrecorded, unless its write is given up.

## What's only tested

Rule 13 is only tested, and so are these parts of the other rules:

- A player's notes make up the right chords, which count as played at the right times and are sent
  in the right order. So a chord that's thinned or cut to its limit keeps its outer notes.
- The right key comes back on a mono line, with the right velocity and time, and another takes its
  place if it's lifted.
- A sustained note is stolen before a held one, and the oldest goes first among equals.
- A chord with no guarantee is only dropped if it would have been late, and one with more notes than
  voices is judged by those that get a voice.
- Each drop is given the right reason, the record's lines are in order, and a note that had faded
  away isn't reported as stolen.
- On an idle cable, there's time for a chord to take back its player's guaranteed voices, or at
  least one of them if the rig was warned about.
- Equal players take turns, knobs go in the right order, and `--knob-gap` is kept.
- A note that's still waiting isn't let go too soon or dropped without cause, and is ended if its
  key is struck again.

All else that's outside the mixer is only tested too. That means the options, the text formats,
writing the record, holding up a device that floods it, noticing that a device has left, signals and
the clock.

## Finding your way around

Start with src/main.stet, which reads the options. It hands a replay to src/score.stet and a live
session to src/live.stet, and both feed events to the mixer in src/mixer.stet. `stet prove` proves
the claims, and `stet test --scripts` runs all of these tests but the last:

- src/main.tests tries each option, and src/score.tests tries the form of a score. They and the next
  two run the whole program on a simulated machine, with the helpers in src/tool.tests.
- src/replays/ has short scores and what they print, in a file for each kind of rule.
- src/sessions/ has live sessions. It compares them with replays, and checks that a keyboard's
  chords are sent promptly under a flood. That's in simulated time, so a busy machine can't change
  it.
- src/performance.tests plays what src/generators.tests makes, on rigs with every setting varied.
  src/judges.tests judges each performance by the rules, and compares it with the plain mixer in
  src/model.tests. On rigs with a mono line, only that comparison checks the thefts and the drops.
- The other .tests files each try the module that they're named for.
- The scripts in test/ run the built program. They replay a long score, block its output, time a
  chord, check that a keyboard loses no chord under a flood, and unplug its devices, which it
  notices by TCP's keepalive probes.
- test/runaway.py tests rule 13. It floods the record in six ways while it's locked, and checks a
  keyboard's notes, the program's memory and the record's lines. It allows notes 500 ms, for a busy
  machine.
- slow/long_floods.sh holds 9 s floods to the default 100 ms, and is run by hand.
