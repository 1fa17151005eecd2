# Reviews

## 2027-01-09, at 5705859

**No bug found.**

### What was tried
- 11,436 random replays, with every setting varied, judged by a separate checker for stuck notes,
  guarantees, limits, lateness, the cable's rate, the count of drops, and each knob's gap, step, rest
  and final position. With a step of 1, the output equals that of the program before `--knob-step`.
- Scores that are empty, out of order, have CRLF, a BOM or huge times, or are the program's output.
- Live: each signal, repeated and mid-chord; a signal while suspended; a kill and a restart; 100
  devices flooding at once; more idle connections than the worker may have files; 400 s of silence,
  also mid-line; lines of 4,096 and 4,097 bytes; and a driver that stalls or dies.
- A record that's moved, locked, cut short, a link, a pipe or standard error.

### For the owner to decide
Each was seen, and could hurt a user. All but the last are named in README.md or NOTES.md. Scores are
written with `;` between their lines.

1. **A trembling knob never gets to where it was left.** With `--knob-step 8`, turn a volume from 7
   to 0, and let it tremble between 0 and 1 every 100 ms. The synthesizer stays at 7 until the
   trembling ends, which was a minute here. Worn knobs are what the option is for.
2. **A slow tremble isn't skipped,** though the ticket says that it is. With `--knob-step 8`, four
   knobs that flip between 64 and 65 every 600 ms have all 400 of a minute's movements sent. Sixty
   such knobs, evenly staggered, fill the cable. This and 1 belong with NOTES.md's open question.
3. **A player with no guarantee can cost you guaranteed notes, on a rig with no warning.** With
   `-p a=4 -p b=0`, b holds four notes and plays four more at 200 ms, and a plays four at 211 ms.
   Three of a's are dropped as `late`.
4. **A shutdown can stop listening after just 100 ms.** With `-p a=4 --rate 5 --max-delay 1s`, hold
   four notes, send SIGTERM, and turn a knob 300 ms later. The worker is still sending stops, but has
   closed the connection, so the knob is lost, unrecorded, with exit code 0. NOTES.md says so, but
   README.md gave only the 2 s, past which a knob that keeps turning is lost too.
5. **A mono line falls silent with a key down.** With `-p a=0 -p b=1 --limit a=1 --voices 1`, and
   `0 a on 36 90; 100 b on 50 90; 200 b off 50; 2000 a off 36`, 36 never returns to the free voice.
   It also happens in a way that README.md didn't list, when the waiting note's device leaves: with
   `-p a=1 --limit a=1`, `0 a on 36 90; 100 a on 43 90; 195 a/x on 50 90; 200 a off 43;
   202 a/x leave; 2000 a off 36`.
6. **A mono line on a slow cable can't play legato, and gets no warning.** With `-p a=1 --limit a=1
   --rate 10`, and `0 a on 36 90; 500 a on 43 90; 1000 a off 36`, 43 is dropped with three voices
   unused. It then comes back at 1100 ms, 600 ms after it was struck.
7. **A stalled driver gets stale notes in a burst.** After a stall of 3 s, it read all 30 notes at
   once. None was dropped, and the exit code was 0.
8. **A held note is stolen while one that's let go is spared,** if that one is sustained within its
   player's guarantee, or is fading and the thief is at their limit. With `-p a=1 -p b=1 --limit
   b=1`, and `0 a on 30 90; 50 a off 30; 100 b on 60 90; 200 b on 64 90`, b's 60 goes while a's 30
   fades. SPEC.md's "a fading note is stolen before one still held down" has no such exception.
9. **Another device's note can cut a chord in two.** With `-p a=2 --voices 2`, and `0 a/x on 30 90;
   9 a on 60 90; 11 a on 64 90; 11 a on 67 90`, the chord's 67 steals from its own 60.
10. **A long `--max-delay` makes an overloaded replay slow.** With `-p a=1`, a million notes 3 ms
    apart take 0.6 s at the default, 10 s at `--max-delay 5s` and about 100 s at `1m`. That isn't
    counted as a bug, since nobody could play with such a delay.

## 2027-01-09, second review, at db70826

**One bug found.** It takes a runaway device. None was found at the pace of ordinary playing.

### Bug: a flood that has to be recorded costs another player their guaranteed notes
One device sends a line in a tight loop, while a keyboard plays 24 triads within its guarantee. In
bash, where the record grows to nearly 2 GB:

    tmp/main -p keys=3 -p seq=0 run --listen 127.0.0.1:7411 --record record > out & worker=$!
    sleep 0.5; { echo join seq; timeout 9 yes clock; } > /dev/tcp/127.0.0.1/7411 & flood=$!
    { echo join keys; for n in $(seq 24); do
        printf 'on 60 90\non 64 90\non 67 90\n'; sleep 0.2
        printf 'off 60\noff 64\noff 67\n'; sleep 0.15
      done; } > /dev/tcp/127.0.0.1/7411
    wait $flood; kill $worker; wait $worker
    grep -c 'on .*keys' out; grep -c 'dropped player=keys' record

**The right answer** is 72 notes started and none dropped, each chord in one piece and within 100 ms.
`clock` is a mistake, so seq takes no voice and no time on the cable. SPEC.md keeps chords together
and says that no player loses their guaranteed voices, as do rules 3 and 6 in NOTES.md. README.md has
a keyboard's chords kept and sent promptly under a flood, and none of its Limits covers this.

**The program** dropped 3 to 14 of the keyboard's notes as `late` in each of four runs, and left gaps
of up to 190 ms between one chord's notes. In four more runs that were timed from outside, 23 to 36
notes started after `--max-delay`, the worst after 516 ms. It gave no warning, and exited with 0.

- Valid lines do it too. With `yes 'on 5 9'`, five of six runs lost 2 to 7 of the keyboard's notes.
- The machine isn't just busy. The same flood of `knob 5 9`, `off 5` or comments, which aren't
  recorded, loses nothing, and every note starts within 40 ms.
- Those floods are 2 to 3 million lines a second. A bash loop of `echo on 5 9; echo off 5`, at 200,000
  notes a second, does no harm by itself. But when another program also held the record's `flock` for
  4 s, notes started up to 405 ms late, and one of two runs dropped two.
- The worker's memory goes from 3 MB to as much as 740 MB. With `yes 'on 5 9'` and the record locked
  for 4 s, it reached 2.8 GB, and 24 to 30 of the 72 notes were dropped.

### What else was tried
- 20,000 random replays with pedals, limits and two devices for each player. A separate checker judged
  what the last one didn't: which voice a chord takes first, the `was=` of each theft, that no note is
  stopped while a key or a pedal keeps it on, and which key comes back. All passed.
- Replays with 500 players, with 200,000 devices on one mono line, and with odd option values.
- Live: a keyboard's delay in real time beside 1 to 100 devices that flood knobs; 3,000 connections
  that reset; lines sent a byte at a time; Nagle's algorithm; IPv6; a second worker on the same port;
  a restart on it; `nohup`; and closed standard streams.
- A record that's standard output, is over `ulimit -f`, or whose folder goes and comes back.

### For the owner to decide
Each was seen. README.md or NOTES.md gives the rule behind 2 to 4, but not what it can cost.

1. **A knob can end at an earlier position when two connections turn it.** Send 10,000 positions
   unpaced, close, connect again and send `knob 7 0`. In 47 of 50 runs the knob didn't end at 0, with
   nothing recorded. With 1,000 positions it's rare. Two devices that turn a knob 20 ms apart while
   the worker is paused can be swapped too. TCP gives no order between connections, so this isn't
   counted as a bug, but NOTES.md says without exception that the last to turn a knob wins.
2. **An ordinary pedal change can silence a guaranteed chord.** With `-p a=16 --voices 16`, sustain 11
   notes, then lift the pedal and play a triad at the same time. The stops go first, and all three
   notes are dropped as `late`. With 9 sustained, one is. Likewise with `-p a=4 -p b=0 --voices 16`,
   a loses a single note if b leaves with 11 notes on. Neither rig gets a warning.
3. **A player with no guarantee can be shut out of an almost idle rig.** With `-p a=1 -p c=1 -p b=0
   --voices 32 --rate 1000 --chord-window 50ms`, a and c each play every 80 ms, 40 ms apart. All nine
   of b's notes in those 4 s are dropped, and are only recorded once the others stop.
4. **A steal takes a chord's melody first.** With `-p a=2 -p b=1`, a holds 60, 64, 67 and 72, and b
   plays a note. It takes 72, which was sent first, though thinning spares the top note longest.
