# Reviews

## 2027-01-09, at 5705859

**No bug found.**

### What was tried
- 11,436 random replays, with every setting varied, judged by a separate checker for stuck notes,
  guarantees, limits, lateness, the cable's rate, the count of drops, and each knob's gap, step, rest
  and final position. With a step of 1, the output equals that of the program before `--knob-step`.
- Scores that are empty, out of order, have CRLF, a BOM or huge times, or are the program's output.
- Live: each signal, repeated and mid-chord; a signal while suspended; a kill and a restart; 100
  devices flooding at once; more idle connections than the worker may have files; 400 s of silence,
  also mid-line; lines of 4,096 and 4,097 bytes; and a driver that stalls or dies.
- A record that's moved, locked, cut short, a link, a pipe or standard error.

### For the owner to decide
Each was seen, and could hurt a user. All but the last are named in README.md or NOTES.md. Scores are
written with `;` between their lines.

1. **A trembling knob never gets to where it was left.** With `--knob-step 8`, turn a volume from 7
   to 0, and let it tremble between 0 and 1 every 100 ms. The synthesizer stays at 7 until the
   trembling ends, which was a minute here. Worn knobs are what the option is for.
2. **A slow tremble isn't skipped,** though the ticket says that it is. With `--knob-step 8`, four
   knobs that flip between 64 and 65 every 600 ms have all 400 of a minute's movements sent. Sixty
   such knobs, evenly staggered, fill the cable. This and 1 belong with NOTES.md's open question.
3. **A player with no guarantee can cost you guaranteed notes, on a rig with no warning.** With
   `-p a=4 -p b=0`, b holds four notes and plays four more at 200 ms, and a plays four at 211 ms.
   Three of a's are dropped as `late`.
4. **A shutdown can stop listening after just 100 ms.** With `-p a=4 --rate 5 --max-delay 1s`, hold
   four notes, send SIGTERM, and turn a knob 300 ms later. The worker is still sending stops, but has
   closed the connection, so the knob is lost, unrecorded, with exit code 0. NOTES.md says so, but
   README.md gave only the 2 s, past which a knob that keeps turning is lost too.
5. **A mono line falls silent with a key down.** With `-p a=0 -p b=1 --limit a=1 --voices 1`, and
   `0 a on 36 90; 100 b on 50 90; 200 b off 50; 2000 a off 36`, 36 never returns to the free voice.
   It also happens in a way that README.md didn't list, when the waiting note's device leaves: with
   `-p a=1 --limit a=1`, `0 a on 36 90; 100 a on 43 90; 195 a/x on 50 90; 200 a off 43;
   202 a/x leave; 2000 a off 36`.
6. **A mono line on a slow cable can't play legato, and gets no warning.** With `-p a=1 --limit a=1
   --rate 10`, and `0 a on 36 90; 500 a on 43 90; 1000 a off 36`, 43 is dropped with three voices
   unused. It then comes back at 1100 ms, 600 ms after it was struck.
7. **A stalled driver gets stale notes in a burst.** After a stall of 3 s, it read all 30 notes at
   once. None was dropped, and the exit code was 0.
8. **A held note is stolen while one that's let go is spared,** if that one is sustained within its
   player's guarantee, or is fading and the thief is at their limit. With `-p a=1 -p b=1 --limit
   b=1`, and `0 a on 30 90; 50 a off 30; 100 b on 60 90; 200 b on 64 90`, b's 60 goes while a's 30
   fades. SPEC.md's "a fading note is stolen before one still held down" has no such exception.
9. **Another device's note can cut a chord in two.** With `-p a=2 --voices 2`, and `0 a/x on 30 90;
   9 a on 60 90; 11 a on 64 90; 11 a on 67 90`, the chord's 67 steals from its own 60.
10. **A long `--max-delay` makes an overloaded replay slow.** With `-p a=1`, a million notes 3 ms
    apart take 0.6 s at the default, 10 s at `--max-delay 5s` and about 100 s at `1m`. That isn't
    counted as a bug, since nobody could play with such a delay.
