# Notes

## Rules that must always hold
1. Every note that starts is stopped: when I let go, when I disconnect, or at shutdown. No chord
   begins ahead of a stop that has waited longer than `--max-delay`.
2. A note that I'm holding down is never stolen while a fading one could be. For a player at their
   limit, that speaks of their own voices only.
3. Nobody takes my guaranteed voices, and I get them back when I play.
4. Wherever I leave a knob, that's where it ends up on the synthesizer, whatever `--knob-step` is.
5. The cable is never given more messages than it can carry.
6. My chord is never split once it has begun, and none of its notes is planned to start late. When
   its turn comes, it keeps as many of my guaranteed notes as can start in time.
7. Every note that I play either starts or is in the record as dropped, and every stolen voice is in
   the record too. The exception is a write to the record that fails or takes over 5 s. It's given
   up, its lines are lost, the music goes on, and the exit code is 1.
8. I never have more voices than my limit, counting those that are still fading.
9. A limit never keeps me from getting my guaranteed voices, or costs anyone else theirs. That's
   about who gets a voice, and not about time on the cable.
10. Only a key that's still down when its turn comes is brought back, and its note stops as any
    other does.
11. A knob that keeps trembling within the step, even at either end, doesn't keep the cable busy,
    unless a shutdown has begun.
12. When I turn a knob a full step or more and it stays that far away, it's sent.
13. However fast another device sends, the record that it causes never costs me a note, and no loss
    goes unrecorded, except in a write that's given up as rule 7 says.

## Other rules
These are the ones that neither SPEC.md nor README.md gives.

### Rigs and voices
- With two or more players and any guarantee, taking back one voice needs a `--max-delay` of
  `--chord-window`, one message's time and 1 ms. Each further voice of the largest guarantee needs
  two more messages, so at the defaults a guarantee above 4 gets the warning.
- A `--limit` has to name a player, and only once.
- Voices are taken in this order, whoever the thief is: unused, fading, sustained, held. Among
  equals the oldest goes, or the middle one of the oldest chord's notes that are on. A note that has
  faded for `--fade` is silent, so taking its voice isn't recorded.
- A guarantee counts and protects the notes that a key or a pedal keeps on, and not fading ones. So
  a held note may be stolen while an old sustained one is spared.
- A player who has their guarantee, or is at their limit, may lose a note to their own next one, but
  never to one of the same chord. That's decided note by note, so a chord may reach a limit partway.

### Notes and chords
- A key that's lifted before its note is sent still sounds, briefly, unless it was coming back.
- Striking a key again ends its earlier note, even under the pedal, and even if the new one is
  dropped.
- A device that leaves has its notes stopped even under another device's pedal, and its waiting
  notes dropped. Its knobs' positions are still sent.
- A chord is a player's notes within `--chord-window` of the first, so each note waits up to that
  long. A repeated pitch begins another chord, and the earlier one then needn't wait for its window.
- A chord is sent from the outside in: the top, the bass, the next highest, and so on. One that's
  cut to its limit, is thinned, or is larger than the voices that its player can get keeps its notes
  in that order too.
- A chord is only cut to its limit when its turn comes, and what's left is judged as any chord is.
  The rest are recorded as `limit`, in the order played, before the chord's other lines.
- A chord is late if its last note would start more than `--max-delay` after its first was played,
  counting two messages for a steal of a note that's on. The notes that a late chord loses steal
  nothing, and are recorded as `late`, in the order played, after the chord's `stolen` lines.
- If a player has more chords waiting than the cable could carry in time, the oldest is dropped
  whole, whatever their guarantee.

### Turns on the cable
- The cable carries the rest of a chord first, even if a late timer or a blocked output has delayed
  it. Then it carries stops, and then chords, which are judged when their turn comes.
- The turn passes to the next player after the one who last began a chord, in the order of `-p`. But
  players who wait for a guaranteed chord keep their places among themselves.
- Before each stop, the players are asked in turn for an urgent chord, as README.md defines it, and
  going ahead counts as their turn. Its window has to have ended, even if a repeated pitch has begun
  another chord. A stop waits from when its note is let go, or from its chord's turn if that's
  later.
- A knob gives way to waiting notes for up to `--max-delay`. It's then overdue, and alternates with
  chords. So a note may overtake a knob that was turned before it.

### Knobs
- Knobs belong to the synthesizer, so the last player to turn one wins, and a step is measured from
  the position that was last sent, whoever made it. A knob's first position is never skipped, and a
  movement that's skipped isn't recorded.
- A knob takes its place in line at the movement that puts it a step or more away, or once it has
  been still for 500 ms within the step. Its latest position is what's sent. Any movement that ends
  within the step costs it its place, but repeating its position isn't a movement.
- At shutdown, knobs ignore `--knob-gap` and `--knob-step`, since any movement may be the last
  that's heard.

### Mono lines
- A key comes back at three moments, if its player then has no note waiting and no shutdown has
  begun:
  - The `off` is sent for their note that was let go. A steal's `off` brings nothing back.
  - The key that was coming back is lifted, which cancels it even under the pedal.
  - A device of theirs leaves with a note waiting, even one that was coming back, and they have no
    note on. A note that's let go is on until its `off`, and one that's stolen until the thief's
    turn.
- The key may be on any of their devices, and its note may have been stolen or dropped. It keeps its
  velocity, and counts as played at that moment, so it waits for its window and its turn, and may be
  dropped.

### Live sessions and the record
- A device is disconnected if it doesn't begin with a valid `join`, or is unreachable for about 5 s.
  Nothing is recorded before a `join`.
- A last line with no newline is recorded with `reason=cut_off`, whatever it holds, and whether a
  close, a reset, a pulled plug or a shutdown ends the connection. A line's 4,096 bytes include its
  ending, and any longer one is recorded as `too_long`.
- Devices may still connect during a shutdown, until it stops listening. If the output is blocked
  then, the program gives up 5 s after the longest that the shutdown could take.
- Each session begins its part of the record with a `began` line that has the date.
- A device is held up, and isn't read, while its share of lines is waiting for the record's next
  write. That's 16,000, split evenly among the devices that have any there, but at least 1,000. All
  of a player's devices are held up while they have 100,000 there between them.
- A line of the record counts against the device whose line led to it. One that's decided at a
  chord's turn counts against the device whose note was the thief, or was dropped.

### Replays
- A replay hears all the lines that share a time before it sends anything. A live session may send
  between lines that arrive together.
- A live chord begins just after it's due, so one that a replay plays with no time to spare is late.
- A replay doesn't shut down while a knob is waiting to be still, so that knob is sent at its usual
  time.
