# Notes

## Open questions
- **Do players with and without guarantees share one order of turns?** Here they do, except that
  those who wait for a guaranteed chord keep their places. Without that, the same sequencer would
  follow every guaranteed chord. The alternative is two orders that never affect each other.

## Rules that must always hold
1. Every note that starts is stopped: when I let go, when I disconnect, or at shutdown.
2. A note that I'm holding down is never stolen while a fading one could be.
3. Nobody takes my guaranteed voices, and I get them back when I play.
4. Wherever I leave a knob, that's where it ends up on the synthesizer.
5. The cable is never given more messages than it can carry.
6. My chord is never split once it has begun, and none of its notes is planned to start late. When
   its turn comes, it keeps as many of my guaranteed notes as can start in time.
7. Every note that I play either starts or is in the record as dropped, and every stolen voice is in
   the record too.

## Other rules
- Voices are taken in this order: unused, fading, sustained, held. Among equals the oldest goes.
- A guarantee doesn't protect a fading note. It covers the notes that a key or a pedal keeps on, and
  a voice that's lent out is taken back when it's needed.
- A sustained note isn't fading. It counts toward its player's guarantee and is protected by it, so
  a held note may be stolen while an old sustained one is spared.
- With two or more players and any guarantee, a rig is refused unless `--max-delay` covers taking
  back one voice: `--chord-window`, one message's time and 1 ms. It runs with a warning unless that
  also covers two more messages for each further voice of the largest guarantee. At the defaults,
  that's a guarantee above 4.
- A player who has their guarantee may lose a note to their own next one, but not within a chord.
- A note that has faded for `--fade` is silent, so taking its voice isn't recorded.
- A chord is a player's notes within `--chord-window` of the first, so each note waits up to that
  long. A repeated pitch begins another chord.
- A chord is a player's, and not a device's. So a note just before it, or the same pitch from their
  other device, can cut it in two, and the halves are sent or dropped apart.
- A chord is sent from the outside in: the top, the bass, the next highest, and so on.
- A chord that's larger than the voices that its player can get keeps its outer notes.
- A chord is late if its last note would start more than `--max-delay` after its first was played.
  A steal of a note that's on takes two messages.
- A late chord is thinned. It keeps as many notes as can start in time, from the outside in, but no
  more than its player's guarantee, which may leave none. The rest steal nothing, and are recorded
  as `late`, in the order played, after the chord's `stolen` lines.
- A chord that has begun is finished, even if a late timer or a blocked output delays it.
- A stalled driver gets its commands late. The worker can't see what waits in the pipe, so when the
  driver reads again, those come all at once.
- If a player has more chords waiting than the cable could carry in time, the oldest is dropped
  whole, whatever their guarantee.
- The cable carries the rest of a chord first, then stops, and then chords, with players in turn.
- While any player with a guarantee has a note waiting, even inside its chord window, the chords of
  players who are guaranteed 0 wait. They're judged when their turn comes.
- The turn passes to the next player after the one who last began a chord, in the order of `-p`. But
  players who wait for a guaranteed chord keep their places among themselves.
- A knob gives way to waiting notes for up to `--max-delay`, and then alternates with chords. So a
  note may overtake a knob that was turned before it.
- Knobs belong to the synthesizer, and the last player to turn one wins. At shutdown they ignore
  `--knob-gap`.
- A key that's lifted before its note is sent still sounds, briefly.
- Striking a key again ends its earlier note, even under the pedal, and even if the new one is dropped.
- A device that leaves has its notes stopped even under another device's pedal, and its waiting
  notes dropped. Its knobs' positions are still sent.
- A device is disconnected if it doesn't begin with a valid `join`, sends a line of over 4,096 bytes
  with its ending, or is unreachable for about 5 s.
- A joined device's last line isn't acted on if it has no newline, whatever it holds, and whether a
  close, a reset, a pulled plug or a shutdown ends the connection. It's recorded as `ignored` with
  `reason=cut_off`, or with `too_long` if it's over the limit. Nothing is recorded before a `join`.
- At shutdown, devices may still connect and turn knobs until all have been quiet for 100 ms, or for
  2 s. A knob that's turned later is lost, and like any line that's unread by then, isn't recorded.
- If the output is blocked at shutdown, the worker gives up 5 s after the longest that could take.
- The record is added to, and each session begins with a `began` line that has the date. If it can't
  be written, the music goes on.
- A replay hears all the lines that share a time before it sends anything. A live session may send
  between lines that arrive together.
- A live chord begins just after it's due, so one that a replay plays with no time to spare is late.
- A replay shuts down once its last event has played out. A score with a mistake plays nothing.
