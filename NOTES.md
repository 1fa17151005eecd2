# Notes

## Rules that must always hold
1. Every note that starts is stopped: when I let go, when I disconnect, or at shutdown. No chord
   begins ahead of a stop that has waited longer than `--max-delay`.
2. A note that I'm holding down is never stolen while a fading one could be. For a player at their
   limit, that speaks of their own voices only.
3. Nobody takes my guaranteed voices, and I get them back when I play.
4. Wherever I leave a knob, that's where it ends up on the synthesizer, whatever `--knob-step` is.
5. The cable is never given more messages than it can carry.
6. My chord is never split once it has begun, and none of its notes is planned to start late. When
   its turn comes, it keeps as many of my guaranteed notes as can start in time.
7. Every note that I play either starts or is in the record as dropped, and every stolen voice is in
   the record too. The exception is a write to the record that fails or takes over 5 s. It's given
   up, its lines are lost, the music goes on, and the exit code is 1.
8. I never have more voices than my limit, counting those that are still fading.
9. A limit never keeps me from getting my guaranteed voices, or costs anyone else theirs. That's
   about who gets a voice, and not about time on the cable.
10. Only a key that's still down when its turn comes is brought back, and its note stops as any
    other does.
11. A knob that keeps trembling within the step, even at either end, doesn't keep the cable busy,
    unless a shutdown has begun.
12. When I turn a knob a full step or more and it stays that far away, it's sent.
13. However fast another device sends, the record that it causes never costs me a note, and no loss
    goes unrecorded, except in a write that's given up as rule 7 says.

## Other rules
- Voices are taken in this order: unused, fading, sustained, held. Among equals the oldest goes.
- If the oldest equals are several notes of one chord that are on, the middle one by pitch goes, or
  the lower of the two in the middle, whoever the thief is.
- A guarantee doesn't protect a fading note. It covers the notes that a key or a pedal keeps on, and
  a voice that's lent out is taken back when it's needed.
- A sustained note isn't fading. It counts toward its player's guarantee and is protected by it, so
  a held note may be stolen while an old sustained one is spared.
- With two or more players and any guarantee, a rig is refused unless `--max-delay` covers taking
  back one voice: `--chord-window`, one message's time and 1 ms. It runs with a warning unless that
  also covers two more messages for each further voice of the largest guarantee. At the defaults,
  that's a guarantee above 4.
- A player who has their guarantee may lose a note to their own next one, but not within a chord.
- A `--limit` names a player, once. It's from 1 to `--voices`, and no less than their guarantee.
  Limits play no part in refusing a rig or warning of it.
- A voice counts toward a player's limit from when their note is given it until another player's is,
  even after the note has stopped and faded.
- A player at their limit takes only their own voices, in the usual order, and never from the same
  chord. That's decided note by note, so a chord may reach the limit partway.
- A note that has faded for `--fade` is silent, so taking its voice isn't recorded.
- A chord is a player's notes within `--chord-window` of the first, so each note waits up to that
  long. A repeated pitch begins another chord.
- A chord is a player's, and not a device's. So a note just before it, or the same pitch from their
  other device, can cut it in two, and the halves are sent or dropped apart.
- A chord is sent from the outside in: the top, the bass, the next highest, and so on.
- A chord that's larger than the voices that its player can get keeps its outer notes.
- When its turn comes, a chord with more notes than its player's limit keeps that many, from the
  outside in. The rest are recorded as `limit`, in the order played, before the chord's other lines.
  What's left is judged as any chord is. One that's dropped before its turn has no `limit` lines.
- A chord is late if its last note would start more than `--max-delay` after its first was played.
  A steal of a note that's on takes two messages.
- A late chord is thinned. It keeps as many notes as can start in time, from the outside in, but no
  more than its player's guarantee, which may leave none. The rest steal nothing, and are recorded
  as `late`, in the order played, after the chord's `stolen` lines.
- A chord that has begun is finished, even if a late timer or a blocked output delays it.
- A stalled driver gets its commands late. The worker can't see what waits in the pipe, so when the
  driver reads again, those come all at once.
- If a player has more chords waiting than the cable could carry in time, the oldest is dropped
  whole, whatever their guarantee.
- The cable carries the rest of a chord first, then stops, and then chords, with players in turn.
- But a guaranteed player's next chord goes ahead of the waiting stops if, cut to its limit, it
  would be late after all of them, and can start now, whole and in time, on unused or stopped voices
  that its player may take. That's asked before each stop, of the players in turn, and counts as
  their turn. Its `--chord-window` has to have ended, even if a repeated pitch has begun another
  chord.
- No chord goes ahead of stops when it's an overdue knob's turn, or once stops have been waiting,
  without a break, for longer than `--max-delay`. A stop waits from when its note is let go, or from
  its chord's turn if it was let go before that.
- While any player with a guarantee has a note waiting, even inside its chord window, the chords of
  players who are guaranteed 0 wait. They're judged when their turn comes.
- The turn passes to the next player after the one who last began a chord, in the order of `-p`. But
  players who wait for a guaranteed chord keep their places among themselves.
- A knob gives way to waiting notes for up to `--max-delay`, and then alternates with chords. So a
  note may overtake a knob that was turned before it.
- Knobs belong to the synthesizer, and the last player to turn one wins. At shutdown they ignore
  `--knob-gap` and `--knob-step`, since any movement may be the last that's heard.
- A knob's first position is never skipped. A later movement is, and isn't recorded, if it ends less
  than `--knob-step` from the position that was last sent, whoever made it.
- Positions 0 and 127 count as a full step from any other position that was last sent.
- A knob begins to wait for the cable at the movement that takes it a step or more away, and its
  latest position is sent. If it comes back within the step first, it loses its place.
- A knob that's within the step, but not where it was last sent, begins to wait once it has been
  still for 500 ms. Moving it again loses that place, but repeating its position isn't a movement.
- A key that's lifted before its note is sent still sounds, briefly, unless it was coming back.
- Striking a key again ends its earlier note, even under the pedal, and even if the new one is dropped.
- A device that leaves has its notes stopped even under another device's pedal, and its waiting
  notes dropped. Its knobs' positions are still sent.
- A limit of 1 is a mono line. When the `off` is sent for that player's note that was let go, and
  they have no note waiting, the last pressed of their keys that are down comes back, with the
  velocity that it had. It may be on any of their devices, and its note stolen or dropped.
- A key that comes back is a note that's played at that moment, so it waits for its window and its
  turn, and may be dropped. Nothing comes back after a steal's `off`, after a note is dropped at its
  turn, or once a shutdown has begun.
- Until its turn, a key that's coming back is dropped as `cancelled` if its player strikes any key.
  It's also `cancelled` if it's lifted, even under the pedal. Then the last pressed of the keys that
  are still down comes back, as played at that moment.
- The last pressed key also comes back when a device leaves with a note waiting, even one that was
  coming back, if its mono line then has no note on or waiting. A note that's let go is on until its
  `off`, and one that's stolen until the thief's turn.
- A device is disconnected if it doesn't begin with a valid `join`, sends a line of over 4,096 bytes
  with its ending, or is unreachable for about 5 s.
- A joined device's last line isn't acted on if it has no newline, whatever it holds, and whether a
  close, a reset, a pulled plug or a shutdown ends the connection. It's recorded as `ignored` with
  `reason=cut_off`, or with `too_long` if it's over the limit. Nothing is recorded before a `join`.
- At shutdown, devices may still connect and turn knobs until all have been quiet for 100 ms, or for
  2 s. A knob that's turned later is lost, and like any line that's unread by then, isn't recorded.
  Time that a device spends waiting for the record is added to that, up to 5 s.
- If the output is blocked at shutdown, the worker gives up 5 s after the longest that could take.
- The record is added to, and each session begins with a `began` line that has the date.
- A device isn't read while its share of lines is waiting for the record's next write. That's
  16,000, split evenly among the devices that have any there, but at least 1,000. None of a player's
  devices is read while they have 100,000 there between them, which takes dozens of connections.
- A line of the record counts against the device whose line led to it. One that's decided at a
  chord's turn counts against the device whose note was the thief, or was dropped.
- A replay hears all the lines that share a time before it sends anything. A live session may send
  between lines that arrive together.
- A live chord begins just after it's due, so one that a replay plays with no time to spare is late.
- A replay shuts down once its last event has played out, even if that's a knob that has to be still
  first. A score with a mistake plays nothing.
