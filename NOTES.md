# Notes

## Open questions
- **Does a guarantee protect a fading note?** If it did, a held note would sometimes be stolen while
  a fading one was left, which the spec forbids. So it doesn't. A guarantee covers the notes that
  are kept on by a key or a pedal, and a voice that's lent out is taken back when it's needed.
- **Is a note that only the pedal keeps on "fading"?** Here it isn't. It counts toward its player's
  guarantee, and is stolen after fading notes but before held ones.
- **Does a guarantee cover the cable?** Here it covers voices only. Players take turns on the cable,
  but any note is dropped if it would be too late.
- **What if a chord is larger than the voices that its player can get?** Dropping all of it would
  cost the player their guaranteed voices, so its outer notes are played and the rest are dropped.

## Rules that must always hold
1. Every note that starts is stopped: when I let go, when I disconnect, or at shutdown.
2. A note that I'm holding down is never stolen while a fading one could be.
3. Nobody takes my guaranteed voices, and I get them back when I play.
4. Wherever I leave a knob, that's where it ends up on the synthesizer.
5. The cable is never given more messages than it can carry.
6. My chord goes out in one piece and in time, or not at all.
7. Every stolen voice and every dropped note is in the record.
