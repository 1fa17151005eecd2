// The fixed facts of a session: the synthesizer, its cable and who plays it.

pub type VoiceCount = Int where 1 <= it <= 128
pub type Guarantee = Int where 0 <= it <= 128
pub type Rate = Int where 1 <= it <= 10_000  // messages per second
pub type Span = Duration where 0s <= it <= 1m

// A player's position in the rig's list of players.
pub type PlayerId = Size

pub data Rig {
  voices: VoiceCount,
  guarantees: List<Guarantee>,  // one for each player
  rate: Rate = 100,
  max_delay: Span = 100ms,    // how long after it's played a note may still start
  chord_window: Span = 10ms,  // notes that are played within this time make one chord
  fade: Span = 300ms,         // how long a note can be heard after it's stopped
  knob_gap: Span = 50ms,      // the least time between two messages for one knob
} where guarantees.sum() <= voices, "more voices are guaranteed than the synthesizer has"

// The time that one message takes on the cable.
pub fn Rig.message_time(self) -> Duration {
  claim result.micros() * @rate >= 1_000_000

  1us * 1_000_000.ceil_div(@rate)
}

expect Rig { voices: 1, guarantees: [], rate: 100 }.message_time() == 10ms
expect Rig { voices: 1, guarantees: [], rate: 3 }.message_time() == 333_334us
