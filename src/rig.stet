// The fixed facts of a session: the synthesizer, its cable and who plays it.

pub type VoiceCount = Int where 1 <= it <= 128
pub type Guarantee = Int where 0 <= it <= 128
pub type Rate = Int where 1 <= it <= 10_000  // messages per second
pub type KnobStep = Int where 1 <= it <= 127
pub type Span = Duration where 0s <= it <= 1m

// A player's position in the rig's list of players.
pub type PlayerId = Size

pub data Rig {
  voices: VoiceCount,
  guarantees: List<Guarantee>,     // one for each player
  limits: List<VoiceCount?> = [],  // in the same order. Players past its end have none
  rate: Rate = 100,
  max_delay: Span = 100ms,    // how long after it's played a note may still start
  chord_window: Span = 10ms,  // notes that are played within this time make one chord
  fade: Span = 300ms,         // how long a note can be heard after it's stopped
  knob_gap: Span = 50ms,      // the least time between two messages for one knob
  knob_step: KnobStep = 1,    // a knob that's nearer than this to its last message is held back
}
  where guarantees.sum() <= voices, "more voices are guaranteed than the synthesizer has",
    every player, limit in limits {
      if limit is some(most) { player < guarantees.size and guarantees[player] <= most }
    }, "a player's limit is below their guarantee"

pub fn Rig.has_guarantee(self, player: PlayerId) -> Bool { @guarantees[player] > 0 }

// The most voices that the player may have, if they're limited.
pub fn Rig.limit(self, player: Int) -> VoiceCount? { try @limits.get(player) }

pub fn Rig.is_mono(self, player: Int) -> Bool { @limit(player) == 1 }

// The time that one message takes on the cable.
pub fn Rig.message_time(self) -> Duration {
  claim result.micros() * @rate >= 1_000_000

  1us * 1_000_000.ceil_div(@rate)
}

expect Rig { voices: 1, guarantees: [], rate: 100 }.message_time() == 10ms
expect Rig { voices: 1, guarantees: [], rate: 3 }.message_time() == 333_334us

// A live session begins each chord a little after it's due.
const timer_allowance = 1ms

// The most voices that any player may have to take back. One who's alone lends nothing.
pub fn Rig.most_to_take_back(self) -> Guarantee {
  if @guarantees.size < 2 { 0 } else { @guarantees.max() else 0 }
}

expect Rig { voices: 4, guarantees: [1, 3] }.most_to_take_back() == 3
expect Rig { voices: 4, guarantees: [4] }.most_to_take_back() == 0

// The least `max_delay` with which one chord can take back this many voices, on an idle cable. Each
// takes a stop and then a start.
pub fn Rig.time_to_take_back(self, count: Guarantee) -> Duration {
  if count == 0 { return 0s }
  @chord_window + @message_time() * (2 * count - 1) + timer_allowance
}

expect Rig { voices: 4, guarantees: [1, 3] }.time_to_take_back(3) == 61ms
expect Rig { voices: 4, guarantees: [0, 0], rate: 1 }.time_to_take_back(0) == 0s
