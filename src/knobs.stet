// Thins knob movements. Only a knob's latest position waits for the cable, so none has to queue.
import ./notes { Level }
import ./rig { KnobStep }

// A knob that has been still for this long has been left, so even a small change is sent.
const rest_time = 500ms

pub type Knobs { pub readonly step: KnobStep, all: Map<Level, Knob> = Map() }
  // A small change isn't due until its knob has rested.
  claim every _, knob in @all {
    if knob.is_pending() and is_small_change(knob.sent_position, knob.position, @step) {
      knob.moved_at + rest_time <= knob.due
    }
  }

type Knob {
  position: Level,
  sent_position: Level? = none,
  gap_ends: Duration,  // when its last message stops holding it back
  due: Duration,       // the earliest time for its next message
  moved_at: ProofOnly<Duration>,
}

pub data Setting { knob: Level, position: Level }

pub fn Knobs.new(step: KnobStep) -> Knobs { Knobs { step } }

fn Knob.is_pending(self) -> Bool { @sent_position != @position }

// A knob that has never been sent is a step away, wherever it is. So is one that has moved to 0 or
// 127, so that a tremble there can't keep it from being fully off or on.
fn Knob.is_a_step_away(self, step: KnobStep) -> Bool {
  sent = @sent_position else return true
  (@position - sent).abs() >= step or (@position is 0 | 127 and @position != sent)
}

pub fn Knobs.turn(edit self, setting: Setting, now: Duration) {
  claim every number: Level {
    @last_turned(number)
      == if number == setting.knob { setting.position } else { (old self).last_turned(number) }
  }

  claim every number: Level { @last_sent(number) == (old self).last_sent(number) }
  claim @step == old @step and @follows_movement(old self, setting, now)

  // A knob that's a step away waits only for its gap, and keeps its place however it moves on.
  claim if not is_small_change(@last_sent(setting.knob), setting.position, @step) {
    @all[setting.knob].due
      == if (old @all).get(setting.knob) is some(before) {
        if is_small_change(before.sent_position, before.position, @step) {
          max(before.gap_ends, now)
        } else {
          before.due
        }
      } else {
        now
      }
  }

  claim every number, before in old @all {
    if number != setting.knob { @all[number].due == before.due }
  }

  edit knob = @all.get(setting.knob) else {
    @all[setting.knob] = Knob {
      position: setting.position,
      gap_ends: now,
      due: now,
      moved_at: proof_only(now),
    }

    return
  }

  // A device that keeps repeating a position mustn't keep the knob from coming to rest.
  if setting.position == knob.position { return }

  was_waiting = knob.is_a_step_away(@step)
  knob.position = setting.position
  knob.moved_at = proof_only(now)
  if not knob.is_a_step_away(@step) {
    knob.due = max(knob.gap_ends, now + rest_time)
  } else if not was_waiting {
    // A knob that's already waiting keeps its place, or one that never rests would never be sent.
    knob.due = max(knob.gap_ends, now)
  }
}

// Returns the earliest time that a knob may be sent, or none if the synthesizer has every position.
pub fn Knobs.next_due(self) -> Duration? {
  claim (result is none) == (@pending_count() == 0)
  claim if result is none {
    every number: Level { @last_sent(number) == @last_turned(number) }
  }

  claim every _, knob in @all {
    if knob.is_pending() { result is some(time) and time <= knob.due }
  }

  @all[try @next_knob()].due
}

// Returns the position that has been due for longest, and holds that knob back until `next_due`.
pub fn Knobs.send(edit self, next_due: Duration) -> Setting? {
  claim every number: Level { @last_turned(number) == (old self).last_turned(number) }
  claim every number: Level {
    @last_sent(number)
      == if result is some(sent) and sent.knob == number {
        sent.position
      } else {
        (old self).last_sent(number)
      }
  }

  claim (result is none) == ((old self).pending_count() == 0)
  claim @pending_count() == (old self).pending_count() - Int(result is not none)
  claim @step == old @step
    and every number: Level { @moved_at(number) == (old self).moved_at(number) }
  claim if result is some(sent) and (old self).next_due() is some(due) {
    (old self).is_worth_sending(sent, due)
  }

  number = try @next_knob()
  edit knob = @all[number]
  knob.sent_position = knob.position
  knob.gap_ends = next_due
  knob.due = next_due
  Setting { knob: number, position: knob.position }
}

fn Knobs.next_knob(self) -> Level? {
  claim if result is some(number) {
    @all.has(number) and @all[number].is_pending() and every _, knob in @all {
      if knob.is_pending() { @all[number].due <= knob.due }
    }
  } else {
    every _, knob in @all { not knob.is_pending() }
  }

  var first: Level? = none
  for number, knob in @all {
    if not knob.is_pending() { continue }
    if first is some(other) and @all[other].due <= knob.due { continue }
    first = number
  }

  first
}

pub spec fn Knobs.last_turned(self, number: Level) -> Level? { @all.get(number)?.position }

pub spec fn Knobs.last_sent(self, number: Level) -> Level? {
  if @all.get(number) is some(knob) { knob.sent_position } else { none }
}

pub spec fn Knobs.moved_at(self, number: Level) -> Duration? {
  if @all.get(number) is some(knob) { knob.moved_at } else { none }
}

// A knob counts as moved just when it's given another position.
pub spec fn Knobs.follows_movement(self, before: Knobs, setting: Setting, now: Duration) -> Bool {
  every number: Level {
    @moved_at(number)
      == if number == setting.knob and before.last_turned(number) != setting.position {
        now
      } else {
        before.moved_at(number)
      }
  }
}

// Going to either end from anywhere else is never a small change.
spec fn is_small_change(sent: Level?, position: Level, step: Int) -> Bool {
  sent is some(from)
    and from - step < position < from + step
    and (position == from or 0 < position < 127)
}

// It's the knob's first position, or a step from its last message, or it has been still for 500 ms.
pub spec fn Knobs.is_worth_sending(self, setting: Setting, now: Duration) -> Bool {
  not is_small_change(@last_sent(setting.knob), setting.position, @step)
    or (@moved_at(setting.knob) is some(time) and time + 500ms <= now)
}

pub spec fn Knobs.pending_count(self) -> Int { @all.values().count(knob => knob.is_pending()) }
