// Makes rigs and performances out of the values that Stet generates for performance.tests.
import random
import ./judges { Performance, play_cues }
import ./knobs { Setting }
import ./mixer { Event }
import ./notes { Device, Level }
import ./rig { Rig }
import ./score { Cue }

// Few keys, knobs and devices, so that they often meet.
pub type Few = Int where 0 <= it <= 3

pub type Gesture =
  | press(Few)
  | lift(Few)
  | chord(size: Few)
  | pedal_down
  | pedal_up
  | turn(Few, Level)
  | leave

pub table Pause | time: Duration {
  no_pause      | 0ms
  tiny          | 3ms
  short         | 25ms
  long          | 400ms
}

pub table Cable | rate: rig.Rate {
  slow          | 30
  usual         | 100
  fast          | 1000
}

// The choices for each setting of time. `slack` is how far --max-delay exceeds --chord-window.
pub table Length | window: rig.Span | slack: rig.Span | fade: rig.Span | knob_gap: rig.Span {
  usual          | 10ms             | 90ms            | 300ms          | 50ms
  least          | 0ms              | 1us             | 0ms            | 0ms
  short          | 3ms              | 30ms            | 25ms           | 15ms
  long           | 28ms             | 500ms           | 2s             | 700ms
}

pub data Step { pause: Pause, device: Few, gesture: Gesture }

pub data Setup {
  spare: Few,
  ann: Few,
  bob: Few,
  cable: Cable,
  window: Length,
  slack: Length,
  fade: Length,
  knob_gap: Length,
}

// How far each player's limit is above the lowest that they could have, if they have one.
pub data Headroom { ann: Few? = none, bob: Few? = none, cat: Few? = none }

// None of these limits makes a mono line.
fn Headroom.limits(self, voices: Int, guarantees: [rig.Guarantee]) -> List<rig.VoiceCount?> {
  var limits = List<rig.VoiceCount?>()
  for player, room in [@ann, @bob, @cat] {
    lowest = max(guarantees[player], 2)
    limits.push(
      if room is some(more) and lowest <= voices { min(lowest + more, voices) } else { none }
    )
  }

  limits
}

pub fn Setup.rig(self, headroom: Headroom = Headroom {}) -> Rig {
  voices = max(@ann + @bob + @spare, 1)
  guarantees: List<rig.Guarantee> = [@ann, @bob, 0]
  Rig {
    voices,
    guarantees,
    limits: headroom.limits(voices, guarantees),
    rate: @cable.rate,
    max_delay: @window.window + @slack.slack,
    chord_window: @window.window,
    fade: @fade.fade,
    knob_gap: @knob_gap.knob_gap,
  }
}

// Ann has a mono line, and `others` says whether Bob and Cat do.
pub fn Setup.rig_with_mono_lines(self, others: [Bool; 2]) -> Rig {
  var rig = @rig()
  for player in 0..3 {
    if player == 0 or others[player - 1] {
      rig.guarantees[player] = min(rig.guarantees[player], 1)
      rig.limits[player] = 1
    }
  }

  rig
}

pub fn perform(rig: Rig, steps: [Step]) -> Performance {
  var cues = List<Cue>(), chords = List<List<Int>>(), at = 0s, velocity = 0
  for step in steps {
    if velocity > 120 { break }  // There are no velocities left to tell notes apart.
    device = Device { player: step.device % 3, number: step.device }
    at += step.pause.time

    var events = List<Event>()
    match step.gesture {
      :press(key) => {
        velocity += 1
        events.push(:key_down(key, velocity))
      }
      :chord(size) => {
        at += rig.chord_window + 1us
        chords.push(List.filled_by(size + 2, key => velocity + 1 + key))
        for key in 0..size + 2 {
          velocity += 1
          events.push(:key_down(key, velocity))
        }
      }
      :lift(key) => events.push(:key_up(key))
      :pedal_down => events.push(:pedal_down)
      :pedal_up => events.push(:pedal_up)
      :turn(knob, position) => events.push(:knob(Setting { knob, position }))
      :leave => events.push(:leave)
    }

    for event in events { cues.push(Cue { at, device, event }) }
  }

  play_cues(rig, cues, chords)
}

pub fn crowded_steps(seed: u32) -> List<Step> {
  var dice = random.new(seed)
  List.filled_by(150, _ => {
    key = dice.below(4)
    gestures: List<Gesture> = [
      :press(key),
      :press(key),
      :lift(key),
      :lift(key),
      :chord(key),
      :pedal_down,
      :pedal_up,
      :turn(key, dice.below(4)),
      :leave,
    ]
    Step {
      pause: Pause.all[dice.below(4)],
      device: dice.below(4),
      gesture: gestures[dice.below(9)],
    }
  })
}

// These have fewer rests, and chords in place of lifted keys, so many notes are let go at once.
pub fn hurried_steps(seed: u32) -> List<Step> {
  var dice = random.new(seed), steps = crowded_steps(seed)
  for edit step in steps {
    if step.pause is :long and dice.below(2) == 0 { step.pause = :short }
    if step.gesture is :lift(key) { step.gesture = :chord(key) }
  }

  steps
}

// Most of the gestures turn one of two knobs, so that a knob often moves again before it's sent.
// They stay near the bottom, near the middle or near the top.
pub fn knob_steps(seed: u32) -> List<Step> {
  var dice = random.new(seed), steps = crowded_steps(seed)
  lowest = [0, 62, 124][dice.below(3)]
  for edit step in steps {
    if dice.below(3) > 0 { step.gesture = :turn(dice.below(2), lowest + dice.below(4)) }
  }

  steps
}

// One of Ann's devices holds a key, and the other keeps leaving. Long after, Bob turns a knob.
pub fn leaving_steps(seed: u32) -> List<Step> {
  var dice = random.new(seed)
  var steps: List<Step> = [Step { pause: :long, device: 0, gesture: :press(3) }]
  for _ in 0..40 {
    key = dice.below(3)
    gestures: List<Gesture> = [:press(key), :lift(key), :leave]
    gesture = gestures[dice.below(3)]
    device: Few = if gesture is :leave or dice.below(2) == 0 { 3 } else { 0 }
    steps.push(Step { pause: Pause.all[dice.below(4)], device, gesture })
  }

  steps.push(Step { pause: :long, device: 1, gesture: :turn(0, 0) })
  steps
}

pub type Dozens = Int where 0 <= it <= 24

// Many notes are let go at once, by Ann's pedal or by Bob's leaving. Ann plays `delay` ms later.
pub data Change { let_go: Dozens, is_by_bob: Bool, delay: Dozens, size: Few, is_limited: Bool }

// The notes of Ann's chord. Each number is both a pitch and a velocity.
pub fn Change.chord(self) -> List<Int> { List.filled_by(@size + 1, key => 60 + key) }

// The rig has a guarantee for Ann, and enough unused voices for her chord.
pub fn Change.perform(self, setup: Setup) -> Performance {
  chord = @chord()
  voices = @let_go + chord.size + setup.spare
  rig = Rig {
    ..setup.rig(),
    voices,
    guarantees: [min(setup.ann + 1, chord.size), 0, 0],
    limits: [if @is_limited { voices - setup.spare } else { none }, none, none],
  }

  ann = Device { player: 0, number: 0 }
  other = if @is_by_bob { Device { player: 1, number: 1 } } else { ann }
  var cues: List<Cue> = [Cue { at: 0s, device: other, event: :pedal_down }]
  for key in 0..@let_go {
    cues.push(Cue { at: 1s * key, device: other, event: :key_down(key, key + 1) })
    cues.push(Cue { at: 1s * key, device: other, event: :key_up(key) })
  }

  cues.push(Cue { at: 1m, device: other, event: if @is_by_bob { :leave } else { :pedal_up } })
  for id in chord {
    cues.push(Cue { at: 1m + 1ms * @delay, device: ann, event: :key_down(id, id) })
  }

  play_cues(rig, cues, [chord])
}

// Knob 7 is turned from anywhere to an end, and then keeps trembling there, within the step.
pub data Tremble { from: Level, is_at_top: Bool, step: rig.KnobStep, pause: Dozens }

pub fn Tremble.end(self) -> Level {
  if @is_at_top { 127 } else { 0 }
}

// The time from one movement to the next.
pub fn Tremble.interval(self) -> Duration { 50ms + 10ms * @pause }

pub fn Tremble.perform(self, seed: u32) -> Performance {
  var dice = random.new(seed), positions: List<Level> = [@from, @end()]
  while positions.size < 100 {
    away = dice.below(@step)
    positions += [if @is_at_top { 127 - away } else { away }, @end()]
  }

  device = Device { player: 0, number: 0 }
  cues = List.filled_by(positions.size, n => {
    Cue { at: @interval() * n, device, event: :knob(Setting { knob: 7, position: positions[n] }) }
  })

  play_cues(Rig { voices: 1, guarantees: [0], knob_step: @step }, cues, [])
}
