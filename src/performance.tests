// Plays generated performances, and has each one judged.
import random
import ./judges { Performance, play_cues }
import ./knobs { Setting }
import ./mixer { Event }
import ./notes { Device, Level }
import ./rig { Rig }
import ./score { Cue, Output }

// Few keys, knobs and devices, so that they often meet.
type Few = Int where 0 <= it <= 3

type Gesture =
  | press(Few)
  | lift(Few)
  | chord(size: Few)
  | pedal_down
  | pedal_up
  | turn(Few, Level)
  | leave

table Pause | time: Duration {
  no_pause  | 0ms
  tiny      | 3ms
  short     | 25ms
  long      | 400ms
}

table Cable | rate: rig.Rate {
  slow      | 30
  usual     | 100
  fast      | 1000
}

// The choices for each setting of time. `slack` is how far --max-delay exceeds --chord-window.
table Length | window: rig.Span | slack: rig.Span | fade: rig.Span | knob_gap: rig.Span {
  usual      | 10ms             | 90ms            | 300ms          | 50ms
  least      | 0ms              | 1us             | 0ms            | 0ms
  short      | 3ms              | 30ms            | 25ms           | 15ms
  long       | 28ms             | 500ms           | 2s             | 700ms
}

data Step { pause: Pause, device: Few, gesture: Gesture }

data Setup {
  spare: Few,
  ann: Few,
  bob: Few,
  cable: Cable,
  window: Length,
  slack: Length,
  fade: Length,
  knob_gap: Length,
}

// How far each player's limit is above the lowest that they could have, if they have one.
data Headroom { ann: Few? = none, bob: Few? = none, cat: Few? = none }

// None of these limits makes a mono line.
fn Headroom.limits(self, voices: Int, guarantees: [rig.Guarantee]) -> List<rig.VoiceCount?> {
  var limits = List<rig.VoiceCount?>()
  for player, room in [@ann, @bob, @cat] {
    lowest = max(guarantees[player], 2)
    limits.push(
      if room is some(more) and lowest <= voices { min(lowest + more, voices) } else { none }
    )
  }

  limits
}

fn Setup.rig(self, headroom: Headroom = Headroom {}) -> Rig {
  voices = max(@ann + @bob + @spare, 1)
  guarantees: List<rig.Guarantee> = [@ann, @bob, 0]
  Rig {
    voices,
    guarantees,
    limits: headroom.limits(voices, guarantees),
    rate: @cable.rate,
    max_delay: @window.window + @slack.slack,
    chord_window: @window.window,
    fade: @fade.fade,
    knob_gap: @knob_gap.knob_gap,
  }
}

fn perform(rig: Rig, steps: [Step]) -> Performance {
  var cues = List<Cue>(), chords = List<List<Int>>(), at = 0s, velocity = 0
  for step in steps {
    if velocity > 120 { break }  // There are no velocities left to tell notes apart.
    device = Device { player: step.device % 3, number: step.device }
    at += step.pause.time

    var events = List<Event>()
    match step.gesture {
      :press(key) => {
        velocity += 1
        events.push(:key_down(key, velocity))
      }
      :chord(size) => {
        at += rig.chord_window + 1us
        chords.push(List.filled_by(size + 2, key => velocity + 1 + key))
        for key in 0..size + 2 {
          velocity += 1
          events.push(:key_down(key, velocity))
        }
      }
      :lift(key) => events.push(:key_up(key))
      :pedal_down => events.push(:pedal_down)
      :pedal_up => events.push(:pedal_up)
      :turn(knob, position) => events.push(:knob(Setting { knob, position }))
      :leave => events.push(:leave)
    }

    for event in events { cues.push(Cue { at, device, event }) }
  }

  play_cues(rig, cues, chords)
}

test "any performance keeps the rules" (setup: Setup, steps: List<Step>) {
  perform(setup.rig(), steps).judge()
}

fn crowded_steps(seed: u32) -> List<Step> {
  var dice = random.new(seed)
  List.filled_by(150, _ => {
    key = dice.below(4)
    gestures: List<Gesture> = [
      :press(key),
      :press(key),
      :lift(key),
      :lift(key),
      :chord(key),
      :pedal_down,
      :pedal_up,
      :turn(key, dice.below(4)),
      :leave,
    ]
    Step {
      pause: Pause.all[dice.below(4)],
      device: dice.below(4),
      gesture: gestures[dice.below(9)],
    }
  })
}

test "a long, crowded performance keeps the rules" (setup: Setup, seed: u32) {
  perform(setup.rig(), crowded_steps(seed)).judge()
}

test "players with limits keep the rules" (setup: Setup, headroom: Headroom, seed: u32) {
  perform(setup.rig(headroom), crowded_steps(seed)).judge()
}

// Many notes are let go at once, by Ann's pedal or by Bob's leaving. Ann plays `delay` ms later.
data Change { let_go: Dozens, is_by_bob: Bool, delay: Dozens, size: Few, is_limited: Bool }
type Dozens = Int where 0 <= it <= 24

test "stops never cost a guaranteed chord that has voices and time" (setup: Setup, change: Change) {
  size = change.size + 1
  voices = change.let_go + size + setup.spare
  rig = Rig {
    ..setup.rig(),
    voices,
    guarantees: [min(setup.ann + 1, size), 0, 0],
    limits: [if change.is_limited { voices - setup.spare } else { none }, none, none],
  }

  ann = Device { player: 0, number: 0 }
  other = if change.is_by_bob { Device { player: 1, number: 1 } } else { ann }
  var cues: List<Cue> = [Cue { at: 0s, device: other, event: :pedal_down }]
  for key in 0..change.let_go {
    cues.push(Cue { at: 1s * key, device: other, event: :key_down(key, key + 1) })
    cues.push(Cue { at: 1s * key, device: other, event: :key_up(key) })
  }

  cues.push(Cue { at: 1m, device: other, event: if change.is_by_bob { :leave } else { :pedal_up } })
  chord = List.filled_by(size, key => 60 + key)
  for id in chord {
    cues.push(Cue { at: 1m + 1ms * change.delay, device: ann, event: :key_down(id, id) })
  }

  performance = play_cues(rig, cues, [chord])

  // The cable may be in the middle of one stop when the chord's window ends.
  message_time = performance.message_time()
  if rig.chord_window + max(message_time * size, 1ms * change.delay + message_time)
      <= rig.max_delay {
    expect chord.all(id => performance.started_at(id).size == 1)
  }

  performance.judge()
}

// With more voices and fewer rests, several players' chords and knobs often wait beside many stops.
test "players who let go of many notes keep the rules" (setup: Setup, room: Headroom, seed: u32) {
  var dice = random.new(seed), steps = crowded_steps(seed), rig = setup.rig(room)
  for edit step in steps {
    if step.pause is :long and dice.below(2) == 0 { step.pause = :short }
    if step.gesture is :lift(key) { step.gesture = :chord(key) }
  }

  rig.voices += 10
  perform(rig, steps).judge()
}

// Most of the gestures turn one of two knobs, so that a knob often moves again before it's sent.
// They stay near the bottom, near the middle or near the top.
test "knobs with a step keep the rules" (setup: Setup, step: Few, seed: u32) {
  var dice = random.new(seed), steps = crowded_steps(seed)
  lowest = [0, 62, 124][dice.below(3)]
  for edit each_step in steps {
    if dice.below(3) > 0 {
      each_step.gesture = :turn(dice.below(2), lowest + dice.below(4))
    }
  }

  perform(Rig { ..setup.rig(), knob_step: step + 1 }, steps).judge()
}

// A knob is turned from anywhere to an end, and then keeps trembling there, within the step.
data Tremble { from: Level, is_at_top: Bool, step: rig.KnobStep, pause: Dozens }

test "a worn knob gets to its end at once, and stays off the cable" (tremble: Tremble, seed: u32) {
  end: Level = if tremble.is_at_top { 127 } else { 0 }
  var dice = random.new(seed), positions: List<Level> = [tremble.from, end]
  while positions.size < 100 {
    away = dice.below(tremble.step)
    positions += [if tremble.is_at_top { 127 - away } else { away }, end]
  }

  device = Device { player: 0, number: 0 }
  pause = 50ms + 10ms * tremble.pause
  cues = List.filled_by(positions.size, n => {
    Cue { at: pause * n, device, event: :knob(Setting { knob: 7, position: positions[n] }) }
  })

  var expected: List<Output> = [:sent(0s, :knob(Setting { knob: 7, position: tremble.from }))]
  if tremble.from != end {
    expected.push(:sent(pause, :knob(Setting { knob: 7, position: end })))
  }

  rig = Rig { voices: 1, guarantees: [0], knob_step: tremble.step }
  expect play_cues(rig, cues, []).outputs == expected
}

test "mono lines keep the rules" (setup: Setup, others: [Bool; 2], seed: u32) {
  var rig = setup.rig()
  for player in 0..3 {
    if player == 0 or others[player - 1] {
      rig.guarantees[player] = min(rig.guarantees[player], 1)
      rig.limits[player] = 1
    }
  }

  perform(rig, crowded_steps(seed)).judge_with_mono_lines()
}

// One device holds a key, and the other keeps leaving. The cable is never too busy for the line.
test "a leave never silences a mono line that has a key down" (seed: u32) {
  var dice = random.new(seed)
  var steps: List<Step> = [Step { pause: :long, device: 0, gesture: :press(3) }]
  for _ in 0..40 {
    key = dice.below(3)
    gestures: List<Gesture> = [:press(key), :lift(key), :leave]
    gesture = gestures[dice.below(3)]
    device: Few = if gesture is :leave or dice.below(2) == 0 { 3 } else { 0 }
    steps.push(Step { pause: Pause.all[dice.below(4)], device, gesture })
  }

  // The line has to be sounding when this knob, long after, is turned.
  steps.push(Step { pause: :long, device: 1, gesture: :turn(0, 0) })
  rig = Rig { voices: 2, guarantees: [1, 0, 0], limits: [1, none, none], rate: 1000 }
  performance = perform(rig, steps)
  expect performance.outputs.last_items(2) is [:sent(_, :knob(_)), :sent(_, :voice(:stop(_, _)))]

  performance.judge_with_mono_lines()
}
