// Plays the performances that generators.tests makes, and has judges.tests judge each one.
import ./generators {
  Change, Few, Headroom, Setup, Step, Tremble, crowded_steps, hurried_steps, knob_steps,
  leaving_steps, perform,
}
import ./knobs { Setting }
import ./rig { Rig }
import ./score { Output }

test "any performance keeps the rules" (setup: Setup, steps: List<Step>) {
  perform(setup.rig(), steps).judge()
}

test "a long, crowded performance keeps the rules" (setup: Setup, seed: u32) {
  perform(setup.rig(), crowded_steps(seed)).judge()
}

test "players with limits keep the rules" (setup: Setup, headroom: Headroom, seed: u32) {
  perform(setup.rig(headroom), crowded_steps(seed)).judge()
}

// With more voices, several players' chords and knobs often wait beside many stops.
test "players who let go of many notes keep the rules" (setup: Setup, room: Headroom, seed: u32) {
  var rig = setup.rig(room)
  rig.voices += 10
  perform(rig, hurried_steps(seed)).judge()
}

test "stops never cost a guaranteed chord that has voices and time" (setup: Setup, change: Change) {
  performance = change.perform(setup)
  chord = change.chord()

  // The cable may be in the middle of one stop when the chord's window ends.
  message_time = performance.message_time()
  time_needed = max(message_time * chord.size, 1ms * change.delay + message_time)
  if performance.rig.chord_window + time_needed <= performance.rig.max_delay {
    expect chord.all(id => performance.started_at(id).size == 1)
  }

  performance.judge()
}

test "knobs with a step keep the rules" (setup: Setup, step: Few, seed: u32) {
  perform(Rig { ..setup.rig(), knob_step: step + 1 }, knob_steps(seed)).judge()
}

test "a worn knob gets to its end at once, and stays off the cable" (tremble: Tremble, seed: u32) {
  var expected: List<Output> = [:sent(0s, :knob(Setting { knob: 7, position: tremble.from }))]
  if tremble.from != tremble.end() {
    expected.push(:sent(tremble.interval(), :knob(Setting { knob: 7, position: tremble.end() })))
  }

  expect tremble.perform(seed).outputs == expected
}

test "mono lines keep the rules" (setup: Setup, others: [Bool; 2], seed: u32) {
  perform(setup.rig_with_mono_lines(others), crowded_steps(seed)).judge_with_mono_lines()
}

test "a leave never silences a mono line that has a key down" (seed: u32) {
  // The cable is never too busy for the line.
  rig = Rig { voices: 2, guarantees: [1, 0, 0], limits: [1, none, none], rate: 1000 }
  performance = perform(rig, leaving_steps(seed))

  // The line has to be sounding when the last step turns its knob.
  expect performance.outputs.last_items(2) is [:sent(_, :knob(_)), :sent(_, :voice(:stop(_, _)))]

  performance.judge_with_mono_lines()
}
