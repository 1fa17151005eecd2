test "a sweep is thinned to its latest position" {
  var knobs = Knobs()
  for position in 0..=127 { knobs.turn(Setting { knob: 7, position }, 1ms * position) }
  expect knobs.next_due() == 0ms
  expect knobs.send(next_due: 1s) == Setting { knob: 7, position: 127 }
  expect knobs.next_due() is none and knobs.send(next_due: 1s) is none
}

test "a knob that was just sent waits, and others go ahead of it" {
  var knobs = Knobs()
  knobs.turn(Setting { knob: 7, position: 1 }, 0ms)
  _ = knobs.send(next_due: 50ms)
  knobs.turn(Setting { knob: 7, position: 2 }, 10ms)
  expect knobs.next_due() == 50ms

  knobs.turn(Setting { knob: 8, position: 3 }, 20ms)
  expect knobs.send(next_due: 70ms) == Setting { knob: 8, position: 3 }
  expect knobs.send(next_due: 100ms) == Setting { knob: 7, position: 2 }
}

test "a knob that comes back to where the synthesizer has it needs no message" {
  var knobs = Knobs()
  knobs.turn(Setting { knob: 7, position: 1 }, 0ms)
  _ = knobs.send(next_due: 50ms)
  knobs.turn(Setting { knob: 7, position: 2 }, 10ms)
  knobs.turn(Setting { knob: 7, position: 1 }, 20ms)
  expect knobs.next_due() is none
}
