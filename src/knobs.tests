test "a sweep is thinned to its latest position" {
  var knobs = Knobs(step: 1)
  for position in 0..=127 { knobs.turn(Setting { knob: 7, position }, 1ms * position) }
  expect knobs.next_due() == 0ms
  expect knobs.send(next_due: 1s) == Setting { knob: 7, position: 127 }
  expect knobs.next_due() is none and knobs.send(next_due: 1s) is none
}

test "a knob that was just sent waits, and others go ahead of it" {
  var knobs = Knobs(step: 1)
  knobs.turn(Setting { knob: 7, position: 1 }, 0ms)
  _ = knobs.send(next_due: 50ms)
  knobs.turn(Setting { knob: 7, position: 2 }, 10ms)
  expect knobs.next_due() == 50ms

  knobs.turn(Setting { knob: 8, position: 3 }, 20ms)
  expect knobs.send(next_due: 70ms) == Setting { knob: 8, position: 3 }
  expect knobs.send(next_due: 100ms) == Setting { knob: 7, position: 2 }
}

test "a knob that comes back to where the synthesizer has it needs no message" {
  var knobs = Knobs(step: 1)
  knobs.turn(Setting { knob: 7, position: 1 }, 0ms)
  _ = knobs.send(next_due: 50ms)
  knobs.turn(Setting { knob: 7, position: 2 }, 10ms)
  knobs.turn(Setting { knob: 7, position: 1 }, 20ms)
  expect knobs.next_due() is none
}

// Knobs 7 and 8 were sent at 64, and their gaps end at 50 ms.
fn centered(step: KnobStep) -> Knobs {
  var knobs = Knobs(step)
  for knob in [7, 8] {
    knobs.turn(Setting { knob, position: 64 }, 0ms)
    _ = knobs.send(next_due: 50ms)
  }

  knobs
}

test "a knob is due at once if it's a step away, up or down, and else once it has rested" {
  (position, due) = each((56, 100ms), (57, 600ms), (71, 600ms), (72, 100ms))
  var knobs = centered(step: 8)
  knobs.turn(Setting { knob: 7, position }, 100ms)
  expect knobs.next_due() == due
}

test "a knob that comes back within the step loses its place" {
  var knobs = centered(step: 8)
  knobs.turn(Setting { knob: 7, position: 80 }, 100ms)
  knobs.turn(Setting { knob: 8, position: 80 }, 110ms)
  knobs.turn(Setting { knob: 7, position: 65 }, 120ms)
  knobs.turn(Setting { knob: 7, position: 81 }, 130ms)
  expect knobs.send(next_due: 1s) == Setting { knob: 8, position: 80 }
  expect knobs.next_due() == 130ms
}

test "a small movement starts a knob's rest again, and a repeated position doesn't" {
  var knobs = centered(step: 8)
  knobs.turn(Setting { knob: 7, position: 65 }, 100ms)
  knobs.turn(Setting { knob: 7, position: 66 }, 200ms)
  knobs.turn(Setting { knob: 7, position: 66 }, 300ms)
  expect knobs.next_due() == 700ms
}
