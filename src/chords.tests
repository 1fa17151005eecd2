import ./notes { Device, Level }

const duo = Rig { voices: 4, guarantees: [0, 0] }

fn note(pitch: Level, player: PlayerId = 0) -> Note {
  Note { device: Device { player, number: player }, pitch, velocity: 100 }
}

fn pitches(chord: Chord?) -> List<Int> {
  if chord is some(found) { found.notes.map(each => Int(each.pitch)) } else { [] }
}

test "notes within the window of the first make one chord, which waits for the window to end" {
  var waiting = Waiting(duo)
  for (pitch, time) in [(60, 0ms), (64, 4ms)] { _ = waiting.add(duo, note(pitch), time) }
  expect waiting.next_due(duo) == 10ms and waiting.take_complete(duo, 9ms) is none

  for (pitch, time) in [(67, 10ms), (72, 11ms)] { _ = waiting.add(duo, note(pitch), time) }
  expect pitches(waiting.take_complete(duo, 11ms)) == [60, 64, 67]
  expect waiting.next_due(duo) == 21ms
}

test "a repeated pitch begins another chord, which completes the first" {
  var waiting = Waiting(duo)
  for time in [0ms, 2ms] { _ = waiting.add(duo, note(60), time) }
  expect pitches(waiting.take_complete(duo, 2ms)) == [60]
}

test "players take turns, however many chords one has waiting" {
  var waiting = Waiting(duo)
  for _ in 0..5 { _ = waiting.add(duo, note(36), 0ms) }
  _ = waiting.add(duo, note(72, player: 1), 1ms)
  expect pitches(waiting.take_complete(duo, 20ms)) == [36]
  waiting.end_turn(0)
  expect pitches(waiting.take_complete(duo, 30ms)) == [72]
}

test "no more chords wait than the cable could carry in time" {
  var waiting = Waiting(duo)
  for time in 0..12 { expect waiting.add(duo, note(36), 1us * time) is none }
  expect waiting.add(duo, note(36), 12us)?.played_at == 0us
}

test "a waiting note can be let go or withdrawn" {
  var waiting = Waiting(duo)
  for pitch in [60, 64] { _ = waiting.add(duo, note(pitch), 0ms) }
  waiting.release(:key_up(note(60).device, 60, false))
  expect waiting.withdraw(each => each.hold == :nothing).map(each => Int(each.pitch)) == [60]
  expect waiting.withdraw(_ => true) == [note(64)] and waiting.next_due(duo) is none
}

test "the top note matters most, and then the bass" {
  chord = Chord { played_at: 0ms, notes: [note(64), note(48), note(72), note(55), note(67)] }
  expect chord.by_importance().map(each => Int(each.pitch)) == [72, 48, 67, 55, 64]
}
