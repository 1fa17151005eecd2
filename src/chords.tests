import ./notes { Device, Level }

const duo = Rig { voices: 4, guarantees: [0, 0] }

fn note(pitch: Level, player: PlayerId = 0) -> Note {
  Note { device: Device { player, number: player }, pitch, velocity: 100 }
}

fn pitches(chord: Chord?) -> List<Int> {
  if chord is some(found) { found.notes.map(each => Int(each.pitch)) } else { [] }
}

// Takes the chord whose turn it is, as the mixer does.
fn Waiting.take_complete(edit self, rig: Rig, now: Duration) -> Chord? {
  @take_oldest(try @next_player(rig, now))
}

test "notes within the window of the first make one chord, which waits for the window to end" {
  var waiting = Waiting(duo)
  for (pitch, time) in [(60, 0ms), (64, 4ms)] { _ = waiting.add(duo, note(pitch), time) }
  expect waiting.next_due(duo) == 10ms and waiting.take_complete(duo, 9ms) is none

  for (pitch, time) in [(67, 10ms), (72, 11ms)] { _ = waiting.add(duo, note(pitch), time) }
  expect pitches(waiting.take_complete(duo, 11ms)) == [60, 64, 67]
  expect waiting.next_due(duo) == 21ms
}

test "a repeated pitch begins another chord, which completes the first" {
  var waiting = Waiting(duo)
  for time in [0ms, 2ms] { _ = waiting.add(duo, note(60), time) }
  expect pitches(waiting.take_complete(duo, 2ms)) == [60]
}

test "players take turns, however many chords one has waiting" {
  var waiting = Waiting(duo)
  for _ in 0..5 { _ = waiting.add(duo, note(36), 0ms) }
  _ = waiting.add(duo, note(72, player: 1), 1ms)
  expect pitches(waiting.take_complete(duo, 20ms)) == [36]
  waiting.end_turn(duo, 0)
  expect pitches(waiting.take_complete(duo, 30ms)) == [72]
}

const band = Rig { voices: 4, guarantees: [1, 0, 0, 1] }

// Takes the next chord as the mixer does, and returns its player.
fn Waiting.take_turn(edit self) -> PlayerId {
  player = (@take_complete(band, 1s) else panic("a chord is complete")).notes[0].device.player
  @end_turn(band, player)
  player
}

test "a chord with no guarantee isn't due until the last guaranteed note has gone" {
  var waiting = Waiting(band)
  _ = waiting.add(band, note(36, player: 1), 0ms)
  _ = waiting.add(band, note(72, player: 3), 9ms)
  expect waiting.next_due(band) == 19ms and waiting.take_complete(band, 18ms) is none

  _ = waiting.withdraw(each => each.device.player == 3)
  expect waiting.next_due(band) == 10ms and pitches(waiting.take_complete(band, 18ms)) == [36]
}

test "players with guarantees take turns, and then those without" {
  var waiting = Waiting(band)
  for player in [0, 0, 1, 1, 2, 2, 3, 3] { _ = waiting.add(band, note(36, player), 0ms) }
  for player in [0, 3, 0, 3, 1, 2, 1, 2] { expect waiting.take_turn() == player }
}

test "a guaranteed chord costs nobody who waits for it their place" {
  guaranteed = each(0, 3)
  var waiting = Waiting(band)
  for player in [1, 1, 2, 2] { _ = waiting.add(band, note(36, player), 0ms) }
  for player in [1, 2, 1, 2] {
    _ = waiting.add(band, note(72, guaranteed), 0ms)
    expect waiting.take_turn() == guaranteed
    expect waiting.take_turn() == player
  }
}

test "no more chords wait than the cable could carry in time" {
  var waiting = Waiting(duo)
  for time in 0..12 { expect waiting.add(duo, note(36), 1us * time) is none }
  expect waiting.add(duo, note(36), 12us)?.played_at == 0us
}

test "a waiting note can be let go or withdrawn" {
  var waiting = Waiting(duo)
  for pitch in [60, 64] { _ = waiting.add(duo, note(pitch), 0ms) }
  waiting.release(:key_up(note(60).device, 60, false))
  expect waiting.withdraw(each => each.hold == :nothing).map(each => Int(each.pitch)) == [60]
  expect waiting.withdraw(_ => true) == [note(64)] and waiting.next_due(duo) is none
}

test "the top note matters most, and then the bass" {
  chord = Chord { played_at: 0ms, notes: [note(64), note(48), note(72), note(55), note(67)] }
  expect chord.by_importance().map(each => Int(each.pitch)) == [72, 48, 67, 55, 64]
}
