import ./notes { Device, Hold }

const ann = 0
const bob = 1

fn note_by(player: PlayerId, hold: Hold) -> Note {
  Note { device: Device { player, number: player }, pitch: 60, velocity: 100, hold }
}

fn held(player: PlayerId, since: Duration) -> Voice { :on(note_by(player, :key), since) }
fn sustained(player: PlayerId, since: Duration) -> Voice { :on(note_by(player, :pedal), since) }
fn fading(player: PlayerId, since: Duration) -> Voice { :off(note_by(player, :nothing), since) }

// The voice that Bob's note gets, a minute into the session.
fn for_bob(voices: [Voice], ann_has: rig.Guarantee = 0, bob_has: rig.Guarantee = 0) -> Int? {
  choose(Rig { voices: voices.size, guarantees: [ann_has, bob_has] }, voices, bob, 1m)
}

test "an unused voice goes first, then a fading one, then a sustained one, however old the rest" {
  expect for_bob([held(ann, 1s), sustained(ann, 2s), fading(ann, 3s), :unused]) == 3
  expect for_bob([held(ann, 1s), sustained(ann, 2s), fading(ann, 3s)]) == 2
  expect for_bob([held(ann, 1s), sustained(ann, 2s)]) == 1
}

test "among equals the oldest goes first, and in a tie the lowest voice" {
  expect for_bob([held(ann, 2s), held(bob, 1s), held(ann, 3s)]) == 1
  expect for_bob([fading(ann, 2s), fading(ann, 1s)]) == 1
  expect for_bob([held(ann, 1s), held(ann, 1s)]) == 0
}

// One of Ann's chords. The pedal keeps on the pitches from 70 up, and keys the rest.
fn chord_of(pitches: [notes.Level]) -> List<Voice> {
  pitches.map(pitch => {
    Voice.on(Note { ..note_by(ann, if pitch < 70 { :key } else { :pedal }), pitch }, 1s)
  })
}

test "of a chord's equal notes the middle one goes first, or the lower of the two in the middle" {
  expect for_bob(chord_of([67, 60, 64])) == 2
  expect for_bob(chord_of([67, 60, 64, 62])) == 3
  expect for_bob(chord_of([79, 60, 72, 62, 64])) == 2
}

test "a guarantee protects held and sustained notes, but not fading ones" {
  expect for_bob([held(ann, 1s), sustained(ann, 1s), held(bob, 2s)], ann_has: 2) == 2
  expect for_bob([held(ann, 1s), sustained(ann, 1s)], ann_has: 2) is none
  expect for_bob([held(ann, 1s), fading(ann, 3s), held(bob, 2s)], ann_has: 2) == 1
}

test "a player who is owed a voice takes it back, and keeps their own older note" {
  expect for_bob([sustained(bob, 1s), held(ann, 2s), held(ann, 3s)], ann_has: 1, bob_has: 2) == 1
}

test "a player who has their share may replace their own note" {
  expect for_bob([held(ann, 1s), held(bob, 2s)], ann_has: 1, bob_has: 1) == 1
}

test "a chord doesn't steal from itself" { expect for_bob([held(bob, 1m)]) is none }

fn for_limited_bob(voices: [Voice], limit: rig.VoiceCount) -> Int? {
  choose(Rig { voices: voices.size, guarantees: [0, 0], limits: [none, limit] }, voices, bob, 1m)
}

test "a player at their limit takes only their own voices, in the usual order" {
  others: List<Voice> = [:unused, fading(ann, 0s)]
  expect for_limited_bob(others + [held(bob, 1s), sustained(bob, 2s), fading(bob, 3s)], 3) == 4
  expect for_limited_bob(others + [held(bob, 1s), sustained(bob, 2s)], 2) == 3
  expect for_limited_bob(others + [held(bob, 2s), held(bob, 1s)], 2) == 3
  expect for_limited_bob(others + [held(bob, 1m)], 1) is none
}

test "a voice that has faded away still counts toward a limit" {
  expect for_limited_bob([:unused, fading(bob, 0s)], 1) == 1
  expect for_limited_bob([:unused, fading(bob, 0s)], 2) == 0
}
