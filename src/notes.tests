const keyboard = Device { player: 0, number: 0 }
const pads = Device { player: 0, number: 1 }
const held = Note { device: keyboard, pitch: 60, velocity: 100 }
const sustained = Note { ..held, hold: :pedal }

test "a key that comes up ends its note, unless the pedal is down" {
  expect held.hold_after(:key_up(keyboard, 60, false)) == :nothing
  expect held.hold_after(:key_up(keyboard, 60, true)) == :pedal
}

test "other keys and other devices leave a note alone" {
  expect held.hold_after(:key_up(keyboard, 61, false)) == :key
  expect held.hold_after(:key_up(pads, 60, false)) == :key
  expect held.hold_after(:device_left(pads)) == :key
}

test "a pedal that comes up ends only its own player's sustained notes" {
  expect sustained.hold_after(:pedal_up(0)) == :nothing
  expect sustained.hold_after(:pedal_up(1)) == :pedal
  expect held.hold_after(:pedal_up(0)) == :key
}

test "a key that's struck again ends its earlier note, even under the pedal" {
  expect sustained.hold_after(:key_struck_again(keyboard, 60)) == :nothing
}
