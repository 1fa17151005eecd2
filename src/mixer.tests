import ./losses { Fate }

const solo = Rig { voices: 2, guarantees: [0] }
const keyboard = Device { player: 0, number: 0 }

fn note(pitch: Level) -> Note { Note { device: keyboard, pitch, velocity: 100 } }

test "a chord waits for its window, and then goes out at the cable's pace" {
  var mixer = Mixer(solo)
  expect mixer.next_due() is none
  for pitch in [60, 64] { mixer.hear(keyboard, :key_down(pitch, 100), 0ms) }
  expect mixer.next_due() == 10ms and mixer.send(9ms) is none
  expect mixer.send(10ms) == :voice(:start(0, note(64)))
  expect mixer.next_due() == 20ms and mixer.send(19ms) is none
  expect mixer.send(20ms) == :voice(:start(1, note(60)))
  expect mixer.next_due() is none and mixer.take_losses().is_empty()
}

test "with no guarantee, a chord whose last note would be late is dropped whole" {
  var mixer = Mixer(solo)
  for pitch in [60, 64] { mixer.hear(keyboard, :key_down(pitch, 100), 0ms) }
  var in_time = copy mixer
  expect in_time.send(90ms) is not none

  expect mixer.send(90ms + 1us) is none
  expect mixer.take_losses().map(loss => loss.fate) == [:dropped(:late), :dropped(:late)]
}

test "shutdown stops what's on, drops what's waiting and sends the knobs" {
  var mixer = Mixer(solo)
  mixer.hear(keyboard, :key_down(60, 100), 0ms)
  _ = mixer.send(10ms)
  mixer.hear(keyboard, :key_down(62, 100), 11ms)
  mixer.shut_down(12ms)
  mixer.hear(keyboard, :key_down(64, 100), 13ms)
  mixer.hear(keyboard, :knob(Setting { knob: 7, position: 9 }), 13ms)

  expect mixer.send(20ms) is some(:voice(:stop(0, _)))
  expect mixer.send(30ms) == :knob(Setting { knob: 7, position: 9 })
  expect mixer.next_due() is none
  expect mixer.take_losses().map(loss => loss.fate) == [:dropped(:shutdown), :dropped(:shutdown)]
}

test "nothing comes back once a shutdown has begun" {
  is_coming_back = each(false, true)
  var mixer = Mixer(Rig { ..solo, limits: [1] })
  for pitch in [60, 62, 64] { mixer.hear(keyboard, :key_down(pitch, 100), 0ms) }
  _ = mixer.send(10ms)
  _ = mixer.take_losses()
  mixer.hear(keyboard, :key_up(64), 20ms)
  if is_coming_back { _ = mixer.send(20ms) }

  mixer.shut_down(25ms)
  _ = mixer.send(30ms)
  mixer.hear(keyboard, :key_up(62), 35ms)
  expect mixer.next_due() is none
  expect mixer.take_losses().map(loss => loss.fate)
    == List.filled(Int(is_coming_back), Fate.dropped(:shutdown))
}
