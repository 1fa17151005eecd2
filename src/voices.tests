import ./notes { Device, Level }

const one_voice = Rig { voices: 1, guarantees: [0] }
const keyboard = Device { player: 0, number: 0 }

fn note(pitch: Level) -> Note { Note { device: keyboard, pitch, velocity: 100 } }

fn Voices.send_all(edit self) -> Text {
  var sent = List<Text>()
  while @has_command() {
    sent.push(match @next_command(1s) else panic("there's a command") {
      :start(_, started) => "start {started.pitch}"
      :stop(_, stopped) => "stop {stopped.pitch}"
    })
  }

  sent.join(", ")
}

test "a stolen note is stopped before the new one starts, and only once" {
  var voices = Voices(one_voice)
  expect voices.play(one_voice, note(60), 1ms) == Placement { voice: 0, before: :unused }
  expect voices.play(one_voice, note(62), 2ms) == Placement { voice: 0, before: :on(note(60), 1ms) }
  voices.release(:key_up(keyboard, 60, false))
  expect voices.send_all() == "start 60, stop 60, start 62"
}

test "a note that's let go before it's sent still starts, and then stops" {
  var voices = Voices(one_voice)
  _ = voices.play(one_voice, note(60), 1ms)
  voices.release(:key_up(keyboard, 60, false))
  expect voices.send_all() == "start 60, stop 60"
}

test "a fading voice is taken with one command" {
  var voices = Voices(one_voice)
  _ = voices.play(one_voice, note(60), 1ms)
  voices.release(:shutdown)
  _ = voices.send_all()
  _ = voices.play(one_voice, note(62), 2s)
  expect voices.send_all() == "start 62"
}
