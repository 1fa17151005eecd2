import ./notes { Device }

fn parse(line: Str) -> Event { parse_event(words_of(line)) }

test "each event is read, with any spacing and a comment" {
  expect parse(" on  60\t127 # middle C") == :key_down(60, 127)
  expect parse("off 0") == :key_up(0) and parse("on 60 0") == :key_up(60)
  expect parse("pedal down") == :pedal_down and parse("pedal up") == :pedal_up
  expect parse("knob 7 0") == :knob(Setting { knob: 7, position: 0 })
  expect parse("leave") == :leave
}

test "a mistake is named" {
  expect parse(each("on 60", "off 60 1", "pedal", "play")) fails Mistake.unknown_event
  expect parse(each("on 128 1", "on 1 -1", "knob 1 99999999999999999999")) fails Mistake.bad_level
  expect words_of([0xff]) fails Mistake.not_text
}

test "messages and losses are written with their times" {
  names: List<Text> = ["ann", "bob"]
  low = Note { device: Device { player: 0, number: 0 }, pitch: 40, velocity: 90, hold: :pedal }
  high = Note { device: Device { player: 1, number: 1 }, pitch: 70, velocity: 80 }
  expect message_line(names, 12_005us, :voice(:start(2, high)))
    == "12.005 on voice=2 player=bob pitch=70 velocity=80\n"
  expect loss_line(names, Loss { at: 1s, note: low, fate: :stolen(2, high) })
    == "1000.000 stolen voice=2 player=ann pitch=40 was=sustained by=bob for=70\n"
  expect loss_line(names, Loss { at: 0s, note: low, fate: :dropped(:no_voice) })
    == "0.000 dropped player=ann pitch=40 reason=no_voice\n"
}

test "the record's other lines give the session's date, and why a line was ignored" {
  expect began_line(Moment.epoch()).starts_with("0.000 began time=1970-01-01T00:00:00")

  bob = Device { player: 1, number: 0 }
  expect ignored_line(["ann", "bob"], 5ms, bob, 3, :mistake(:not_text))
    == "5.000 ignored player=bob line=3 reason=not_text\n"
}
