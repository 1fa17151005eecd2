// Short performances, with all that the synthesizer and the record get from each.

const names: List<Text> = ["ann", "bob"]

fn replay(rig: Rig, text: Str) -> Text {
  var printed = ""
  play(rig, parse(names, text), output => printed.add(output.line(names)))
  printed.trim_end()
}

fn rig_of(voices: rig.VoiceCount, ann: rig.Guarantee = 0, bob: rig.Guarantee = 0) -> Rig {
  Rig { voices, guarantees: [ann, bob] }
}

test "a time thousands of years on is played like any other" {
  expect replay(rig_of(1), "500000000000000 ann on 60 9")
    .ends_with("500000000000020.000 off voice=0 player=ann pitch=60")
}
