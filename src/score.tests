// Short performances, with all that the synthesizer and the record get from each.

const names: List<Text> = ["ann", "bob"]

fn replay(rig: Rig, text: Str) -> Text {
  var printed = ""
  play(rig, parse(names, text), output => printed.add(output.line(names)))
  printed.trim_end()
}

fn rig_of(voices: rig.VoiceCount, ann: rig.Guarantee = 0, bob: rig.Guarantee = 0) -> Rig {
  Rig { voices, guarantees: [ann, bob] }
}

test "a sweep is thinned, and ends where the knob did" {
  var sweep = ""
  for position in 0..=127 { sweep.add("{position} ann knob 7 {position}\n") }
  expect replay(rig_of(1), sweep) == """
    0.000 knob number=7 position=0
    50.000 knob number=7 position=50
    100.000 knob number=7 position=100
    150.000 knob number=7 position=127
    """
}

test "knobs that flood the cable alternate with chords" {
  var flood = ""
  for knob in 0..100 { flood.add("0 bob knob {knob} 1\n") }
  flood.add("500 ann on 60 9\n500 ann on 64 9\n520 ann on 67 9\n")
  expect replay(rig_of(3), flood).contains("""
    500.000 knob number=50 position=1
    510.000 on voice=0 player=ann pitch=64 velocity=9
    520.000 on voice=1 player=ann pitch=60 velocity=9
    530.000 knob number=51 position=1
    540.000 on voice=2 player=ann pitch=67 velocity=9
    550.000 knob number=52 position=1
    """)
}

test "a time thousands of years on is played like any other" {
  expect replay(rig_of(1), "500000000000000 ann on 60 9")
    .ends_with("500000000000020.000 off voice=0 player=ann pitch=60")
}
