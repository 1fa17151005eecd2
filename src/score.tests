// Short performances, with all that the synthesizer and the record get from each.

const names: List<Text> = ["ann", "bob"]

fn replay(rig: Rig, text: Str) -> Text {
  var printed = ""
  play(rig, parse(names, text), output => printed.add(output.line(names)))
  printed.trim_end()
}

fn rig_of(voices: rig.VoiceCount, ann: rig.Guarantee = 0, bob: rig.Guarantee = 0) -> Rig {
  Rig { voices, guarantees: [ann, bob] }
}

test "what's left of a chord that's cut to its limit is dropped in the order played" {
  expect replay(Rig { ..rig_of(4), limits: [3], rate: 10 }, """
    0 ann on 48 9
    0 ann on 55 9
    0 ann on 64 9
    0 ann on 72 9
    """)
    == """
      10.000 dropped player=ann pitch=55 reason=limit
      10.000 dropped player=ann pitch=48 reason=late
      10.000 dropped player=ann pitch=64 reason=late
      10.000 dropped player=ann pitch=72 reason=late
      """
}

test "a chord that's dropped before its turn isn't cut to its limit" {
  expect replay(Rig { ..rig_of(4), limits: [1] }, "0 ann on 60 9\n0 ann on 64 9\n5 ann leave")
    == """
      5.000 dropped player=ann pitch=60 reason=left
      5.000 dropped player=ann pitch=64 reason=left
      """
}

test "a sweep is thinned, and ends where the knob did" {
  var sweep = ""
  for position in 0..=127 { sweep.add("{position} ann knob 7 {position}\n") }
  expect replay(rig_of(1), sweep) == """
    0.000 knob number=7 position=0
    50.000 knob number=7 position=50
    100.000 knob number=7 position=100
    150.000 knob number=7 position=127
    """
}

test "knobs that flood the cable alternate with chords" {
  var flood = ""
  for knob in 0..100 { flood.add("0 bob knob {knob} 1\n") }
  flood.add("500 ann on 60 9\n500 ann on 64 9\n520 ann on 67 9\n")
  expect replay(rig_of(3), flood).contains("""
    500.000 knob number=50 position=1
    510.000 on voice=0 player=ann pitch=64 velocity=9
    520.000 on voice=1 player=ann pitch=60 velocity=9
    530.000 knob number=51 position=1
    540.000 on voice=2 player=ann pitch=67 velocity=9
    550.000 knob number=52 position=1
    """)
}

// Ann sustains 12 notes, and lifts her pedal at 1000. A note may wait for 50 ms.
fn after_pedal(text: Str, bob_limit: rig.VoiceCount? = none) -> Text {
  sustained = List.filled_by(12, n => "{50 * n} ann on {n} 9\n{50 * n} ann off {n}\n").join("")
  replay(
    Rig { ..rig_of(16, ann: 1, bob: 1), limits: [none, bob_limit], max_delay: 50ms },
    "0 ann pedal down\n{sustained}1000 ann pedal up\n{text}",
  )
}

test "chords go ahead of stops with their players in turn, and cut to their limits" {
  expect after_pedal("1000 ann on 60 9\n1000 bob on 30 9\n1000 bob on 34 9", bob_limit: 1)
    .contains("""
      1010.000 dropped player=bob pitch=30 reason=limit
      1010.000 on voice=12 player=bob pitch=34 velocity=9
      1020.000 on voice=13 player=ann pitch=60 velocity=9
      1030.000 off voice=1 player=ann pitch=1
      """)
}

test "no chord goes ahead of stops when it's an overdue knob's turn" {
  for (turned_at, starts) in [(1000, false), (1001, true)] {
    printed = after_pedal("{turned_at} bob knob 7 1\n1040 ann on 60 9")
    expect printed.contains("1050.000 on voice=12 player=ann pitch=60") == starts
    expect printed.contains("dropped player=ann pitch=60 reason=late") == not starts
  }
}

test "a time thousands of years on is played like any other" {
  expect replay(rig_of(1), "500000000000000 ann on 60 9")
    .ends_with("500000000000020.000 off voice=0 player=ann pitch=60")
}

// Ann has a mono line. She holds 36 on her feet and 38, and taps 40, whose stop is sent at 300.
// Returns what's printed after that stop.
fn after_tap(text: Str, voices: rig.VoiceCount = 2, limit: rig.VoiceCount = 1) -> Text {
  tap = "0 ann/feet on 36 1\n100 ann on 38 2\n200 ann on 40 3\n300 ann off 40\n"
  printed = replay(Rig { ..rig_of(voices), limits: [limit], fade: 0s }, tap + text)
  copy (printed.cut_text("player=ann pitch=40\n").1 else "")
}

test "a key that's coming back is cancelled if it's lifted, even under the pedal" {
  expect after_tap("301 ann pedal down\n305 ann off 38").starts_with("""
    305.000 dropped player=ann pitch=38 reason=cancelled
    315.000 on voice=0 player=ann pitch=36 velocity=1
    """)
}

test "if the device of a key that's coming back leaves, another device's key comes back" {
  expect after_tap("305 ann leave").starts_with("""
    305.000 dropped player=ann pitch=38 reason=left
    315.000 on voice=0 player=ann pitch=36 velocity=1
    """)
}

test "a leave brings a key back once the last waiting note has gone with its device" {
  score = """
    0 ann on 36 1
    100 ann on 43 2
    195 ann/left on 50 3
    196 ann/right on 52 4
    200 ann off 43
    201 ann/left leave
    203 ann/right leave
    """
  expect replay(Rig { ..rig_of(1), limits: [1], fade: 0s }, score).contains("""
    201.000 dropped player=ann pitch=50 reason=left
    203.000 dropped player=ann pitch=52 reason=left
    213.000 on voice=0 player=ann pitch=36 velocity=1
    """)
}

test "other keys, devices and players don't disturb a key that's coming back" {
  event = each("ann/feet off 36", "ann/feet off 38", "ann/feet leave", "bob on 38 9")
  expect after_tap("305 {event}").starts_with("310.000 on voice=0 player=ann pitch=38 velocity=2")
}

test "a key that's struck again counts as pressed last, with its new velocity" {
  expect after_tap("400 ann/feet on 36 7\n500 ann on 43 9\n600 ann off 43")
    .contains("610.000 on voice=0 player=ann pitch=36 velocity=7")
}

test "nothing comes back after another player's steal" {
  expect after_tap("400 bob on 60 9\n500 bob off 60\n900 bob leave", voices: 1)
    .ends_with("500.000 off voice=0 player=bob pitch=60")
}

test "nothing comes back for a player with a higher limit" {
  expect not after_tap("400 ann off 38\n900 bob leave", limit: 2).contains(" on ")
}

test "a key that comes back too late is dropped, and none takes its place" {
  expect replay(Rig { ..rig_of(1), limits: [1], rate: 5 }, """
    0 ann on 36 9
    0 ann on 38 9
    0 ann on 40 9
    300 ann off 40
    """)
    .ends_with("""
      300.000 off voice=0 player=ann pitch=40
      500.000 dropped player=ann pitch=38 reason=late
      """)
}
