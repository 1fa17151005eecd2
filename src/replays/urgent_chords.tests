// When a guaranteed chord goes ahead of stops that would make it late.
import server/scenarios
import ../tool { replayed }

with scenarios

// Keys first plays this many notes under the pedal, from pitch 40 up, and each has to start.
// Returns what's printed after those starts.
fn after_sustaining(count: Int, options: Str, score: Str, window: Int = 10) -> Text {
  var played = "0 keys pedal down\n", started = ""
  for n in 0..count {
    played.add("{50 * n} keys on {40 + n} 90\n{50 * n + 20} keys off {40 + n}\n")
    started.add("{50 * n + window}.000 on voice={n} player=keys pitch={40 + n} velocity=90\n")
  }

  printed = replayed("{options} --chord-window {window}ms", played + score)
  expect printed.starts_with(started)
  copy printed[started.size..]
}

test "a chord that would be late behind a pedal's stops goes ahead of them" {
  score = """
    2000 keys pedal up
    2000 keys on 60 90
    2000 keys on 64 90
    2000 keys on 67 90
    2500 keys leave
    """
  expect after_sustaining(11, "--voices 16 -p keys=16", score) == """
    2000.000 off voice=0 player=keys pitch=40
    2010.000 on voice=11 player=keys pitch=67 velocity=90
    2020.000 on voice=12 player=keys pitch=60 velocity=90
    2030.000 on voice=13 player=keys pitch=64 velocity=90
    2040.000 off voice=1 player=keys pitch=41
    2050.000 off voice=2 player=keys pitch=42
    2060.000 off voice=3 player=keys pitch=43
    2070.000 off voice=4 player=keys pitch=44
    2080.000 off voice=5 player=keys pitch=45
    2090.000 off voice=6 player=keys pitch=46
    2100.000 off voice=7 player=keys pitch=47
    2110.000 off voice=8 player=keys pitch=48
    2120.000 off voice=9 player=keys pitch=49
    2130.000 off voice=10 player=keys pitch=50
    2500.000 off voice=11 player=keys pitch=67
    2510.000 off voice=12 player=keys pitch=60
    2520.000 off voice=13 player=keys pitch=64
    """
}

test "a chord goes ahead of the rest of the stops once enough voices have been stopped" {
  score = """
    1000 keys pedal up
    1000 keys on 60 90
    1000 keys on 64 90
    1000 keys on 67 90
    1500 keys leave
    """
  expect after_sustaining(6, "--voices 6 --max-delay 50ms -p keys=6", score) == """
    1000.000 off voice=0 player=keys pitch=40
    1010.000 off voice=1 player=keys pitch=41
    1020.000 off voice=2 player=keys pitch=42
    1030.000 stolen voice=0 player=keys pitch=40 was=fading by=keys for=67
    1030.000 stolen voice=1 player=keys pitch=41 was=fading by=keys for=60
    1030.000 stolen voice=2 player=keys pitch=42 was=fading by=keys for=64
    1030.000 on voice=0 player=keys pitch=67 velocity=90
    1040.000 on voice=1 player=keys pitch=60 velocity=90
    1050.000 on voice=2 player=keys pitch=64 velocity=90
    1060.000 off voice=3 player=keys pitch=43
    1070.000 off voice=4 player=keys pitch=44
    1080.000 off voice=5 player=keys pitch=45
    1500.000 off voice=0 player=keys pitch=67
    1510.000 off voice=1 player=keys pitch=60
    1520.000 off voice=2 player=keys pitch=64
    """
}

test "a chord that has time waits for the stops, and so does one with no guarantee" {
  score = """
    1000 keys pedal up
    1000 keys on 60 90
    1000 seq on 80 70
    1500 keys off 60
    """
  expect after_sustaining(5, "--voices 8 --max-delay 50ms -p keys=1 -p seq=0", score) == """
    1000.000 off voice=0 player=keys pitch=40
    1010.000 off voice=1 player=keys pitch=41
    1020.000 off voice=2 player=keys pitch=42
    1030.000 off voice=3 player=keys pitch=43
    1040.000 off voice=4 player=keys pitch=44
    1050.000 on voice=5 player=keys pitch=60 velocity=90
    1060.000 dropped player=seq pitch=80 reason=late
    1500.000 off voice=5 player=keys pitch=60
    """
}

test "no chord goes ahead once stops have been waiting for longer than --max-delay" {
  score = """
    1000 keys pedal up
    1000 keys on 60 90
    1020 keys on 62 90
    1031 keys on 64 90
    1500 keys leave
    """
  expect after_sustaining(8, "--voices 16 --max-delay 30ms -p keys=16", score) == """
    1000.000 off voice=0 player=keys pitch=40
    1010.000 on voice=8 player=keys pitch=60 velocity=90
    1020.000 off voice=1 player=keys pitch=41
    1030.000 on voice=9 player=keys pitch=62 velocity=90
    1040.000 off voice=2 player=keys pitch=42
    1050.000 off voice=3 player=keys pitch=43
    1060.000 off voice=4 player=keys pitch=44
    1070.000 off voice=5 player=keys pitch=45
    1080.000 off voice=6 player=keys pitch=46
    1090.000 off voice=7 player=keys pitch=47
    1100.000 dropped player=keys pitch=64 reason=late
    1500.000 off voice=8 player=keys pitch=60
    1510.000 off voice=9 player=keys pitch=62
    """
}

test "a repeated pitch completes a chord early, but doesn't send it ahead of stops" {
  score = """
    1000 keys pedal up
    1000 keys on 60 90
    1002 keys on 60 70
    1500 keys off 60
    2000 keys on 62 90
    2002 keys on 62 70
    2500 keys off 62
    """
  options = "--voices 12 --max-delay 50ms -p keys=12"
  expect after_sustaining(6, options, score, window: 30) == """
    1000.000 off voice=0 player=keys pitch=40
    1010.000 off voice=1 player=keys pitch=41
    1020.000 off voice=2 player=keys pitch=42
    1030.000 on voice=6 player=keys pitch=60 velocity=90
    1040.000 on voice=7 player=keys pitch=60 velocity=70
    1050.000 off voice=3 player=keys pitch=43
    1060.000 off voice=4 player=keys pitch=44
    1070.000 off voice=5 player=keys pitch=45
    1080.000 off voice=6 player=keys pitch=60
    1500.000 off voice=7 player=keys pitch=60
    2002.000 on voice=8 player=keys pitch=62 velocity=90
    2012.000 off voice=8 player=keys pitch=62
    2032.000 on voice=9 player=keys pitch=62 velocity=70
    2500.000 off voice=9 player=keys pitch=62
    """
}

const duo = "--voices 16 --max-delay 50ms -p keys=1 -p bass=1"

test "chords go ahead of stops with their players in turn, and cut to their limits" {
  score = """
    1000 keys pedal up
    1000 keys on 60 9
    1000 bass on 30 9
    1000 bass on 34 9
    """
  expect after_sustaining(12, "{duo} --limit bass=1", score).contains("""
    1010.000 dropped player=bass pitch=30 reason=limit
    1010.000 on voice=12 player=bass pitch=34 velocity=9
    1020.000 on voice=13 player=keys pitch=60 velocity=9
    1030.000 off voice=1 player=keys pitch=41
    """)
}

test "the stops go on once each player's urgent chord has gone ahead" {
  score = """
    1000 keys pedal up
    1000 keys on 60 90
    1000 bass on 30 90
    1000 bass on 34 90
    """
  options = "--voices 12 --max-delay 50ms -p keys=1 -p bass=1 --limit bass=1"
  expect after_sustaining(8, options, score) == """
    1000.000 off voice=0 player=keys pitch=40
    1010.000 dropped player=bass pitch=30 reason=limit
    1010.000 on voice=8 player=bass pitch=34 velocity=90
    1020.000 on voice=9 player=keys pitch=60 velocity=90
    1030.000 off voice=1 player=keys pitch=41
    1040.000 off voice=2 player=keys pitch=42
    1050.000 off voice=3 player=keys pitch=43
    1060.000 off voice=4 player=keys pitch=44
    1070.000 off voice=5 player=keys pitch=45
    1080.000 off voice=6 player=keys pitch=46
    1090.000 off voice=7 player=keys pitch=47
    1100.000 off voice=8 player=bass pitch=34
    1110.000 off voice=9 player=keys pitch=60
    """
}

test "no chord goes ahead of stops when it's an overdue knob's turn" {
  for (turned_at, starts) in [(1000, false), (1001, true)] {
    score = "1000 keys pedal up\n{turned_at} bass knob 7 1\n1040 keys on 60 9"
    printed = after_sustaining(12, duo, score)
    expect printed.contains("1050.000 on voice=12 player=keys pitch=60") == starts
    expect printed.contains("dropped player=keys pitch=60 reason=late") == not starts
  }
}

test "a chord that an overdue knob keeps behind the stops is dropped after both" {
  score = """
    1000 keys pedal up
    1000 keys knob 7 1
    1040 keys on 60 90
    """
  options = "--voices 12 --max-delay 50ms -p keys=1"
  expect after_sustaining(10, options, score) == """
    1000.000 off voice=0 player=keys pitch=40
    1010.000 off voice=1 player=keys pitch=41
    1020.000 off voice=2 player=keys pitch=42
    1030.000 off voice=3 player=keys pitch=43
    1040.000 off voice=4 player=keys pitch=44
    1050.000 off voice=5 player=keys pitch=45
    1060.000 off voice=6 player=keys pitch=46
    1070.000 off voice=7 player=keys pitch=47
    1080.000 off voice=8 player=keys pitch=48
    1090.000 off voice=9 player=keys pitch=49
    1100.000 knob number=7 position=1
    1110.000 dropped player=keys pitch=60 reason=late
    """
}
