// Which of a knob's movements are sent, and when.
import server/scenarios
import ../tool { replayed }

with scenarios

test "a sweep is thinned, and ends where the knob did" {
  var sweep = ""
  for position in 0..=127 { sweep.add("{position} ann knob 7 {position}\n") }
  expect replayed("--voices 1 -p ann=0", sweep) == """
    0.000 knob number=7 position=0
    50.000 knob number=7 position=50
    100.000 knob number=7 position=100
    150.000 knob number=7 position=127
    """
}

test "knobs that flood the cable alternate with chords" {
  var flood = ""
  for knob in 0..100 { flood.add("0 bob knob {knob} 1\n") }
  flood.add("500 ann on 60 9\n500 ann on 64 9\n520 ann on 67 9\n")
  expect replayed("--voices 3 -p ann=0 -p bob=0", flood).contains("""
    500.000 knob number=50 position=1
    510.000 on voice=0 player=ann pitch=64 velocity=9
    520.000 on voice=1 player=ann pitch=60 velocity=9
    530.000 knob number=51 position=1
    540.000 on voice=2 player=ann pitch=67 velocity=9
    550.000 knob number=52 position=1
    """)
}

test "with a step of 1, every change is sent" {
  score = """
    0 keys knob 74 64
    60 keys knob 74 65
    120 keys knob 74 65
    180 keys knob 74 64
    """
  expect replayed("-p keys=2 --knob-step 1", score) == """
    0.000 knob number=74 position=64
    60.000 knob number=74 position=65
    180.000 knob number=74 position=64
    """
}

test "a slow sweep's small movements add up to steps" {
  score = List.filled_by(17, n => "{10 * n} keys knob 74 {40 + n}\n").join("")
  expect replayed("-p keys=2 --knob-step 8", score) == """
    0.000 knob number=74 position=40
    80.000 knob number=74 position=48
    160.000 knob number=74 position=56
    """
}

test "a knob that's a step away waits for its gap, and its latest position is sent" {
  score = """
    0 keys knob 7 100
    10 keys knob 7 90
    30 keys knob 7 89
    60 keys knob 7 87
    80 keys knob 7 84
    100 keys knob 7 82
    120 keys knob 7 81
    """
  expect replayed("-p keys=2 --knob-step 8", score) == """
    0.000 knob number=7 position=100
    50.000 knob number=7 position=89
    120.000 knob number=7 position=81
    """
}

test "a knob waits from the movement that takes it a step away, whoever makes it" {
  score = """
    0 keys knob 1 2
    0 seq knob 2 100
    100 keys on 60 90
    100 keys on 64 90
    100 keys on 67 90
    105 keys knob 1 5
    112 seq knob 2 60
    120 seq knob 1 10
    200 keys leave
    """
  expect replayed("-p keys=3 -p seq=0 --knob-step 8", score) == """
    0.000 knob number=1 position=2
    10.000 knob number=2 position=100
    110.000 on voice=0 player=keys pitch=67 velocity=90
    120.000 on voice=1 player=keys pitch=60 velocity=90
    130.000 on voice=2 player=keys pitch=64 velocity=90
    140.000 knob number=2 position=60
    150.000 knob number=1 position=10
    200.000 off voice=0 player=keys pitch=67
    210.000 off voice=1 player=keys pitch=60
    220.000 off voice=2 player=keys pitch=64
    """
}

test "a knob that comes back within the step stops waiting" {
  score = """
    0 keys knob 74 60
    10 keys knob 74 80
    30 keys knob 74 62
    50 keys knob 74 61
    70 keys knob 74 63
    90 keys knob 74 50
    """
  expect replayed("-p keys=2 --knob-step 8", score) == """
    0.000 knob number=74 position=60
    90.000 knob number=74 position=50
    """
}

test "a knob that's left within the step is sent once it has rested, and its gap has passed" {
  score = "0 ann knob 7 4\n100 ann knob 7 1\n200 ann leave"
  for (options, time) in [("", 600), ("--knob-gap 2s", 2000)] {
    expect replayed("-p ann=0 --knob-step 8 {options}", score)
      == "0.000 knob number=7 position=4\n{time}.000 knob number=7 position=1"
  }
}

test "a knob that trembles within the step leaves the cable to the notes" {
  score = """
    0 keys knob 74 64
    20 keys knob 74 65
    40 keys knob 74 61
    60 keys knob 74 67
    62 keys on 60 90
    80 keys knob 74 63
    100 keys knob 74 66
    105 keys off 60
    120 keys knob 74 64
    """
  expect replayed("-p keys=2 --knob-step 4", score) == """
    0.000 knob number=74 position=64
    72.000 on voice=0 player=keys pitch=60 velocity=90
    105.000 off voice=0 player=keys pitch=60
    """
}

test "a knob goes to either end at once, and its trembling there takes no message" {
  score = """
    0 keys knob 7 7
    100 keys knob 7 0
    200 keys knob 7 1
    300 keys knob 7 0
    400 keys knob 7 1
    500 keys knob 7 0
    600 keys knob 7 122
    700 keys knob 7 126
    800 keys knob 7 127
    900 keys knob 7 126
    1000 keys knob 7 127
    1100 keys knob 7 126
    """
  expect replayed("-p keys=2 --knob-step 8", score) == """
    0.000 knob number=7 position=7
    100.000 knob number=7 position=0
    600.000 knob number=7 position=122
    800.000 knob number=7 position=127
    1600.000 knob number=7 position=126
    """
}

test "four knobs that tremble for 10 s take only their first and last positions' messages" {
  var score = List.filled_by(4, knob => "0 ann knob {knob} 64\n").join("")
  for n in 5..=500 {
    for knob in 0..4 {
      score.add("{20 * n} ann knob {knob} {[64, 65, 63][n % 3]}\n")
    }
  }

  expect replayed("-p ann=0", score).lines().size == 502
  expect replayed("-p ann=0 --knob-step 2", score) == """
    0.000 knob number=0 position=64
    10.000 knob number=1 position=64
    20.000 knob number=2 position=64
    30.000 knob number=3 position=64
    10500.000 knob number=0 position=63
    10510.000 knob number=1 position=63
    10520.000 knob number=2 position=63
    10530.000 knob number=3 position=63
    """
}
