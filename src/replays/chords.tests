// Whose chord goes next, and what's kept of one that's too large or too late.
import server/scenarios
import ../tool { chord_at, replayed }

with scenarios

test "a chord that's too large keeps its top and its bass, and spares a guaranteed voice" {
  score = """
    0 bob on 30 9
    100 ann on 60 9
    102 ann on 64 9
    104 ann on 67 9
    """
  expect replayed("--voices 3 -p ann=0 -p bob=1", score).starts_with("""
    10.000 on voice=0 player=bob pitch=30 velocity=9
    110.000 dropped player=ann pitch=64 reason=no_voice
    110.000 on voice=1 player=ann pitch=67 velocity=9
    120.000 on voice=2 player=ann pitch=60 velocity=9
    130.000 off
    """)
}

test "a late chord steals nothing" {
  score = """
    0 bob on 30 9
    0 bob on 31 9
    200 ann on 60 9
    200 ann on 64 9
    900 bob leave
    """
  expect replayed("--voices 2 -p ann=0 -p bob=0 --rate 25", score) == """
    10.000 on voice=0 player=bob pitch=31 velocity=9
    50.000 on voice=1 player=bob pitch=30 velocity=9
    210.000 dropped player=ann pitch=60 reason=late
    210.000 dropped player=ann pitch=64 reason=late
    900.000 off voice=0 player=bob pitch=31
    940.000 off voice=1 player=bob pitch=30
    """
}

test "the oldest chord is dropped at once if more are waiting than could start in time" {
  score = """
    0 keys on 60 1
    0 keys on 60 2
    0 keys on 60 3
    0 keys on 60 4
    0 keys on 60 5
    """
  expect replayed("--max-delay 20ms -p keys=4", score) == """
    0.000 dropped player=keys pitch=60 reason=late
    0.000 on voice=0 player=keys pitch=60 velocity=2
    10.000 off voice=0 player=keys pitch=60
    20.000 on voice=1 player=keys pitch=60 velocity=3
    30.000 off voice=1 player=keys pitch=60
    40.000 dropped player=keys pitch=60 reason=late
    40.000 dropped player=keys pitch=60 reason=late
    """
}

test "a thinned chord keeps no more than its guarantee, and drops the rest in the order played" {
  score = chord_at(0, "keys", [64, 48, 72, 67, 60])
  expect replayed("--voices 5 --rate 30 -p keys=2", score) == """
    10.000 dropped player=keys pitch=64 reason=late
    10.000 dropped player=keys pitch=67 reason=late
    10.000 dropped player=keys pitch=60 reason=late
    10.000 on voice=0 player=keys pitch=72 velocity=90
    43.334 on voice=1 player=keys pitch=48 velocity=90
    76.668 off voice=0 player=keys pitch=72
    110.002 off voice=1 player=keys pitch=48
    """
}

// A sequencer takes every voice, and then plays a chord that needs the cable for 80 ms.
fn triad_against_sequencer(time: Int) -> Text {
  chord_at(0, "seq", [72, 74, 76, 78])
    + chord_at(100, "seq", [73, 75, 77, 79])
    + chord_at(time, "keys", [48, 55, 64])
}

const sequencer_opening = """
  10.000 on voice=0 player=seq pitch=78 velocity=90
  20.000 on voice=1 player=seq pitch=72 velocity=90
  30.000 on voice=2 player=seq pitch=76 velocity=90
  40.000 on voice=3 player=seq pitch=74 velocity=90
  """

const sequencer_second_chord = """
  110.000 stolen voice=3 player=seq pitch=74 was=held by=seq for=79
  110.000 stolen voice=2 player=seq pitch=76 was=held by=seq for=73
  110.000 stolen voice=1 player=seq pitch=72 was=held by=seq for=77
  110.000 stolen voice=0 player=seq pitch=78 was=held by=seq for=75
  110.000 off voice=3 player=seq pitch=74
  120.000 on voice=3 player=seq pitch=79 velocity=90
  130.000 off voice=2 player=seq pitch=76
  140.000 on voice=2 player=seq pitch=73 velocity=90
  150.000 off voice=1 player=seq pitch=72
  160.000 on voice=1 player=seq pitch=77 velocity=90
  170.000 off voice=0 player=seq pitch=78
  180.000 on voice=0 player=seq pitch=75 velocity=90
  """

test "a guaranteed chord that would be late keeps its top and its bass, if they're in time" {
  expect replayed("-p keys=3 -p seq=0", triad_against_sequencer(125)) == """
    {sequencer_opening}
    {sequencer_second_chord}
    190.000 stolen voice=0 player=seq pitch=75 was=held by=keys for=64
    190.000 stolen voice=1 player=seq pitch=77 was=held by=keys for=48
    190.000 dropped player=keys pitch=55 reason=late
    190.000 off voice=0 player=seq pitch=75
    200.000 on voice=0 player=keys pitch=64 velocity=90
    210.000 off voice=1 player=seq pitch=77
    220.000 on voice=1 player=keys pitch=48 velocity=90
    230.000 off voice=0 player=keys pitch=64
    240.000 off voice=1 player=keys pitch=48
    250.000 off voice=2 player=seq pitch=73
    260.000 off voice=3 player=seq pitch=79
    """
}

test "a chord that waits for another guaranteed player's keeps the one note that's in time" {
  expect replayed("-p keys=3 -p seq=1", triad_against_sequencer(105)) == """
    {sequencer_opening}
    {sequencer_second_chord}
    190.000 stolen voice=0 player=seq pitch=75 was=held by=keys for=64
    190.000 dropped player=keys pitch=48 reason=late
    190.000 dropped player=keys pitch=55 reason=late
    190.000 off voice=0 player=seq pitch=75
    200.000 on voice=0 player=keys pitch=64 velocity=90
    210.000 off voice=0 player=keys pitch=64
    220.000 off voice=1 player=seq pitch=77
    230.000 off voice=2 player=seq pitch=73
    240.000 off voice=3 player=seq pitch=79
    """
}

test "a chord with no guarantee waits for a guaranteed one that's still inside its window" {
  expect replayed("-p keys=3 -p seq=0", triad_against_sequencer(105)) == """
    {sequencer_opening}
    115.000 stolen voice=3 player=seq pitch=74 was=held by=keys for=64
    115.000 stolen voice=2 player=seq pitch=76 was=held by=keys for=48
    115.000 stolen voice=1 player=seq pitch=72 was=held by=keys for=55
    115.000 off voice=3 player=seq pitch=74
    125.000 on voice=3 player=keys pitch=64 velocity=90
    135.000 off voice=2 player=seq pitch=76
    145.000 on voice=2 player=keys pitch=48 velocity=90
    155.000 off voice=1 player=seq pitch=72
    165.000 on voice=1 player=keys pitch=55 velocity=90
    175.000 stolen voice=0 player=seq pitch=78 was=held by=seq for=79
    175.000 dropped player=seq pitch=73 reason=no_voice
    175.000 dropped player=seq pitch=77 reason=no_voice
    175.000 dropped player=seq pitch=75 reason=no_voice
    175.000 off voice=0 player=seq pitch=78
    185.000 on voice=0 player=seq pitch=79 velocity=90
    195.000 off voice=0 player=seq pitch=79
    205.000 off voice=1 player=keys pitch=55
    215.000 off voice=2 player=keys pitch=48
    225.000 off voice=3 player=keys pitch=64
    """
}

test "players with no guarantee keep their places while a guaranteed chord goes first" {
  score = """
    0 pad on 40 90
    0 seq on 80 90
    11 pad on 41 90
    11 seq on 81 90
    15 keys on 60 90
    """
  expect replayed("--voices 8 -p keys=1 -p pad=0 -p seq=0", score) == """
    10.000 on voice=0 player=pad pitch=40 velocity=90
    25.000 on voice=1 player=keys pitch=60 velocity=90
    35.000 on voice=2 player=seq pitch=80 velocity=90
    45.000 on voice=3 player=pad pitch=41 velocity=90
    55.000 on voice=4 player=seq pitch=81 velocity=90
    65.000 off voice=0 player=pad pitch=40
    75.000 off voice=1 player=keys pitch=60
    85.000 off voice=2 player=seq pitch=80
    95.000 off voice=3 player=pad pitch=41
    105.000 off voice=4 player=seq pitch=81
    """
}

test "a sequencer that floods the cable starves neither a keyboard nor a knob" {
  var flood = ""
  for time in 0..2000 {
    flood.add("{time} bob on {time % 3} 9\n")
    if time == 500 { flood.add("500 bob knob 7 99\n") }
    if time == 1000 { flood.add("1000 ann on 60 9\n1000 ann on 64 9\n") }
  }

  sent = replayed("--voices 4 -p ann=2 -p bob=0", flood).lines()
  when = sent
    .filter(line => line.contains(" knob ") or line.contains("velocity") and line.contains("ann"))
    .map(line => line.cut('.').0.to_int() else panic("a line begins with its time"))
  expect when.size == 3 and when[0] <= 700 and when[2] <= 1100
}
