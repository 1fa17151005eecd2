// Which voice a new note takes, and when the record calls that a steal.
import server/scenarios
import ../tool { replayed }

with scenarios

test "a fading note is stolen first, then a sustained one, and then a held one" {
  score = """
    0 ann on 60 9
    20 ann on 62 9
    40 ann on 64 9
    100 ann off 64
    110 ann pedal down
    120 ann off 62
    200 bob on 40 9
    300 bob on 41 9
    400 bob on 42 9
    """
  expect replayed("--voices 3 -p ann=0 -p bob=0", score) == """
    10.000 on voice=0 player=ann pitch=60 velocity=9
    30.000 on voice=1 player=ann pitch=62 velocity=9
    50.000 on voice=2 player=ann pitch=64 velocity=9
    100.000 off voice=2 player=ann pitch=64
    210.000 stolen voice=2 player=ann pitch=64 was=fading by=bob for=40
    210.000 on voice=2 player=bob pitch=40 velocity=9
    310.000 stolen voice=1 player=ann pitch=62 was=sustained by=bob for=41
    310.000 off voice=1 player=ann pitch=62
    320.000 on voice=1 player=bob pitch=41 velocity=9
    410.000 stolen voice=0 player=ann pitch=60 was=held by=bob for=42
    410.000 off voice=0 player=ann pitch=60
    420.000 on voice=0 player=bob pitch=42 velocity=9
    430.000 off voice=0 player=bob pitch=42
    440.000 off voice=1 player=bob pitch=41
    450.000 off voice=2 player=bob pitch=40
    """
}

test "a steal takes a held chord's inner notes, and spares its melody and its bass" {
  score = """
    0 keys on 60 90
    0 keys on 64 90
    0 keys on 67 90
    0 keys on 72 90
    200 bass on 36 90
    400 bass on 43 90
    600 keys leave
    700 bass leave
    """
  expect replayed("-p keys=2 -p bass=2", score) == """
    10.000 on voice=0 player=keys pitch=72 velocity=90
    20.000 on voice=1 player=keys pitch=60 velocity=90
    30.000 on voice=2 player=keys pitch=67 velocity=90
    40.000 on voice=3 player=keys pitch=64 velocity=90
    210.000 stolen voice=3 player=keys pitch=64 was=held by=bass for=36
    210.000 off voice=3 player=keys pitch=64
    220.000 on voice=3 player=bass pitch=36 velocity=90
    410.000 stolen voice=2 player=keys pitch=67 was=held by=bass for=43
    410.000 off voice=2 player=keys pitch=67
    420.000 on voice=2 player=bass pitch=43 velocity=90
    600.000 off voice=0 player=keys pitch=72
    610.000 off voice=1 player=keys pitch=60
    700.000 off voice=2 player=bass pitch=43
    710.000 off voice=3 player=bass pitch=36
    """
}

test "a note that has faded away isn't recorded as stolen" {
  for (time, is_stolen) in [(389, true), (390, false)] {
    score = "0 ann on 60 9\n100 ann off 60\n{time} bob on 40 9"
    expect replayed("--voices 1 -p ann=0 -p bob=0", score).contains("stolen") == is_stolen
  }
}

test "a voice is stolen in the last millisecond of its fade, and only taken after that" {
  score = """
    0 keys on 60 90
    100 keys off 60
    389 bass on 40 90
    500 bass off 40
    790 keys on 62 90
    """
  expect replayed("--voices 1 -p keys=0 -p bass=0", score) == """
    10.000 on voice=0 player=keys pitch=60 velocity=90
    100.000 off voice=0 player=keys pitch=60
    399.000 stolen voice=0 player=keys pitch=60 was=fading by=bass for=40
    399.000 on voice=0 player=bass pitch=40 velocity=90
    500.000 off voice=0 player=bass pitch=40
    800.000 on voice=0 player=keys pitch=62 velocity=90
    810.000 off voice=0 player=keys pitch=62
    """
}

test "a note that fades away while the chord's earlier notes are sent isn't recorded as stolen" {
  // Ann's notes are heard until 400 and 410, and Bob's start 10 and 20 ms after he plays them.
  for (time, stolen) in [(389, 2), (390, 0)] {
    score = """
      0 ann on 60 9
      0 ann on 64 9
      100 ann leave
      {time} bob on 40 9
      {time} bob on 44 9
      """
    expect replayed("--voices 2 -p ann=0 -p bob=0", score).count("stolen") == stolen
  }
}
