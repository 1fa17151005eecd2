// What --limit does to a player's notes and chords. A limit of 1 is in mono_lines.tests.
import server/scenarios
import ../tool { chord_at, replayed, starts_of }

with scenarios

test "a player at their limit takes their own stopped, sustained and held notes in turn" {
  score = """
    0 keys on 60 90
    50 keys on 62 90
    100 keys on 64 90
    150 keys off 64
    160 keys pedal down
    170 keys off 62
    200 keys on 65 90
    250 keys on 67 90
    300 keys on 69 90
    400 keys off 69
    450 keys pedal up
    """
  expect replayed("--voices 6 -p keys=0 --limit keys=3", score) == """
    10.000 on voice=0 player=keys pitch=60 velocity=90
    60.000 on voice=1 player=keys pitch=62 velocity=90
    110.000 on voice=2 player=keys pitch=64 velocity=90
    150.000 off voice=2 player=keys pitch=64
    210.000 stolen voice=2 player=keys pitch=64 was=fading by=keys for=65
    210.000 on voice=2 player=keys pitch=65 velocity=90
    260.000 stolen voice=1 player=keys pitch=62 was=sustained by=keys for=67
    260.000 off voice=1 player=keys pitch=62
    270.000 on voice=1 player=keys pitch=67 velocity=90
    310.000 stolen voice=0 player=keys pitch=60 was=held by=keys for=69
    310.000 off voice=0 player=keys pitch=60
    320.000 on voice=0 player=keys pitch=69 velocity=90
    450.000 off voice=0 player=keys pitch=69
    460.000 off voice=1 player=keys pitch=67
    470.000 off voice=2 player=keys pitch=65
    """
}

test "a chord may reach its limit partway, and a voice that's taken no longer counts" {
  score = """
    0 seq on 72 70
    0 seq on 76 70
    0 seq on 79 70
    100 keys on 60 90
    200 keys on 64 90
    200 keys on 67 90
    300 keys leave
    700 seq on 84 70
    """
  expect replayed("-p keys=2 -p seq=0 --limit keys=2 --limit seq=3", score) == """
    10.000 on voice=0 player=seq pitch=79 velocity=70
    20.000 on voice=1 player=seq pitch=72 velocity=70
    30.000 on voice=2 player=seq pitch=76 velocity=70
    110.000 on voice=3 player=keys pitch=60 velocity=90
    210.000 stolen voice=2 player=seq pitch=76 was=held by=keys for=67
    210.000 stolen voice=3 player=keys pitch=60 was=held by=keys for=64
    210.000 off voice=2 player=seq pitch=76
    220.000 on voice=2 player=keys pitch=67 velocity=90
    230.000 off voice=3 player=keys pitch=60
    240.000 on voice=3 player=keys pitch=64 velocity=90
    300.000 off voice=2 player=keys pitch=67
    310.000 off voice=3 player=keys pitch=64
    710.000 on voice=2 player=seq pitch=84 velocity=70
    720.000 off voice=0 player=seq pitch=79
    730.000 off voice=1 player=seq pitch=72
    740.000 off voice=2 player=seq pitch=84
    """
}

test "a sequencer's chord is cut to its limit, which leaves time for a keyboard's" {
  score = """
    0 seq on 72 70
    0 seq on 74 70
    0 seq on 76 70
    0 seq on 78 70
    0 seq on 80 70
    0 seq on 82 70
    0 seq on 84 70
    0 seq on 86 70
    15 keys on 48 90
    15 keys on 55 90
    15 keys on 64 90
    80 seq off 72
    80 seq off 74
    80 seq off 76
    80 seq off 78
    80 seq off 80
    80 seq off 82
    80 seq off 84
    80 seq off 86
    300 keys leave
    """
  expect replayed("--voices 8 -p keys=3 -p seq=0 --limit seq=3", score) == """
    10.000 dropped player=seq pitch=74 reason=limit
    10.000 dropped player=seq pitch=76 reason=limit
    10.000 dropped player=seq pitch=78 reason=limit
    10.000 dropped player=seq pitch=80 reason=limit
    10.000 dropped player=seq pitch=82 reason=limit
    10.000 on voice=0 player=seq pitch=86 velocity=70
    20.000 on voice=1 player=seq pitch=72 velocity=70
    30.000 on voice=2 player=seq pitch=84 velocity=70
    40.000 on voice=3 player=keys pitch=64 velocity=90
    50.000 on voice=4 player=keys pitch=48 velocity=90
    60.000 on voice=5 player=keys pitch=55 velocity=90
    80.000 off voice=0 player=seq pitch=86
    90.000 off voice=1 player=seq pitch=72
    100.000 off voice=2 player=seq pitch=84
    300.000 off voice=3 player=keys pitch=64
    310.000 off voice=4 player=keys pitch=48
    320.000 off voice=5 player=keys pitch=55
    """
}

test "a chord that's cut to its limit may still be thinned" {
  score = """
    0 keys on 48 90
    0 keys on 52 90
    0 keys on 55 90
    100 keys on 64 80
    100 keys on 60 80
    100 keys on 72 80
    100 keys on 62 80
    100 keys on 67 80
    """
  expect replayed("--max-delay 40ms -p keys=2 --limit keys=3", score) == """
    10.000 on voice=0 player=keys pitch=55 velocity=90
    20.000 on voice=1 player=keys pitch=48 velocity=90
    30.000 on voice=2 player=keys pitch=52 velocity=90
    110.000 dropped player=keys pitch=64 reason=limit
    110.000 dropped player=keys pitch=62 reason=limit
    110.000 stolen voice=2 player=keys pitch=52 was=held by=keys for=72
    110.000 stolen voice=1 player=keys pitch=48 was=held by=keys for=60
    110.000 dropped player=keys pitch=67 reason=late
    110.000 off voice=2 player=keys pitch=52
    120.000 on voice=2 player=keys pitch=72 velocity=80
    130.000 off voice=1 player=keys pitch=48
    140.000 on voice=1 player=keys pitch=60 velocity=80
    150.000 off voice=0 player=keys pitch=55
    160.000 off voice=1 player=keys pitch=60
    170.000 off voice=2 player=keys pitch=72
    """
}

test "what's left of a chord that's cut to its limit is dropped in the order played" {
  score = """
    0 ann on 48 9
    0 ann on 55 9
    0 ann on 64 9
    0 ann on 72 9
    """
  expect replayed("--voices 4 -p ann=0 --limit ann=3 --rate 10", score) == """
    10.000 dropped player=ann pitch=55 reason=limit
    10.000 dropped player=ann pitch=48 reason=late
    10.000 dropped player=ann pitch=64 reason=late
    10.000 dropped player=ann pitch=72 reason=late
    """
}

test "a chord that's dropped before its turn isn't cut to its limit" {
  expect replayed("--voices 4 -p ann=0 --limit ann=1", "0 ann on 60 9\n0 ann on 64 9\n5 ann leave")
    == """
      5.000 dropped player=ann pitch=60 reason=left
      5.000 dropped player=ann pitch=64 reason=left
      """
}

test "a keyboard keeps all its triads beside a limited sequencer" {
  var score = ""
  for time in 0..20_000 {
    if time % 200 == 0 {
      score.add(chord_at(time, "seq", [72, 74, 76, 78, 80, 82, 84, 86]))
    }

    if time % 200 == 80 { score.add("{time} seq leave\n") }
    if time % 613 == 0 { score.add(chord_at(time, "keys", [48, 55, 64])) }
    if time % 613 == 300 { score.add("{time} keys leave\n") }
  }

  options = "--voices 8 -p keys=3 -p seq=0"
  expect replayed(options, score).contains("dropped player=keys")
  expect starts_of("keys", replayed("--limit seq=3 {options}", score)).size
    == score.count("keys on")
}
