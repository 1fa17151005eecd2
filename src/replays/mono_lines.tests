// When a key that's still down comes back, for a player whose limit is 1.
import server/scenarios
import ../tool { replayed }

with scenarios

// Ann has a mono line. She holds 36 on her feet and 38, and taps 40, whose stop is sent at 300.
// Returns what's printed after that stop.
fn after_tap(score: Str, voices: Int = 2, limit: Int = 1) -> Text {
  tap = "0 ann/feet on 36 1\n100 ann on 38 2\n200 ann on 40 3\n300 ann off 40\n"
  options = "--voices {voices} -p ann=0 -p bob=0 --limit ann={limit} --fade 0s"
  printed = replayed(options, tap + score)
  copy (printed.cut_text("player=ann pitch=40\n").1 else "")
}

test "a mono line's keys come back, the last pressed first" {
  score = """
    0 bass on 36 100
    100 bass on 43 80
    200 bass on 38 90
    300 bass off 38
    400 bass off 43
    500 bass off 36
    """
  expect replayed("-p bass=1 --limit bass=1", score) == """
    10.000 on voice=0 player=bass pitch=36 velocity=100
    110.000 stolen voice=0 player=bass pitch=36 was=held by=bass for=43
    110.000 off voice=0 player=bass pitch=36
    120.000 on voice=0 player=bass pitch=43 velocity=80
    210.000 stolen voice=0 player=bass pitch=43 was=held by=bass for=38
    210.000 off voice=0 player=bass pitch=43
    220.000 on voice=0 player=bass pitch=38 velocity=90
    300.000 off voice=0 player=bass pitch=38
    310.000 stolen voice=0 player=bass pitch=38 was=fading by=bass for=43
    310.000 on voice=0 player=bass pitch=43 velocity=80
    400.000 off voice=0 player=bass pitch=43
    410.000 stolen voice=0 player=bass pitch=43 was=fading by=bass for=36
    410.000 on voice=0 player=bass pitch=36 velocity=100
    500.000 off voice=0 player=bass pitch=36
    """
}

test "a dropped key comes back, and so does another device's, but not under the pedal" {
  score = """
    0 bass/feet on 24 100
    100 bass on 40 90
    100 bass on 43 80
    150 bass pedal down
    200 bass off 43
    300 bass pedal up
    400 bass leave
    """
  expect replayed("-p bass=1 --limit bass=1", score) == """
    10.000 on voice=0 player=bass pitch=24 velocity=100
    110.000 dropped player=bass pitch=40 reason=limit
    110.000 stolen voice=0 player=bass pitch=24 was=held by=bass for=43
    110.000 off voice=0 player=bass pitch=24
    120.000 on voice=0 player=bass pitch=43 velocity=80
    300.000 off voice=0 player=bass pitch=43
    310.000 stolen voice=0 player=bass pitch=43 was=fading by=bass for=40
    310.000 on voice=0 player=bass pitch=40 velocity=90
    400.000 off voice=0 player=bass pitch=40
    410.000 stolen voice=0 player=bass pitch=40 was=fading by=bass for=24
    410.000 on voice=0 player=bass pitch=24 velocity=100
    420.000 off voice=0 player=bass pitch=24
    """
}

test "a key that's struck again counts as pressed last, with its new velocity" {
  expect after_tap("400 ann/feet on 36 7\n500 ann on 43 9\n600 ann off 43")
    .contains("610.000 on voice=0 player=ann pitch=36 velocity=7")
}

test "a key that's coming back is cancelled if it's lifted, or if another is struck" {
  score = """
    0 bass on 36 100
    100 bass on 38 90
    200 bass on 48 80
    300 bass on 50 70
    400 bass off 50
    404 bass off 48
    500 bass on 55 60
    600 bass off 55
    605 bass on 31 110
    700 bass leave
    """
  expect replayed("-p bass=1 --limit bass=1", score) == """
    10.000 on voice=0 player=bass pitch=36 velocity=100
    110.000 stolen voice=0 player=bass pitch=36 was=held by=bass for=38
    110.000 off voice=0 player=bass pitch=36
    120.000 on voice=0 player=bass pitch=38 velocity=90
    210.000 stolen voice=0 player=bass pitch=38 was=held by=bass for=48
    210.000 off voice=0 player=bass pitch=38
    220.000 on voice=0 player=bass pitch=48 velocity=80
    310.000 stolen voice=0 player=bass pitch=48 was=held by=bass for=50
    310.000 off voice=0 player=bass pitch=48
    320.000 on voice=0 player=bass pitch=50 velocity=70
    400.000 off voice=0 player=bass pitch=50
    404.000 dropped player=bass pitch=48 reason=cancelled
    414.000 stolen voice=0 player=bass pitch=50 was=fading by=bass for=38
    414.000 on voice=0 player=bass pitch=38 velocity=90
    510.000 stolen voice=0 player=bass pitch=38 was=held by=bass for=55
    510.000 off voice=0 player=bass pitch=38
    520.000 on voice=0 player=bass pitch=55 velocity=60
    600.000 off voice=0 player=bass pitch=55
    605.000 dropped player=bass pitch=38 reason=cancelled
    615.000 stolen voice=0 player=bass pitch=55 was=fading by=bass for=31
    615.000 on voice=0 player=bass pitch=31 velocity=110
    700.000 off voice=0 player=bass pitch=31
    """
}

test "a key that's coming back is cancelled if it's lifted, even under the pedal" {
  expect after_tap("301 ann pedal down\n305 ann off 38").starts_with("""
    305.000 dropped player=ann pitch=38 reason=cancelled
    315.000 on voice=0 player=ann pitch=36 velocity=1
    """)
}

test "other keys, devices and players don't disturb a key that's coming back" {
  event = each("ann/feet off 36", "ann/feet off 38", "ann/feet leave", "bob on 38 9")
  expect after_tap("305 {event}").starts_with("310.000 on voice=0 player=ann pitch=38 velocity=2")
}

test "a key that comes back too late is dropped, and none takes its place" {
  score = """
    0 ann on 36 9
    0 ann on 38 9
    0 ann on 40 9
    300 ann off 40
    """
  expect replayed("--voices 1 -p ann=0 --limit ann=1 --rate 5", score).ends_with("""
    300.000 off voice=0 player=ann pitch=40
    500.000 dropped player=ann pitch=38 reason=late
    """)
}

test "nothing comes back after another player's steal" {
  expect after_tap("400 bob on 60 9\n500 bob off 60\n900 bob leave", voices: 1)
    .ends_with("500.000 off voice=0 player=bob pitch=60")
}

test "nothing comes back for a player with a higher limit" {
  expect not after_tap("400 ann off 38\n900 bob leave", limit: 2).contains(" on ")
}

test "if the device of a key that's coming back leaves, another device's key comes back" {
  expect after_tap("305 ann leave").starts_with("""
    305.000 dropped player=ann pitch=38 reason=left
    315.000 on voice=0 player=ann pitch=36 velocity=1
    """)
}

test "a mono line's key comes back when a device leaves with the only note that was waiting" {
  score = """
    0 bass on 36 100
    100 bass on 43 90
    195 bass/x on 50 90
    200 bass off 43
    202 bass/x leave
    2000 bass off 36
    """
  expect replayed("-p bass=1 --limit bass=1", score) == """
    10.000 on voice=0 player=bass pitch=36 velocity=100
    110.000 stolen voice=0 player=bass pitch=36 was=held by=bass for=43
    110.000 off voice=0 player=bass pitch=36
    120.000 on voice=0 player=bass pitch=43 velocity=90
    200.000 off voice=0 player=bass pitch=43
    202.000 dropped player=bass pitch=50 reason=left
    212.000 stolen voice=0 player=bass pitch=43 was=fading by=bass for=36
    212.000 on voice=0 player=bass pitch=36 velocity=100
    2000.000 off voice=0 player=bass pitch=36
    """
}

test "a leave brings a key back once the last waiting note has gone with its device" {
  score = """
    0 ann on 36 1
    100 ann on 43 2
    195 ann/left on 50 3
    196 ann/right on 52 4
    200 ann off 43
    201 ann/left leave
    203 ann/right leave
    """
  expect replayed("--voices 1 -p ann=0 --limit ann=1 --fade 0s", score).contains("""
    201.000 dropped player=ann pitch=50 reason=left
    203.000 dropped player=ann pitch=52 reason=left
    213.000 on voice=0 player=ann pitch=36 velocity=1
    """)
}

test "nothing comes back at that leave while the mono line has a note on" {
  score = """
    0 bass on 36 100
    100 bass on 43 90
    195 bass/x on 50 90
    202 bass/x leave
    300 bass off 43
    2000 bass off 36
    """
  expect replayed("-p bass=1 --limit bass=1", score) == """
    10.000 on voice=0 player=bass pitch=36 velocity=100
    110.000 stolen voice=0 player=bass pitch=36 was=held by=bass for=43
    110.000 off voice=0 player=bass pitch=36
    120.000 on voice=0 player=bass pitch=43 velocity=90
    202.000 dropped player=bass pitch=50 reason=left
    300.000 off voice=0 player=bass pitch=43
    310.000 stolen voice=0 player=bass pitch=43 was=fading by=bass for=36
    310.000 on voice=0 player=bass pitch=36 velocity=100
    2000.000 off voice=0 player=bass pitch=36
    """
}
