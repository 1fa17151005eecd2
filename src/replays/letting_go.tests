// What ends a note: its key, a pedal, or its device leaving.
import server/scenarios
import ../tool { replayed }

with scenarios

test "a pedal on a device of its own sustains the keyboard, until the last pedal is up or gone" {
  score = """
    0 ann/left pedal down
    0 ann/right pedal down
    0 ann on 60 9
    20 bob on 30 9
    50 ann off 60
    50 bob off 30
    100 ann/left pedal up
    200 ann/right leave
    900 ann leave
    """
  expect replayed("--voices 2 -p ann=0 -p bob=0", score).ends_with("""
    50.000 off voice=1 player=bob pitch=30
    200.000 off voice=0 player=ann pitch=60
    """)
}

test "a device that leaves takes its own notes with it, even under a pedal, but not its knobs" {
  score = """
    0 ann/pads pedal down
    0 ann/pads on 36 9
    20 ann on 60 9
    100 ann on 62 9
    101 ann knob 7 99
    102 ann leave
    900 ann/pads leave
    """
  expect replayed("--voices 3 -p ann=0", score).ends_with("""
    102.000 dropped player=ann pitch=62 reason=left
    102.000 off voice=1 player=ann pitch=60
    112.000 knob number=7 position=99
    900.000 off voice=0 player=ann pitch=36
    """)
}
