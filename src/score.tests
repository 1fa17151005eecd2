// How a score is read. What it then plays is tested in replays/, with a file for each kind of rule.
import server/scenarios { CommandResult, run_command }
import ./tool { replayed, with_tool }

with scenarios

test "a score is replayed from a file or from standard input" {
  score = "0 ann on 60 100\r\n\n# The end of the score lets go of the key.\n"
  stdout = """
    10.000 on voice=0 player=ann pitch=60 velocity=100
    20.000 off voice=0 player=ann pitch=60

    """
  with_tool(() => {
    scenarios.write_file("song", score)
    expect run_command("-p ann=1 replay song") == CommandResult { stdout }
    expect run_command("replay - -p ann=1", input: score) == CommandResult { stdout }
    expect run_command("-p ann=1 replay -") == CommandResult {}
  })
}

test "a score has comments, blank lines, several devices for a player and a velocity of 0" {
  score = """
    # Two pedals, and a key that's struck again.
    0 keys/left pedal down
    0 keys/right pedal down

    0 keys on 60 90
    50 keys on 60 0  # as off
    100 keys/left pedal up
    200 keys on 60 70
    250 keys off 60
    400 keys/right leave
    900 keys knob 7 1
    """
  stdout = """
    10.000 on voice=0 player=keys pitch=60 velocity=90
    200.000 off voice=0 player=keys pitch=60
    210.000 on voice=1 player=keys pitch=60 velocity=70
    400.000 off voice=1 player=keys pitch=60
    900.000 knob number=7 position=1

    """
  with_tool(() => {
    scenarios.write_file("pedals.score", score)
    expect run_command("-p keys=2 replay pedals.score") == CommandResult { stdout }
  })
}

test "a time thousands of years on is played like any other" {
  expect replayed("--voices 1 -p ann=0", "500000000000000 ann on 60 9")
    .ends_with("500000000000020.000 off voice=0 player=ann pitch=60")
}

table BadScore | line: Str                    | message: Str {
  short        | "9 ann"                      | "expected MILLISECONDS PLAYER EVENT"
  time         | "-9 ann leave"               | "expected a whole number of milliseconds"
  far          | "9000000000000000 ann leave" | "expected a whole number of milliseconds"
  order        | "4 ann leave"                | "the time is before the previous line's"
  player       | "9 bob leave"                | "no --player has that name"
  level        | "9 ann off 128"              | "expected a number from 0 to 127"
}

test "a score with a mistake plays nothing" {
  with_tool(
    () => for bad in BadScore.all {
      expect run_command("-p ann=1 replay -", input: "5 ann on 60 100\n{bad.line}")
        == CommandResult { exit_code: 2, stderr: "voices: line 2: {bad.message}\n" }
    }
  )
}

test "a line that's a millisecond out of order is refused by its number" {
  score = "0 keys on 60 90\n100 keys off 60\n99 keys on 62 90\n"
  with_tool(() => {
    result = run_command("-p keys=2 replay -", input: score)
    expect result.exit_code == 2 and result.stdout == "" and result.stderr.contains("line 3")
  })
}
