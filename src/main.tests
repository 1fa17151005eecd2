// These tests run the real main on a simulated machine.
import server/scenarios { CommandResult, run_command }
import ./tool { chord_at, replayed, starts_of, with_tool }

with scenarios

test "a score is replayed from a file or from standard input" {
  score = "0 ann on 60 100\r\n\n# The end of the score lets go of the key.\n"
  stdout = """
    10.000 on voice=0 player=ann pitch=60 velocity=100
    20.000 off voice=0 player=ann pitch=60

    """
  with_tool(() => {
    scenarios.write_file("song", score)
    expect run_command("-p ann=1 replay song") == CommandResult { stdout }
    expect run_command("replay - -p ann=1", input: score) == CommandResult { stdout }
    expect run_command("-p ann=1 replay -") == CommandResult {}
  })
}

table BadScore | line: Str                    | message: Str {
  short        | "9 ann"                      | "expected MILLISECONDS PLAYER EVENT"
  time         | "-9 ann leave"               | "expected a whole number of milliseconds"
  far          | "9000000000000000 ann leave" | "expected a whole number of milliseconds"
  order        | "4 ann leave"                | "the time is before the previous line's"
  player       | "9 bob leave"                | "no --player has that name"
  level        | "9 ann off 128"              | "expected a number from 0 to 127"
}

test "a score with a mistake plays nothing" {
  with_tool(
    () => for bad in BadScore.all {
      expect run_command("-p ann=1 replay -", input: "5 ann on 60 100\n{bad.line}")
        == CommandResult { exit_code: 2, stderr: "voices: line 2: {bad.message}\n" }
    }
  )
}

table BadOptions | arguments: Str              | message: Str {
  nobody         | ""                          | "is needed at least once"
  twice          | "-p ann=1 -p ann=2"         | "has a name twice"
  name           | "-p a/b=1"                  | "a name of letters"
  promised       | "-p ann=3 -p bob=2"         | "more voices are guaranteed"
  window         | "-p ann=1 --max-delay 10ms" | "--chord-window has to be less"
  rate           | "-p ann=1 --rate 0"         | "--rate"
}

test "a rig that can't work is refused" {
  with_tool(
    () => for bad in BadOptions.all {
      result = run_command("{bad.arguments} replay -")
      expect result.exit_code == 2 and result.stderr.contains(bad.message)
    }
  )
}

test "a limit that can't work is refused by both commands" {
  limit =
    each("bob=1", "ann=3 --limit ann=3", "ann=1", "ann=5", "ann=200", "seq=0", "seq", "seq=x", "=1")
  with_tool(
    () => for command in ["replay -", "run --listen 127.0.0.1:8090 --record losses"] {
      result = run_command("-p ann=2 -p seq=0 --limit {limit} {command}")
      expect result.exit_code == 2 and result.stdout == "" and result.stderr.contains("--limit")
    }
  )
}

test "a limit is from its player's guarantee to --voices, and --help lists it" {
  with_tool(() => {
    expect run_command("-p keys=3 -p bass=1 replay - --limit bass=4 --limit keys=3")
      == CommandResult {}

    result = run_command("-p keys=3 -p bass=1 --limit keys=2 replay -", input: "0 keys on 60 90\n")
    expect result.exit_code == 2 and result.stdout == "" and result.stderr.contains("--limit")
    expect run_command("--help").stdout.contains("--limit NAME=VOICES")
  })
}

test "a cable that's too slow to give a lent voice back in time is refused" {
  // Ann's note needs a stop and then a start, which are 100 ms apart. It would always be dropped.
  score = "0 bob on 30 9\n5000 ann on 60 9\n"
  with_tool(() => {
    result = run_command("--voices 1 -p ann=1 -p bob=0 --rate 10 replay -", input: score)
    expect result.stdout == "" and result.exit_code == 2
    expect result.stderr.contains("--max-delay of 111ms")
  })
}

test "a rig that can take back some of a guarantee in time runs, with one line of warning" {
  with_tool(() => {
    result = run_command("--voices 8 -p keys=6 -p bass=1 replay -", input: "0 keys on 60 90\n")
    expect result.exit_code == 0 and result.stdout.starts_with("10.000 on voice=0 player=keys")
    expect result.stderr.lines().size == 1 and result.stderr.contains("--max-delay of 121ms")
  })
}

test "on such a rig, a chord takes back the voices that it has time for" {
  score =
    chord_at(0, "seq", [80, 81, 82, 83, 84, 85]) + chord_at(500, "keys", [48, 55, 60, 64, 67, 72])
  stdout = """
    10.000 on voice=0 player=seq pitch=85 velocity=90
    20.000 on voice=1 player=seq pitch=80 velocity=90
    30.000 on voice=2 player=seq pitch=84 velocity=90
    40.000 on voice=3 player=seq pitch=81 velocity=90
    50.000 on voice=4 player=seq pitch=83 velocity=90
    60.000 on voice=5 player=seq pitch=82 velocity=90
    510.000 stolen voice=5 player=seq pitch=82 was=held by=keys for=72
    510.000 stolen voice=4 player=seq pitch=83 was=held by=keys for=48
    510.000 stolen voice=3 player=seq pitch=81 was=held by=keys for=67
    510.000 stolen voice=2 player=seq pitch=84 was=held by=keys for=55
    510.000 stolen voice=1 player=seq pitch=80 was=held by=keys for=64
    510.000 dropped player=keys pitch=60 reason=late
    510.000 off voice=5 player=seq pitch=82
    520.000 on voice=5 player=keys pitch=72 velocity=90
    530.000 off voice=4 player=seq pitch=83
    540.000 on voice=4 player=keys pitch=48 velocity=90
    550.000 off voice=3 player=seq pitch=81
    560.000 on voice=3 player=keys pitch=67 velocity=90
    570.000 off voice=2 player=seq pitch=84
    580.000 on voice=2 player=keys pitch=55 velocity=90
    590.000 off voice=1 player=seq pitch=80
    600.000 on voice=1 player=keys pitch=64 velocity=90
    610.000 off voice=0 player=seq pitch=85
    620.000 off voice=1 player=keys pitch=64
    630.000 off voice=2 player=keys pitch=55
    640.000 off voice=3 player=keys pitch=67
    650.000 off voice=4 player=keys pitch=48
    660.000 off voice=5 player=keys pitch=72

    """
  with_tool(() => {
    result = run_command("--voices 6 -p keys=6 -p seq=0 replay -", input: score)
    expect result.exit_code == 0 and result.stdout == stdout and result.stderr.contains("121ms")
  })
}

test "a rig runs with just the time to take back one voice, and is refused with less" {
  options = "--voices 2 --rate 10 -p keys=2 -p seq=0 replay -"
  score = chord_at(0, "seq", [80, 81]) + chord_at(500, "keys", [48, 64])
  stdout = """
    10.000 on voice=0 player=seq pitch=81 velocity=90
    110.000 on voice=1 player=seq pitch=80 velocity=90
    510.000 stolen voice=1 player=seq pitch=80 was=held by=keys for=64
    510.000 dropped player=keys pitch=48 reason=late
    510.000 off voice=1 player=seq pitch=80
    610.000 on voice=1 player=keys pitch=64 velocity=90
    710.000 off voice=0 player=seq pitch=81
    810.000 off voice=1 player=keys pitch=64

    """
  with_tool(() => {
    result = run_command("--max-delay 111ms {options}", input: score)
    expect result.exit_code == 0 and result.stdout == stdout and result.stderr.contains("311ms")

    refused = run_command("--max-delay 110ms {options}", input: "0 keys on 60 90\n")
    expect refused.exit_code == 2 and refused.stdout == "" and refused.stderr.contains("111ms")
  })
}

data Loan { owed: Few, spare: Few, rate: Pace, window: Millis, slack: Millis }
type Few = Int where 1 <= it <= 8
type Pace = Int where 1 <= it <= 300
type Millis = Int where 1 <= it <= 200

// Bob borrows every voice, a note at a time. A minute on, Ann plays as many notes as she's owed.
fn Loan.replay(self, max_delay: Str) -> CommandResult {
  voices = @owed + @spare - 1
  var score = ""
  for pitch in 0..voices { score.add("{pitch * 2000} bob on {pitch} 9\n") }
  for pitch in 0..@owed { score.add("60000 ann on {pitch} 9\n") }

  timing = "--rate {@rate} --chord-window {@window}ms --max-delay {max_delay}"
  run_command("--voices {voices} -p bob=0 -p ann={@owed} {timing} replay -", input: score)
}

// The result names a longer delay that gives Ann `count` voices, with just a millisecond or two to
// spare. Returns what that delay gives.
fn Loan.follow_advice(self, result: CommandResult, count: Int) -> CommandResult {
  advice = result.stderr.cut_text("--max-delay of ").1 else panic("a delay is named")
  needed = advice.cut_text("ms").0.to_int() else panic("it's in milliseconds")
  expect result.stderr.lines().size == 1 and needed > @window + @slack

  advised = @replay("{needed}ms")
  starts = starts_of("ann", advised.stdout)
  expect advised.exit_code == 0 and starts.size == count
  expect 1.0 <= F64(60_000 + needed) - starts[count - 1] < 2.0
  advised
}

test "an idle cable gives a player all their voices back, or some after a warning" (loan: Loan) {
  with_tool(() => {
    result = loan.replay("{loan.window + loan.slack}ms")
    returned = starts_of("ann", result.stdout).size
    if result.exit_code != 0 {
      // A rig is only refused if it has no time for even one voice.
      expect result.exit_code == 2
      _ = loan.follow_advice(result, 1)
    } else if result.stderr.is_empty() {
      expect returned == loan.owed
    } else {
      expect returned >= 1
      expect loan.follow_advice(result, loan.owed).stderr == ""
    }
  })
}

test "--voices is how many notes sound at once" {
  chord = "0 ann on 1 9\n0 ann on 2 9\n0 ann on 3 9\n0 ann on 4 9\n0 ann on 5 9"
  for (options, voices) in [("", 4), ("--voices 2", 2)] {
    expect replayed("-p ann=0 {options}", chord).count(" on ") == voices
  }
}

test "--player gives each player their own guarantee" {
  for (options, stolen) in [("-p bob=0", 1), ("-p bob=1", 0)] {
    printed = replayed("-p ann=0 --voices 1 {options}", "0 bob on 1 9\n50 ann on 2 9")
    expect printed.count("stolen") == stolen
  }
}

test "--rate spaces the messages" {
  for (options, time) in [("", "10.000"), ("--rate 3", "333.334")] {
    expect replayed("-p ann=0 {options}", "0 ann knob 1 1\n0 ann knob 2 1")
      .contains("\n{time} knob number=2")
  }
}

test "--max-delay is the latest that a note may start" {
  // The knob's message keeps the cable busy until 200.
  for (options, delay) in [("", 100), ("--max-delay 70ms", 70)] {
    for extra in [0, 1] {
      score = "0 ann knob 1 1\n{200 - delay - extra} ann on 1 9"
      expect replayed("-p ann=0 --rate 5 {options}", score).count("reason=late") == extra
    }
  }
}

test "--chord-window is how far apart a chord's notes may be" {
  // A chord begins with its top note.
  for (options, window) in [("", 10), ("--chord-window 4ms", 4), ("--chord-window 30ms", 30)] {
    for (gap, first) in [(window, 64), (window + 1, 60)] {
      expect replayed("-p ann=0 {options}", "0 ann on 60 9\n{gap} ann on 64 9")
        .starts_with("{window}.000 on voice=0 player=ann pitch={first}")
    }
  }
}

test "--fade is how long a note that has been stopped can be stolen" {
  // The first note is stopped at 100, and the second starts 10 ms after it's played.
  for (options, fade) in [("", 300), ("--fade 80ms", 80), ("--fade 2s", 2000)] {
    for (time, stolen) in [(fade + 89, 1), (fade + 90, 0)] {
      score = "0 ann on 1 9\n100 ann off 1\n{time} ann on 2 9"
      expect replayed("-p ann=0 --voices 1 {options}", score).count("stolen") == stolen
    }
  }
}

test "--knob-gap spaces one knob's messages" {
  for (options, gap) in [("", 50), ("--knob-gap 170ms", 170)] {
    expect replayed("-p ann=0 {options}", "0 ann knob 7 1\n1 ann knob 7 2")
      .ends_with("\n{gap}.000 knob number=7 position=2")
  }
}

test "--knob-step is from 1 to 127 for both commands, and --help lists it" {
  with_tool(() => {
    for step in ["0", "128", "-1", "1.5", "x"] {
      for command in ["replay -", "run --listen 127.0.0.1:8090 --record losses"] {
        result = run_command("-p keys=2 --knob-step {step} {command}", input: "0 keys knob 74 64\n")
        expect result.exit_code == 2 and result.stdout == ""
        expect result.stderr.contains("--knob-step")
      }
    }

    expect run_command("--help").stdout.contains("--knob-step N")
  })

  score = "0 ann knob 7 0\n100 ann knob 7 126\n200 ann knob 7 127"
  expect replayed("-p ann=0 --knob-step 127", score)
    == "0.000 knob number=7 position=0\n200.000 knob number=7 position=127"
}
