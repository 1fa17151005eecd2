// The command line: what's refused, and that each option and its default take effect.
import server/scenarios { CommandResult, run_command }
import ./tool { replayed, with_tool }

with scenarios

table BadOptions | arguments: Str              | message: Str {
  nobody         | ""                          | "is needed at least once"
  twice          | "-p ann=1 -p ann=2"         | "has a name twice"
  name           | "-p a/b=1"                  | "a name of letters"
  promised       | "-p ann=3 -p bob=2"         | "more voices are guaranteed"
  window         | "-p ann=1 --max-delay 10ms" | "--chord-window has to be less"
  rate           | "-p ann=1 --rate 0"         | "--rate"
}

test "a rig that can't work is refused" {
  with_tool(
    () => for bad in BadOptions.all {
      result = run_command("{bad.arguments} replay -")
      expect result.exit_code == 2 and result.stderr.contains(bad.message)
    }
  )
}

test "a limit that can't work is refused by both commands" {
  limit =
    each("bob=1", "ann=3 --limit ann=3", "ann=1", "ann=5", "ann=200", "seq=0", "seq", "seq=x", "=1")
  with_tool(
    () => for command in ["replay -", "run --listen 127.0.0.1:8090 --record losses"] {
      result = run_command("-p ann=2 -p seq=0 --limit {limit} {command}")
      expect result.exit_code == 2 and result.stdout == "" and result.stderr.contains("--limit")
    }
  )
}

test "a limit is from its player's guarantee to --voices, and --help lists it" {
  with_tool(() => {
    expect run_command("-p keys=3 -p bass=1 replay - --limit bass=4 --limit keys=3")
      == CommandResult {}

    result = run_command("-p keys=3 -p bass=1 --limit keys=2 replay -", input: "0 keys on 60 90\n")
    expect result.exit_code == 2 and result.stdout == "" and result.stderr.contains("--limit")
    expect run_command("--help").stdout.contains("--limit NAME=VOICES")
  })
}

test "--voices is how many notes sound at once" {
  chord = "0 ann on 1 9\n0 ann on 2 9\n0 ann on 3 9\n0 ann on 4 9\n0 ann on 5 9"
  for (options, voices) in [("", 4), ("--voices 2", 2)] {
    expect replayed("-p ann=0 {options}", chord).count(" on ") == voices
  }
}

test "--player gives each player their own guarantee" {
  for (options, stolen) in [("-p bob=0", 1), ("-p bob=1", 0)] {
    printed = replayed("-p ann=0 --voices 1 {options}", "0 bob on 1 9\n50 ann on 2 9")
    expect printed.count("stolen") == stolen
  }
}

test "--rate spaces the messages" {
  for (options, time) in [("", "10.000"), ("--rate 3", "333.334")] {
    expect replayed("-p ann=0 {options}", "0 ann knob 1 1\n0 ann knob 2 1")
      .contains("\n{time} knob number=2")
  }
}

test "--max-delay is the latest that a note may start" {
  // The knob's message keeps the cable busy until 200.
  for (options, delay) in [("", 100), ("--max-delay 70ms", 70)] {
    for extra in [0, 1] {
      score = "0 ann knob 1 1\n{200 - delay - extra} ann on 1 9"
      expect replayed("-p ann=0 --rate 5 {options}", score).count("reason=late") == extra
    }
  }
}

test "--chord-window is how far apart a chord's notes may be" {
  // A chord begins with its top note.
  for (options, window) in [("", 10), ("--chord-window 4ms", 4), ("--chord-window 30ms", 30)] {
    for (gap, first) in [(window, 64), (window + 1, 60)] {
      expect replayed("-p ann=0 {options}", "0 ann on 60 9\n{gap} ann on 64 9")
        .starts_with("{window}.000 on voice=0 player=ann pitch={first}")
    }
  }
}

test "--fade is how long a note that has been stopped can be stolen" {
  // The first note is stopped at 100, and the second starts 10 ms after it's played.
  for (options, fade) in [("", 300), ("--fade 80ms", 80), ("--fade 2s", 2000)] {
    for (time, stolen) in [(fade + 89, 1), (fade + 90, 0)] {
      score = "0 ann on 1 9\n100 ann off 1\n{time} ann on 2 9"
      expect replayed("-p ann=0 --voices 1 {options}", score).count("stolen") == stolen
    }
  }
}

test "--knob-gap spaces one knob's messages" {
  for (options, gap) in [("", 50), ("--knob-gap 170ms", 170)] {
    expect replayed("-p ann=0 {options}", "0 ann knob 7 1\n1 ann knob 7 2")
      .ends_with("\n{gap}.000 knob number=7 position=2")
  }
}

test "--knob-step is from 1 to 127 for both commands, and --help lists it" {
  with_tool(() => {
    for step in ["0", "128", "-1", "1.5", "x"] {
      for command in ["replay -", "run --listen 127.0.0.1:8090 --record losses"] {
        result = run_command("-p keys=2 --knob-step {step} {command}", input: "0 keys knob 74 64\n")
        expect result.exit_code == 2 and result.stdout == ""
        expect result.stderr.contains("--knob-step")
      }
    }

    expect run_command("--help").stdout.contains("--knob-step N")
  })

  score = "0 ann knob 7 0\n100 ann knob 7 126\n200 ann knob 7 127"
  expect replayed("-p ann=0 --knob-step 127", score)
    == "0.000 knob number=7 position=0\n200.000 knob number=7 position=127"
}
