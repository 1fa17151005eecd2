// Rigs that are refused, or run with a warning, since a guaranteed voice takes time to get back.
import server/scenarios { CommandResult, run_command }
import ../tool { chord_at, starts_of, with_tool }

with scenarios

test "a cable that's too slow to give a lent voice back in time is refused" {
  // Ann's note needs a stop and then a start, which are 100 ms apart. It would always be dropped.
  score = "0 bob on 30 9\n5000 ann on 60 9\n"
  with_tool(() => {
    result = run_command("--voices 1 -p ann=1 -p bob=0 --rate 10 replay -", input: score)
    expect result.stdout == "" and result.exit_code == 2
    expect result.stderr.contains("--max-delay of 111ms")
  })
}

test "a rig that can take back some of a guarantee in time runs, with one line of warning" {
  with_tool(() => {
    result = run_command("--voices 8 -p keys=6 -p bass=1 replay -", input: "0 keys on 60 90\n")
    expect result.exit_code == 0 and result.stdout.starts_with("10.000 on voice=0 player=keys")
    expect result.stderr.lines().size == 1 and result.stderr.contains("--max-delay of 121ms")
  })
}

test "on such a rig, a chord takes back the voices that it has time for" {
  score =
    chord_at(0, "seq", [80, 81, 82, 83, 84, 85]) + chord_at(500, "keys", [48, 55, 60, 64, 67, 72])
  stdout = """
    10.000 on voice=0 player=seq pitch=85 velocity=90
    20.000 on voice=1 player=seq pitch=80 velocity=90
    30.000 on voice=2 player=seq pitch=84 velocity=90
    40.000 on voice=3 player=seq pitch=81 velocity=90
    50.000 on voice=4 player=seq pitch=83 velocity=90
    60.000 on voice=5 player=seq pitch=82 velocity=90
    510.000 stolen voice=5 player=seq pitch=82 was=held by=keys for=72
    510.000 stolen voice=4 player=seq pitch=83 was=held by=keys for=48
    510.000 stolen voice=3 player=seq pitch=81 was=held by=keys for=67
    510.000 stolen voice=2 player=seq pitch=84 was=held by=keys for=55
    510.000 stolen voice=1 player=seq pitch=80 was=held by=keys for=64
    510.000 dropped player=keys pitch=60 reason=late
    510.000 off voice=5 player=seq pitch=82
    520.000 on voice=5 player=keys pitch=72 velocity=90
    530.000 off voice=4 player=seq pitch=83
    540.000 on voice=4 player=keys pitch=48 velocity=90
    550.000 off voice=3 player=seq pitch=81
    560.000 on voice=3 player=keys pitch=67 velocity=90
    570.000 off voice=2 player=seq pitch=84
    580.000 on voice=2 player=keys pitch=55 velocity=90
    590.000 off voice=1 player=seq pitch=80
    600.000 on voice=1 player=keys pitch=64 velocity=90
    610.000 off voice=0 player=seq pitch=85
    620.000 off voice=1 player=keys pitch=64
    630.000 off voice=2 player=keys pitch=55
    640.000 off voice=3 player=keys pitch=67
    650.000 off voice=4 player=keys pitch=48
    660.000 off voice=5 player=keys pitch=72

    """
  with_tool(() => {
    result = run_command("--voices 6 -p keys=6 -p seq=0 replay -", input: score)
    expect result.exit_code == 0 and result.stdout == stdout and result.stderr.contains("121ms")
  })
}

test "a rig runs with just the time to take back one voice, and is refused with less" {
  options = "--voices 2 --rate 10 -p keys=2 -p seq=0 replay -"
  score = chord_at(0, "seq", [80, 81]) + chord_at(500, "keys", [48, 64])
  stdout = """
    10.000 on voice=0 player=seq pitch=81 velocity=90
    110.000 on voice=1 player=seq pitch=80 velocity=90
    510.000 stolen voice=1 player=seq pitch=80 was=held by=keys for=64
    510.000 dropped player=keys pitch=48 reason=late
    510.000 off voice=1 player=seq pitch=80
    610.000 on voice=1 player=keys pitch=64 velocity=90
    710.000 off voice=0 player=seq pitch=81
    810.000 off voice=1 player=keys pitch=64

    """
  with_tool(() => {
    result = run_command("--max-delay 111ms {options}", input: score)
    expect result.exit_code == 0 and result.stdout == stdout and result.stderr.contains("311ms")

    refused = run_command("--max-delay 110ms {options}", input: "0 keys on 60 90\n")
    expect refused.exit_code == 2 and refused.stdout == "" and refused.stderr.contains("111ms")
  })
}

data Loan { owed: Few, spare: Few, rate: Pace, window: Millis, slack: Millis }
type Few = Int where 1 <= it <= 8
type Pace = Int where 1 <= it <= 300
type Millis = Int where 1 <= it <= 200

// Bob borrows every voice, a note at a time. A minute on, Ann plays as many notes as she's owed.
fn Loan.replay(self, max_delay: Str) -> CommandResult {
  voices = @owed + @spare - 1
  var score = ""
  for pitch in 0..voices { score.add("{pitch * 2000} bob on {pitch} 9\n") }
  for pitch in 0..@owed { score.add("60000 ann on {pitch} 9\n") }

  timing = "--rate {@rate} --chord-window {@window}ms --max-delay {max_delay}"
  run_command("--voices {voices} -p bob=0 -p ann={@owed} {timing} replay -", input: score)
}

// The result names a longer delay that gives Ann `count` voices, with just a millisecond or two to
// spare. Returns what that delay gives.
fn Loan.follow_advice(self, result: CommandResult, count: Int) -> CommandResult {
  advice = result.stderr.cut_text("--max-delay of ").1 else panic("a delay is named")
  needed = advice.cut_text("ms").0.to_int() else panic("it's in milliseconds")
  expect result.stderr.lines().size == 1 and needed > @window + @slack

  advised = @replay("{needed}ms")
  starts = starts_of("ann", advised.stdout)
  expect advised.exit_code == 0 and starts.size == count
  expect 1.0 <= F64(60_000 + needed) - starts[count - 1] < 2.0
  advised
}

test "an idle cable gives a player all their voices back, or some after a warning" (loan: Loan) {
  with_tool(() => {
    result = loan.replay("{loan.window + loan.slack}ms")
    returned = starts_of("ann", result.stdout).size
    if result.exit_code != 0 {
      // A rig is only refused if it has no time for even one voice.
      expect result.exit_code == 2
      _ = loan.follow_advice(result, 1)
    } else if result.stderr.is_empty() {
      expect returned == loan.owed
    } else {
      expect returned >= 1
      expect loan.follow_advice(result, loan.owed).stderr == ""
    }
  })
}
