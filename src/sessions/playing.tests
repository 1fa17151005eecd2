// What a live session sends and when, with one device or with many that play at once.
import sim
import tasks
import server/scenarios { close, run_command, start_command, wait, write }
import ../main
import ../tool { commands, recorded, say, start_session, starts_of, with_tool, without_times }

with scenarios

test "the reset takes its time on the cable like any message" {
  with_tool(() => {
    session = start_command("-p ann=1 --rate 1 run --listen 127.0.0.1:8090 --record losses")
    wait(100ms)
    _ = say("keys", "join ann\nknob 7 1\n")
    wait(600ms)
    expect commands(session) == ["reset"]
    wait(200ms)
    expect commands(session) == ["reset", "knob number=7 position=1"]
  })
}

test "a live note starts when its window ends, and blank lines and comments are ignored" {
  with_tool(() => {
    session = start_session("--chord-window 50ms")
    expect say("keys", "join ann\n\n# {"x".repeat(4000)}\n") == ""
    _ = write("keys", "on 60 90\n", 48ms)
    expect commands(session).size == 1
    wait(4ms)
    expect commands(session).size == 2
  })
}

table Source | label: Str | owner: Str {
  keys       | "ann"      | "ann"
  pads       | "ann/pads" | "ann"
  bass       | "bob"      | "bob"
}

table Phrase | lines: Str {
  low        | "on 60 9"
  high       | "on 72 9"
  chord      | "on 60 9, on 64 9, on 67 9"
  lift       | "off 60"
  pedal_down | "pedal down"
  pedal_up   | "pedal up"
  knob       | "knob 7 1, knob 8 1"
  leave      | "on 48 9, leave"
}

type Phrases = List<(Source, Phrase)> where it.size <= 12

fn is_loss(line: Text) -> Bool { line.starts_with("stolen") or line.starts_with("dropped") }

fn compare_with_replay(players: Str, phrases: Phrases) {
  with_tool(() => {
    // No line arrives just as a message is due, since then either could go first in a live session.
    options = "--voices 3 --rate 70 --chord-window 33ms --fade 500ms"
    session = start_session(options, players)
    for source in Source.all { _ = say(source.label, "join {source.owner}\n") }

    began = Clock.monotonic()
    var score = ""
    for (source, phrase) in phrases {
      for line in phrase.lines.split(',') {
        score.add("{(Clock.monotonic() - began).ms()} {source.label} {line}\n")
        _ = write(source.label, "{line}\n", 1ms)
      }

      wait(200ms)
    }

    session.signal(:term)
    expect session.wait_for_exit(5s) == 0

    replay = run_command("{players} {options} replay -", input: score)
    expected = without_times(replay.stdout)
    expect commands(session)[1..] == expected.filter(line => not is_loss(line))
    expect recorded()[1..] == expected.filter(is_loss)
  })
}

// The replay is judged by the rules in performance.tests, so this carries those over to a session.
test "a live session sends and records what a replay of its lines does" (phrases: Phrases) {
  compare_with_replay("-p ann=2 -p bob=1", phrases)
}

test "so does a session with a mono line on two devices" (phrases: Phrases) {
  compare_with_replay("-p ann=1 -p bob=1 --limit ann=1", phrases)
}

test "devices that play at once leave no note on and no knob behind, in any order" {
  with_tool(() => {
    session = start_session()
    simulate(only: [], () => tasks.each_index(4, number => {
      device = "device {number}"
      _ = say(
        device,
        "join {["ann", "bob"][number % 2]}\npedal down\non 6{number} 9\non 7{number} 9\n",
      )
      _ = say(device, "knob {number} 1\noff 6{number}\non 8{number} 9\nknob {number} 2\n")
      if number < 2 { close(device) }
    }))

    session.signal(:term)
    expect session.wait_for_exit(5s) == 0
    sent = commands(session)
    for number in 0..4 {
      expect sent.last_where(line => line.contains("number={number}"))
        == "knob number={number} position=2"
      own = sent.filter(line => line.contains("voice={number}"))
      expect own.size > 0 and own.size % 2 == 0
      for at, line in own {
        expect line.starts_with(if at % 2 == 0 { "on" } else { "off" })
      }
    }
  })
}

test "a mono line's devices that play at once share one voice, and the key left down comes back" {
  with_tool(() => {
    session = start_session("--limit bob=1")
    _ = say("feet", "join bob\non 24 7\n")

    // Otherwise the simulator may freeze the whole worker for seconds, and any note would be late.
    sim.set_max_delay(5ms)
    simulate(only: [], () => tasks.each_index(3, number => {
      device = "device {number}"
      _ = say(device, "join bob\non 6{number} 9\n")
      if number == 0 { close(device) } else { _ = say(device, "off 6{number}\n") }
    }))

    wait(1s)
    expect commands(session).last() == "on voice=0 player=bob pitch=24 velocity=7"

    session.signal(:term)
    expect session.wait_for_exit(5s) == 0
    expect commands(session).last() == "off voice=0 player=bob pitch=24"
    for at, line in commands(session)[1..] {
      expect line.starts_with(if at % 2 == 0 { "on voice=0" } else { "off voice=0" })
    }
  })
}

test "devices that shake one knob at once send nothing until it rests" {
  with_tool(() => {
    session = start_session("--knob-step 8")
    for number in 0..3 { _ = say("device {number}", "join ann\nknob 7 64\n") }

    // Otherwise the simulator may freeze the whole worker, and the knob would seem to have rested.
    sim.set_max_delay(5ms)
    simulate(
      only: [],
      () => tasks.each_index(
        3,
        number => for turn in 0..10 {
          _ = say("device {number}", "knob 7 {[61, 65][turn % 2] + number}\n")
        },
      ),
    )

    _ = say("device 0", "knob 7 70\n")
    close("device 0")
    expect commands(session) == ["reset", "knob number=7 position=64"]
    wait(400ms)
    expect commands(session)[2..] == ["knob number=7 position=70"] and recorded().size == 1
  })
}

// Simulated work takes no time, so no flood could delay anything. With this clock, each reading
// keeps the one core busy for a millisecond, and the worker reads it for each line that it hears.
type CostlyClock {}

CostlyClock is Clock {
  forward now, monotonic_micros

  fn monotonic(self) -> MonotonicTime {
    Timer.block_core(1ms)
    Clock.monotonic()
  }
}

fn main_on_slow_machine() -> u8 {
  with Clock = CostlyClock {} { main.main() }
}

test "a keyboard's chords are sent promptly while 32 devices flood the worker with knobs" {
  flood = List.filled_by(128, position => "knob 7 {position}\n").join("")
  scenarios.run(main_on_slow_machine, autostart: false, () => {
    began = Clock.monotonic()
    session = start_session("--voices 12 --max-delay 1s")
    _ = say("keys", "join ann\n")
    for number in 0..32 { _ = say("device {number}", "join bob\n") }

    // The times are fixed first, since a worker that hogs the core would hold up this test too.
    times = List.filled_by(4, chord => Clock.monotonic() - began + 100ms + 700ms * chord)
    tasks.all(
      () => tasks.each_index(32, number => { _ = write("device {number}", flood, 1ms) }),
      () => for chord, time in times {
        _ = tasks.sleep(time - (Clock.monotonic() - began))
        _ = write("keys", "on 4{chord} 9\non 5{chord} 9\non 6{chord} 9\n", 1ms)
      },
    )
    wait(10s)

    // Each message may wait for one line from every device, and not for a flood that takes seconds.
    starts = starts_of("ann", session.stdout())
    expect starts.size == 12
    for at, start in starts { expect 0.0 < start - F64(times[at / 3].ms()) < 250.0 }

    // The flood was heard, and it outlasted the chords.
    expect commands(session).last() == "knob number=7 position=127"
  })
}
