// How a live session ends.
import unix
import server/scenarios { close, wait, write }
import ../tool { commands, say, start_session, with_tool }

with scenarios

test "each signal stops every note and sends every knob, even if it's repeated" {
  signal: unix.SignalKind = each(:int, :term, :hup, :quit)
  with_tool(() => {
    session = start_session("--rate 1 --max-delay 5s --knob-gap 1m")
    _ = say("keys", "join ann\nknob 7 1\non 60 90\non 64 90\n")
    wait(5s)
    _ = say("keys", "knob 7 2\n")
    for _ in 0..3 {
      session.signal(signal)
      wait(300ms)
    }

    expect session.wait_for_exit(5s) == 0
    expect commands(session).last_items(3) == [
      "off voice=0 player=ann pitch=64",
      "off voice=1 player=ann pitch=60",
      "knob number=7 position=2",
    ]
  })
}

test "a knob's position that arrives along with the signal still gets through" {
  with_tool(() => {
    session = start_session()
    _ = say("keys", "join ann\nknob 7 1\n")
    session.signal(:term)
    _ = say("keys", "knob 7 2\nknob 7 3\n")
    expect session.wait_for_exit(5s) == 0
    expect commands(session).last() == "knob number=7 position=3"
  })
}

// A device's last word. It comes `pause` milliseconds after the signal, or after the previous one.
data Straggler { has_joined: Bool, pause: Pause, hangs_up: Bool }
type Pause = Int where 1 <= it <= 90
type Stragglers = List<Straggler> where it.size <= 8

test "a shutdown hears every knob until the devices go quiet" (stragglers: Stragglers) {
  with_tool(() => {
    session = start_session()
    for number, straggler in stragglers {
      if straggler.has_joined { _ = say("device {number}", "join ann\n") }
    }

    session.signal(:term)
    for number, straggler in stragglers {
      wait(1ms * straggler.pause)
      greeting = if straggler.has_joined { "" } else { "join ann\n" }
      _ = write("device {number}", "{greeting}knob {number} 99\n", 1ms)
      if straggler.hangs_up { close("device {number}") }
    }

    expect session.wait_for_exit(5s) == 0
    expect commands(session)[1..]
      == List.filled_by(stragglers.size, number => "knob number={number} position=99")
  })
}

test "a shutdown sends a knob that's within the step, without waiting for it to rest" {
  is_turned_late = each(false, true)
  with_tool(() => {
    session = start_session("--knob-step 8")
    _ = say("keys", "join ann\nknob 7 4\n")
    if is_turned_late { session.signal(:term) }
    _ = write("keys", "knob 7 1\n", 1ms)
    if not is_turned_late { session.signal(:term) }
    expect session.wait_for_exit(300ms) == 0
    expect commands(session) == ["reset", "knob number=7 position=4", "knob number=7 position=1"]
  })
}

test "notes stop at the signal, and a device that never goes quiet is heard for only 2 s more" {
  with_tool(() => {
    session = start_session()
    _ = say("keys", "join ann\non 60 90\n")
    session.signal(:term)
    wait(50ms)
    expect commands(session).last() == "off voice=0 player=ann pitch=60"

    for position in 1..=22 { _ = write("keys", "knob 7 {position}\n", 80ms) }
    expect commands(session).last() == "knob number=7 position=22"
    for _ in 0..4 { _ = write("keys", "knob 7 22\n", 80ms) }
    expect session.exit_code() == 0
  })
}

test "a session with nothing left to send ends at once, in any order of its tasks" {
  has_device = each(false, true)
  with_tool(() => {
    session = start_session()
    if has_device { _ = say("keys", "join ann\n") }
    simulate(only: [], () => {
      session.signal(:term)
      expect session.wait_for_exit(1s) == 0
    })
  })
}

test "the longest shutdown is given time to finish" {
  var chord = "", knobs = ""
  for number in 0..128 {
    chord.add("on {number} 9\n")
    knobs.add("knob {number} 1\n")
  }

  with_tool(() => {
    session = start_session("--voices 128 --rate 5 --max-delay 1m --chord-window 100ms")
    _ = say("sequencer", "join bob\n{chord}")
    wait(30s)

    // This chord has only begun to steal Bob's voices when the signal comes.
    _ = say("keys", "join ann\n{chord}{knobs}")
    session.signal(:term)
    expect session.wait_for_exit(2m) == 0
    for (kind, count) in [("on", 255), ("off", 255), ("knob", 128)] {
      expect commands(session).count(line => line.starts_with(kind)) == count
    }
  })
}

test "a session ends with 1 if the synthesizer goes, and with 2 if it can't listen" {
  with_tool(() => {
    session = start_session()
    expect start_session().wait_for_exit(1s) == 2

    session.close_output()
    _ = say("keys", "join ann\non 60 90\n")
    expect session.wait_for_exit(1s) == 1 and session.stderr().contains("notes may still be on")
  })
}
