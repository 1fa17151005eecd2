// How a live session treats a device's connection: its join, its mistakes and its end.
import server/scenarios { close, wait }
import ../tool { commands, recorded, say, start_session, with_tool }

with scenarios

test "a bad join is answered, and a later mistake is only recorded" {
  with_tool(() => {
    session = start_session()
    expect say("web", "GET / HTTP/1.1\njoin ann\non 1 1\n")
      == "error: line 1: begin with: join PLAYER\n"
    expect say("typo", "join anne\n") == "error: line 1: no --player has that name\n"
    expect say("keys", "# hello\njoin ann\non 600 90\non 60 90\n") == ""
    expect commands(session) == ["reset", "on voice=0 player=ann pitch=60 velocity=90"]

    expect say("bass", "join bob\non 36 9\nleave\nbend 3\n") == ""
    expect recorded()[1..] == [
      "ignored player=ann line=3 reason=bad_level",
      "dropped player=bob pitch=36 reason=left",
      "ignored player=bob line=4 reason=unknown_event",
    ]

    _ = say("keys", "x".repeat(5000))
    expect commands(session).last() == "off voice=0 player=ann pitch=60"
    wait(1s)
    expect recorded()[4..] == ["ignored player=ann line=5 reason=too_long"]
  })
}

test "a player who disconnects, even halfway through a line, has their notes stopped" {
  with_tool(() => {
    session = start_session()
    expect say("keys", "join ann\npedal down\non 60 90\n") == ""
    _ = say("sequencer", "join bob\non 36 80\n")
    _ = say("keys", "knob 7 12")
    close("keys")
    wait(1s)
    expect commands(session) == [
      "reset",
      "on voice=0 player=ann pitch=60 velocity=90",
      "on voice=1 player=bob pitch=36 velocity=80",
      "off voice=0 player=ann pitch=60",
    ]
  })
}

test "a silent device is probed, so that one that's unplugged is noticed in 5 s" {
  with_tool(() => {
    _ = start_session()
    _ = say("keys", "join ann\n")
    expect Sockets.set_option(_, :keepalive_idle, :time(1s)) called
    expect Sockets.set_option(_, :keepalive_interval, :time(1s)) called
    expect Sockets.set_option(_, :keepalive_probes, :number(4)) called
  })
}

test "a last line with no newline isn't acted on, and is recorded as cut off" {
  with_tool(() => {
    session = start_session(players: "-p keys=1")
    _ = say("keys", "join keys\nknob 74 10\nknob 74 30")
    close("keys")
    wait(1s)
    expect commands(session) == ["reset", "knob number=74 position=10"]
    expect recorded()[1..] == ["ignored player=keys line=3 reason=cut_off"]
  })
}

// The size of a line, with its newline if it has one.
table LineSize | bytes: Int {
  short        | 12
  longest      | 4096
  too_long     | 4097
  huge         | 70_000
}

// How a device's input ends. `earlier` is how many whole lines come after its join.
data LastLine {
  earlier: LineCount,
  size: LineSize,
  has_newline: Bool,
  in_two_parts: Bool,
  hangs_up: Bool,
}

type LineCount = Int where 1 <= it <= 8

test "however a joined device's input ends, its last line is heard or recorded" (last: LastLine) {
  ending = if last.has_newline { "\n" } else { "" }
  line = "knob 7 2".pad_end(last.size.bytes - ending.size) + ending
  is_too_long = last.size.bytes > 4096
  with_tool(() => {
    session = start_session()
    _ = say("keys", "join ann\n" + "knob 7 1\n".repeat(last.earlier))
    for part in if last.in_two_parts { [line[..6], line[6..]] } else { [line[..], ""] } {
      if not part.is_empty() { _ = say("keys", part) }
    }

    if last.hangs_up { close("keys") }
    session.signal(:term)
    expect session.wait_for_exit(5s) == 0

    if last.has_newline and not is_too_long {
      expect commands(session).last() == "knob number=7 position=2" and recorded().size == 1
    } else {
      reason = if is_too_long { "too_long" } else { "cut_off" }
      expect commands(session).last() == "knob number=7 position=1"
      expect recorded()[1..] == ["ignored player=ann line={last.earlier + 2} reason={reason}"]
    }
  })
}
