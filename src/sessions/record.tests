// What a live session adds to its record, and what happens when the record can't keep up.
import server/scenarios { HostProcess, run_command, set_disk_fault, wait, write }
import ../tool { commands, recorded, say, start_session, starts_of, with_tool }

with scenarios

test "a session doesn't begin without its record" {
  with_tool(() => {
    result = run_command("-p ann=1 run --listen 127.0.0.1:8090 --record missing/losses")
    expect result.exit_code == 2 and result.stdout == ""
  })
}

// Ann has both of the voices that Bob isn't guaranteed, so each new note steals her oldest.
fn start_crowded_session() -> HostProcess {
  session = start_session("--voices 3")
  _ = say("sequencer", "join bob\non 36 9\n")
  _ = say("keys", "join ann\non 60 9\non 64 9\n")
  session
}

test "losses are added to the record as they happen, and at shutdown" {
  with_tool(() => {
    scenarios.write_file("losses", "1.000 earlier\n")
    session = start_crowded_session()
    _ = say("keys", "on 67 9\n")
    wait(1s)
    expect recorded()[0] == "earlier" and recorded()[1].starts_with("began time=2027-")
    expect recorded()[2..] == ["stolen voice=2 player=ann pitch=60 was=held by=ann for=67"]

    _ = write("keys", "on 72 9\n", 1ms)
    session.signal(:term)
    expect session.wait_for_exit(5s) == 0
    expect recorded().size == 4
  })
}

test "the music goes on while the record's disk is full or hung, and the exit code says so" {
  fault: scenarios.DiskFault = each(:full, :stalled("losses"))
  with_tool(() => {
    session = start_crowded_session()
    set_disk_fault(fault)
    for pitch in [67, 72] { _ = say("keys", "on {pitch} 9\n") }
    expect commands(session).last() == "on voice=1 player=ann pitch=72 velocity=9"
    _ = say("keys", "bend 1\nbend 2\nbend 3\n")  // These three share one write.

    session.signal(:term)
    expect session.wait_for_exit(20s) == 1
    expect session.stderr().ends_with("the record may be missing 5 of its lines\n")
    expect commands(session).last_items(3).all(line => line.starts_with("off"))
  })
}

const flood_size = 40_000

// The record's disk hangs, and a device floods it with mistakes and then turns a knob.
fn start_held_up_session(player: Str) -> HostProcess {
  session = start_session("--voices 3")
  set_disk_fault(:stalled("losses"))
  _ = say("runaway", "join {player}\n{"x\n".repeat(flood_size)}knob 7 99\n")
  session
}

test "a device that floods a stalled record waits for it, while another plays on" {
  player = each("ann", "bob")
  with_tool(() => {
    session = start_held_up_session(player)
    _ = say("keys", "join ann\n")
    for pitch in 60..70 { _ = say("keys", "bend 1\non {pitch} 9\n") }
    expect starts_of("ann", session.stdout()).size == 10 and not session.stdout().contains("knob")

    set_disk_fault(:ok)
    wait(1s)
    expect commands(session).last() == "knob number=7 position=99"
    expect recorded().count(line => line.starts_with("ignored")) == flood_size + 10
    expect recorded().count(line => line.starts_with("stolen")) == 7
  })
}

test "a runaway that keeps cancelling my key's comeback doesn't keep me waiting for the record" {
  with_tool(() => {
    session = start_session("--limit bob=1")
    _ = say("keys", "join bob\non 36 9\non 43 9\n")
    set_disk_fault(:stalled("losses"))
    _ = write("keys", "off 43\n", 1ms)
    _ = say("runaway", "join bob\n{"on 5 9\nleave\n".repeat(flood_size / 2)}")
    for pitch in [38, 40] { _ = say("keys", "on {pitch} 9\n") }
    expect commands(session).last() == "on voice=0 player=bob pitch=40 velocity=9"
    set_disk_fault(:ok)
  })
}

test "a shutdown hears out a device that's waiting for the record" {
  with_tool(() => {
    session = start_held_up_session("bob")
    session.signal(:term)
    wait(3s)
    set_disk_fault(:ok)
    expect session.wait_for_exit(1s) == 0
    expect commands(session).last() == "knob number=7 position=99"
    expect recorded().size == 1 + flood_size
  })
}

test "a shutdown ends even if the record that a device is waiting for never comes back" {
  with_tool(() => {
    session = start_held_up_session("bob")
    session.signal(:term)
    expect session.wait_for_exit(17s) == 1 and session.stderr().contains("may be missing")
  })
}
