// A live session: hears the players, drives the cable and keeps the record, all at the same time.
import io
import net
import sockets
import tasks
import ./desk { Desk, Session }
import ./lines
import ./players
import ./record
import ./rig { Rig }

// How long the synthesizer may refuse its last commands before the session ends without it.
const patience = 5s

const tick = 1ms

// Returns the exit code.
pub fn run(
  rig: Rig,
  names: [Text],
  listener: net.Conn,
  record_path: Path,
  signals: sockets.SignalQueue,
) -> u8 {
  with Desk = Session(rig) {
    (exit_code, missed) = tasks.race(
      () => perform(rig, names, listener, signals),
      () => record.keep(record_path, names),
    )
    if missed == 0 { return exit_code }
    io.report(1, "voices: the record may be missing {missed} of its lines")
  }
}

fn perform(rig: Rig, names: [Text], listener: net.Conn, signals: sockets.SignalQueue) -> u8 {
  tasks.cancel_when(
    () => drive_cable(rig, names),
    () => {
      hear_players(names, listener, signals)
      _ = tasks.sleep(longest_shutdown(rig) + patience)
    },
  ) catch e {
    return io.report(1, "voices: the synthesizer is cut off, so notes may still be on: {e}")
  }

  0
}

// The notes are let go as soon as the signal comes. Devices are served for a little longer, since a
// knob's final position may be in a line, or on a connection, that hasn't been taken yet.
fn hear_players(names: [Text], listener: net.Conn, signals: sockets.SignalQueue) {
  tasks.cancel_when(
    () => players.serve(listener, names),
    () => {
      _ = signals.next()
      Desk.shut_down()
      players.wait_for_quiet()
    },
  )

  Desk.close()
}

// Writes each message at its time, and returns once the desk is closed and nothing is left.
fn drive_cable(rig: Rig, names: [Text]) {
  // An earlier session that was killed may have left notes on.
  io.write_stdout(lines.reset_line())
  _ = tasks.sleep(rig.message_time())

  loop {
    if Desk.send() is some((at, message)) {
      io.write_stdout(lines.message_line(names, at, message))
    }

    time = Desk.time_to_wait()
    if time is none and Desk.is_closed() { return }
    wait_for_work(time else forever)
  }
}

// Waits until the desk changes, or for `time` at most. A wait on a Notify may run a whole tick
// over, which would add up along a chord. So the last tick is left to the exact timer, and is never
// woken.
fn wait_for_work(time: Duration) {
  is_canceled = if time > tick {
    desk.changed.wait(time - tick) is :canceled
  } else {
    Timer.sleep(time) is :canceled
  }

  if is_canceled { fail NoAnswer {} }
}

// Each voice may need a stop, a start and another stop for a chord that has begun, and each knob a
// message. Timers run late, so this allows twice their time.
fn longest_shutdown(rig: Rig) -> Duration { rig.message_time() * (3 * rig.voices + 128) * 2 }
