// Listens to the players' devices, with a task for each connection.
import net
import sockets
import streams
import tasks
import ./desk { Desk }
import ./lines
import ./notes { Device }
import ./record
import ./rig { PlayerId }

const max_line_bytes = 4096

table Mistake    | message: LogLine {
  not_joined     | "begin with: join PLAYER"
  unknown_player | "no --player has that name"
}

// A shutdown hears devices until all have been quiet for `quiet_time`, or for `last_call` at most.
const quiet_time = 100ms
const last_call = 2s

// Woken by each line from any device.
const heard = tasks.Notify.new()

const probes: List<(sockets.SocketOption, sockets.OptionValue)> = [
  (:keepalive_idle, :time(1s)),
  (:keepalive_interval, :time(1s)),
  (:keepalive_probes, :number(4)),
]

// Serves every device that connects, until it's canceled.
pub fn serve(listener: net.Conn, names: [Text]) {
  tasks.workers(() => listener.next_client(), connection => serve_device(connection, names))
}

// Returns once a shutdown has heard the devices out. Waits for the record make that longer, but by
// no more than the time limit of one write, since the record may never come back.
pub fn wait_for_quiet() {
  tasks.limit_waits(last_call + record.time_limit, wait_for_last_line)
}

fn wait_for_last_line() {
  var deadline = Clock.monotonic() + last_call
  loop {
    time_left = deadline - Clock.monotonic()
    if time_left <= 0s { return }

    // A device that's held up isn't quiet, and that wait uses none of the time that's left.
    deadline += record.wait_if_anyone_is_held_up()
    if heard.wait(min(quiet_time, time_left)) is not :woke { return }
  }
}

fn serve_device(connection: net.Conn, names: [Text]) {
  // Nothing is written to a device that has joined. If it closed with an answer unread, its last
  // lines would be lost, and if it were unplugged with one on the way, it wouldn't be probed.
  claim before Net.write_some(_, _) { Desk.plug_in never called }
  claim never uses Net.write except [Net.write_some]

  probe_when_silent(connection)
  var reader = streams.LineReader.new_fail_fast(max_line_bytes)
  player = read_join(connection, edit reader, names) catch e {
    return refuse(connection, reader.number, match e {
      Mistake(mistake) => mistake.message
      lines.Mistake(mistake) => mistake.message
    })
  }

  device = Desk.plug_in(player else return)
  while next_line(connection, edit reader) {
    hear_line(device, reader.line()) catch mistake {
      Desk.ignore(device, reader.number, :mistake(mistake))
    }

    record.wait_while_held_up(device)
  }

  record_last_line(device, edit reader)
  Desk.hear(device, :leave)
}

// Records the line that the connection ended in, if any. It isn't acted on, since "knob 74 3" may
// be what's left of "knob 74 30".
fn record_last_line(device: Device, edit reader: streams.LineReader) {
  // Only a clean close yields that line. After a reset or a cancel, the reader still holds it, and
  // after a line that's too long, it fails again.
  if not is_cut_off(reader) {
    var no_more = List<u8>()
    _ = reader.next_from_buffer(edit no_more, ended: true) catch _ {
      return Desk.ignore(device, reader.number + 1, :too_long)
    }
  }

  if is_cut_off(reader) { Desk.ignore(device, reader.number, :cut_off) }
}

fn is_cut_off(reader: streams.LineReader) -> Bool {
  reader.line_with_ending().last() is some(byte) and byte != '\n'
}

// A device that's unplugged never closes its connection. By default the system takes minutes to
// notice, and its notes would drone on for that long.
fn probe_when_silent(connection: net.Conn) {
  for (option, value) in probes {
    if Sockets.set_option(connection, option, value) is :failed(_) {
      Log.line("voices: {option.name} can't be set, so an unplugged device may be noticed late")
    }
  }
}

// Returns false however the connection ends, even by a reset or halfway through a line.
fn next_line(connection: net.Conn, edit reader: streams.LineReader) -> Bool {
  // Lines that have already arrived need no wait, so a flood could hold up the cable's task.
  if not tasks.yield_now() { return false }

  has_line = connection.next_line(edit reader, allow_unfinished_line: true) catch _ { false }
  if not has_line or is_cut_off(reader) { return false }

  heard.wake_all()
  true
}

// Returns none if the connection ends first.
fn read_join(connection: net.Conn, edit reader: streams.LineReader, names: [Text]) -> PlayerId? {
  while next_line(connection, edit reader) {
    words = lines.words_of(reader.line())
    if words.is_empty() { continue }

    ["join", name] = words else fail Mistake.not_joined
    player = names.find_where(known => known == name) else fail Mistake.unknown_player
    return player
  }

  none
}

fn refuse(connection: net.Conn, line_number: Int, message: LogLine) {
  _ = Net.write_some(connection, "error: line {line_number}: {message}\n")
}

fn hear_line(device: Device, line: [u8]) {
  words = lines.words_of(line)
  if not words.is_empty() { Desk.hear(device, lines.parse_event(words)) }
}
