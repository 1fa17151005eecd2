// Keeps the record of stolen voices, dropped notes and ignored lines. A slow or broken disk only
// holds up a device that floods the record.
import cores
import io
import tasks
import ./backlog { Entry }
import ./desk { Desk }
import ./lines
import ./notes { Device }

const interval = 100ms

// The longest that one write may take.
pub const time_limit = 5s

// Woken when a device is held up, so that the next write begins early.
const device_held_up = tasks.Notify.new()

// Woken when a write takes the backlog's entries, after which nobody is held up.
const backlog_taken = tasks.Notify.new()

// Marks where a session begins, since its times count from then.
pub fn begin(path: Path) { append(path, lines.began_line(Clock.now())) }

// Adds the desk's entries to the file until the task is canceled, and then adds the last of them.
// Returns how many couldn't be written.
pub fn keep(path: Path, names: [Text]) -> Int {
  var missed = 0
  loop {
    _ = device_held_up.wait_until(interval, () => Desk.is_anyone_held_up())
    is_last = tasks.is_canceled()
    entries = Desk.take_entries()
    backlog_taken.wake_all()
    if not entries.is_empty() {
      append(path, text_of(names, entries)) catch e {
        if missed == 0 { Log.line("voices: the record can't be written: {e}") }
        missed += entries.size
      }
    }

    if is_last { return missed }
  }
}

// A device that causes entries faster than they're written isn't read, so TCP slows it down.
pub fn wait_while_held_up(device: Device) {
  if not Desk.is_held_up(device) { return }

  device_held_up.wake_all()
  _ = backlog_taken.wait_until(forever, () => not Desk.is_held_up(device))
}

// If any device is held up, waits until the backlog is next taken. Returns how long that took.
pub fn wait_if_anyone_is_held_up() -> Duration {
  if not Desk.is_anyone_held_up() { return 0s }

  began = Clock.monotonic()
  _ = backlog_taken.wait()
  Clock.monotonic() - began
}

// A flood's entries take long enough to hold up the cable's task, so this lets others run.
fn text_of(names: [Text], entries: [Entry]) -> Text {
  var text = ""
  for entry in entries {
    text.add(line_of(names, entry))
    _ = tasks.yield_now()
  }

  text
}

fn line_of(names: [Text], entry: Entry) -> Text {
  match entry {
    :lost(loss) => lines.loss_line(names, loss)
    :ignored(at, device, number, reason) => lines.ignored_line(names, at, device, number, reason)
  }
}

fn append(path: Path, text: Str) {
  tasks.uncanceled(time_limit, () => cores.without_blocking(() => io.append_lines(path, text)))
}
