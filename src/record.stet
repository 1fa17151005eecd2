// Keeps the record of stolen voices, dropped notes and ignored lines. A slow or broken disk never
// holds up a note.
import cores
import io
import tasks
import ./desk { Desk, Entry }
import ./lines

const interval = 100ms

// This also bounds how many entries can pile up behind a disk that has hung.
const time_limit = 5s

// Marks where a session begins, since its times count from then.
pub fn begin(path: Path) {
  append(path, lines.timed_line(0s, "began time={Clock.now()}"))
}

// Adds the desk's entries to the file until the task is canceled, and then adds the last of them.
// Returns how many couldn't be written.
pub fn keep(path: Path, names: [Text]) -> Int {
  var missed = 0
  loop {
    is_last = tasks.sleep(interval) is not :woke
    entries = Desk.take_entries()
    if not entries.is_empty() {
      append(path, entries.map(entry => line_of(names, entry)).join("")) catch e {
        if missed == 0 { Log.line("voices: the record can't be written: {e}") }
        missed += entries.size
      }
    }

    if is_last { return missed }
  }
}

fn line_of(names: [Text], entry: Entry) -> Text {
  match entry {
    :lost(loss) => lines.loss_line(names, loss)
    :ignored(at, device, number, mistake) => {
      source = "player={names[device.player]} line={number}"
      lines.timed_line(at, "ignored {source} reason={mistake.name}")
    }
  }
}

fn append(path: Path, text: Str) {
  tasks.uncanceled(time_limit, () => cores.without_blocking(() => io.append_lines(path, text)))
}
