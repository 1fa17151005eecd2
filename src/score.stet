// Plays a written score through the mixer, in simulated time.
import ./lines
import ./losses { Loss }
import ./mixer { Event, Message, Mixer }
import ./notes { Device }
import ./rig { Rig }

pub data Cue { at: Duration, device: Device, event: Event }
pub type Output = sent(at: Duration, Message) | lost(Loss)

pub data BadLine { number: Int, message: LogLine }

table Mistake    | message: LogLine {
  incomplete     | "expected MILLISECONDS PLAYER EVENT"
  bad_time       | "expected a whole number of milliseconds"
  out_of_order   | "the time is before the previous line's"
  unknown_player | "no --player has that name"
}

// Reads lines such as "250 ann on 60 100". "ann/foot" is another of Ann's devices.
pub fn parse(names: [Text], text: [u8]) -> List<Cue> {
  var cues = List<Cue>(), devices = Map<Text, Device>(), number = 0
  for line in text.split('\n') {
    number += 1
    add_line(edit cues, edit devices, names, line) catch e {
      fail match e {
        Mistake(mistake) => BadLine { number, message: mistake.message }
        lines.Mistake(mistake) => BadLine { number, message: mistake.message }
      }
    }
  }

  cues
}

fn add_line(edit cues: List<Cue>, edit devices: Map<Text, Device>, names: [Text], line: [u8]) {
  words = lines.words_of(line)
  if words.is_empty() { return }
  [time, label, _, ..] = words else fail Mistake.incomplete

  at = parse_time(time) else fail Mistake.bad_time
  if cues.last() is some(previous) and at < previous.at { fail Mistake.out_of_order }

  player = names.find_where(name => name == label.cut('/').0) else fail Mistake.unknown_player
  device = devices.get_or_insert(label, Device { player, number: devices.size })
  cues.push(Cue { at, device, event: lines.parse_event(words[2..]) })
}

// A Moment's range leaves a Duration room for all that follows the last cue.
fn parse_time(word: Str) -> Duration? {
  milliseconds = try Size.of(try word.parse_digits(10))
  (try Moment.checked_from_ms(milliseconds)) - Moment.epoch()
}

// Plays the cues, lets whatever is waiting play out, and then shuts down.
pub fn play<E>(rig: Rig, cues: [Cue], emit: fn(Output) fails E) {
  var mixer = Mixer(rig), now = 0s
  for cue in cues {
    send_until(edit mixer, edit now, cue.at, emit)
    now = cue.at
    mixer.hear(cue.device, cue.event, now)
    emit_losses(edit mixer, emit)
  }

  send_until(edit mixer, edit now, none, emit)
  mixer.shut_down(now)
  send_until(edit mixer, edit now, none, emit)
}

// With no end, it sends until nothing is left.
fn send_until<E>(edit mixer: Mixer, edit now: Duration, end: Duration?, emit: fn(Output) fails E) {
  while mixer.next_due() is some(due) {
    if end is some(time) and max(now, due) >= time { return }
    now = max(now, due)
    message = mixer.send(now)
    emit_losses(edit mixer, emit)
    if message is some(sent) { emit(:sent(now, sent)) }
  }
}

fn emit_losses<E>(edit mixer: Mixer, emit: fn(Output) fails E) {
  for loss in mixer.take_losses() { emit(:lost(loss)) }
}

pub fn Output.line(self, names: [Text]) -> Text {
  match self {
    :sent(at, message) => lines.message_line(names, at, message)
    :lost(loss) => lines.loss_line(names, loss)
  }
}
