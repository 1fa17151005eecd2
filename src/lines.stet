// The lines of text that players send, and that the synthesizer and the record are given.
import ./knobs { Setting }
import ./losses { Loss }
import ./mixer { Event, Message }
import ./notes { Device, Level, Note }

// What's wrong with a line. A refused score or join gets the message, and the record the name.
pub table Mistake | message: LogLine {
  not_text        | "the line isn't UTF-8"
  unknown_event   | "expected on PITCH VELOCITY, off PITCH, pedal down, pedal up, knob NUMBER POSITION or leave"
  bad_level       | "expected a number from 0 to 127"
}

// Why a joined device's line wasn't acted on. One that's `cut_off` has no newline.
pub type IgnoreReason = mistake(Mistake) | cut_off | too_long

// Returns a line's words. A comment begins with #.
pub fn words_of(line: [u8]) -> List<Str> {
  text = line.utf8() else fail Mistake.not_text
  text.cut('#').0.words().list()
}

pub fn parse_event(words: [Str]) -> Event {
  match words {
    ["on", pitch, velocity] => match level(velocity) {
      0 => :key_up(level(pitch))  // as in MIDI
      else => :key_down(level(pitch), level(velocity))
    }
    ["off", pitch] => :key_up(level(pitch))
    ["pedal", "down"] => :pedal_down
    ["pedal", "up"] => :pedal_up
    ["knob", knob, position] => :knob(Setting { knob: level(knob), position: level(position) })
    ["leave"] => :leave
    else => fail Mistake.unknown_event
  }
}

fn level(word: Str) -> Level {
  number = word.parse_digits(10) else fail Mistake.bad_level
  Level.of(number) else fail Mistake.bad_level
}

// A live session's first command, which silences every voice.
pub fn reset_line() -> Text { timed_line(0s, "reset") }

// `names` has each player's name, in the rig's order.
pub fn message_line(names: [Text], at: Duration, message: Message) -> Text {
  body = match message {
    :voice(:start(voice, note)) =>
      "on voice={voice} {note_fields(names, note)} velocity={note.velocity}"
    :voice(:stop(voice, note)) => "off voice={voice} {note_fields(names, note)}"
    :knob(setting) => "knob number={setting.knob} position={setting.position}"
  }

  timed_line(at, body)
}

pub fn began_line(time: Moment) -> Text { timed_line(0s, "began time={time}") }

pub fn loss_line(names: [Text], loss: Loss) -> Text {
  lost = note_fields(names, loss.note)
  body = match loss.fate {
    :stolen(voice, by) => {
      thief = "by={names[by.device.player]} for={by.pitch}"
      "stolen voice={voice} {lost} was={state_name(loss.note.hold)} {thief}"
    }
    :dropped(reason) => "dropped {lost} reason={reason.name}"
  }

  timed_line(loss.at, body)
}

pub fn ignored_line(
  names: [Text],
  at: Duration,
  device: Device,
  number: Int,
  reason: IgnoreReason,
) -> Text {
  timed_line(at, "ignored player={names[device.player]} line={number} reason={reason_name(reason)}")
}

// The time is in milliseconds, with three decimal places.
fn timed_line(at: Duration, body: Str) -> Text {
  "{at.ms()}.{(at.micros() % 1000).zero_pad(3)} {body}\n"
}

fn note_fields(names: [Text], note: Note) -> Text {
  "player={names[note.device.player]} pitch={note.pitch}"
}

table state_name(hold: notes.Hold) -> Str {
  :nothing => "fading"
  :pedal   => "sustained"
  :key     => "held"
}

fn reason_name(reason: IgnoreReason) -> Str {
  match reason {
    :mistake(mistake) => mistake.name
    :cut_off => "cut_off"
    :too_long => "too_long"
  }
}
