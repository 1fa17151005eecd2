// The lines of text that players send, and that the synthesizer and the record are given.
import ./knobs { Setting }
import ./losses { Loss }
import ./mixer { Event, Message }
import ./notes { Level, Note }

pub table Mistake | message: LogLine {
  not_text        | "the line isn't UTF-8"
  unknown_event   | "expected on PITCH VELOCITY, off PITCH, pedal down, pedal up, knob NUMBER POSITION or leave"
  bad_level       | "expected a number from 0 to 127"
  cut_off         | "the line has no newline"
  too_long        | "the line is too long"
}

// Returns a line's words. A comment begins with #.
pub fn words_of(line: [u8]) -> List<Str> {
  text = line.utf8() else fail Mistake.not_text
  text.cut('#').0.words().list()
}

pub fn parse_event(words: [Str]) -> Event {
  match words {
    ["on", pitch, velocity] => match level(velocity) {
      0 => :key_up(level(pitch))  // as in MIDI
      else => :key_down(level(pitch), level(velocity))
    }
    ["off", pitch] => :key_up(level(pitch))
    ["pedal", "down"] => :pedal_down
    ["pedal", "up"] => :pedal_up
    ["knob", knob, position] => :knob(Setting { knob: level(knob), position: level(position) })
    ["leave"] => :leave
    else => fail Mistake.unknown_event
  }
}

fn level(word: Str) -> Level {
  number = word.parse_digits(10) else fail Mistake.bad_level
  Level.of(number) else fail Mistake.bad_level
}

// `names` has each player's name, in the rig's order.
pub fn message_line(names: [Text], at: Duration, message: Message) -> Text {
  body = match message {
    :voice(:start(voice, note)) =>
      "on voice={voice} {note_fields(names, note)} velocity={note.velocity}"
    :voice(:stop(voice, note)) => "off voice={voice} {note_fields(names, note)}"
    :knob(setting) => "knob number={setting.knob} position={setting.position}"
  }

  timed_line(at, body)
}

pub fn loss_line(names: [Text], loss: Loss) -> Text {
  lost = note_fields(names, loss.note)
  body = match loss.fate {
    :stolen(voice, by) => {
      thief = "by={names[by.device.player]} for={by.pitch}"
      "stolen voice={voice} {lost} was={state_name(loss.note.hold)} {thief}"
    }
    :dropped(reason) => "dropped {lost} reason={reason.name}"
  }

  timed_line(loss.at, body)
}

// The time is in milliseconds, with three decimal places.
pub fn timed_line(at: Duration, body: Str) -> Text {
  "{at.ms()}.{(at.micros() % 1000).zero_pad(3)} {body}\n"
}

fn note_fields(names: [Text], note: Note) -> Text {
  "player={names[note.device.player]} pitch={note.pitch}"
}

table state_name(hold: notes.Hold) -> Str {
  :nothing => "fading"
  :pedal   => "sustained"
  :key     => "held"
}
