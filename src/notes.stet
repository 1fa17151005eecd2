// Notes, and what keeps each one on.
import ./rig { PlayerId }

// A pitch, a velocity, a knob's number or its position, with the range that MIDI gives them.
pub type Level = Int where 0 <= it <= 127

// One keyboard, pedal or sequencer. A player may have several.
pub data Device { player: PlayerId, number: Int }

// What keeps a note on, from the weakest to the strongest.
pub type Hold = nothing | pedal | key

pub data Note {
  device: Device,
  pitch: Level,
  velocity: Level,
  hold: Hold = :key,
  is_comeback: Bool = false,  // A mono line brought it back, for a key that was still down.
}

// Something that weakens the hold on notes that were played earlier.
pub type Release =
  | key_up(Device, pitch: Level, is_pedal_down: Bool)
  | key_struck_again(Device, pitch: Level)
  | pedal_up(PlayerId)
  | device_left(Device)
  | shutdown

pub fn Note.hold_after(self, release: Release) -> Hold {
  claim Int(result) <= Int(@hold)
  claim if release is :shutdown or release == :device_left(@device) { result == :nothing }

  match release {
    :key_up(device, pitch, is_pedal_down)
      if @is_from(device, pitch) and @hold == :key => if is_pedal_down { :pedal } else { :nothing }
    :key_struck_again(device, pitch) if @is_from(device, pitch) => :nothing
    :pedal_up(player) if player == @device.player and @hold == :pedal => :nothing
    :device_left(device) if device == @device => :nothing
    :shutdown => :nothing
    else => @hold
  }
}

pub fn Note.is_from(self, device: Device, pitch: Level) -> Bool {
  @device == device and @pitch == pitch
}

pub spec fn Note.after(self, release: Release) -> Note {
  Note { ..self, hold: @hold_after(release) }
}

// Whether these are the same note, whatever keeps each on.
pub spec fn Note.is_like(self, other: Note) -> Bool {
  @device == other.device and @pitch == other.pitch and @velocity == other.velocity
}

pub spec fn times_in(notes: [Note], note: Note) -> Int { notes.count(each => each.is_like(note)) }
