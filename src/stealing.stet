// Which voice a new note gets.
import ./notes { Note }
import ./rig { PlayerId, Rig }

// A voice that's off goes on fading for a while. `since` is when it was turned on or off.
pub type Voice = unused | off(Note, since: Duration) | on(Note, since: Duration)

pub fn Voice.is_kept_by(self, player: PlayerId) -> Bool {
  self is :on(note, _) and note.device.player == player
}

pub fn Voice.audible_note(self, rig: Rig, now: Duration) -> Note? {
  match self {
    :unused => none
    :off(note, since) => if now < since + rig.fade { note } else { none }
    :on(note, _) => note
  }
}

// Returns the voice that it hurts least to give to the player's next note, if they may have any.
pub fn choose(rig: Rig, voices: [Voice], player: PlayerId, now: Duration) -> Int? {
  require player < rig.guarantees.size

  var best: Int? = none
  for at, voice in voices {
    if not may_take(rig, voices, voice, player, now) { continue }
    if best is some(other) and voices[other].worth() <= voice.worth() { continue }
    best = at
  }

  best
}

fn may_take(rig: Rig, voices: [Voice], voice: Voice, player: PlayerId, now: Duration) -> Bool {
  :on(note, since) = voice else return true
  owner = note.device.player
  kept = voices.count(each => each.is_kept_by(owner))
  if owner != player { return kept > rig.guarantees[owner] }

  // A player who is still owed a voice takes it from someone else, and the notes of one chord,
  // which share their time, never steal from each other.
  kept >= rig.guarantees[owner] and since != now
}

// Orders voices by how much they'd be missed. Among equals, the oldest is missed least.
fn Voice.worth(self) -> (Int, Duration) {
  match self {
    :unused => (0, 0s)
    :off(_, since) => (1, since)
    :on(note, since) => (2 + Int(note.hold), since)
  }
}
