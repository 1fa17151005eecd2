// Works out which voices a chord gets and what that costs, before any of it is sent.
import ./chords { Chord }
import ./losses { Loss }
import ./rig { Rig }
import ./stealing { fits }
import ./voices { Voices }

pub data Plan { voices: Voices, losses: List<Loss> = [] }

// Tries the chord on a copy of the voices, so that one that would be late steals nothing.
pub fn plan_chord(rig: Rig, voices: Voices, chord: Chord, now: Duration) -> Plan? {
  proved require fits(rig, voices.all)
  claim if result is some(made) {
    fits(rig, made.voices.all) and made.voices.sent == voices.sent
  }

  var plan = Plan { voices }
  for note in chord.by_importance() {
    placement = plan.voices.play(rig, note, now) else {
      plan.losses.push(Loss { at: now, note, fate: :dropped(:no_voice) })
      continue
    }

    starts_at = now + rig.message_time() * (plan.voices.unsent.size - 1)
    if starts_at > chord.played_at + rig.max_delay { return none }
    if placement.before.audible_note(rig, starts_at) is some(stolen) {
      plan.losses.push(Loss { at: now, note: stolen, fate: :stolen(placement.voice, note) })
    }
  }

  plan
}
