// Works out which voices a chord gets and what that costs, before any of it is sent.
import ./chords { Chord }
import ./losses { Loss, times_dropped }
import ./notes { Note, times_in }
import ./rig { Rig }
import ./stealing { fits, is_fair, notes_on }
import ./voices { Voices, times_started }

pub data Plan { voices: Voices, losses: List<Loss> = [] }

// Tries the chord on a copy of the voices, so that one that would be late steals nothing.
pub fn plan_chord(rig: Rig, voices: Voices, chord: Chord, now: Duration) -> Plan? {
  proved require fits(rig, voices.all) and chord.is_by(chord.player()) and voices.unsent.is_empty()
  claim if result is some(made) {
    fits(rig, made.voices.all) and made.voices.sent == voices.sent
  }

  claim if result is some(made) { is_fair(rig, voices.all, made.voices.all, chord.player()) }

  claim if result is some(made) {
    made.voices.all == voices.all or not made.voices.unsent.is_empty()
  }

  claim if result is some(made) { plays_only(chord, voices, made.voices) }

  claim if result is some(made) { made.accounts_for(chord.notes) }

  // A player gains a voice for each note, until they have their guarantee.
  claim if result is some(made) {
    every player, guarantee in rig.guarantees {
      notes_on(made.voices.all, player) >= min(
        notes_on(voices.all, player) + if player == chord.player() { chord.notes.size } else { 0 },
        guarantee,
      )
    }
  }

  var plan = Plan { voices }
  ordered = chord.by_importance()
  for done, note in ordered {
    invariant plan.accounts_for(ordered[..done])
    invariant fits(rig, plan.voices.all) and plan.voices.sent == voices.sent
    invariant plan.voices.all == voices.all or not plan.voices.unsent.is_empty()
    invariant plays_only(chord, voices, plan.voices)
    invariant is_fair(rig, voices.all, plan.voices.all, chord.player())
    invariant every player: Int {
      player == chord.player() or notes_on(plan.voices.all, player) <= notes_on(voices.all, player)
    }

    invariant every player, guarantee in rig.guarantees {
      notes_on(plan.voices.all, player) >= min(
        notes_on(voices.all, player) + if player == chord.player() { done } else { 0 },
        guarantee,
      )
    }

    placement = plan.voices.play(rig, note, now) else {
      plan.losses.push(Loss { at: now, note, fate: :dropped(:no_voice) })
      continue
    }

    starts_at = now + rig.message_time() * (plan.voices.unsent.size - 1)
    if starts_at > chord.played_at + rig.max_delay { return none }
    if placement.before.audible_note(rig, starts_at) is some(stolen) {
      plan.losses.push(Loss { at: now, note: stolen, fate: :stolen(placement.voice, note) })
    }
  }

  plan
}

spec fn plays_only(chord: Chord, before: Voices, after: Voices) -> Bool {
  after.all.size == before.all.size and every at, voice in after.all {
    voice == before.all[at] or (voice is :on(note, _) and chord.notes.has(note))
  }
}

// Each of the notes starts or is dropped, and no other does.
spec fn Plan.accounts_for(self, notes: [Note]) -> Bool {
  every note: Note {
    times_started(@voices.unsent, note) + times_dropped(@losses, note) == times_in(notes, note)
  }
}
