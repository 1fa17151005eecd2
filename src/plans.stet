// Works out which voices a chord gets and what that costs, before any of it is sent.
import ./chords { Chord }
import ./losses { Loss, times_dropped }
import ./notes { Note, times_in }
import ./rig { Rig }
import ./stealing { Voice, fits, is_fair, is_full, notes_on }
import ./voices { Command, Voices, times_started }

pub data Plan { voices: Voices, losses: List<Loss> = [] }

// Tries the chord on a copy of the voices, so that one that would be late steals nothing.
pub fn plan_chord(rig: Rig, voices: Voices, chord: Chord, now: Duration) -> Plan? {
  proved require fits(rig, voices.all) and chord.is_by(chord.player()) and voices.unsent.is_empty()
  claim if result is some(made) {
    fits(rig, made.voices.all) and made.voices.sent == voices.sent
  }

  claim if result is some(made) { is_fair(rig, voices.all, made.voices.all, chord.player()) }

  claim if result is some(made) {
    made.voices.all == voices.all or not made.voices.unsent.is_empty()
  }

  claim if result is some(made) { plays_only(chord, voices, made.voices, now) }

  claim if result is some(made) { made.accounts_for(chord.notes) }

  claim if result is some(made) {
    is_whole(chord.notes, made.voices.unsent, made.losses, now)
      and is_in_time(rig, chord, made.voices.unsent, now)
      and records_thefts(rig, voices.all, made.voices.all, made.voices.unsent, made.losses, now)
  }

  claim if has_time(rig, chord, now) { result is not none }
  claim if result is some(made) {
    keeps_guaranteed_notes(rig, voices.all, chord, made.voices.unsent, now)
  } else {
    keeps_guaranteed_notes(rig, voices.all, chord, [], now)
  }

  claim if result is some(made) {
    made.voices.unsent.last() is some(:start(_, _))
      or (made.voices.unsent.is_empty() and not has_room(rig, voices.all, chord))
  }

  // A player gains a voice for each note, until they have their guarantee.
  claim if result is some(made) {
    every player, guarantee in rig.guarantees {
      notes_on(made.voices.all, player) >= min(
        notes_on(voices.all, player) + if player == chord.player() { chord.notes.size } else { 0 },
        guarantee,
      )
    }
  }

  var plan = Plan { voices }
  ordered = chord.by_importance()
  for done, note in ordered {
    invariant plan.accounts_for(ordered[..done])
    invariant fits(rig, plan.voices.all) and plan.voices.sent == voices.sent
    invariant plan.voices.all == voices.all or not plan.voices.unsent.is_empty()
    invariant plays_only(chord, voices, plan.voices, now)
    invariant is_whole(ordered[..done], plan.voices.unsent, plan.losses, now)
    invariant is_in_time(rig, chord, plan.voices.unsent, now)
    invariant records_thefts(rig, voices.all, plan.voices.all, plan.voices.unsent, plan.losses, now)
    invariant plan.voices.unsent.size <= 2 * done
    invariant plan.voices.unsent.last() is some(:start(_, _))
      or (plan.voices.unsent.is_empty() and (done == 0 or not has_room(rig, voices.all, chord)))
    invariant is_fair(rig, voices.all, plan.voices.all, chord.player())
    invariant every player: Int {
      player == chord.player() or notes_on(plan.voices.all, player) <= notes_on(voices.all, player)
    }

    invariant every player, guarantee in rig.guarantees {
      notes_on(plan.voices.all, player) >= min(
        notes_on(voices.all, player) + if player == chord.player() { done } else { 0 },
        guarantee,
      )
    }

    placement = plan.voices.play(rig, note, now) else {
      plan.losses.push(Loss { at: now, note, fate: :dropped(:no_voice) })
      continue
    }

    starts_at = now + rig.message_time() * (plan.voices.unsent.size - 1)
    if starts_at > chord.played_at + rig.max_delay { return none }
    if placement.before.audible_note(rig, starts_at) is some(stolen) {
      plan.losses.push(Loss { at: now, note: stolen, fate: :stolen(placement.voice, note) })
    }
  }

  plan
}

spec fn plays_only(chord: Chord, before: Voices, after: Voices, now: Duration) -> Bool {
  after.all.size == before.all.size and every at, voice in after.all {
    voice == before.all[at]
      or (voice is :on(note, since) and chord.notes.has(note) and since == now)
  }
}

// Each of the notes starts or is dropped, and no other does.
spec fn Plan.accounts_for(self, notes: [Note]) -> Bool {
  every note: Note {
    times_started(@voices.unsent, note) + times_dropped(@losses, note) == times_in(notes, note)
  }
}

// The commands start these notes and no others, apart from any that are recorded as having no
// voice.
pub spec fn is_whole(notes: [Note], commands: [Command], losses: [Loss], now: Duration) -> Bool {
  starts_only(notes, commands) and every note in notes {
    losses.has(Loss { at: now, note, fate: :dropped(:no_voice) })
      or any command in commands { command is :start(_, started) and started == note }
  }
}

// If the commands go out at the cable's pace from now, the last of them isn't late.
pub spec fn is_in_time(rig: Rig, chord: Chord, commands: [Command], now: Duration) -> Bool {
  commands.size == 0 or time_of(rig, commands.size - 1, now) <= chord.played_at + rig.max_delay
}

// When the message goes out that has this many ahead of it.
pub spec fn time_of(rig: Rig, ahead: Int, now: Duration) -> Duration {
  now + rig.message_time() * ahead
}

// The commands only take voices as `after` has them, and each note that they cut short is recorded.
pub spec fn records_thefts(
  rig: Rig,
  before: [Voice],
  after: [Voice],
  commands: [Command],
  losses: [Loss],
  now: Duration,
) -> Bool {
  before.size == after.size and every ahead, command in commands {
    match command {
      :stop(voice, note) => voice < before.size
        and after[voice] != before[voice]
        and before[voice] is :on(stolen, _)
        and stolen == note
        and after[voice] is :on(thief, _)
        and losses.has(Loss { at: now, note, fate: :stolen(voice, thief) })
      :start(voice, note) => voice < before.size
        and after[voice] == :on(note, now)
        and if before[voice] is :off(fading, since)
            and time_of(rig, ahead, now) < since + rig.fade {
              losses.has(Loss { at: now, note: fading, fate: :stolen(voice, note) })
            }
    }
  }
}

// Whether the chord would be in time even if each of its notes had to stop another first.
pub spec fn has_time(rig: Rig, chord: Chord, now: Duration) -> Bool {
  time_of(rig, 2 * chord.notes.size - 1, now) <= chord.played_at + rig.max_delay
}

// Whether this many of the chord's notes can start in time. Each takes a message, and once the
// fading and unused voices are gone, each has to stop another note first.
pub spec fn can_start(rig: Rig, voices: [Voice], chord: Chord, count: Int, now: Duration) -> Bool {
  stops = max(count - idle_count(voices), 0)
  time_of(rig, count + stops - 1, now) <= chord.played_at + rig.max_delay
}

// The commands start as many of the chord's guaranteed notes as can start in time. This supposes
// that no other chord was begun at this very moment, which the cable's pace rules out.
pub spec fn keeps_guaranteed_notes(
  rig: Rig,
  voices: [Voice],
  chord: Chord,
  commands: [Command],
  now: Duration,
) -> Bool {
  every count in 1..=min(chord.notes.size, guarantee_of(rig, chord)) {
    if can_start(rig, voices, chord, count, now) and begun_count(voices, now) == 0 {
      starts_only(chord.notes, commands) and start_count(commands) >= count
    }
  }
}

spec fn idle_count(voices: [Voice]) -> Int { voices.count(voice => voice is not :on(_, _)) }

spec fn begun_count(voices: [Voice], now: Duration) -> Int {
  voices.count(voice => voice is :on(_, since) and since == now)
}

spec fn start_count(commands: [Command]) -> Int {
  commands.count(command => command is :start(_, _))
}

spec fn starts_only(notes: [Note], commands: [Command]) -> Bool {
  every command in commands {
    if command is :start(_, note) { notes.has(note) }
  }
}

// Whether a voice is fading or unused, or the chord's player is short of their guarantee.
pub spec fn has_room(rig: Rig, voices: [Voice], chord: Chord) -> Bool {
  not is_full(voices) or notes_on(voices, chord.player()) < guarantee_of(rig, chord)
}

pub spec fn guarantee_of(rig: Rig, chord: Chord) -> Int {
  rig.guarantees.get(chord.player()) else 0
}
