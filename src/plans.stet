// Works out which voices a chord gets and what that costs, before any of it is sent.
import ./chords { Chord, allowed_size, guarantee_of }
import ./losses { Loss, add_drops, times_dropped }
import ./notes { Note, times_in }
import ./rig { Rig }
import ./stealing {
  Voice, begun_count, fits, free_count, has_free_voices, idle_count, is_fair, is_full, notes_on,
}
import ./voices { Command, Voices, times_started }

pub data Plan { voices: Voices, losses: List<Loss> = [] }

// If a chord is late, `in_time` of its most important notes aren't.
type Attempt = planned(Plan) | late(in_time: Size)

// A chord that would be late is thinned to the guaranteed notes that can start in time. Returns
// none if that leaves no note.
pub fn plan_chord(rig: Rig, voices: Voices, chord: Chord, now: Duration) -> Plan? {
  proved require fits(rig, voices.all) and chord.is_by(chord.player()) and voices.unsent.is_empty()
  proved require allowed_size(rig, chord) == chord.notes.size
  claim if has_time(rig, voices.all, chord, now) { result is not none }
  claim if result is some(made) { made.is_sound(rig, voices, chord, now) }
  claim if result is some(made) {
    is_played(rig, voices.all, made.voices.all, chord, made.voices.unsent, made.losses, now)
  }

  claim if result is some(made) {
    keeps_guaranteed_notes(rig, voices.all, chord, made.voices.unsent, now)
  } else {
    keeps_guaranteed_notes(rig, voices.all, chord, [], now)
  }

  // A chord that has free voices and time starts whole, and takes no voice that's on.
  claim if can_start_freely(rig, voices.all, chord, now) {
    result is some(made)
      and starts_freely(rig, voices.all, made.voices.all, chord, made.voices.unsent)
  }

  in_time = match take attempt(rig, voices, chord, now) {
    :planned(plan) => return plan
    :late(in_time) => in_time
  }

  count = min(in_time, rig.guarantees[chord.notes[0].device.player])
  if count == 0 { return none }

  var kept = copy chord
  late = kept.thin(count)
  var plan = match take attempt(rig, voices, kept, now) {
    :planned(thinned) => thinned
    :late(_) => return none  // The claims rule this out.
  }

  add_drops(edit plan.losses, late, :late, now)
  plan
}

// Whether the chord, cut to its limit, can start whole and in time on unused or stopped voices, but
// would be late if the waiting stops went first.
pub fn cannot_wait_for_stops(rig: Rig, voices: Voices, chord: Chord, now: Duration) -> Bool {
  claim result
    == (can_start_freely(rig, voices.all, chord, now)
      and is_late_after_stops(rig, voices.stop_count(), chord, now))

  player = chord.notes[0].device.player
  size = min(chord.notes.size, rig.limit(player) else chord.notes.size)
  deadline = chord.played_at + rig.max_delay
  now + rig.message_time() * (size - 1) <= deadline
    and now + rig.message_time() * (voices.stop_count() + size - 1) > deadline
    and has_free_voices(rig, voices.all, player, size)
}

// Tries the chord on a copy of the voices, so that one that would be late steals nothing.
fn attempt(rig: Rig, voices: Voices, chord: Chord, now: Duration) -> Attempt {
  proved require fits(rig, voices.all) and chord.is_by(chord.player()) and voices.unsent.is_empty()
  claim if result is :late(in_time) {
    in_time < chord.notes.size and not can_start(rig, voices.all, chord, in_time + 1, now)
  }

  claim if result is :late(in_time) and in_time > 0 {
    can_start(rig, voices.all, chord, in_time, now)
  }

  claim if result is :planned(made) {
    made.is_sound(rig, voices, chord, now)
      and is_whole(chord.notes, made.voices.unsent, made.losses, now)
      and gains(rig, voices.all, made.voices.all, chord, chord.notes.size)
  }

  claim if result is :planned(made) {
    start_count(made.voices.unsent) <= chord.notes.size
      and if begun_count(voices.all, now) == 0 {
        start_count(made.voices.unsent) >= min(chord.notes.size, guarantee_of(rig, chord))
      }
  }

  claim if chord.notes.size <= free_count(rig, voices.all, chord.player())
      and result is :planned(made) {
    made.voices.unsent.size == chord.notes.size
      and only_adds(voices.all, made.voices.all, made.voices.unsent)
  }

  var plan = Plan { voices }
  ordered = chord.by_importance()
  for done, note in ordered {
    invariant plan.accounts_for(ordered[..done])
    invariant fits(rig, plan.voices.all) and plan.voices.sent == voices.sent
    invariant plan.voices.all == voices.all or not plan.voices.unsent.is_empty()
    invariant plays_only(chord, voices, plan.voices, now)
    invariant is_whole(ordered[..done], plan.voices.unsent, plan.losses, now)
    invariant is_in_time(rig, chord, plan.voices.unsent, now)
    invariant records_thefts(rig, voices.all, plan.voices.all, plan.voices.unsent, plan.losses, now)
    invariant free_count(rig, plan.voices.all, chord.player())
      == max(free_count(rig, voices.all, chord.player()) - start_count(plan.voices.unsent), 0)
    invariant plan.voices.unsent.size
      == messages_for(rig, voices.all, chord.player(), start_count(plan.voices.unsent))
    invariant begun_count(plan.voices.all, now) - begun_count(voices.all, now)
      <= start_count(plan.voices.unsent)
    invariant start_count(plan.voices.unsent) <= done
    invariant if begun_count(voices.all, now) == 0 {
      start_count(plan.voices.unsent) >= min(done, guarantee_of(rig, chord))
    }

    invariant plan.voices.unsent.last() is some(:start(_, _))
      or (plan.voices.unsent.is_empty()
        and (done == 0 or not has_room(rig, voices.all, chord, now)))
    invariant is_fair(rig, voices.all, plan.voices.all, chord.player())
    invariant every player: Int {
      player == chord.player() or notes_on(plan.voices.all, player) <= notes_on(voices.all, player)
    }

    invariant gains(rig, voices.all, plan.voices.all, chord, done)
    invariant if done <= free_count(rig, voices.all, chord.player()) {
      start_count(plan.voices.unsent) == done
        and only_adds(voices.all, plan.voices.all, plan.voices.unsent)
    }

    prove note.device.player == chord.player()
    spec started = start_count(plan.voices.unsent)
    placement = plan.voices.play(rig, note, now) else {
      plan.losses.push(Loss { at: now, note, fate: :dropped(:no_voice) })
      continue
    }

    // This saves the invariant on `free_count` a long search.
    prove start_count(plan.voices.unsent) == started + 1

    // No earlier note of the chord has had this voice.
    prove placement.before == voices.all[placement.voice]
    prove plan.voices.all[placement.voice] != voices.all[placement.voice]

    starts_at = now + rig.message_time() * (plan.voices.unsent.size - 1)
    if starts_at > chord.played_at + rig.max_delay {
      return :late(plan.voices.unsent.count(command => command is :start(_, _)) - 1)
    }

    if placement.before.audible_note(rig, starts_at) is some(stolen) {
      plan.losses.push(Loss { at: now, note: stolen, fate: :stolen(placement.voice, note) })
    }
  }

  :planned(plan)
}

// What's true of any plan, whether its chord is whole or thinned.
spec fn Plan.is_sound(self, rig: Rig, before: Voices, chord: Chord, now: Duration) -> Bool {
  fits(rig, @voices.all)
    and @voices.sent == before.sent
    and is_fair(rig, before.all, @voices.all, chord.player())
    and (@voices.all == before.all or not @voices.unsent.is_empty())
    and plays_only(chord, before, @voices, now)
    and @accounts_for(chord.notes)
    and is_in_time(rig, chord, @voices.unsent, now)
    and records_thefts(rig, before.all, @voices.all, @voices.unsent, @losses, now)
    and (@voices.unsent.last() is some(:start(_, _))
      or (@voices.unsent.is_empty() and not has_room(rig, before.all, chord, now)))
}

// The chord is whole, or else it had no time for that, and is thinned to within its guarantee.
pub spec fn is_played(
  rig: Rig,
  before: [Voice],
  after: [Voice],
  chord: Chord,
  commands: [Command],
  losses: [Loss],
  now: Duration,
) -> Bool {
  (is_whole(chord.notes, commands, losses, now)
      and gains(rig, before, after, chord, chord.notes.size))
    or (not can_start(rig, before, chord, chord.notes.size, now)
      and starts_only(chord.notes, commands)
      and start_count(commands) <= guarantee_of(rig, chord)
      and gains(rig, before, after, chord, start_count(commands)))
}

// The chord's player gains a voice for each of `count` notes, until they have their guarantee. No
// other player is pushed below theirs.
spec fn gains(rig: Rig, before: [Voice], after: [Voice], chord: Chord, count: Int) -> Bool {
  every player, guarantee in rig.guarantees {
    notes_on(after, player)
      >= min(notes_on(before, player) + if player == chord.player() { count } else { 0 }, guarantee)
  }
}

spec fn plays_only(chord: Chord, before: Voices, after: Voices, now: Duration) -> Bool {
  after.all.size == before.all.size and every at, voice in after.all {
    voice == before.all[at]
      or (voice is :on(note, since) and chord.notes.has(note) and since == now)
  }
}

// Each of the notes starts or is dropped, and no other does.
spec fn Plan.accounts_for(self, notes: [Note]) -> Bool {
  every note: Note {
    times_started(@voices.unsent, note) + times_dropped(@losses, note) == times_in(notes, note)
  }
}

// The commands start these notes and no others, apart from any that are recorded as having no
// voice.
spec fn is_whole(notes: [Note], commands: [Command], losses: [Loss], now: Duration) -> Bool {
  starts_only(notes, commands) and every note in notes {
    losses.has(Loss { at: now, note, fate: :dropped(:no_voice) })
      or any command in commands { command is :start(_, started) and started == note }
  }
}

// If the commands go out at the cable's pace from now, the last of them isn't late.
pub spec fn is_in_time(rig: Rig, chord: Chord, commands: [Command], now: Duration) -> Bool {
  commands.size == 0 or time_of(rig, commands.size - 1, now) <= chord.played_at + rig.max_delay
}

// When the message goes out that has this many ahead of it.
pub spec fn time_of(rig: Rig, ahead: Int, now: Duration) -> Duration {
  now + rig.message_time() * ahead
}

// The commands only take voices as `after` has them, and each note that they cut short is recorded.
pub spec fn records_thefts(
  rig: Rig,
  before: [Voice],
  after: [Voice],
  commands: [Command],
  losses: [Loss],
  now: Duration,
) -> Bool {
  before.size == after.size and every ahead, command in commands {
    match command {
      :stop(voice, note) => voice < before.size
        and after[voice] != before[voice]
        and before[voice] is :on(stolen, _)
        and stolen == note
        and after[voice] is :on(thief, _)
        and losses.has(Loss { at: now, note, fate: :stolen(voice, thief) })
      :start(voice, note) => voice < before.size
        and after[voice] == :on(note, now)
        and if before[voice] is :off(fading, since)
            and time_of(rig, ahead, now) < since + rig.fade {
              losses.has(Loss { at: now, note: fading, fate: :stolen(voice, note) })
            }
    }
  }
}

// Each note takes a message, and once the fading and unused voices are gone, each has to stop
// another note first. So does each that would take its player past their limit.
spec fn messages_for(rig: Rig, voices: [Voice], player: Int, notes: Int) -> Int {
  // A limit costs no time until its player has all their guaranteed voices.
  claim if notes_on(voices, player) + notes <= (rig.guarantees.get(player) else 0) {
    result == notes + max(notes - idle_count(voices), 0)
  }

  notes + max(notes - free_count(rig, voices, player), 0)
}

// Whether this many of the chord's notes can start in time.
spec fn can_start(rig: Rig, voices: [Voice], chord: Chord, count: Int, now: Duration) -> Bool {
  time_of(rig, messages_for(rig, voices, chord.player(), count) - 1, now)
    <= chord.played_at + rig.max_delay
}

// Whether all of the chord that its limit allows can start in time, on unused or stopped voices.
pub spec fn can_start_freely(rig: Rig, voices: [Voice], chord: Chord, now: Duration) -> Bool {
  allowed_size(rig, chord) <= free_count(rig, voices, chord.player())
    and time_of(rig, allowed_size(rig, chord) - 1, now) <= chord.played_at + rig.max_delay
}

// Whether all of the chord that its limit allows would be late, if this many stops went first.
pub spec fn is_late_after_stops(rig: Rig, stops: Int, chord: Chord, now: Duration) -> Bool {
  time_of(rig, stops + allowed_size(rig, chord) - 1, now) > chord.played_at + rig.max_delay
}

// The commands start all of the chord that its limit allows, and disturb no note that's on.
pub spec fn starts_freely(
  rig: Rig,
  before: [Voice],
  after: [Voice],
  chord: Chord,
  commands: [Command],
) -> Bool {
  commands.size == allowed_size(rig, chord)
    and starts_only(chord.notes, commands)
    and only_adds(before, after, commands)
}

spec fn only_adds(before: [Voice], after: [Voice], commands: [Command]) -> Bool {
  before.size == after.size
    and (every command in commands { command is :start(_, _) })
    and every at, voice in before {
      if voice is :on(_, _) { after[at] == voice }
    }
}

// Whether there's time for all of the chord that its limit allows, or for one guaranteed note.
pub spec fn has_time(rig: Rig, voices: [Voice], chord: Chord, now: Duration) -> Bool {
  fewest = if guarantee_of(rig, chord) > 0 { 1 } else { allowed_size(rig, chord) }
  can_start(rig, voices, chord, fewest, now)
}

// The commands start as many of the chord's guaranteed notes as can start in time. This supposes
// that no other chord was begun at this very moment, which the cable's pace rules out.
pub spec fn keeps_guaranteed_notes(
  rig: Rig,
  voices: [Voice],
  chord: Chord,
  commands: [Command],
  now: Duration,
) -> Bool {
  every count in 1..=min(chord.notes.size, guarantee_of(rig, chord)) {
    if can_start(rig, voices, chord, count, now) and begun_count(voices, now) == 0 {
      starts_only(chord.notes, commands) and start_count(commands) >= count
    }
  }
}

spec fn start_count(commands: [Command]) -> Int {
  commands.count(command => command is :start(_, _))
}

spec fn starts_only(notes: [Note], commands: [Command]) -> Bool {
  every command in commands {
    if command is :start(_, note) { notes.has(note) }
  }
}

// Whether a voice is fading or unused, or the chord's player is short of their guarantee. If all
// that their limit allows are on, they replace one, unless a chord was begun at this very moment.
pub spec fn has_room(rig: Rig, voices: [Voice], chord: Chord, now: Duration) -> Bool {
  if rig.limit(chord.player()) is some(limit) and notes_on(voices, chord.player()) >= limit {
    begun_count(voices, now) == 0
  } else {
    not is_full(voices) or notes_on(voices, chord.player()) < guarantee_of(rig, chord)
  }
}
