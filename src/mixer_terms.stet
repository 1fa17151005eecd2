// The terms that the mixer's claims use. None of this is built into the program.
part of mixer

spec fn Mixer.messages_left(self) -> Int { @voices.commands_to_silence() + @knobs.pending_count() }

// Every note that a key or a pedal was keeping on is still on, unless its player could spare it.
spec fn Mixer.steals_fairly(self, before: Mixer) -> Bool {
  @voices.all.size == before.voices.all.size and every at, voice in before.voices.all {
    if voice is :on(note, _) and note.hold != :nothing and @voices.all[at] != voice {
      could_spare(
        before.rig,
        before.voices.all,
        @voices.all,
        note.device.player,
        owner_of(@voices.all[at]),
      )
    }
  }
}

spec fn Mixer.has_pedal_down(self, player: Int) -> Bool {
  any pedal in @pedals_down { pedal.player == player }
}

spec fn Mixer.has_same_controls(self, before: Mixer) -> Bool {
  @keys_down == before.keys_down and identical(@pedals_down, before.pedals_down)
}

spec fn Mixer.is_hold_real(self, note: Note) -> Bool {
  match note.hold {
    :key => @keys_down.has((note.device, note.pitch))
    :pedal => @has_pedal_down(note.device.player)
    :nothing => true
  }
}

// What keeps an earlier note on, given the pedals as the device's event has left them.
spec fn Mixer.hold_once_heard(self, note: Note, device: Device, event: Event) -> Hold {
  is_ended = event is :leave or (event is :key_down(pitch, _) and pitch == note.pitch)
  if note.hold == :nothing or (note.device == device and is_ended) { return :nothing }

  is_lifted = note.device == device and event == :key_up(note.pitch)
  if note.hold == :key and not is_lifted { return :key }
  if @has_pedal_down(note.device.player) { :pedal } else { :nothing }
}

// Whether the player has a mono line with a key down, and no shutdown has begun.
spec fn Mixer.has_key_to_bring_back(self, player: Int) -> Bool {
  @rig.is_mono(player)
    and not @is_shutting_down
    and any key in @keys_down { key.0.player == player }
}

// Just one more note counts as played. It's a comeback of this player's, which waits for its turn.
spec fn Mixer.has_brought_back(self, before: Mixer, player: Int) -> Bool {
  @played.last() is some(note)
    and @played == before.played + [note]
    and note.is_comeback
    and note.device.player == player
    and @waiting.has(note)
}

// If a note was dropped, and the player's mono line has a key down and no note on, it has one
// waiting. In no other case does a key come back.
spec fn Mixer.fills_the_silence(self, before: Mixer, player: Int) -> Bool {
  if @losses.size > before.losses.size
      and @has_key_to_bring_back(player)
      and notes_on(@voices.all, player) == 0 {
    @waiting.has_note_by(player)
  } else {
    @played == before.played
  }
}

spec fn Mixer.times_settled(self, note: Note) -> Int {
  times_started(@voices.sent, note)
    + times_dropped(@taken_losses, note)
    + times_dropped(@losses, note)
}

// No loss is forgotten before it's taken.
spec fn Mixer.keeps_the_record(self, before: Mixer) -> Bool {
  before.losses.is_prefix_of(@losses) and @taken_losses == before.taken_losses
}

// A chord leaves its queue whole, or not at all.
spec fn Mixer.keeps_chords_whole(self, before: Mixer) -> Bool {
  every chord: Chord {
    if @waiting.has_chord(chord) { before.waiting.has_chord(chord) }
  }
}

// A command to a voice is the next of the chord that has begun, if there's one. Otherwise it's the
// stop for a note that was let go, or the first of a new chord if no stop is waiting or an urgent
// chord is next.
spec fn Mixer.follows_from(self, before: Mixer, message: Message?, now: Duration) -> Bool {
  some(:voice(command)) = message else return identical(@voices, before.voices)
  if not before.voices.unsent.is_empty() {
    [command] + @voices.unsent == before.voices.unsent and @voices.all == before.voices.all
  } else if before.voices.commands_pending() > 0 and not before.is_urgent_chord_next(now) {
    ends_let_go_note(command, before.voices.all, @voices.all, now) and @voices.unsent.is_empty()
  } else {
    @has_begun_chord(before, [command] + @voices.unsent, now)
  }
}

// The commands are all those of one chord that was waiting, cut to its player's limit. It's in
// time, and its thefts are recorded.
spec fn Mixer.has_begun_chord(self, before: Mixer, commands: [Command], now: Duration) -> Bool {
  commands.last() is some(:start(_, _))
    and records_thefts(before.rig, before.voices.all, @voices.all, commands, @losses, now)
    and any chord: Chord {
      before.waiting.has_chord(chord)
        and is_in_time(before.rig, chord, commands, now)
        and any kept: Chord {
          kept.is_cut_from(chord, before.rig)
            and is_played(before.rig, before.voices.all, @voices.all, kept, commands, @losses, now)
        }
    }
}

// Each chord that has had its turn keeps as many of its guaranteed notes as can start in time. One
// with no guarantee hasn't had its turn ahead of a player who has one.
spec fn Mixer.honors_guarantees(self, before: Mixer, commands: [Command], now: Duration) -> Bool {
  every chord: Chord {
    if @waiting.copies_of(chord) < before.waiting.copies_of(chord) {
      keeps_guaranteed_notes(before.rig, before.voices.all, chord, commands, now)
        and not @waiting.holds_back(before.rig, chord)
    }
  }
}

// What holds however many chords have had their turn. One at most has begun, by all the rules, and
// the voices are otherwise as they were.
spec fn Mixer.gives_fair_turns(self, before: Mixer, now: Duration) -> Bool {
  @voices.sent == before.voices.sent
    and (if @is_shutting_down { identical(@voices, before.voices) })
    and @steals_fairly(before)
    and @keeps_the_record(before)
    and @keeps_chords_whole(before)
    and @honors_guarantees(before, @voices.unsent, now)
    and @knob_went_last == (before.knob_went_last and @voices.unsent.is_empty())
    and if @voices.unsent.is_empty() {
      identical(@voices, before.voices)
    } else {
      @has_begun_chord(before, @voices.unsent, now)
    }
}

// The message's command to a voice, if it has one, and the rest of that chord.
spec fn Mixer.commands_from(self, message: Message?) -> [Command] {
  if message is some(:voice(command)) { [command] + @voices.unsent } else { [] }
}

spec fn Mixer.has_playable_chord(self, now: Duration) -> Bool {
  any chord: Chord {
    @waiting.is_next(chord)
      and not @waiting.holds_back(@rig, chord)
      and chord.played_at + @rig.chord_window <= now
      and has_time(@rig, @voices.all, chord, now)
      and has_room(@rig, @voices.all, chord, now)
  }
}

spec fn Mixer.is_knob_overdue(self, now: Duration) -> Bool {
  @knobs.next_due() is some(due) and due + @rig.max_delay <= now
}

// The stops' wait is counted from the last call that found none waiting.
spec fn Mixer.times_the_stops(self, before: Mixer, now: Duration) -> Bool {
  @stops_since == if before.voices.stop_count() == 0 { now } else { before.stops_since }
}

// An urgent chord is a guaranteed player's next. Its window has ended, and it can start whole and
// in time on unused or stopped voices, but it would be late after the waiting stops.
spec fn Mixer.is_urgent(self, chord: Chord, now: Duration) -> Bool {
  @waiting.is_offered(@rig, chord, now)
    and can_start_freely(@rig, @voices.all, chord, now)
    and is_late_after_stops(@rig, @voices.stop_count(), chord, now)
}

// Whether a chord is urgent, and the stops can still wait for it.
spec fn Mixer.has_urgent_chord(self, now: Duration) -> Bool {
  now - @stops_since <= @rig.max_delay and any chord: Chord { @is_urgent(chord, now) }
}

// Whether such a chord is to go next: no other is under way, and it's no overdue knob's turn.
spec fn Mixer.is_urgent_chord_next(self, now: Duration) -> Bool {
  @voices.unsent.is_empty()
    and (@knob_went_last or not @is_knob_overdue(now))
    and @has_urgent_chord(now)
}

// The commands start an urgent chord, whole, on voices that were unused or stopped.
spec fn Mixer.has_begun_urgent_chord(
  self,
  before: Mixer,
  commands: [Command],
  now: Duration,
) -> Bool {
  any chord: Chord {
    before.is_urgent(chord, now)
      and starts_freely(before.rig, before.voices.all, @voices.all, chord, commands)
  }
}

// The message is one of the commands that were pending, unless an urgent chord is next.
spec fn Mixer.sends_pending_or_urgent(
  self,
  before: Mixer,
  message: Message?,
  now: Duration,
) -> Bool {
  if before.is_urgent_chord_next(now) {
    message is some(:voice(:start(_, _)))
      and @has_begun_urgent_chord(before, @commands_from(message), now)
  } else {
    message is some(:voice(_))
      and @voices.commands_pending() == before.voices.commands_pending() - 1
  }
}

// When no command is pending, a chord that can be played waits for one knob at most, and a knob
// that has waited for as long as a note may waits for one more chord at most.
spec fn Mixer.takes_turns(self, before: Mixer, message: Message?, now: Duration) -> Bool {
  if before.voices.commands_pending() > 0 {
    return @knob_went_last == (before.knob_went_last and not before.is_urgent_chord_next(now))
  }

  is_knob_overdue = before.is_knob_overdue(now)
  match message {
    some(:voice(_)) => not @knob_went_last and (before.knob_went_last or not is_knob_overdue)
    some(:knob(_)) =>
      @knob_went_last and not (before.knob_went_last and before.has_playable_chord(now))
    none => @knob_went_last == before.knob_went_last
      and not is_knob_overdue
      and not before.has_playable_chord(now)
  }
}
