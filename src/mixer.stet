// Merges every player's events into one paced stream of messages. It uses no ports: the caller
// passes the time, as a Duration since the session began.
part mixer_terms

import ./chords { Chord, Waiting }
import ./knobs { Knobs, Setting }
import ./losses { Loss, add_drops, times_dropped }
import ./notes { Device, Hold, Level, Note, Release, times_in }
import ./plans {
  can_start_freely, cannot_wait_for_stops, has_room, has_time, is_in_time, is_late_after_stops,
  is_played, keeps_guaranteed_notes, plan_chord, records_thefts, starts_freely,
}
import ./rig { PlayerId, Rig }
import ./stealing { could_spare, fits, notes_on, owner_of }
import ./voices { Command, Voices, ends_let_go_note, is_all_let_go, left_on, times_started }

pub type Event =
  | key_down(pitch: Level, velocity: Level)
  | key_up(pitch: Level)
  | pedal_down
  | pedal_up
  | knob(Setting)
  | leave

pub type Message = voice(Command) | knob(Setting)

pub type Mixer {
  rig: Rig,
  voices: Voices,
  waiting: Waiting,
  knobs: Knobs,
  pedals_down: Set<Device> = Set(),
  mono_keys: List<Note> = [],  // the keys that mono lines have down, in the order pressed
  cable_free_at: Duration = 0s,
  stops_since: Duration = 0s,  // if stops are waiting, since when some have been, without a break
  knob_went_last: Bool = false,
  is_shutting_down: Bool = false,
  losses: List<Loss> = [],

  // What the players have done, and what the caller has been told.
  keys_down: ProofOnly<List<(Device, Level)>> = proof_only([]),
  played: ProofOnly<List<Note>> = proof_only([]),
  taken_losses: ProofOnly<List<Loss>> = proof_only([]),
}
  claim fits(@rig, @voices.all)  // Among other things, nobody has more voices than their limit.
  claim @knobs.step == @rig.knob_step
  claim @voices.unsent.is_empty() or @voices.unsent.last() is some(:start(_, _))
  claim if @is_shutting_down { is_all_let_go(@voices.all) and @waiting.is_empty() }
  // Of the commands that have been sent to a voice, no two in a row are starts, or stops.
  claim every voice: Int { 0 <= left_on(@voices.sent, voice) <= 1 }
  // No note is stuck. Whether it's on or waiting, whatever keeps it on is really down.
  claim every voice in @voices.all {
    if voice is :on(note, _) { @is_hold_real(note) }
  }
  claim every note: Note {
    if @waiting.has(note) { @is_hold_real(note) }
  }
  // A comeback only waits on a mono line, and only while its key is down.
  claim every note: Note {
    if @waiting.has(note) and note.is_comeback {
      note.hold == :key and @rig.is_mono(note.device.player)
    }
  }
  // `mono_keys` has just the keys that mono lines have down.
  claim every key in @mono_keys {
    key.hold == :key and @rig.is_mono(key.device.player) and @keys_down.has((key.device, key.pitch))
  }
  claim every down in @keys_down {
    if @rig.is_mono(down.0.player) {
      any key in @mono_keys { key.device == down.0 and key.pitch == down.1 }
    }
  }
  // Each note that was played has started, has been recorded as dropped, or is still on its way.
  claim every note: Note {
    times_in(@played, note)
      == @times_settled(note) + times_started(@voices.unsent, note) + @waiting.times_in(note)
  }

pub fn Mixer.new(rig: Rig) -> Mixer {
  Mixer { rig, voices: Voices(rig), waiting: Waiting(rig), knobs: Knobs(rig.knob_step) }
}

pub fn Mixer.hear(edit self, device: Device, event: Event, now: Duration) {
  claim @voices.sent == old @voices.sent and @cable_free_at == old @cable_free_at
  claim @voices.unsent == old @voices.unsent and @knob_went_last == old @knob_went_last
  claim @rig == old @rig and @times_the_stops(old self, now)
  claim @is_shutting_down == old @is_shutting_down and @keeps_the_record(old self)
  claim if event is :key_down(pitch, velocity) {
    @played == old @played + [Note { device, pitch, velocity }]
  } else {
    @played == old @played
      or (event is :key_up(_) | :leave and @has_brought_back(old self, device.player))
  }

  claim every number: Level {
    @knobs.last_sent(number) == (old @knobs).last_sent(number)
      and @knobs.last_turned(number)
        == if event is :knob(turned) and turned.knob == number {
          turned.position
        } else {
          (old @knobs).last_turned(number)
        }
  }

  claim if event is :knob(turned) {
    @knobs.follows_movement(old @knobs, turned, now)
  } else {
    identical(@knobs, old @knobs)
  }

  // Hearing an event takes nobody's voice, and leaves other players' notes just as they were.
  claim every at, voice in old @voices.all {
    owner_of(@voices.all[at]) == owner_of(voice)
      and (owner_of(voice) == device.player or @voices.all[at] == voice)
  }

  // A key or a pedal is down from when it's pressed until it's lifted or its device leaves.
  claim every other: Device {
    @pedals_down.has(other)
      == if other == device and event is :pedal_down | :pedal_up | :leave {
        event is :pedal_down
      } else {
        (old @pedals_down).has(other)
      }
  }

  claim every key: (Device, Level) {
    @keys_down.has(key)
      == if key.0 == device and event is :key_down(pitch, _) and pitch == key.1 {
        true
      } else {
        (old @keys_down).has(key)
          and not (key.0 == device and (event is :leave or event == :key_up(key.1)))
      }
  }

  // A note that's on is let go by just the events that should let it go.
  claim every at, voice in old @voices.all {
    @voices.all[at]
      == if voice is :on(note, since) {
        :on(Note { ..note, hold: @hold_once_heard(note, device, event) }, since)
      } else {
        voice
      }
  }

  // A note that's played waits for its turn.
  claim if event is :key_down(pitch, velocity) and not @is_shutting_down {
    @waiting.has(Note { device, pitch, velocity })
  }

  // It never joins a comeback in a chord.
  claim if event is :key_down(_, _) {
    every note: Note {
      if @waiting.has(note) and note.device.player == device.player { not note.is_comeback }
    }
  }

  // A device that has left has no note that could still be given a voice.
  claim if event is :leave {
    every note: Note {
      if @waiting.has(note) { note.device != device }
    }
  }

  // If that drops a note, it never leaves a mono line silent with a key down.
  claim if event is :leave { @fills_the_silence(old self, device.player) }

  @stops_since = @start_of_stops_wait(now)
  match event {
    :key_down(pitch, velocity) => @strike(Note { device, pitch, velocity }, now)
    :key_up(pitch) => @lift_key(device, pitch, now)
    :pedal_down => { _ = @pedals_down.add(device) }
    :pedal_up => @lift_pedal(device)
    :knob(setting) => @knobs.turn(setting, now)
    :leave => @unplug(device, now)
  }
}

// Lets go of every note, and refuses new ones. Knobs are still heard. Keep calling `send` until
// `next_due` is none.
pub fn Mixer.shut_down(edit self, now: Duration) {
  claim @voices.sent == old @voices.sent and @cable_free_at == old @cable_free_at
  claim @is_shutting_down and identical(@knobs, old @knobs) and @voices.unsent == old @voices.unsent
  claim @has_same_controls(old self) and @played == old @played and @keeps_the_record(old self)
  claim @rig == old @rig

  add_drops(edit @losses, @waiting.withdraw(_ => true), :shutdown, now)
  @release(:shutdown)
  @is_shutting_down = true
}

// Returns when `send` next has work to do, or none if it has none until another event is heard.
pub fn Mixer.next_due(self) -> Duration? {
  // A shutdown isn't over until every note that was started has been stopped.
  claim if @is_shutting_down and result is none {
    every voice: Int { left_on(@voices.sent, voice) == 0 }
  }

  // The mixer never rests while a knob's last position hasn't been sent.
  claim if result is none {
    every number: Level { @knobs.last_sent(number) == @knobs.last_turned(number) }
  }

  // A stop is due as soon as the cable is free. So when the mixer rests, the synthesizer has just
  // those notes on that a key or a pedal is keeping on.
  claim if @voices.commands_pending() > 0 { result == @cable_free_at }
  claim if result is none {
    every at, voice in @voices.all {
      left_on(@voices.sent, at) == Int(voice is :on(note, _) and note.hold != :nothing)
    }
  }

  // A chord is due by the end of its window, unless it's held back for a guaranteed one.
  claim every chord: Chord {
    if @waiting.is_next(chord) and not @waiting.holds_back(@rig, chord) {
      result is some(time) and time <= max(chord.played_at + @rig.chord_window, @cable_free_at)
    }
  }

  // The mixer never rests until every note has either started or been recorded as dropped.
  claim if result is none {
    every note: Note { @times_settled(note) == times_in(@played, note) }
  }

  claim if @is_shutting_down and result is some(time) { time == @cable_free_at }

  if @voices.has_command() { return @cable_free_at }

  due = try [@waiting.next_due(@rig), @knob_due()].filter_map(time => time).min()
  max(due, @cable_free_at)
}

// Returns the message to put on the cable now, if there's one and the cable is free.
pub fn Mixer.send(edit self, now: Duration) -> Message? {
  claim @voices.sent
    == if result is some(:voice(command)) { old @voices.sent + [command] } else { old @voices.sent }
  claim @is_shutting_down == old @is_shutting_down and @rig == old @rig

  claim every number: Level {
    @knobs.last_turned(number) == (old @knobs).last_turned(number)
      and @knobs.last_sent(number)
        == if result is some(:knob(sent)) and sent.knob == number {
          sent.position
        } else {
          (old @knobs).last_sent(number)
        }
  }

  // A knob that keeps trembling within the step takes no message, unless a shutdown has begun.
  claim if result is some(:knob(sent)) and not @is_shutting_down {
    (old @knobs).is_worth_sending(sent, now)
  }

  claim every number: Level { @knobs.moved_at(number) == (old @knobs).moved_at(number) }

  claim @has_same_controls(old self) and @keeps_the_record(old self)

  // A key comes back just when a mono line's note that was let go is stopped, and none is waiting.
  claim if result is some(:voice(:stop(_, note)))
      and (old @voices.unsent).is_empty()
      and (old @voices).commands_pending() > 0
      and not (old @waiting).has_note_by(note.device.player)
      and @has_key_to_bring_back(note.device.player) {
    @has_brought_back(old self, note.device.player)
  } else {
    @played == old @played
  }

  // Nobody loses a guaranteed note, or a held one while another is fading.
  claim @steals_fairly(old self)

  // A chord is never split or late, and no note is cut short unless it's recorded as stolen.
  claim @follows_from(old self, result, now) and every chord: Chord {
    if @waiting.has_chord(chord) {
      (old @waiting).has_chord(chord) or @played == old @played + chord.notes
    }
  }

  // When a chord's turn comes, it keeps as many of its guaranteed notes as can start in time.
  // No chord that's guaranteed nothing is begun or judged while a guaranteed player's note waits.
  claim @honors_guarantees(old self, @commands_from(result), now)

  // A chord that can be played is, and neither knobs nor chords keep the other off the cable.
  claim if now >= old @cable_free_at {
    @takes_turns(old self, result, now) and @times_the_stops(old self, now)
  } else {
    identical(self, old self)
  }

  // Nothing goes ahead of the rest of a chord. Only an urgent chord goes ahead of the stop for a
  // note that has been let go, and one always does.
  claim if (old @voices).commands_pending() > 0 and now >= old @cable_free_at {
    @sends_pending_or_urgent(old self, result, now)
  }

  // No chord begins ahead of stops that have been waiting for longer than a note may.
  claim if (old @voices).stop_count() > 0
      and (old @voices.unsent).is_empty()
      and now - old @stops_since > @rig.max_delay
      and result is some(message) {
    message is :voice(:stop(_, note)) and note.hold == :nothing and @voices.unsent.is_empty()
  }

  // A shutdown ends: each call that's due sends one of the messages that are left.
  claim if @is_shutting_down and (old self).next_due() is some(due) and due <= now {
    result is not none and 0 <= @messages_left() < (old self).messages_left()
  }

  // Messages are at least the cable's message time apart.
  claim if result is none {
    @cable_free_at == old @cable_free_at
  } else {
    now >= old @cable_free_at and @cable_free_at == now + (old @rig).message_time()
  }

  if now < @cable_free_at { return none }

  @stops_since = @start_of_stops_wait(now)
  message = try @choose_message(now)
  @cable_free_at = now + @rig.message_time()

  // A steal's stop brings nothing back. It still has the thief's start to follow it.
  if message is :voice(:stop(_, note)) and @voices.unsent.is_empty() {
    @bring_back(note.device.player, now)
  }

  message
}

// Returns the losses since the last call, oldest first.
pub fn Mixer.take_losses(edit self) -> List<Loss> {
  claim result == old @losses
  claim identical(self, Mixer { ..old self, losses: [], taken_losses: @taken_losses })
  claim @taken_losses == old @taken_losses + result

  @taken_losses = proof_only(@taken_losses + @losses)
  replace(edit @losses, [])
}

// A stop can begin to wait in `hear`, which lets notes go, and in `send`, which may begin a chord
// whose keys are already up. Both set `stops_since` to this first, so if no stop is waiting yet,
// any that they cause is timed from now. If they cause none, the time isn't used.
fn Mixer.start_of_stops_wait(self, now: Duration) -> Duration {
  if @voices.stop_count() == 0 { now } else { @stops_since }
}

// The rest of a chord goes first, and then stops, unless an urgent chord goes ahead of them.
// After that, chords and due knobs alternate.
fn Mixer.choose_message(edit self, now: Duration) -> Message? {
  proved require now >= @cable_free_at
  claim if (old @voices).commands_pending() > 0 { @sends_pending_or_urgent(old self, result, now) }
  claim @steals_fairly(old self) and @keeps_the_record(old self) and @keeps_chords_whole(old self)
  claim @follows_from(old self, result, now) and @takes_turns(old self, result, now)
  claim @honors_guarantees(old self, @commands_from(result), now)
  claim if (old @voices).commands_pending() > 0 and not (old self).is_urgent_chord_next(now) {
    identical(@waiting, old @waiting)
  }

  claim 0 <= @messages_left()
  claim if @is_shutting_down and result is not none {
    @messages_left() < (old self).messages_left()
  }

  if @voices.unsent.is_empty() and (@knob_went_last or not @is_knob_due(now)) {
    if @voices.stop_count() == 0 { @begin_next_chord(now) } else { @begin_urgent_chord(now) }
  }

  if @voices.next_command(now) is some(command) { return :voice(command) }
  if not @is_knob_due(now) { return none }

  @knob_went_last = true
  :knob(try @knobs.send(next_due: now + @rig.knob_gap))
}

// A knob gives way to waiting notes, but only for as long as a note may wait.
fn Mixer.knob_due(self) -> Duration? {
  due = try @knobs.next_due()
  if @is_shutting_down { return @cable_free_at }
  if @waiting.next_due(@rig) is none { due } else { due + @rig.max_delay }
}

fn Mixer.is_knob_due(self, now: Duration) -> Bool { @knob_due() is some(due) and due <= now }

// Gives voices to the next chord that can sound, and drops those before it that can't.
fn Mixer.begin_next_chord(edit self, now: Duration) {
  proved require @voices.unsent.is_empty()
  claim @gives_fair_turns(old self, now)
  claim if (old self).has_playable_chord(now) { not @voices.unsent.is_empty() }

  while @voices.unsent.is_empty() {
    invariant @gives_fair_turns(old self, now)
    invariant if (old self).has_playable_chord(now) and @voices.unsent.is_empty() {
      @has_playable_chord(now)
    }

    player = @waiting.next_player(@rig, now) else return
    @give_turn(player, now)
  }
}

// Lets an urgent chord go ahead of the waiting stops, until they've waited as long as a note may.
fn Mixer.begin_urgent_chord(edit self, now: Duration) {
  proved require @voices.unsent.is_empty()
  claim @gives_fair_turns(old self, now)
  claim if (old self).has_urgent_chord(now) {
    @has_begun_urgent_chord(old self, @voices.unsent, now) and not @voices.unsent.is_empty()
  } else {
    identical(self, old self)
  }

  if now - @stops_since > @rig.max_delay { return }

  player = @waiting.next_guaranteed_player(@rig, now, chord => {
    cannot_wait_for_stops(@rig, @voices, chord, now)
  }) else return

  @give_turn(player, now)
}

// Gives voices to as much of the player's oldest chord as can sound, and drops the rest. It only
// counts as their turn if a note starts.
fn Mixer.give_turn(edit self, player: PlayerId, now: Duration) {
  proved require @voices.unsent.is_empty()
  proved require @waiting.oldest(player) is some(oldest) and not @waiting.holds_back(@rig, oldest)
  claim @gives_fair_turns(old self, now)
  claim if (old self).has_playable_chord(now) and @voices.unsent.is_empty() {
    @has_playable_chord(now)
  }

  claim if (old @waiting).oldest(player) is some(oldest) and (old self).is_urgent(oldest, now) {
    starts_freely(@rig, old @voices.all, @voices.all, oldest, @voices.unsent)
      and not @voices.unsent.is_empty()
  }

  var chord = @waiting.take_oldest(player)
  spec whole = chord
  prove (old @waiting).has_chord(whole)
  add_drops(edit @losses, chord.cut_to_limit(@rig), :limit, now)
  plan = plan_chord(@rig, @voices, chord, now)
    else return add_drops(edit @losses, chord.notes, :late, now)

  @voices = plan.voices
  @losses += plan.losses
  prove chord.is_cut_from(whole, @rig) and is_in_time(@rig, whole, @voices.unsent, now)
  prove is_played(@rig, old @voices.all, @voices.all, chord, @voices.unsent, @losses, now)

  if not @voices.unsent.is_empty() {
    @waiting.end_turn(@rig, player)
    @knob_went_last = false
  }
}

fn Mixer.strike(edit self, note: Note, now: Duration) {
  proved require note.hold == :key and not note.is_comeback

  _ = @cancel_comeback(note.device.player, _ => true, now)  // So it never joins a chord.
  @release(:key_struck_again(note.device, note.pitch))
  @keys_down = proof_only(@keys_down + [(note.device, note.pitch)])
  if @rig.is_mono(note.device.player) {
    @mono_keys.retain(key => not key.is_from(note.device, note.pitch))
    @mono_keys.push(note)
  }

  @played = proof_only(@played + [note])
  if @is_shutting_down { return add_drops(edit @losses, [note], :shutdown, now) }
  if @waiting.add(@rig, note, now) is some(oldest) {
    add_drops(edit @losses, oldest.notes, :late, now)
  }
}

fn Mixer.lift_key(edit self, device: Device, pitch: Level, now: Duration) {
  claim @played == old @played or @has_brought_back(old self, device.player)

  was_coming_back = @cancel_comeback(device.player, note => note.is_from(device, pitch), now)
  @release(:key_up(device, pitch, @is_sustaining(device)))
  prove every voice in @voices.all {
    if voice is :on(note, _) and note.hold == :key { (note.device, note.pitch) != (device, pitch) }
  }

  @keys_down = proof_only(@keys_down.filter(key => key != (device, pitch)))
  @mono_keys.retain(key => not key.is_from(device, pitch))
  if was_coming_back { @bring_back(device.player, now) }
}

fn Mixer.unplug(edit self, device: Device, now: Duration) {
  claim @fills_the_silence(old self, device.player)
  claim @played == old @played or @has_brought_back(old self, device.player)

  dropped = @waiting.withdraw(note => note.device == device)
  add_drops(edit @losses, dropped, :left, now)
  @release(:device_left(device))
  prove every voice in @voices.all {
    if voice is :on(note, _) and note.hold == :key { note.device != device }
  }

  prove every note: Note {
    if @waiting.has(note) { note.device != device }
  }

  @keys_down = proof_only(@keys_down.filter(key => key.0 != device))
  @mono_keys.retain(key => key.device != device)
  @lift_pedal(device)

  // If a note is still on, it's that note's stop that brings a key back.
  if not dropped.is_empty() and not @voices.has_note_on(device.player) {
    @bring_back(device.player, now)
  }
}

// Drops the player's comeback, if one is waiting and passes the test. Returns whether it did.
fn Mixer.cancel_comeback(
  edit self,
  player: PlayerId,
  is_cancelled: fn(Note) -> Bool,
  now: Duration,
) -> Bool {
  if not @rig.is_mono(player) { return false }

  dropped = @waiting.withdraw(
    note => note.is_comeback and note.device.player == player and is_cancelled(note)
  )
  add_drops(edit @losses, dropped, :cancelled, now)
  not dropped.is_empty()
}

// Plays the last pressed of a mono line's keys again, unless it has a note waiting.
fn Mixer.bring_back(edit self, player: PlayerId, now: Duration) {
  claim if (old self).has_key_to_bring_back(player) and not (old @waiting).has_note_by(player) {
    @has_brought_back(old self, player) and @waiting.has_note_by(player)
  } else {
    identical(self, old self)
  }

  if @is_shutting_down or not @rig.is_mono(player) { return }

  key = @mono_keys.last_where(down => down.device.player == player) else return
  note = Note { ..key, is_comeback: true }
  if @waiting.add_if_idle(note, now) { @played = proof_only(@played + [note]) }
}

fn Mixer.lift_pedal(edit self, device: Device) {
  has_another = @pedals_down.any(pedal => pedal.player == device.player and pedal != device)
  if not has_another { @release(:pedal_up(device.player)) }
  _ = @pedals_down.swap_remove(device)
}

// A pedal sustains the notes of all its player's devices.
fn Mixer.is_sustaining(self, device: Device) -> Bool {
  @pedals_down.any(pedal => pedal.player == device.player)
}

fn Mixer.release(edit self, release: Release) {
  proved require if release is :key_up(device, _, true) { @has_pedal_down(device.player) }
  proved require every note: Note {
    if @waiting.has(note) and note.is_comeback { note.hold_after(release) == :key }
  }

  claim @has_same_controls(old self)

  @voices.release(release)
  @waiting.release(release)
}
