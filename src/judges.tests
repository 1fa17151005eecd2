// Judges a performance by the rules in NOTES.md and README.md. The judges see only the cues and the
// output, and call nothing of the mixer's. Last, the output has to equal the model's.
import ./losses { Fate, Loss }
import ./model
import ./notes { Device, Hold, Note }
import ./rig { Rig }
import ./score { Cue, Output }

// Each note has a velocity of its own, by which the judges follow it.
pub data Performance { rig: Rig, cues: List<Cue>, chords: List<List<Int>>, outputs: List<Output> }

pub fn play_cues(rig: Rig, cues: [Cue], chords: [List<Int>]) -> Performance {
  var outputs = List<Output>()
  score.play(rig, cues, output => outputs.push(output))
  Performance { rig, cues, chords, outputs }
}

pub fn Performance.judge(self) {
  @judge_each_note()
  @judge_the_voices()
  @judge_the_limits()
  @judge_the_thefts()
  @judge_the_late()
  @judge_the_chords()
  @judge_the_cable()
  @judge_the_knob_gap()
  @judge_the_knob_step()
  expect @outputs == model.play(@rig, @cues)
}

// The other judges follow a note by its velocity, which a key keeps when it comes back. So here
// the model alone checks the thefts and the drops.
pub fn Performance.judge_with_mono_lines(self) {
  @judge_the_comebacks()
  @judge_the_limits()
  @judge_the_cable()
  expect @outputs == model.play(@rig, @cues)
}

// What the judges look up.

// A message's time on the cable, rounded up to a microsecond. This doesn't call Rig.message_time,
// or a slip there would move the judges' bounds with it.
pub fn Performance.message_time(self) -> Duration { 1us * 1_000_000.ceil_div(@rig.rate) }

pub fn Performance.started_at(self, id: Int) -> List<Duration> {
  @outputs.filter_map(output => {
    if output is :sent(at, :voice(:start(_, note))) and note.velocity == id { at } else { none }
  })
}

fn Performance.stopped_at(self, id: Int) -> Duration? {
  for output in @outputs {
    if output is :sent(at, :voice(:stop(_, note))) and note.velocity == id { return at }
  }

  none
}

fn Performance.fates(self, id: Int) -> List<Fate> {
  @outputs.filter_map(output => {
    if output is :lost(loss) and loss.note.velocity == id { loss.fate } else { none }
  })
}

// When the player let go of the note that's played by this cue, if they did.
fn Performance.let_go_at(self, played: Int) -> Duration? {
  device = @cues[played].device
  :key_down(pitch, _) = @cues[played].event else panic("the cue plays a note")
  var pedals = List<Device>(), is_key_down = true
  for at, cue in @cues {
    if cue.device.player != device.player { continue }
    if cue.event is :pedal_down { pedals.push(cue.device) }
    if cue.event is :pedal_up | :leave { pedals.retain(pedal => pedal != cue.device) }
    if at <= played { continue }

    if cue.device == device {
      if cue.event is :leave or (cue.event is :key_down(key, _) and key == pitch) { return cue.at }
      if cue.event == :key_up(pitch) { is_key_down = false }
    }

    if not is_key_down and pedals.is_empty() { return cue.at }
  }

  none
}

fn Performance.cue_of(self, note: Note) -> Int {
  @cues.find_where(cue => cue.event == :key_down(note.pitch, note.velocity))
    else panic("note {note.velocity} was never played")
}

// What kept the note on at this time, going by the cues alone.
fn Performance.hold_at(self, note: Note, time: Duration) -> Hold {
  played = @cue_of(note)
  if @let_go_at(played) is some(let_go) and let_go <= time { return :nothing }

  is_lifted = @cues[played..].any(cue => {
    cue.at <= time and cue.device == note.device and cue.event == :key_up(note.pitch)
  })

  if is_lifted { :pedal } else { :key }
}

fn Performance.theft_of(self, note: Note) -> Loss? {
  for output in @outputs {
    if output is :lost(loss)
        and loss.note.velocity == note.velocity
        and loss.fate is :stolen(_, _) {
      return loss
    }
  }

  none
}

// The cues in which the player strikes a key, between these two times.
fn Performance.strikes(self, player: Int, from: Duration, to: Duration) -> List<Cue> {
  @cues.filter(cue => {
    cue.event is :key_down(_, _) and cue.device.player == player and from <= cue.at <= to
  })
}

// The player's keys that are down once the cues up to this time are heard, in the order pressed.
fn Performance.keys_down_at(self, player: Int, time: Duration) -> List<Int> {
  var keys = List<Note>()
  for cue in @cues.filter(cue => cue.device.player == player and cue.at <= time) {
    if cue.event is :leave { keys.retain(key => key.device != cue.device) }
    if cue.event is :key_up(pitch) | :key_down(pitch, _) {
      keys.retain(key => key.device != cue.device or key.pitch != pitch)
    }

    if cue.event is :key_down(pitch, velocity) {
      keys.push(Note { device: cue.device, pitch, velocity })
    }
  }

  keys.map(key => Int(key.velocity))
}

// When the knob came to the position that it has at this time.
fn Performance.still_since(self, knob: Int, time: Duration) -> Duration {
  var position = -1, since = 0s
  for cue in @cues {
    if cue.at <= time and cue.event is :knob(turned) and turned.knob == knob {
      if turned.position != position { since = cue.at }
      position = turned.position
    }
  }

  since
}

fn notes_of(player: Int, sounding: [Note?]) -> Int {
  sounding.count(voice => voice?.device.player == player)
}

fn starter(output: Output, from: Duration, to: Duration) -> Int? {
  if output is :sent(at, :voice(:start(_, note))) and from <= at <= to {
    note.device.player
  } else {
    none
  }
}

// The judges.

fn Performance.judge_each_note(self) {
  end = @cues.last()?.at else 0s
  for played, cue in @cues {
    :key_down(_, id) = cue.event else continue
    starts = @started_at(id)
    expect starts.size + @fates(id).count(fate => fate is :dropped(_)) == 1
    [start] = starts else continue
    expect cue.at <= start <= cue.at + @rig.max_delay

    stop = @stopped_at(id) else panic("note {id} is never stopped")
    if @let_go_at(played) is some(time) { @judge_the_stop(start, time, stop) }
    if stop < (@let_go_at(played) else end) { expect @fates(id) is [:stolen(_, _)] }
  }
}

// A note that's let go waits for at most one chord and for the other voices' stops, unless chords
// go ahead. Only guaranteed ones do, and none begins once its stop has waited for --max-delay.
fn Performance.judge_the_stop(self, start: Duration, let_go: Duration, stop: Duration) {
  message_time = @message_time()
  waits_from = max(start, let_go)
  var latest = let_go + @rig.max_delay + message_time * (@rig.voices + 1), has_stops_begun = false
  for output in @outputs {
    :sent(at, message) = output else continue
    if at <= waits_from or at >= stop { continue }

    :voice(command) = message else panic("a knob goes ahead of a stop")
    match command {
      :stop(_, note) => if note.hold == :nothing { has_stops_begun = true }
      :start(_, note) => {
        is_guaranteed = @rig.guarantees[note.device.player] > 0
        expect is_guaranteed or not has_stops_begun
        if is_guaranteed { latest = max(latest, at + message_time * @rig.voices) }
        if at > waits_from + @rig.max_delay { @expect_chord_under_way(note, at, waits_from) }
      }
    }
  }

  expect stop <= latest
}

// The note's player has had the cable to themselves since the stop's time ran out.
fn Performance.expect_chord_under_way(self, note: Note, start: Duration, waits_from: Duration) {
  deadline = waits_from + @rig.max_delay
  expect @cues[@cue_of(note)].at <= deadline
  for output in @outputs {
    :sent(at, message) = output else continue
    if deadline - @message_time() < at <= start {
      expect message is :voice(:start(_, other)) and other.device.player == note.device.player
    }
  }
}

// A note that starts again is a mono line's last key that's down at its turn. It's on until that
// key is let go or its voice is stolen, and no longer.
fn Performance.judge_the_comebacks(self) {
  sent = @outputs.filter_map(output => {
    if output is :sent(at, :voice(command)) { (at, command) } else { none }
  })

  for index, (start, command) in sent {
    :start(voice, note) = command else continue
    (stop, ending) = sent[index + 1..].first_where(((_, later)) => {
      later is :start(other, _) | :stop(other, _) and other == voice
    }) else panic("note {note.velocity} is never stopped")

    :stop(_, stopped) = ending else panic("voice {voice} is started twice")
    expect stopped.velocity == note.velocity
    if not note.is_comeback { continue }

    // A steal's stop is sent at the turn, just ahead of the start.
    turn = if sent[index - 1].1 is :stop(_, victim) and victim.hold != :nothing {
      sent[index - 1].0
    } else {
      start
    }

    expect @rig.limits[note.device.player] == 1
    expect @keys_down_at(note.device.player, turn).last() == Int(note.velocity)

    let_go = @let_go_at(@cue_of(note))
    if let_go is some(time) { @judge_the_stop(start, time, stop) }
    if stop < (let_go else @cues[@cues.size - 1].at) { expect stopped.hold != :nothing }
  }
}

fn Performance.judge_the_voices(self) {
  var sounding: List<Note?> = List.filled(@rig.voices, none), owed = List<Int>()
  for output in @outputs {
    match output {
      :sent(_, :voice(:start(voice, note))) => {
        expect sounding[voice] is none
        sounding[voice] = note
      }
      :sent(_, :voice(:stop(voice, note))) => {
        expect sounding[voice]?.velocity == note.velocity
        if @fates(note.velocity) is [:stolen(_, thief)] and note.hold != :nothing {
          owner = note.device.player
          share = @rig.guarantees[owner] + Int(thief.device.player != owner)
          expect notes_of(owner, sounding) >= share
          if @rig.limits[owner] == notes_of(owner, sounding) and thief.device.player == owner {
            @judge_the_victim(note, thief, sounding.filter(other => other?.device.player == owner))
          } else {
            expect not sounding.has(none)
            @judge_the_victim(note, thief, sounding)
          }
        }

        sounding[voice] = none
      }
      :lost(loss) => if loss.fate is :dropped(:no_voice) { owed.push(loss.note.device.player) }
      :sent(_, :knob(_)) => expect owed.is_empty()
    }

    // A player who's refused a voice has their share, once the rest of that chord is sent.
    owed.retain(player => notes_of(player, sounding) < @rig.guarantees[player])
    if output is :sent(_, :voice(:start(_, note))) { expect owed.all(p => p == note.device.player) }
  }

  expect owed.is_empty() and sounding.all(voice => voice is none)
}

// A note with a weaker hold is spared only if a guarantee protects it, or it's in the thief's
// chord.
fn Performance.judge_the_victim(self, victim: Note, thief: Note, sounding: [Note?]) {
  theft = @theft_of(victim) else panic("the theft is in the record")
  for spared in sounding.filter_map(voice => voice) {
    if @started_at(spared.velocity)[0] >= theft.at { continue }
    if Int(@hold_at(spared, theft.at)) >= Int(@hold_at(victim, theft.at)) { continue }

    owner = spared.device.player
    expect notes_of(owner, sounding) < @rig.guarantees[owner] + Int(thief.device.player != owner)
  }
}

// A voice is a player's from the start of their note until the start of someone else's.
fn Performance.judge_the_limits(self) {
  var owners: List<Int?> = List.filled(@rig.voices, none)
  for output in @outputs {
    :sent(_, :voice(:start(voice, note))) = output else continue
    player = note.device.player
    owners[voice] = player
    if @rig.limits[player] is some(limit) { expect owners.count(owner => owner == player) <= limit }
  }
}

// The record has just the notes that could still be heard when their voice was taken.
fn Performance.judge_the_thefts(self) {
  var stopped: List<(Note, Duration)?> = List.filled(@rig.voices, none), thefts = 0
  for output in @outputs {
    :sent(at, :voice(command)) = output else continue
    match command {
      :stop(voice, note) => stopped[voice] = (note, at)
      :start(voice, note) => if stopped[voice] is some((earlier, stopped_at)) {
        is_fading = at < stopped_at + @rig.fade
        theft = @theft_of(earlier) else {
          expect not is_fading
          continue
        }

        expect theft.fate == :stolen(voice, note)
        expect theft.note.hold == @hold_at(earlier, theft.at)
        expect is_fading or theft.note.hold != :nothing
        thefts += 1
      }
    }
  }

  expect thefts == @outputs.count(output => output is :lost(loss) and loss.fate is :stolen(_, _))
}

// A note is only dropped as late if the largest chord that it could be in would have been late, or
// if its player had since played more than the cable could carry in time. And unless that chord
// kept as many notes as its player is guaranteed, even one more would have been late.
fn Performance.judge_the_late(self) {
  message_time = @message_time()
  var notes_on = List.filled(@rig.guarantees.size, 0)
  for output in @outputs {
    if output is :sent(_, :voice(:start(_, note))) { notes_on[note.device.player] += 1 }
    if output is :sent(_, :voice(:stop(_, note))) { notes_on[note.device.player] -= 1 }

    :lost(Loss { at, note, fate: :dropped(:late) }) = output else continue
    played_at = @cues[@cue_of(note)].at
    backlog = @strikes(note.device.player, played_at, at).size - 2
    if message_time * backlog > @rig.max_delay { continue }

    window = @rig.chord_window
    chord = @strikes(note.device.player, played_at - window, min(played_at + window, at))
    kept = chord.count(cue => cue.event is :key_down(_, id) and not @started_at(id).is_empty())
    wanted = if kept < @rig.guarantees[note.device.player] { kept + 1 } else { chord.size }
    most = @rig.limits[note.device.player] else @rig.voices
    idle_voices = min(@rig.voices - notes_on.sum(), most - notes_on[note.device.player])
    starts = min(wanted, most)
    stops = max(starts - idle_voices, 0)
    expect at + message_time * (starts + stops - 1) > chord[0].at + @rig.max_delay
  }
}

fn Performance.judge_the_chords(self) {
  for chord in @chords {
    starts = chord.flat_map(id => @started_at(id))
    first = starts.min() else continue
    last = starts.max() else continue
    expect last - first <= @message_time() * 2 * chord.size
    player = @outputs.filter_map(output => starter(output, first, first))
    if chord.any(id => @fates(id).has(:dropped(:late))) {
      expect starts.size <= @rig.guarantees[player[0]]
    }

    expect @outputs.filter_map(output => starter(output, first, last)).all(p => p == player[0])
    expect not @outputs.any(output => output is :sent(at, :knob(_)) and first <= at <= last)
  }
}

// The pace is judged by the rate itself, so that no rounding can excuse an overrun.
fn Performance.judge_the_cable(self) {
  var turned = Map<Int, Int>(), reached = Map<Int, Int>(), previous = -1s
  for cue in @cues {
    if cue.event is :knob(setting) { turned[setting.knob] = setting.position }
  }

  for output in @outputs {
    :sent(at, message) = output else continue
    expect (at - previous) * @rig.rate >= 1s
    previous = at
    if message is :knob(setting) { reached[setting.knob] = setting.position }
  }

  expect reached == turned
}

fn Performance.judge_the_knob_gap(self) {
  var sent_at = Map<Int, Duration>()
  for output in @outputs {
    :sent(at, :knob(setting)) = output else continue
    if sent_at.get(setting.knob) is some(previous) { expect at - previous >= @rig.knob_gap }
    sent_at[setting.knob] = at
  }
}

// A change of less than a step only takes a message if the knob has been left there, or has come
// to an end.
fn Performance.judge_the_knob_step(self) {
  var reached = Map<Int, Int>()
  for output in @outputs {
    :sent(at, :knob(setting)) = output else continue
    if reached.get(setting.knob) is some(previous)
        and (setting.position - previous).abs() < @rig.knob_step
        and (setting.position == previous or setting.position is not 0 | 127) {
      expect at - @still_since(setting.knob, at) >= 500ms
    }

    reached[setting.knob] = setting.position
  }
}
