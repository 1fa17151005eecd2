// A slow, plain mixer that's written from the rules in NOTES.md and README.md, for comparing whole
// performances. It shares only types with the real one.
import ./knobs { Setting }
import ./losses { Fate, Loss }
import ./mixer { Event, Message }
import ./notes { Device, Hold, Level, Note }
import ./rig { Rig }
import ./score { Cue, Output }

data Slot { note: Note? = none, is_on: Bool = false, since: Duration = 0s }
data Group { player: Int, at: Duration, notes: List<Note> }

data Dial {
  number: Level,
  position: Level,
  moved_at: Duration,
  far_since: Duration?,  // when it went a step or more from where it was last sent, if it still is
  sent: (Level, Duration)? = none,
}

data Model {
  rig: Rig,
  slots: List<Slot>,
  groups: List<Group> = [],  // every player's waiting chords, oldest first
  dials: List<Dial> = [],
  pedals: List<Device> = [],
  keys: List<Note> = [],  // every key that's down, in the order pressed
  is_ending: Bool = false,
  booked: List<Message> = [],  // the rest of a chord
  turn: Int = 0,
  held_turn: Int? = none,  // where the turns stood for the players who are being held back
  was_knob: Bool = false,
  stops_since: Duration? = none,  // since when stops have been waiting, without a break
  now: Duration = 0s,
  free_at: Duration = 0s,
  outputs: List<Output> = [],
}

pub fn play(rig: Rig, cues: [Cue]) -> List<Output> {
  var model = Model { rig, slots: List.filled(rig.voices, Slot {}) }
  for cue in cues {
    model.run_until(cue.at)
    model.now = cue.at
    model.hear(cue)
    model.watch_stops()
  }

  model.run_until(forever)
  last_loss = model.outputs.filter_map(output => if output is :lost(loss) { loss.at } else { none })
  model.now = max(cues.last()?.at else 0s, last_loss.max() else 0s)
  model.is_ending = true
  model.weaken(:nothing, _ => true)
  model.run_until(forever)
  model.outputs
}

fn Model.tick(self) -> Duration { 1us * 1_000_000.ceil_div(@rig.rate) }

// Tries the cable at each time when anything could have changed.
fn Model.run_until(edit self, end: Duration) {
  while @now < end {
    if @now >= @free_at and @next_message() is some(message) {
      @outputs.push(:sent(@now, message))
      @free_at = @now + @tick()
      @watch_stops()
    }

    var times = @groups.map(group => group.at + @rig.chord_window) + [@free_at]
    for due in @dials.filter_map(dial => @due_time(dial)) { times += [due, due + @rig.max_delay] }
    @now = times.filter(time => time > @now).min() else return
  }
}

fn Model.hear(edit self, cue: Cue) {
  device = cue.device
  had_note_waiting = @groups.any(group => group.notes.any(note => note.device == device))
  @follow_keys(device, cue.event)
  match cue.event {
    :key_down(pitch, velocity) => {
      @weaken(:nothing, note => note.device == device and note.pitch == pitch)
      @gather(Note { device, pitch, velocity })
    }
    :key_up(pitch) => @weaken(:pedal, note => note.device == device and note.pitch == pitch)
    :pedal_down => @pedals.push(device)
    :pedal_up => @pedals.retain(pedal => pedal != device)
    :knob(setting) => @turn_dial(setting)
    :leave => {
      @lose(
        @groups.flat_map(group => group.notes.filter(note => note.device == device)),
        :dropped(:left),
      )
      for edit group in @groups { group.notes.retain(note => note.device != device) }
      @groups.retain(group => not group.notes.is_empty())
      @weaken(:nothing, note => note.device == device)
      @pedals.retain(pedal => pedal != device)
      is_silent = not @slots.any(slot => slot.is_on and slot.note?.device.player == device.player)
      if had_note_waiting and is_silent { @come_back(device.player) }
    }
  }

  if not @pedals.any(pedal => pedal.player == device.player) {
    @weaken(:nothing, note => note.device.player == device.player and note.hold == :pedal)
  }
}

fn Model.follow_keys(edit self, device: Device, event: Event) {
  match event {
    :key_down(pitch, _) | :key_up(pitch) =>
      @keys.retain(key => key.device != device or key.pitch != pitch)
    :leave => @keys.retain(key => key.device != device)
    else => return
  }

  if event is :key_down(pitch, velocity) { @keys.push(Note { device, pitch, velocity }) }

  at = @groups.find_where(group => group.player == device.player and group.notes[0].is_comeback)
    else return
  is_still_down = @keys.has(Note { ..@groups[at].notes[0], is_comeback: false })
  if is_still_down and event is not :key_down(_, _) { return }

  group = @groups.remove(at)
  @lose(group.notes, :dropped(if event is :leave { :left } else { :cancelled }))
  if event is not :key_down(_, _) { @come_back(device.player) }
}

fn Model.come_back(edit self, player: Int) {
  if @is_ending or @limit_of(player) != 1 or not @groups_of(player).is_empty() { return }
  if @keys.filter(key => key.device.player == player).last() is some(key) {
    @gather(Note { ..key, is_comeback: true })
  }
}

fn Model.weaken(edit self, hold: Hold, is_chosen: fn(Note) -> Bool) {
  for edit slot in @slots {
    if edit slot.note is some(note) and note.hold != :nothing and is_chosen(note) {
      note.hold = hold
    }
  }

  for edit group in @groups {
    for edit note in group.notes {
      if note.hold != :nothing and is_chosen(note) { note.hold = hold }
    }
  }
}

fn Model.lose(edit self, lost: [Note], fate: Fate) {
  for note in lost { @outputs.push(:lost(Loss { at: @now, note, fate })) }
}

fn Model.groups_of(self, player: Int) -> List<Int> {
  List.filled_by(@groups.size, at => Int(at)).filter(at => @groups[at].player == player)
}

fn Model.gather(edit self, note: Note) {
  own = @groups_of(note.device.player)
  if own.last() is some(last)
      and @now <= @groups[last].at + @rig.chord_window
      and not @groups[last].notes.any(other => other.pitch == note.pitch) {
    return @groups[last].notes.push(note)
  }

  @groups.push(Group { player: note.device.player, at: @now, notes: [note] })
  if @tick() * (own.size - 1) > @rig.max_delay {
    oldest = @groups.remove(own[0])
    @lose(oldest.notes, :dropped(:late))
  }
}

fn Model.turn_dial(edit self, setting: Setting) {
  at = @dials.find_where(dial => dial.number == setting.knob) else return @dials.push(Dial {
    number: setting.knob,
    position: setting.position,
    moved_at: @now,
    far_since: @now,
  })

  edit dial = @dials[at]
  is_skipped = dial.sent is some((sent, _))
    and sent - @rig.knob_step < setting.position < sent + @rig.knob_step
    and (setting.position == sent or setting.position is not 0 | 127)
  dial.far_since = if is_skipped { none } else { dial.far_since else @now }
  if dial.position != setting.position { dial.moved_at = @now }
  dial.position = setting.position
}

fn Model.due_time(self, dial: Dial) -> Duration? {
  (position, sent_at) = dial.sent else return dial.far_since
  if position == dial.position { return none }
  max(dial.far_since else (dial.moved_at + 500ms), sent_at + @rig.knob_gap)
}

fn Model.due_dial(self) -> Int? {
  patience = if @groups.is_empty() { 0s } else { @rig.max_delay }
  List
    .filled_by(@dials.size, at => Int(at))
    .filter(at => @due_time(@dials[at]) is some(due) and due + patience <= @now)
    .min_by(at => @due_time(@dials[at]) else forever)
}

fn Model.stop_count(self) -> Int {
  @slots.count(slot => slot.is_on and slot.note?.hold == Hold.nothing)
}

fn Model.watch_stops(edit self) {
  @stops_since = if @stop_count() > 0 { @stops_since else @now } else { none }
}

// Tries each guaranteed player's next chord on two copies: now, and after all the stops.
fn Model.group_ahead_of_stops(self) -> Int? {
  if @now - (try @stops_since) > @rig.max_delay { return none }
  if not @was_knob and @due_dial() is not none { return none }

  for offset in 0..@rig.guarantees.size {
    player = (@turn + offset) % @rig.guarantees.size
    at = @groups_of(player).first() else continue
    group = @groups[at]
    if @rig.guarantees[player] == 0 or @now < group.at + @rig.chord_window { continue }

    notes = @ranked_notes(group)
    var at_once = copy self, afterward = copy self
    afterward.now += @tick() * @stop_count()
    for edit slot in afterward.slots {
      if slot.note?.hold == Hold.nothing { slot.is_on = false }
    }

    if at_once.try_to_book(group, notes)
        and at_once.booked.size == notes.size
        and at_once.booked.all(message => message is :voice(:start(_, _)))
        and not afterward.try_to_book(group, notes) {
      return at
    }
  }

  none
}

fn Model.next_message(edit self) -> Message? {
  if not @booked.is_empty() { return @booked.remove(0) }
  if @group_ahead_of_stops() is some(at) { return @begin(at) }

  for at, slot in copy @slots {
    if slot.is_on and slot.note is some(note) and note.hold == :nothing {
      @slots[at] = Slot { note, since: @now }
      @come_back(note.device.player)
      return :voice(:stop(at, note))
    }
  }

  if @was_knob or @due_dial() is none {
    while @complete_group() is some(at) {
      if @begin(at) is some(message) { return message }
    }
  }

  at = try @due_dial()
  dial = @dials[at]
  @dials[at] = Dial { ..dial, sent: (dial.position, @now), far_since: none }
  @was_knob = true
  :knob(Setting { knob: dial.number, position: dial.position })
}

// Gives the chord its turn, and returns its first message, unless all of it is dropped.
fn Model.begin(edit self, at: Int) -> Message? {
  group = @groups.remove(at)
  @book(group)
  if @booked.is_empty() { return none }

  @pass_turn(group.player)
  @was_knob = false
  @booked.remove(0)
}

fn Model.pass_turn(edit self, player: Int) {
  is_holding =
    @rig.guarantees[player] > 0 and @groups.any(group => @rig.guarantees[group.player] == 0)
  @held_turn = if is_holding { @held_turn else @turn } else { none }
  @turn = player + 1
}

fn Model.complete_group(self) -> Int? {
  is_reserved = @groups.any(group => @rig.guarantees[group.player] > 0)
  first = if is_reserved { @turn } else { @held_turn else @turn }
  for offset in 0..@rig.guarantees.size {
    player = (first + offset) % @rig.guarantees.size
    if is_reserved and @rig.guarantees[player] == 0 { continue }

    own = @groups_of(player)
    if own.size > 1 or (own.size == 1 and @groups[own[0]].at + @rig.chord_window <= @now) {
      return own[0]
    }
  }

  none
}

// As many of the chord's notes as its limit allows, from the outside in.
fn Model.ranked_notes(self, group: Group) -> List<Note> {
  var left = group.notes.sorted_by(note => note.pitch), ranked = List<Note>()
  while left.pop() is some(note) {
    ranked.push(note)
    left.reverse()  // The next note comes from the other end.
  }

  ranked.truncate(@limit_of(group.player) else ranked.size)
  ranked
}

// Tries all that the chord's limit allows, and then ever fewer of its guaranteed notes.
fn Model.book(edit self, group: Group) {
  var ranked = @ranked_notes(group)
  allowed = group.notes.filter(note => ranked.has(note))
  @lose(group.notes.filter(note => not ranked.has(note)), :dropped(:limit))

  while not @try_to_book(group, ranked) {
    ranked.truncate(min(ranked.size - 1, @rig.guarantees[group.player]))
  }

  @lose(allowed.filter(note => not ranked.has(note)), :dropped(:late))
}

// Returns false, and changes nothing, if the last of the notes would be late.
fn Model.try_to_book(edit self, group: Group, notes: [Note]) -> Bool {
  before = copy self
  for note in notes {
    at = @slot_for(group.player) else {
      @lose([note], :dropped(:no_voice))
      continue
    }

    slot = @slots[at]
    if slot.note is some(earlier) {
      if slot.is_on { @booked.push(:voice(:stop(at, earlier))) }
      if slot.is_on or @now + @tick() * @booked.size < slot.since + @rig.fade {
        @lose([earlier], :stolen(at, note))
      }
    }

    @booked.push(:voice(:start(at, note)))
    @slots[at] = Slot { note, is_on: true, since: @now }
  }

  if not @booked.is_empty() and @now + @tick() * (@booked.size - 1) > group.at + @rig.max_delay {
    self = before
    return false
  }

  true
}

fn Model.limit_of(self, player: Int) -> Int? {
  if player < @rig.limits.size { @rig.limits[player] } else { none }
}

fn Model.slot_for(self, player: Int) -> Int? {
  is_at_limit = @limit_of(player) == @slots.count(slot => slot.note?.device.player == player)
  var choices = List<(Int, Duration, Int)>()
  for at, slot in @slots {
    if is_at_limit and slot.note?.device.player != player { continue }

    note = slot.note else return at
    owner = note.device.player
    spare = @slots.count(other => other.is_on and other.note?.device.player == owner)
      - @rig.guarantees[owner]
    if not slot.is_on {
      choices.push((0, slot.since, at))
    } else if (if owner == player { spare >= 0 and slot.since < @now } else { spare > 0 }) {
      choices.push((if note.hold == :key { 2 } else { 1 }, slot.since, at))
    }
  }

  // Of equal notes that are on, the top and the bass are spared in turn until one is left.
  (rank, since, first) = try choices.min()
  if rank == 0 { return first }

  var equals = choices.filter(choice => choice.0 == rank and choice.1 == since).map(each => each.2)
  equals.sort_by(at => @slots[at].note?.pitch else 0)
  while equals.size > 1 {
    _ = equals.pop()
    equals.reverse()
  }

  equals[0]
}
