// Gathers each player's notes into chords, which wait here for their turn on the cable.
import ./notes { Note, Release, times_in }
import ./rig { PlayerId, Rig }

// A single note is a chord too. `played_at` is the time of its first note.
pub data Chord { played_at: Duration, notes: List<Note> }

// Each player has a queue, so that a busy sequencer can't push a keyboard's notes back.
pub type Waiting {
  queues: List<Deque<Chord>>,
  first_guaranteed: PlayerId = 0,    // where the turns begin among the players with a guarantee
  first_unguaranteed: PlayerId = 0,  // and among those without
}
  claim every player, queue in @queues {
    every chord in queue { chord.is_by(player) }
  }

pub fn Waiting.new(rig: Rig) -> Waiting {
  Waiting { queues: rig.guarantees.map(_ => Deque<Chord>()) }
}

// Adds the note to its player's latest chord, or begins another. If the player then has more
// complete chords waiting than could all start in time, it removes and returns the oldest.
pub fn Waiting.add(edit self, rig: Rig, note: Note, now: Duration) -> Chord? {
  claim every other: Note {
    if @has(other) { other == note or (old self).has(other) }
  }

  claim every other: Note {
    @times_in(other) + times_in(notes_of(result), other)
      == (old self).times_in(other) + Int(note.is_like(other))
  }

  claim @has(note)

  add_to(edit @queues[note.device.player], rig, note, now)
}

fn add_to(edit queue: Deque<Chord>, rig: Rig, note: Note, now: Duration) -> Chord? {
  claim if every chord in old queue { chord.is_by(note.device.player) } {
    every chord in queue { chord.is_by(note.device.player) }
  }

  claim every other: Note {
    if is_queued(queue, other) { other == note or is_queued(old queue, other) }
  }

  claim every other: Note {
    times_queued(queue, other) + times_in(notes_of(result), other)
      == times_queued(old queue, other) + Int(note.is_like(other))
  }

  claim is_queued(queue, note)

  if edit queue.last() is some(chord) and chord.takes(rig, note, now) {
    chord.notes.push(note)
    return none
  }

  queue.push_back(Chord { played_at: now, notes: [note] })
  prove every other: Note {
    times_queued(queue, other) == times_queued(old queue, other) + Int(note.is_like(other))
  }

  most_in_time = rig.max_delay / rig.message_time() + 1
  if queue.size - 1 > most_in_time { queue.pop_front() } else { none }
}

// Begins a chord with the note. Returns false instead if its player already has one waiting.
pub fn Waiting.add_if_idle(edit self, note: Note, now: Duration) -> Bool {
  claim result == not (old self).has_note_by(note.device.player)
  claim if result { @has(note) } else { identical(self, old self) }
  claim every other: Note {
    if @has(other) { other == note or (old self).has(other) }
  }

  claim every other: Note {
    @times_in(other) == (old self).times_in(other) + Int(result and note.is_like(other))
  }

  claim every chord: Chord { @copies_of(chord) >= (old self).copies_of(chord) }
  claim every chord: Chord {
    if @has_chord(chord) { (old self).has_chord(chord) or chord.notes == [note] }
  }

  edit queue = @queues[note.device.player]
  if queue.size > 0 { return false }

  queue.push_back(Chord { played_at: now, notes: [note] })
  true
}

fn Chord.takes(self, rig: Rig, note: Note, now: Duration) -> Bool {
  now - @played_at <= rig.chord_window and @notes.all(other => other.pitch != note.pitch)
}

// A note that's let go while it waits will still sound, however briefly.
pub fn Waiting.release(edit self, release: Release) {
  claim if (old self).is_empty() { @is_empty() }
  claim every note: Note { @times_in(note) == (old self).times_in(note) }
  claim every note: Note {
    if @has(note) {
      any earlier: Note { (old self).has(earlier) and note == earlier.after(release) }
    }
  }

  for edit queue in @queues { release_in(edit queue, release) }
}

fn release_in(edit queue: Deque<Chord>, release: Release) {
  claim queue.size == old queue.size
  claim every at, chord in queue { chord.is_after((old queue)[at], release) }
  claim every note: Note { times_queued(queue, note) == times_queued(old queue, note) }

  for at in 0..queue.size {
    invariant every seen, chord in queue {
      if seen < at {
        chord.is_after((old queue)[seen], release)
      } else {
        chord == (old queue)[seen]
      }
    }

    invariant every note: Note { times_queued(queue, note) == times_queued(old queue, note) }

    queue[at].release(release)
  }
}

fn Chord.release(edit self, release: Release) {
  claim @is_after(old self, release)
  claim every note: Note { times_in(@notes, note) == times_in(old @notes, note) }

  for edit note in @notes { note.hold = note.hold_after(release) }
}

spec fn Chord.is_after(self, before: Chord, release: Release) -> Bool {
  @played_at == before.played_at
    and @notes.size == before.notes.size
    and every at, note in @notes { note == before.notes[at].after(release) }
}

// Removes and returns the notes that pass the test.
pub fn Waiting.withdraw(edit self, is_withdrawn: fn(Note) -> Bool) -> List<Note> {
  claim if (old self).is_empty() or every note: Note { is_withdrawn(note) } { @is_empty() }
  claim every note: Note {
    if @has(note) { (old self).has(note) and not is_withdrawn(note) }
  }

  claim every note: Note {
    @times_in(note) + times_in(result, note) == (old self).times_in(note)
  }

  var withdrawn = List<Note>()
  for edit queue in @queues { withdrawn += withdraw_from(edit queue, is_withdrawn) }
  withdrawn
}

fn withdraw_from(edit queue: Deque<Chord>, is_withdrawn: fn(Note) -> Bool) -> List<Note> {
  claim every chord in queue {
    chord.notes.size > 0
      and every note in chord.notes { not is_withdrawn(note) and is_queued(old queue, note) }
  }

  claim every note: Note {
    times_queued(queue, note) + times_in(result, note) == times_queued(old queue, note)
  }

  var withdrawn = List<Note>()
  for at in 0..queue.size {
    invariant queue.size == old queue.size
    invariant every seen, chord in queue {
      if seen < at {
        every note in chord.notes { not is_withdrawn(note) and is_queued(old queue, note) }
      } else {
        chord == (old queue)[seen]
      }
    }

    invariant every note: Note {
      times_queued(queue, note) + times_in(withdrawn, note) == times_queued(old queue, note)
    }

    withdrawn += queue[at].withdraw(is_withdrawn)
  }

  queue.retain(chord => not chord.notes.is_empty())
  withdrawn
}

fn Chord.withdraw(edit self, is_withdrawn: fn(Note) -> Bool) -> List<Note> {
  claim every note in @notes { not is_withdrawn(note) and (old @notes).has(note) }
  claim every note: Note {
    times_in(@notes, note) + times_in(result, note) == times_in(old @notes, note)
  }

  withdrawn = @notes.filter(is_withdrawn)
  @notes.retain(note => not is_withdrawn(note))
  withdrawn
}

// Whether any note is waiting from a player who has a guarantee, or else from one who has none.
fn Waiting.has_notes(self, rig: Rig, guaranteed: Bool) -> Bool {
  claim result
    == any player, queue in @queues { queue.size > 0 and rig.has_guarantee(player) == guaranteed }

  for player, queue in @queues {
    if queue.size > 0 and rig.has_guarantee(player) == guaranteed { return true }
  }

  false
}

// Returns the earliest time that `next_player` finds someone, or none if no note is waiting.
pub fn Waiting.next_due(self, rig: Rig) -> Duration? {
  claim (result is none) == @is_empty()
  claim every chord: Chord {
    if @is_next(chord) and not @holds_back(rig, chord) {
      result is some(time) and time <= chord.played_at + rig.chord_window
    }
  }

  guaranteed = @has_notes(rig, guaranteed: true)
  var earliest: Duration? = none
  for player, queue in @queues {
    invariant every seen in 0..player {
      if rig.has_guarantee(seen) == guaranteed and @queues[seen].size > 0 {
        earliest is some(time) and time <= @queues[seen][0].played_at + rig.chord_window
      }
    }

    if rig.has_guarantee(player) == guaranteed and complete_at(rig, queue) is some(time) {
      earliest = min(earliest else time, time)
    }
  }

  earliest
}

// Returns the next player in turn whose oldest chord is complete. While any player with a guarantee
// has a note waiting, those without have no turn.
pub fn Waiting.next_player(self, rig: Rig, now: Duration) -> PlayerId? {
  claim if result is some(player) {
    @oldest(player) is some(chord) and not @holds_back(rig, chord)
  }

  // A chord whose window has ended has its turn, unless another player's goes first.
  claim every chord: Chord {
    if @is_next(chord)
        and not @holds_back(rig, chord)
        and chord.played_at + rig.chord_window <= now {
      result is not none
    }
  }

  guaranteed = @has_notes(rig, guaranteed: true)
  first = if guaranteed { @first_guaranteed } else { @first_unguaranteed }
  first_in_turn(first, @queues.size, player => {
    rig.has_guarantee(player) == guaranteed
      and complete_at(rig, @queues[player]) is some(time)
      and time <= now
  })
}

// Returns the next guaranteed player in turn whose oldest chord's window has ended, if that chord
// passes the test.
//
// Unlike `next_player`, this passes over a chord that a repeated pitch has completed early. Sending
// one early delays no stop there. Here it would, and the rule in NOTES.md only lets a chord go
// ahead of stops once its window has ended.
pub fn Waiting.next_guaranteed_player(
  self,
  rig: Rig,
  now: Duration,
  is_wanted: fn(Chord) -> Bool,
) -> PlayerId? {
  claim if result is some(player) {
    @oldest(player) is some(chord) and @is_offered(rig, chord, now) and is_wanted(chord)
  } else {
    every chord: Chord {
      if @is_offered(rig, chord, now) { not is_wanted(chord) }
    }
  }

  first_in_turn(@first_guaranteed, @queues.size, player => {
    rig.has_guarantee(player)
      and @queues[player].first() is some(chord)
      and chord.played_at + rig.chord_window <= now
      and is_wanted(chord)
  })
}

// Goes once round the players, beginning with `first`, and returns the first who passes the test.
fn first_in_turn(first: PlayerId, players: Size, is_ready: fn(PlayerId) -> Bool) -> PlayerId? {
  claim if result is some(player) {
    player < players and is_ready(player)
  } else {
    every player in 0..players { not is_ready(player) }
  }

  for offset in 0..players {
    invariant every player in 0..players {
      if turns_before(player, first, players) < offset { not is_ready(player) }
    }

    player = (first + offset) % players
    if is_ready(player) { return player }
  }

  none
}

// How many players have their turn before this one.
spec fn turns_before(player: Int, first: Int, players: Int) -> Int {
  if players <= 0 {
    0
  } else if player >= first % players {
    player - first % players
  } else {
    player + players - first % players
  }
}

// Removes and returns the player's oldest chord.
pub fn Waiting.take_oldest(edit self, player: PlayerId) -> Chord {
  proved require @has_note_by(player)
  claim result == (old self).oldest(player) and result.is_by(player)
  claim every rig: Rig { @has_given_up(result, old self, rig) }
  claim every chord: Chord {
    if (old self).is_next(chord) { result == chord or @is_next(chord) }
  }

  @queues[player].pop_front() else panic("the player has a chord waiting")
}

// Sends a player who has used the cable to the back of the line. Those who were held back for them
// keep their places, or the same one would go first after every guaranteed chord.
pub fn Waiting.end_turn(edit self, rig: Rig, player: PlayerId) {
  next = (player + 1) % @queues.size
  is_anyone_held_back = rig.has_guarantee(player) and @has_notes(rig, guaranteed: false)
  @first_guaranteed = next
  if not is_anyone_held_back { @first_unguaranteed = next }
}

// A chord is complete when its window ends, or when its player begins another.
fn complete_at(rig: Rig, queue: Deque<Chord>) -> Duration? {
  window_end = (try queue.first()).played_at + rig.chord_window
  if queue.get(1) is some(next) { min(window_end, next.played_at) } else { window_end }
}

// Orders the notes from the outside in: the top, the bass, the next highest, and so on. When voices
// run out, the melody and the bass are what a listener would miss most.
pub fn Chord.by_importance(self) -> List<Note> {
  claim result.size == @notes.size
  claim every note: Note { result.has(note) == @notes.has(note) }
  claim every note: Note { times_in(result, note) == times_in(@notes, note) }

  rising = @notes.sorted_by(note => note.pitch)
  var ordered = List<Note>(), low = 0, high = rising.size
  while low < high {
    invariant 0 <= low <= high <= rising.size and ordered.size + high - low == rising.size
    invariant every at, note in rising { low <= at < high or ordered.has(note) }
    invariant every note: Note {
      times_in(ordered, note) + times_in(rising[low..high], note) == times_in(rising, note)
    }

    if ordered.size % 2 == 0 {
      high -= 1
      ordered.push(rising[high])
    } else {
      ordered.push(rising[low])
      low += 1
    }
  }

  ordered
}

// Keeps as many notes as its player may have voices, and returns the rest.
pub fn Chord.cut_to_limit(edit self, rig: Rig) -> List<Note> {
  claim @is_cut_from(old self, rig)
  claim every note: Note {
    times_in(@notes, note) + times_in(result, note) == times_in(old @notes, note)
  }

  limit = rig.limit(@notes[0].device.player) else return []
  if @notes.size > limit { @thin(limit) } else { [] }
}

// Keeps the `count` most important notes, and returns the rest. Both stay in the order played.
pub fn Chord.thin(edit self, count: Int) -> List<Note> {
  require 0 <= count <= @notes.size
  claim @notes.size == count and @played_at == old @played_at
  claim every note in @notes { (old @notes).has(note) }
  claim every note: Note {
    times_in(@notes, note) + times_in(result, note) == times_in(old @notes, note)
  }

  ranked = @by_importance()
  rest = without(@notes, ranked[..count])
  @notes = without(@notes, ranked[count..])
  rest
}

fn without(notes: [Note], removed: [Note]) -> List<Note> {
  claim result.size == notes.size - removed.size
  claim every note in result { notes.has(note) }
  claim every note: Note {
    times_in(result, note) + times_in(removed, note) == times_in(notes, note)
  }

  var rest = copy notes
  for note in removed {
    _ = rest.remove(rest.find(note) else panic("a removed note was played"))
  }

  rest
}

pub spec fn Chord.player(self) -> Int {
  if @notes.size > 0 { @notes[0].device.player } else { -1 }
}

pub spec fn Chord.is_by(self, player: Int) -> Bool {
  @notes.size > 0 and every note in @notes { note.device.player == player }
}

// How many of the chord's notes its player's limit allows.
pub spec fn allowed_size(rig: Rig, chord: Chord) -> Int {
  if rig.limit(chord.player()) is some(limit) {
    min(chord.notes.size, limit)
  } else {
    chord.notes.size
  }
}

// Whether it's the whole chord, or else as many of its notes as are allowed.
pub spec fn Chord.is_cut_from(self, whole: Chord, rig: Rig) -> Bool {
  if allowed_size(rig, whole) == whole.notes.size { return self == whole }

  @played_at == whole.played_at
    and @notes.size == allowed_size(rig, whole)
    and every note in @notes { whole.notes.has(note) }
}

pub spec fn Waiting.has_note_by(self, player: Int) -> Bool {
  0 <= player < @queues.size and @queues[player].size > 0
}

pub spec fn Waiting.oldest(self, player: Int) -> Chord? {
  if @has_note_by(player) { @queues[player][0] } else { none }
}

pub spec fn Waiting.is_empty(self) -> Bool {
  every queue in @queues { queue.size == 0 }
}

pub spec fn Waiting.has(self, note: Note) -> Bool {
  any queue in @queues { is_queued(queue, note) }
}

pub spec fn Waiting.has_chord(self, chord: Chord) -> Bool {
  any queue in @queues { queue.items().has(chord) }
}

// A key that's struck several times in one instant makes chords that are equal.
pub spec fn Waiting.copies_of(self, chord: Chord) -> Int {
  @queues.sum(queue => queue.items().count(each => each == chord))
}

// Whether it's the oldest that its player has waiting.
pub spec fn Waiting.is_next(self, chord: Chord) -> Bool {
  any queue in @queues { queue.size > 0 and queue[0] == chord }
}

// Whether it's a guaranteed player's next chord, and its window has ended.
pub spec fn Waiting.is_offered(self, rig: Rig, chord: Chord, now: Duration) -> Bool {
  @is_next(chord) and guarantee_of(rig, chord) > 0 and chord.played_at + rig.chord_window <= now
}

// The chord that was taken has left its queue whole, and all the others are still there.
spec fn Waiting.has_given_up(self, taken: Chord, before: Waiting, rig: Rig) -> Bool {
  (every note: Note {
    if @has(note) or taken.notes.has(note) { before.has(note) }
  })
    and (every note: Note {
      @times_in(note) + times_in(taken.notes, note) == before.times_in(note)
    })
    and (every chord: Chord {
      if @has_chord(chord) or taken == chord { before.has_chord(chord) }
    })
    and (every chord: Chord {
      @copies_of(chord) + Int(taken == chord) == before.copies_of(chord)
    })
    and every chord: Chord {
      if @holds_back(rig, chord) { before.holds_back(rig, chord) }
    }
}

// Whether the chord's player has no guarantee, and one who has is waiting to play.
pub spec fn Waiting.holds_back(self, rig: Rig, chord: Chord) -> Bool {
  guarantee_of(rig, chord) == 0
    and any player, queue in @queues { queue.size > 0 and (rig.guarantees.get(player) else 0) > 0 }
}

pub spec fn guarantee_of(rig: Rig, chord: Chord) -> Int {
  rig.guarantees.get(chord.player()) else 0
}

spec fn is_queued(queue: Deque<Chord>, note: Note) -> Bool {
  any chord in queue { chord.notes.has(note) }
}

pub spec fn Waiting.times_in(self, note: Note) -> Int {
  @queues.sum(queue => times_queued(queue, note))
}

spec fn times_queued(queue: Deque<Chord>, note: Note) -> Int {
  queue.items().sum(chord => times_in(chord.notes, note))
}

spec fn notes_of(chord: Chord?) -> [Note] {
  if chord is some(found) { found.notes } else { [] }
}
