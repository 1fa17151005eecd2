// Which voice a new note gets.
import ./notes { Note }
import ./rig { PlayerId, Rig }

// A voice that's off goes on fading for a while. `since` is when it was turned on or off.
pub type Voice = unused | off(Note, since: Duration) | on(Note, since: Duration)

// A voice only has an owner while a note is on.
pub fn Voice.is_owned_by(self, player: PlayerId) -> Bool {
  self is :on(note, _) and note.device.player == player
}

// A voice counts toward its last owner's limit, even once it's silent.
fn Voice.was_last_owned_by(self, player: PlayerId) -> Bool {
  self is :on(note, _) | :off(note, _) and note.device.player == player
}

pub fn Voice.audible_note(self, rig: Rig, now: Duration) -> Note? {
  match self {
    :unused => none
    :off(note, since) => if now < since + rig.fade { note } else { none }
    :on(note, _) => note
  }
}

// Returns the voice that it hurts least to give to the player's next note, if they may have any.
pub fn choose(rig: Rig, voices: [Voice], player: PlayerId, now: Duration) -> Int? {
  require player < rig.guarantees.size
  proved require fits(rig, voices)
  claim if result is some(at) { 0 <= at < voices.size }

  // A note that's still on is only stolen when no voice is fading or unused. For a player at their
  // limit, only their own count.
  claim if any voice in voices {
    voice is not :on(_, _) and is_in_reach(rig, voices, voice, player)
  } {
    result is some(at) and voices[at] is not :on(_, _)
  }

  claim if result is some(at) { is_in_reach(rig, voices, voices[at], player) }
  claim (result is some(at) and voices[at] is not :on(_, _))
    == (free_count(rig, voices, player) > 0)

  // A player at their limit always gets a voice, unless their chord already has them all.
  claim if rig.limit(player) is some(limit)
      and voices_of(voices, player) == limit
      and result is none {
    begun_count(voices, now) >= voices_of(voices, player)
  }

  // Nobody takes a voice from a player who has no more than their guarantee.
  claim if result is some(at) and voices[at] is :on(note, _) and note.device.player != player {
    notes_on(voices, note.device.player) > rig.guarantees[note.device.player]
  }

  // A player who has less than their guarantee gets a voice, and not one of their own.
  claim if notes_on(voices, player) < rig.guarantees[player] {
    result is some(at) and owner_of(voices[at]) != player
  }

  // A player is only refused once their chord has as many voices as they're guaranteed.
  claim if result is none { begun_count(voices, now) >= rig.guarantees[player] }

  // A chord doesn't steal from itself.
  claim if result is some(at) and voices[at] is :on(note, since) {
    note.device.player != player or since != now
  }

  // Of a chord's notes that are kept on alike, it's the middle one that's stolen.
  claim if result is some(at) and voices[at] is :on(note, since) {
    is_middle(voices, note.pitch, note, since)
  }

  proof someone_has_borrowed(rig, voices, player)
  proof each_is_on_or_stopped(voices, player)

  only_own = is_at_limit(rig, voices, player)
  var best: Int? = none
  for at, voice in voices {
    invariant if best is some(found) {
      0 <= found < at
        and may_take(rig, voices, voices[found], player, now)
        and is_in_reach(rig, voices, voices[found], player)
    }

    invariant every seen in 0..at {
      if may_take(rig, voices, voices[seen], player, now)
          and is_in_reach(rig, voices, voices[seen], player) {
        best is some(found) and (voices[seen] is :on(_, _) or voices[found] is not :on(_, _))
      }
    }

    if only_own and not voice.was_last_owned_by(player) { continue }
    if not may_take(rig, voices, voice, player, now) { continue }
    if best is some(other) and voices[other].worth() <= voice.worth() { continue }
    best = at
  }

  middle_of_equals(voices, try best)
}

// Returns the middle by pitch of the voices that are on a par with this one, or the lower of the
// two in the middle. A listener would miss a chord's melody and its bass most.
fn middle_of_equals(voices: [Voice], at: Int) -> Int {
  require 0 <= at < voices.size
  claim 0 <= result < voices.size
  claim if voices[at] is :on(first, since) {
    is_equal(voices[result], first, since)
      and is_middle(voices, voices[result].pitch(), first, since)
  } else {
    result == at
  }

  :on(first, since) = voices[at] else return at
  rising = voices
    .filter(voice => voice.is_owned_by(first.device.player) and voice.worth() == voices[at].worth())
    .sorted_by(voice => voice.pitch())
  spec equals = voices.filter(voice => is_equal(voice, first, since))
  prove is_permutation(equals, rising)
  middle = (rising.size - 1) / 2
  proof splits_at(rising, middle)
  spec pitch = rising[middle].pitch()
  prove equals.count(voice => voice.pitch() < pitch) <= middle
  voices.find(rising[middle]) else panic("it's one of the voices")
}

// The pitch of the note that's on, or -1.
fn Voice.pitch(self) -> Int {
  if self is :on(note, _) { note.pitch } else { -1 }
}

// Whether the player may take this many of the unused and stopped voices.
pub fn has_free_voices(rig: Rig, voices: [Voice], player: PlayerId, count: Int) -> Bool {
  claim result == (count <= free_count(rig, voices, player))

  idle = voices.count(voice => voice is not :on(_, _))
  limit = rig.limit(player) else return count <= idle
  count <= min(idle, max(limit - voices.count(voice => voice.is_owned_by(player)), 0))
}

fn is_at_limit(rig: Rig, voices: [Voice], player: PlayerId) -> Bool {
  rig.limit(player) is some(limit)
    and voices.count(voice => voice.was_last_owned_by(player)) >= limit
}

fn may_take(rig: Rig, voices: [Voice], voice: Voice, player: PlayerId, now: Duration) -> Bool {
  :on(note, since) = voice else return true
  owner = note.device.player
  owned = voices.count(each => each.is_owned_by(owner))
  if owner != player { return owned > rig.guarantees[owner] }

  // A player who is still owed a voice takes it from someone else, and the notes of one chord,
  // which share their time, never steal from each other.
  owned >= rig.guarantees[owner] and since != now
}

// Orders voices by how much they'd be missed. Among equals, the oldest is missed least.
fn Voice.worth(self) -> (Int, Duration) {
  match self {
    :unused => (0, 0s)
    :off(_, since) => (1, since)
    :on(note, since) => (2 + Int(note.hold), since)
  }
}

// The player whose note is on, or -1.
pub spec fn owner_of(voice: Voice) -> Int {
  if voice is :on(note, _) { note.device.player } else { -1 }
}

pub spec fn notes_on(voices: [Voice], player: Int) -> Int {
  voices.count(voice => owner_of(voice) == player)
}

pub spec fn idle_count(voices: [Voice]) -> Int { voices.count(voice => voice is not :on(_, _)) }

// The player whose note was last given the voice, or -1.
pub spec fn last_owner_of(voice: Voice) -> Int {
  if voice is :on(note, _) | :off(note, _) { note.device.player } else { -1 }
}

// How many voices count toward the player's limit.
pub spec fn voices_of(voices: [Voice], player: Int) -> Int {
  voices.count(voice => last_owner_of(voice) == player)
}

// Whether the player's limit lets them take the voice.
pub spec fn is_in_reach(rig: Rig, voices: [Voice], voice: Voice, player: Int) -> Bool {
  last_owner_of(voice) == player
    or if rig.limit(player) is some(limit) { voices_of(voices, player) < limit }
}

// How many notes the player can start without stopping any.
pub spec fn free_count(rig: Rig, voices: [Voice], player: Int) -> Int {
  if rig.limit(player) is some(limit) {
    min(idle_count(voices), max(limit - notes_on(voices, player), 0))
  } else {
    idle_count(voices)
  }
}

// How many voices were given to a chord at this very moment.
pub spec fn begun_count(voices: [Voice], now: Duration) -> Int {
  voices.count(voice => voice is :on(_, since) and since == now)
}

// Among the notes that began with this one and are kept on as it is, fewer than half are lower, and
// no more than half are higher.
spec fn is_middle(voices: [Voice], pitch: Int, note: Note, since: Duration) -> Bool {
  equals = voices.filter(voice => is_equal(voice, note, since))
  2 * equals.count(voice => voice.pitch() < pitch) < equals.size
    and 2 * equals.count(voice => voice.pitch() > pitch) <= equals.size
}

spec fn is_equal(voice: Voice, note: Note, since: Duration) -> Bool {
  voice is :on(other, began)
    and began == since
    and other.hold == note.hold
    and other.device.player == note.device.player
}

pub spec fn fits(rig: Rig, voices: [Voice]) -> Bool {
  voices.size == rig.voices
    and is_within_limits(rig, voices)
    and every voice in voices { owner_of(voice) < rig.guarantees.size }
}

// No player has more voices than their limit, counting those that have stopped.
pub spec fn is_within_limits(rig: Rig, voices: [Voice]) -> Bool {
  every player, limit in rig.limits {
    if limit is some(most) { voices_of(voices, player) <= most }
  }
}

// Whether the voices that changed were all given to this player, and none was stolen unfairly.
pub spec fn is_fair(rig: Rig, before: [Voice], after: [Voice], player: Int) -> Bool {
  fits(rig, before) and fits(rig, after) and every at, voice in before {
    if after[at] != voice {
      owner_of(after[at]) == player
        and (voice is not :on(_, _) or could_spare(rig, before, after, owner_of(voice), player))
    }
  }
}

// Whether it was fair for the thief to steal a note that the owner had on. No voice is left fading
// or unused, or else the owner is the thief and has a note on for every voice of their limit. The
// owner still has their guarantee, and they had more unless they're the thief.
pub spec fn could_spare(rig: Rig, before: [Voice], after: [Voice], owner: Int, thief: Int) -> Bool {
  0 <= owner < rig.guarantees.size
    and (is_full(after)
      or (thief == owner and rig.limit(owner) is some(limit) and notes_on(after, owner) >= limit))
    and notes_on(after, owner) >= rig.guarantees[owner]
    and (thief == owner or notes_on(before, owner) > rig.guarantees[owner])
}

pub spec fn is_full(voices: [Voice]) -> Bool {
  every voice in voices { voice is :on(_, _) }
}

// In a rising list, the lower notes are all before a given one, and the higher ones after it.
proof fn splits_at(rising: [Voice], at: Int) {
  require 0 <= at < rising.size
  require every low in 0..rising.size {
    every high in low..rising.size { rising[low].pitch() <= rising[high].pitch() }
  }

  claim rising.count(voice => voice.pitch() < rising[at].pitch()) <= at
  claim rising.count(voice => voice.pitch() > rising[at].pitch()) < rising.size - at
}

proof fn each_is_on_or_stopped(voices: [Voice], player: PlayerId) {
  claim voices_of(voices, player)
    == notes_on(voices, player)
      + voices.count(voice => voice is :off(note, _) and note.device.player == player)
}

// The guarantees add up to no more than the voices. So if every voice is on and one player is
// short, another has more than their share.
proof fn someone_has_borrowed(rig: Rig, voices: [Voice], player: PlayerId) {
  require player < rig.guarantees.size, fits(rig, voices)
  claim if notes_on(voices, player) < rig.guarantees[player] {
    any voice in voices {
      owner_of(voice) < 0 or notes_on(voices, owner_of(voice)) > rig.guarantees[owner_of(voice)]
    }
  }

  if notes_on(voices, player) < rig.guarantees[player] and every voice in voices {
    owner_of(voice) >= 0 and notes_on(voices, owner_of(voice)) <= rig.guarantees[owner_of(voice)]
  } {
    shares_leave_room(rig, voices, player, rig.guarantees.size)
  }
}

proof fn shares_leave_room(rig: Rig, voices: [Voice], short: PlayerId, players: Size) {
  require short < rig.guarantees.size, players <= rig.guarantees.size, fits(rig, voices)
  require notes_on(voices, short) < rig.guarantees[short]
  require every voice in voices {
    owner_of(voice) >= 0 and notes_on(voices, owner_of(voice)) <= rig.guarantees[owner_of(voice)]
  }

  claim voices.count(voice => owner_of(voice) < players) + Int(short < players)
    <= rig.guarantees[..players].sum()

  if players > 0 { shares_leave_room(rig, voices, short, players - 1) }
}
