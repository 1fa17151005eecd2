// The synthesizer's voices, and the commands that turn them on and off.
import ./notes { Note, Release }
import ./rig { PlayerId, Rig }
import ./stealing {
  Voice, begun_count, fits, free_count, is_fair, is_in_reach, notes_on, owner_of, voices_of,
}

pub type Command = start(voice: Size, Note) | stop(voice: Size, Note)

// `all` is how the voices will be once the cable has carried the unsent commands.
pub type Voices {
  pub readonly all: List<Voice>,
  pub readonly unsent: List<Command> = [],
  pub readonly sent: ProofOnly<List<Command>> = proof_only([]),
}
  claim every voice: Int {
    left_on(@sent, voice) + left_on(@unsent, voice) == Int(is_on(@all, voice))
  }
  // Each voice's starts and stops alternate.
  claim every voice: Int {
    every count in 0..=@unsent.size {
      0 <= left_on(@sent, voice) + left_on(@unsent[..count], voice) <= 1
    }
  }

// The voice that a note was given, and what it was doing before.
pub data Placement { voice: Size, before: Voice }

pub fn Voices.new(rig: Rig) -> Voices {
  claim fits(rig, result.all) and result.sent.is_empty()

  Voices { all: List.filled(rig.voices, Voice.unused) }
}

// Gives the note a voice, or returns none if its player can't have one. Pass the same time for all
// the notes of a chord.
pub fn Voices.play(edit self, rig: Rig, note: Note, now: Duration) -> Placement? {
  require note.device.player < rig.guarantees.size
  proved require fits(rig, @all)
  claim fits(rig, @all) and @sent == old @sent

  claim if result is none { identical(self, old self) } else { not @unsent.is_empty() }
  claim every at, voice in @all { voice == (old @all)[at] or voice == :on(note, now) }
  claim if result is some(Placement { voice, before }) {
    0 <= voice < @all.size
      and before == (old @all)[voice]
      and not (before is :on(own, since)
        and own.device.player == note.device.player
        and since == now)
      and @all == (old @all).with_item_at(voice, :on(note, now))
      and @unsent
        == if before is :on(stolen, _) {
          old @unsent + [Command.stop(voice, stolen), Command.start(voice, note)]
        } else {
          old @unsent + [Command.start(voice, note)]
        }
  }

  claim is_fair(rig, old @all, @all, note.device.player)
  claim every player: Int {
    if player == note.device.player {
      notes_on(@all, player) >= notes_on(old @all, player)
    } else {
      notes_on(@all, player) <= notes_on(old @all, player)
    }
  }

  // No player is pushed below their guarantee.
  claim every player, guarantee in rig.guarantees {
    notes_on(@all, player) >= min(notes_on(old @all, player), guarantee)
  }

  // A player who is short of their guarantee gains a voice.
  claim if notes_on(old @all, note.device.player) < rig.guarantees[note.device.player] {
    result is not none
      and notes_on(@all, note.device.player) == notes_on(old @all, note.device.player) + 1
  }

  // A note is only refused once its chord has as many voices as its player is guaranteed.
  claim if result is none { begun_count(@all, now) >= rig.guarantees[note.device.player] }

  // A player at their limit can always replace a note of an earlier chord.
  claim if result is none
      and rig.limit(note.device.player) is some(limit)
      and notes_on(@all, note.device.player) >= limit {
    begun_count(@all, now) > 0
  }

  // A note costs a stop only once the fading and unused voices are gone, or out of its reach.
  spec free = free_count(rig, old @all, note.device.player)
  claim if result is some(placement) {
    (placement.before is :on(_, _)) == (free == 0)
      and free_count(rig, @all, note.device.player) == max(free - 1, 0)
  } else {
    free == 0
  }

  // While such a voice is in reach, the note gets a voice and no note that's on is touched.
  claim if any voice in old @all {
    voice is not :on(_, _) and is_in_reach(rig, old @all, voice, note.device.player)
  } {
    result is not none and every at, voice in old @all {
      if voice is :on(_, _) { @all[at] == voice }
    }
  }

  voice = try stealing.choose(rig, @all, note.device.player, now)
  before = @all[voice]
  if before is :on(stolen, _) { @unsent.push(:stop(voice, stolen)) }
  @unsent.push(:start(voice, note))
  @all[voice] = :on(note, now)
  Placement { voice, before }
}

// A note that loses its hold keeps its voice until `next_command` stops it.
pub fn Voices.release(edit self, release: Release) {
  claim has_same_owners(old @all, @all) and @sent == old @sent and @unsent == old @unsent
  claim every player: Int { voices_of(@all, player) == voices_of(old @all, player) }
  claim if release is :shutdown or is_all_let_go(old @all) { is_all_let_go(@all) }
  claim if release is :device_left(device) {
    every voice in @all {
      if voice is :on(note, _) and note.device == device { needs_stop(voice) }
    }
  }

  claim every at, voice in old @all {
    @all[at] == if voice is :on(note, since) { :on(note.after(release), since) } else { voice }
  }

  for edit voice in @all {
    if voice is :on(note, since) {
      voice = :on(Note { ..note, hold: note.hold_after(release) }, since)
    }
  }
}

pub fn Voices.has_command(self) -> Bool { not @unsent.is_empty() or @all.any(needs_stop) }

pub fn Voices.has_note_on(self, player: PlayerId) -> Bool {
  claim result == (notes_on(@all, player) > 0)

  @all.any(voice => voice.is_owned_by(player))
}

// How many notes have been let go, and wait for their stops.
pub fn Voices.stop_count(self) -> Int {
  claim result == @commands_pending() - @unsent.size

  @all.count(needs_stop)
}

// Returns the command to send now. A chord that has begun is finished before anything is stopped.
pub fn Voices.next_command(edit self, now: Duration) -> Command? {
  claim @all.size == old @all.size
  claim every player: Int { voices_of(@all, player) == voices_of(old @all, player) }
  claim every at, voice in @all { owner_of(voice) <= owner_of((old @all)[at]) }
  claim @sent == if result is some(command) { old @sent + [command] } else { old @sent }
  claim every at, voice in old @all {
    @all[at] == voice or (needs_stop(voice) and @all[at] is :off(_, _))
  }

  claim if (old @unsent).is_empty() {
    @unsent.is_empty()
      and if result is some(command) {
        ends_let_go_note(command, old @all, @all, now)
      } else {
        identical(self, old self)
      }
  } else {
    result == (old @unsent)[0] and @unsent == (old @unsent)[1..] and @all == old @all
  }

  claim if is_all_let_go(old @all) { is_all_let_go(@all) }
  claim (result is not none) == (old self).has_command()
  claim @commands_pending() == (old self).commands_pending() - Int(result is not none)
  claim @commands_to_silence() == (old self).commands_to_silence() - Int(result is not none)

  if not @unsent.is_empty() {
    command = @unsent.remove(0)
    @sent = proof_only(@sent + [command])
    return command
  }

  voice = try @all.find_where(needs_stop)
  :on(note, _) = @all[voice] else panic("a voice that needs a stop is on")
  @all[voice] = :off(note, now)
  @sent = proof_only(@sent + [Command.stop(voice, note)])
  :stop(voice, note)
}

fn needs_stop(voice: Voice) -> Bool { voice is :on(note, _) and note.hold == :nothing }

spec fn has_same_owners(before: [Voice], after: [Voice]) -> Bool {
  before.size == after.size and every at, voice in after { owner_of(voice) == owner_of(before[at]) }
}

// How many more starts than stops these commands have for the voice.
pub spec fn left_on(commands: [Command], voice: Int) -> Int {
  commands.sum(command => match command {
    :start(started, _) => Int(started == voice)
    :stop(stopped, _) => -Int(stopped == voice)
  })
}

pub spec fn is_on(voices: [Voice], at: Int) -> Bool {
  0 <= at < voices.size and voices[at] is :on(_, _)
}

pub spec fn is_all_let_go(voices: [Voice]) -> Bool {
  every voice in voices {
    if voice is :on(note, _) { note.hold == :nothing }
  }
}

pub spec fn Voices.commands_to_silence(self) -> Int {
  @unsent.size + @all.count(voice => voice is :on(_, _))
}

// The rest of the chord that has begun, and a stop for each note that has been let go.
pub spec fn Voices.commands_pending(self) -> Int {
  @unsent.size + @all.count(voice => voice is :on(note, _) and note.hold == :nothing)
}

pub spec fn times_started(commands: [Command], note: Note) -> Int {
  commands.count(command => command is :start(_, started) and started.is_like(note))
}

// The command stops a note that was let go, which fades from now. No other voice changes.
pub spec fn ends_let_go_note(
  command: Command,
  before: [Voice],
  after: [Voice],
  now: Duration,
) -> Bool {
  command is :stop(voice, note)
    and note.hold == :nothing
    and before.get(voice) is some(:on(sounding, _))
    and sounding == note
    and after == before.with_item_at(voice, :off(note, now))
}
