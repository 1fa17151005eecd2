// What goes in the record.
import ./notes { Note, times_in }

// A note that was sacrificed, and when that was decided.
pub data Loss { at: Duration, note: Note, fate: Fate }
pub type Fate = stolen(voice: Size, by: Note) | dropped(Reason)
pub type Reason = late | no_voice | limit | cancelled | left | shutdown

pub fn add_drops(edit losses: List<Loss>, dropped: [Note], reason: Reason, now: Duration) {
  claim (old losses).is_prefix_of(losses) and losses.size == old losses.size + dropped.size
  claim every note: Note {
    times_dropped(losses, note) == times_dropped(old losses, note) + times_in(dropped, note)
  }

  for note in dropped { losses.push(Loss { at: now, note, fate: :dropped(reason) }) }
}

pub spec fn times_dropped(losses: [Loss], note: Note) -> Int {
  losses.count(loss => loss.fate is :dropped(_) and loss.note.is_like(note))
}
