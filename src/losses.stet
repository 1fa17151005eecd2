// What goes in the record.
import ./notes { Note }

// A note that was sacrificed, and when that was decided.
pub data Loss { at: Duration, note: Note, fate: Fate }
pub type Fate = stolen(voice: Size, by: Note) | dropped(Reason)
pub type Reason = late | no_voice | left | shutdown
