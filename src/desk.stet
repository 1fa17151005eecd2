// What all the tasks of a live session share: the one mixer, the session's clock, and the backlog
// of entries that wait for the record.
import tasks
import ./backlog { Backlog, Entry }
import ./lines { IgnoreReason }
import ./mixer { Event, Message, Mixer }
import ./notes { Device }
import ./rig { PlayerId, Rig }

pub shared port Desk = Session {
  plug_in,
  hear,
  ignore,
  shut_down,
  close,
  send,
  time_to_wait,
  is_closed,
  is_held_up,
  is_anyone_held_up,
  take_entries,
}

// Woken whenever the cable may have something new to do.
pub const changed = tasks.Notify.new()

pub type Session {
  mixer: Mixer,
  began: MonotonicTime,
  device_count: Int = 0,
  has_closed: Bool = false,
  backlog: Backlog = Backlog(),
}

pub fn Session.new(rig: Rig) -> Session { Session { mixer: Mixer(rig), began: Clock.monotonic() } }

pub fn Session.plug_in(edit self, player: PlayerId) -> Device {
  @device_count += 1
  Device { player, number: @device_count }
}

pub fn Session.hear(edit self, device: Device, event: Event) {
  @mixer.hear(device, event, @now())
  @enter_losses(sender: device)
  changed.wake_all()
}

pub fn Session.ignore(edit self, device: Device, line_number: Int, reason: IgnoreReason) {
  @backlog.add(:ignored(@now(), device, line_number, reason), cause: device)
}

pub fn Session.shut_down(edit self) {
  @mixer.shut_down(@now())
  @enter_losses(sender: none)
  changed.wake_all()
}

// Says that no more events will come.
pub fn Session.close(edit self) {
  @has_closed = true
  changed.wake_all()
}

pub fn Session.is_closed(self) -> Bool { @has_closed }

pub fn Session.send(edit self) -> (Duration, Message)? {
  now = @now()
  message = @mixer.send(now)
  @enter_losses(sender: none)
  (now, try message)
}

// Returns none if there's nothing to send until another event is heard.
pub fn Session.time_to_wait(self) -> Duration? { max((try @mixer.next_due()) - @now(), 0s) }

// Whether the device's next line has to wait for the record.
pub fn Session.is_held_up(self, device: Device) -> Bool { @backlog.is_held_up(device) }

pub fn Session.is_anyone_held_up(self) -> Bool { @backlog.is_anyone_held_up() }

// Returns the entries since the last call, oldest first.
pub fn Session.take_entries(edit self) -> List<Entry> { @backlog.take_entries() }

// Moves the mixer's losses to the backlog. Each counts against the device whose line led to it, or
// with no line to blame, against the one whose note was the thief, or was dropped.
fn Session.enter_losses(edit self, sender: Device?) {
  for loss in @mixer.take_losses() {
    note = if loss.fate is :stolen(_, thief) { thief } else { loss.note }
    @backlog.add(:lost(loss), cause: sender else note.device)
  }
}

fn Session.now(self) -> Duration { Clock.monotonic() - @began }
