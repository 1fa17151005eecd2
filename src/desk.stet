// The one mixer that all the tasks of a live session share, and the session's clock.
import tasks
import ./lines { Mistake }
import ./losses { Loss }
import ./mixer { Event, Message, Mixer }
import ./notes { Device }
import ./rig { PlayerId, Rig }

pub shared port Desk = Session {
  plug_in,
  hear,
  ignore,
  shut_down,
  close,
  send,
  time_to_wait,
  is_closed,
  take_entries,
}

// Woken whenever the cable may have something new to do.
pub const changed = tasks.Notify.new()

// What a session adds to the record.
pub type Entry = lost(Loss) | ignored(at: Duration, Device, line_number: Int, Mistake)

pub type Session {
  mixer: Mixer,
  began: MonotonicTime,
  device_count: Int = 0,
  has_closed: Bool = false,
  entries: List<Entry> = [],
}

pub fn Session.new(rig: Rig) -> Session { Session { mixer: Mixer(rig), began: Clock.monotonic() } }

pub fn Session.plug_in(edit self, player: PlayerId) -> Device {
  @device_count += 1
  Device { player, number: @device_count }
}

pub fn Session.hear(edit self, device: Device, event: Event) {
  @mixer.hear(device, event, @now())
  changed.wake_all()
}

pub fn Session.ignore(edit self, device: Device, line_number: Int, mistake: Mistake) {
  @enter_losses()  // These came first.
  @entries.push(:ignored(@now(), device, line_number, mistake))
}

pub fn Session.shut_down(edit self) {
  @mixer.shut_down(@now())
  changed.wake_all()
}

// Says that no more events will come.
pub fn Session.close(edit self) {
  @has_closed = true
  changed.wake_all()
}

pub fn Session.is_closed(self) -> Bool { @has_closed }

pub fn Session.send(edit self) -> (Duration, Message)? {
  now = @now()
  (now, try @mixer.send(now))
}

// Returns none if there's nothing to send until another event is heard.
pub fn Session.time_to_wait(self) -> Duration? { max((try @mixer.next_due()) - @now(), 0s) }

// Returns the entries since the last call, oldest first.
pub fn Session.take_entries(edit self) -> List<Entry> {
  @enter_losses()
  replace(edit @entries, [])
}

fn Session.enter_losses(edit self) {
  for loss in @mixer.take_losses() { @entries.push(:lost(loss)) }
}

fn Session.now(self) -> Duration { Clock.monotonic() - @began }
