// The one mixer that all the tasks of a live session share, and the session's clock.
import tasks
import ./losses { Loss }
import ./mixer { Event, Message, Mixer }
import ./notes { Device }
import ./rig { PlayerId, Rig }

pub shared port Desk = Session {
  plug_in,
  hear,
  shut_down,
  close,
  send,
  time_to_wait,
  is_closed,
  take_losses,
}

// Woken whenever the cable may have something new to do.
pub const changed = tasks.Notify.new()

pub type Session {
  mixer: Mixer,
  began: MonotonicTime,
  device_count: Int = 0,
  has_closed: Bool = false,
}

pub fn Session.new(rig: Rig) -> Session { Session { mixer: Mixer(rig), began: Clock.monotonic() } }

pub fn Session.plug_in(edit self, player: PlayerId) -> Device {
  @device_count += 1
  Device { player, number: @device_count }
}

pub fn Session.hear(edit self, device: Device, event: Event) {
  @mixer.hear(device, event, @now())
  changed.wake_all()
}

pub fn Session.shut_down(edit self) {
  @mixer.shut_down(@now())
  changed.wake_all()
}

// Says that no more events will come.
pub fn Session.close(edit self) {
  @has_closed = true
  changed.wake_all()
}

pub fn Session.is_closed(self) -> Bool { @has_closed }

pub fn Session.send(edit self) -> (Duration, Message)? {
  now = @now()
  (now, try @mixer.send(now))
}

// Returns none if there's nothing to send until another event is heard.
pub fn Session.time_to_wait(self) -> Duration? { max((try @mixer.next_due()) - @now(), 0s) }

pub fn Session.take_losses(edit self) -> List<Loss> { @mixer.take_losses() }

fn Session.now(self) -> Duration { Clock.monotonic() - @began }
