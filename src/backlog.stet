// The entries that wait for the record, and who has caused how many. Someone who has caused their
// share is held up until the entries are taken, so that a flood can't pile up without end.
import ./lines { IgnoreReason }
import ./losses { Loss }
import ./notes { Device }
import ./rig { PlayerId }

// The devices that cause entries get equal shares of this many, which take a few megabytes.
const room = 16_000

// No share is smaller, so that ordinary playing can outlast a write that takes seconds.
const least_share = 1000

// A runaway that keeps reconnecting is a new device each time, so its player has a share too.
const player_share = 100_000

// What a session adds to the record.
pub type Entry = lost(Loss) | ignored(at: Duration, Device, line_number: Int, IgnoreReason)

pub type Backlog {
  entries: List<Entry> = [],
  by_device: Map<Device, Int> = Map(),
  by_player: Map<PlayerId, Int> = Map(),
}

pub fn Backlog.new() -> Backlog { Backlog {} }

pub fn Backlog.add(edit self, entry: Entry, cause: Device) {
  @entries.push(entry)
  @by_device.increment(cause)
  @by_player.increment(cause.player)
}

pub fn Backlog.is_held_up(self, device: Device) -> Bool {
  (@by_device.get(device) is some(own) and own >= max(room / @by_device.size, least_share))
    or (@by_player.get(device.player) is some(total) and total >= player_share)
}

pub fn Backlog.is_anyone_held_up(self) -> Bool {
  @by_device.any((device, _) => @is_held_up(device))
}

// Returns the entries since the last call, oldest first.
pub fn Backlog.take_entries(edit self) -> List<Entry> {
  @by_device.clear()
  @by_player.clear()
  replace(edit @entries, [])
}
