fn device(number: Int, player: PlayerId = 0) -> Device { Device { player, number } }

// Adds entries until the device is held up, and returns how many that took.
fn Backlog.fill(edit self, cause: Device) -> Int {
  var count = 0
  while not @is_held_up(cause) {
    @add(:ignored(0s, cause, count, :mistake(:unknown_event)), cause)
    count += 1
  }

  count
}

test "a device that has caused its share waits until the entries are taken, and no other does" {
  var backlog = Backlog()
  expect not backlog.is_anyone_held_up()
  expect backlog.fill(device(1)) == 16_000 and backlog.is_anyone_held_up()
  expect backlog.fill(device(2)) == 8000
  expect backlog.take_entries().size == 24_000
  expect not backlog.is_anyone_held_up() and backlog.fill(device(1)) == 16_000
}

test "a runaway that keeps reconnecting fills its player's share, and nobody else's" {
  var backlog = Backlog()
  expect List.filled_by(200, number => backlog.fill(device(number))).sum() == 100_000
  expect backlog.fill(device(200, player: 1)) == 1000
}
