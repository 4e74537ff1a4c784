import ./samples { time }

test "a turn is taken once, and the next is counted from when it was taken" {
  var repeater = Repeater.starting(time(1s))
  expect not repeater.take_turn(time(999ms), 2s)
  expect repeater.take_turn(time(10s), 2s)
  expect not repeater.take_turn(time(10s), 2s)
  expect repeater.wake_at() == time(12s)
}

test "a stopped repeater has no turn before the clock's last moment" {
  var repeater = Repeater.stopped()
  expect repeater.wake_at() == MonotonicTime.distant_future()
  expect not repeater.take_turn(repeater.wake_at() - 1us, 2s)
}
