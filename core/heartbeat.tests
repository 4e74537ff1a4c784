import ./samples { time }

test "an unanswered ping is repeated after the shorter of retry and the interval" {
  (retry, next) = each((250ms, 250ms), (1m, 15s))
  var heartbeat = Heartbeat(15s)
  expect heartbeat.should_ping(time(0s), retry)
  expect not heartbeat.should_ping(time(next - 1us), retry)
  expect heartbeat.should_ping(time(next), retry)
  expect heartbeat.unanswered_since == time(0s)

  heartbeat.hear_pong()
  expect heartbeat.unanswered_since is none and heartbeat.next_ping == time(next + 15s)
}
