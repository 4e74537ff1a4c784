import ./samples { time }

test "an unanswered ping is repeated after the shorter of retry and the interval" {
  (retry, next) = each((250ms, 250ms), (1m, 15s))
  var heartbeat = Heartbeat(time(0s))
  expect heartbeat.ping_if_due(time(0s), 15s, retry) == 0s
  expect heartbeat.ping_if_due(time(next - 1us), 15s, retry) is none
  expect heartbeat.ping_if_due(time(next), 15s, retry) == 0s
  expect heartbeat.unanswered_since == time(0s)

  heartbeat.hear_pong(0s)
  expect heartbeat.unanswered_since is none and heartbeat.next_ping == time(next + 15s)
}

test "a stamp is counted from the start, and a pong with any other changes nothing" {
  var heartbeat = Heartbeat(time(1h))
  expect heartbeat.ping_if_due(time(1h + 2s), 15s, 250ms) == 2s
  before = heartbeat
  heartbeat.hear_pong(each(0s, 2s - 1us, 2s + 1us))
  expect heartbeat == before
}
