// Decides when to ping over the chosen path, and when the path counts as lost.

pub type Heartbeat {
  pub readonly interval: Duration,
  // The first ping goes out at once, so that the interval is counted from a known time.
  pub readonly next_ping: MonotonicTime = MonotonicTime.distant_past(),
  last_ping: MonotonicTime = MonotonicTime.distant_past(),
  pub readonly unanswered_since: MonotonicTime? = none,
}

pub fn Heartbeat.new(interval: Duration) -> Heartbeat { Heartbeat { interval } }

// Returns whether to ping now. A ping is repeated after `retry` until it's answered.
pub fn Heartbeat.should_ping(edit self, now: MonotonicTime, retry: Duration) -> Bool {
  if now < @next_ping { return false }
  if @unanswered_since is none { @unanswered_since = now }
  @last_ping = now
  @next_ping = now + min(retry, @interval)
  true
}

pub fn Heartbeat.hear_pong(edit self) {
  @unanswered_since = none
  @next_ping = @last_ping + @interval
}
