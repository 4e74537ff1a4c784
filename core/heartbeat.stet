// Decides when to ping over the chosen path, and when the path counts as lost.
//
// A ping is stamped with the time at which this end began to wait for an answer, and its pong
// repeats the stamp. So all the pings of one wait share a stamp, and no later ping has it.

pub type Heartbeat {
  pub readonly interval: Duration,
  // Stamps are counted from here, so that they don't show the owner's clock to anyone on the way.
  pub readonly started: MonotonicTime,
  // The first ping goes out at once, so that the interval is counted from a known time.
  pub readonly next_ping: MonotonicTime = MonotonicTime.distant_past(),
  last_ping: MonotonicTime = MonotonicTime.distant_past(),
  pub readonly unanswered_since: MonotonicTime? = none,
}

pub fn Heartbeat.new(now: MonotonicTime, interval: Duration) -> Heartbeat {
  Heartbeat { interval, started: now }
}

// Returns the stamp of a ping to send now, if it's time for one. A ping is repeated after `retry`
// until it's answered.
pub fn Heartbeat.ping_if_due(edit self, now: MonotonicTime, retry: Duration) -> Duration? {
  if now < @next_ping { return none }
  if @unanswered_since is none { @unanswered_since = now }
  @last_ping = now
  @next_ping = now + min(retry, @interval)
  @awaited_stamp()
}

// The stamp of the pings that have been sent since the last pong that counted, if there are any.
pub fn Heartbeat.awaited_stamp(self) -> Duration? { (try @unanswered_since) - @started }

pub fn Heartbeat.hear_pong(edit self, stamp: Duration) {
  if @awaited_stamp() != stamp { return }
  @unanswered_since = none
  @next_ping = @last_ping + @interval
}
