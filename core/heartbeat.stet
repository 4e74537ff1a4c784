// Decides when to ping over the chosen path, and when the path counts as lost.
//
// A ping is stamped with the time at which this end began to wait for an answer, and its pong
// repeats the stamp. So all the pings of one wait share a stamp, and no later ping has it.

pub type Heartbeat {
  // Stamps are counted from here, so that they don't show the owner's clock to anyone on the way.
  pub readonly started: MonotonicTime,
  // The first ping goes out at once, so that the interval is counted from a known time.
  pub readonly next_ping: MonotonicTime = MonotonicTime.distant_past(),
  // One interval after the latest ping.
  pub readonly next_if_answered: MonotonicTime = MonotonicTime.distant_past(),
  pub readonly unanswered_since: MonotonicTime? = none,
}

pub fn Heartbeat.new(now: MonotonicTime) -> Heartbeat { Heartbeat { started: now } }

// Returns the stamp of a ping to send now, if it's time for one. A ping is repeated after `retry`
// until it's answered.
pub fn Heartbeat.ping_if_due(
  edit self,
  now: MonotonicTime,
  interval: Duration,
  retry: Duration,
) -> Duration? {
  if now < @next_ping { return none }
  if @unanswered_since is none { @unanswered_since = now }
  @next_if_answered = now + interval
  @next_ping = now + min(retry, interval)
  @awaited_stamp()
}

// The stamp of the pings that have been sent since the last pong that counted, if there are any.
pub fn Heartbeat.awaited_stamp(self) -> Duration? { (try @unanswered_since) - @started }

pub fn Heartbeat.hear_pong(edit self, stamp: Duration) {
  claim if old @unanswered_since is some(since) and stamp == since - @started {
    self == Heartbeat { ..old self, unanswered_since: none, next_ping: @next_if_answered }
  } else {
    self == old self
  }

  if @awaited_stamp() != stamp { return }
  @unanswered_since = none
  @next_ping = @next_if_answered
}

// An end's Heartbeat, if it has one yet, once it has taken a packet. `pong` is the packet's stamp,
// if it's a pong that came on the chosen route.
pub fn after_pong(before: Heartbeat?, pong: Duration?) -> Heartbeat? {
  var heartbeat = try before
  if pong is some(stamp) { heartbeat.hear_pong(stamp) }
  heartbeat
}

// Whether a call that wrote pings with these stamps did no more than send one that was due.
pub spec fn at_most_pings(
  before: Heartbeat?,
  after: Heartbeat?,
  now: MonotonicTime,
  stamps: [Duration],
) -> Bool {
  earlier = before else return stamps.is_empty() and after?.unanswered_since is none
  later = after else return false
  if stamps.is_empty() { return later == earlier }
  since = earlier.unanswered_since else now
  stamps == [since - earlier.started]
    and earlier.next_ping <= now < later.next_ping <= later.next_if_answered
    and later == Heartbeat {
      ..earlier,
      next_ping: later.next_ping,
      next_if_answered: later.next_if_answered,
      unanswered_since: since,
    }
}
