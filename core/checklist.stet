// Decides which route to probe, and when: the direct ones in rounds, and then the relay.

import ./options { Options }
import ./pacer { Pacer }
import ./routes { Route }
import ./timing { Timing, Waits }

// One probe in this many is kept for the relay.
const relay_share = 8

pub type Checklist {
  pub readonly options: Options,
  direct: List<Route>,
  pub readonly relay: Route?,
  pub readonly pacer: Pacer,
  // How many direct probes there may be, unless the time runs out. Skipping them makes it 0.
  pub readonly direct_limit: Int,
  // When the latest direct probe so far was sent.
  pub readonly last_direct: MonotonicTime? = none,
  // When the last direct probe was sent, or until then, the latest that it could be. It's none if
  // they were all skipped.
  pub readonly direct_end: MonotonicTime?,
  next_at: MonotonicTime,
  // When to stop trying, if no path has been agreed.
  pub readonly deadline: MonotonicTime,
}
  claim @direct_limit <= 0 or @direct.size > 0
  // If there's a relay, the budget's last probe goes there.
  claim @relay is none or @direct_limit <= 0 or @direct_limit < @pacer.budget
  claim every method {
    @options == old @options and (@relay == old @relay or @relay is none)
  }
  claim is_no_later(@last_direct, @direct_end)
  claim every pub method { @deadline == old @deadline }
  // A probe may be brought forward, but a hold never is.
  claim every pub method { @next_at >= old @next_at or old @pacer.sent < @pacer.budget }
  claim every pub method {
    if first_hold_waits(old self) { first_hold_waits(self) }
  }

// A time that's none comes before any other.
pub spec fn is_no_later(first: MonotonicTime?, second: MonotonicTime?) -> Bool {
  at = first else return true
  second is some(limit) and at <= limit
}

// The least time from a probe or a hold to the next hold. It doesn't call `round_pause`, since it
// checks the code that does.
pub spec fn hold_gap(options: Options) -> Duration {
  max(options.keepalive, max(options.pace, options.retry))
}

// Whether the budget's last probe, if it has been sent, put off the first hold.
pub spec fn first_hold_waits(list: Checklist) -> Bool {
  last = list.pacer.last_sent else return true
  list.relay is none
    or list.pacer.sent < list.pacer.budget
    or list.next_at >= min(last + hold_gap(list.options), list.deadline)
}

// `last_probe` is when the last probe of an earlier attempt went out.
pub fn Checklist.new(
  now: MonotonicTime,
  options: Options,
  peer: Waits,
  take direct: List<Route>,
  relay: Route?,
  last_probe: MonotonicTime? = none,
) -> Checklist {
  proved require last_probe is none or options.probe_budget > 0
  claim result.pacer.budget == options.probe_budget and result.pacer.pace == options.pace
  claim result.pacer.sent == 0 and result.pacer.last_sent == last_probe
  claim result.options == options and result.relay == relay and result.last_direct is none

  // However late its ticks, an end is due to give up on direct routes while its peer still waits.
  claim if relay is not none {
    result.give_up_at() <= now + max(options.search_time(), peer.patience)
  }

  budget = Int(options.probe_budget)
  reserved = if relay is none { 0 } else { budget.ceil_div(relay_share) }
  direct_limit = Int(min(i128(direct.size) * i128(options.rounds), i128(budget - reserved)))
  schedule = Timing(options).schedule(now, peer, has_relay: relay is not none)
  Checklist {
    options,
    direct,
    relay,
    pacer: Pacer.new(options.probe_budget, options.pace, last_probe),
    direct_limit,
    direct_end: if direct_limit == 0 { now } else { schedule.direct_end },
    next_at: if last_probe is some(last) { max(now, last + options.pace) } else { now },
    deadline: schedule.deadline,
  }
}

// Returns the route to probe now, if it's time for one.
pub fn Checklist.next_probe(edit self, now: MonotonicTime) -> Route? {
  claim @pacer.budget == old @pacer.budget and @pacer.pace == old @pacer.pace
  claim if result is none {
    @pacer == old @pacer
  } else {
    @pacer.sent == old @pacer.sent + 1 and @pacer.sent <= @pacer.budget and @pacer.last_sent == now
  }

  claim if result is not none and old @pacer.last_sent is some(last) { now - last >= @pacer.pace }

  // Every direct probe is sent by `direct_end`, which only ever moves back to the last one.
  claim is_no_later(@direct_end, old @direct_end)
  claim @last_direct == old @last_direct or @last_direct == now
  claim if result is not none and result != @relay { @last_direct == now and @direct_limit > 0 }
  claim @direct_limit == old @direct_limit

  if now < @next_at { return none }
  if @pacer.sent < @direct_limit and @direct_end is some(end) and now < end {
    @probe_direct(now)
  } else {
    @probe_relay(now)
  }
}

fn Checklist.probe_direct(edit self, now: MonotonicTime) -> Route? {
  require @direct.size > 0
  proved require @pacer.sent < @direct_limit and is_no_later(now, @direct_end)

  position = Int(@pacer.sent) % @direct.size
  if not @pacer.spend(now) { return none }
  @last_direct = now
  if @pacer.sent == @direct_limit { @direct_end = now }
  ends_round = position == @direct.size - 1
  @next_at = now + if ends_round { @options.round_pause() } else { @options.pace }
  @direct[position]
}

fn Checklist.probe_relay(edit self, now: MonotonicTime) -> Route? {
  if @relay is none {
    @next_at = MonotonicTime.distant_future()
    return none
  }

  if not @pacer.spend(now) { return none }
  @next_at = now + @relay_pause(now)
  @relay
}

// Returns the route to the relay, if it's time to send something there and no probe is left. If the
// gateway closed before the peer came, the peer's probes couldn't get in.
pub fn Checklist.next_hold(edit self, now: MonotonicTime) -> Route? {
  claim @pacer == old @pacer and @direct_end == old @direct_end
  claim result is none or result == @relay
  claim if result is not none and first_hold_waits(old self) { is_hold_due(old self, self, now) }

  if now < @next_at or @pacer.sent < @pacer.budget { return none }
  @next_at = now + @relay_pause(now)
  @relay
}

// Whether it was time for a hold, and the next has been put off. Nothing is sent from `deadline`
// on.
pub spec fn is_hold_due(before: Checklist?, after: Checklist, now: MonotonicTime) -> Bool {
  gap = hold_gap(after.options)
  after.pacer.sent == after.pacer.budget
    and not (after.pacer.last_sent is some(last) and now < min(last + gap, after.deadline))
    and not (before is some(earlier) and now < earlier.next_at)
    and after.next_at >= min(now + gap, after.deadline)
}

// The peer may come to the relay much later, so a small budget is spread over the time left, though
// never so thinly that the gateway closes in between.
fn Checklist.relay_pause(self, now: MonotonicTime) -> Duration {
  spread = (@deadline - now) / (Int(@pacer.budget) - Int(@pacer.sent) + 1)
  max(min(spread, @options.keepalive), @options.round_pause())
}

// Whether this is one of the first n direct routes, where n probes have been sent. Probes of the
// relay count too, so after a search that was cut short, the route may never have been probed.
pub fn Checklist.is_within_probe_count(self, route: Route) -> Bool {
  @direct.first_items(@pacer.sent).has(route)
}

// Drops the direct probes that haven't been sent. Calling it again changes nothing.
pub fn Checklist.skip_direct(edit self) {
  claim @pacer == old @pacer and @last_direct == old @last_direct and @direct_limit == 0

  @direct.truncate(@pacer.sent)
  @direct_limit = 0
  @direct_end = @last_direct

  // The first probe of the relay waits for the pace, but not for the pause between rounds.
  if @last_direct is some(at) and @pacer.last_sent == at and @pacer.sent < @pacer.budget {
    @next_at = at + @options.pace
  }
}

// Call this once the relay is known to work.
pub fn Checklist.skip_relay(edit self) {
  claim @pacer == old @pacer

  @relay = none
}

// When `next_probe` and `next_hold` should next be called.
pub fn Checklist.wake_at(self) -> MonotonicTime { @next_at }

// When the last direct probe counts as lost.
pub fn Checklist.give_up_at(self) -> MonotonicTime {
  end = @direct_end else return MonotonicTime.distant_past()
  end + @options.reply_timeout
}
