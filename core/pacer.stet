// Every probe needs this module's permission, so it alone decides how many go out and how fast.

must not panic

pub type Pacer {
  pub readonly budget: u32,
  pub readonly pace: Duration,
  pub readonly sent: u32 = 0,
  pub readonly last_sent: MonotonicTime? = none,
}
  claim @sent <= @budget
  claim @last_sent is none or @budget > 0
  claim every method {
    @budget == old @budget and @pace == old @pace and @sent >= old @sent
  }

// `last_sent` is when the last probe of an earlier attempt went out.
pub fn Pacer.new(budget: u32, pace: Duration, last_sent: MonotonicTime?) -> Pacer {
  proved require last_sent is none or budget > 0
  claim result.budget == budget and result.pace == pace and result.sent == 0
  claim result.last_sent == last_sent

  Pacer { budget, pace, last_sent }
}

// Returns whether a probe may go out now, and counts it if so. Idle time earns no credit, so a
// caller that wakes late doesn't send a burst.
pub fn Pacer.spend(edit self, now: MonotonicTime) -> Bool {
  spec is_rested = if old @last_sent is some(last) { now - last >= old @pace } else { true }

  claim result == (old @sent < @budget and is_rested)
  claim if result { @sent == old @sent + 1 and @last_sent == now } else { self == old self }

  if @sent >= @budget { return false }
  if @last_sent is some(last) and now - last < @pace { return false }
  @sent += 1
  @last_sent = now
  true
}

// Whether a call that wrote this many probes had a permit for each.
pub spec fn is_paced(before: Pacer, after: Pacer, now: MonotonicTime, probes: Int) -> Bool {
  if probes == 0 { return after == before }
  probes == 1
    and after.sent == before.sent + 1
    and after.last_sent == now
    and not (before.last_sent is some(last) and now - last < before.pace)
}
