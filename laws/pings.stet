// The rule for pongs in proved.stet, and why a Heartbeat keeps track of it.

import ../core/heartbeat { Heartbeat, after_pong, at_most_pings }

// The stamps of the pings that an end has written. `open` has those since the last pong that
// counted, the first of which was written at `since`, and `closed` has the rest.
pub spec data Pings { open: List<Duration>, since: MonotonicTime?, closed: List<Duration> }

pub spec fn no_pings() -> Pings { Pings { open: [], since: none, closed: [] } }

// An answer to any open ping closes them all.
pub spec fn after_answer(pings: Pings, pong: Duration?) -> Pings {
  if pong is some(stamp) and pings.open.has(stamp) {
    Pings { open: [], since: none, closed: pings.closed + pings.open }
  } else {
    pings
  }
}

pub spec fn after_writing(pings: Pings, now: MonotonicTime, stamps: [Duration]) -> Pings {
  if stamps.is_empty() { return pings }
  Pings { ..pings, open: pings.open + stamps, since: pings.since else now }
}

pub spec fn overdue_at(pings: Pings, timeout: Duration) -> MonotonicTime {
  since = pings.since else return MonotonicTime.distant_future()
  since + timeout
}

// An end has no Heartbeat until the offers have been swapped.
pub spec fn is_waiting_for(watch: Heartbeat?, pings: Pings) -> Bool {
  heartbeat = watch else return pings == no_pings()
  wait_start = pings.since else heartbeat.next_ping
  heartbeat.unanswered_since == pings.since
    and pings.open.is_empty() == (pings.since is none)
    and (pings.since is none or wait_start < heartbeat.next_ping <= heartbeat.next_if_answered)
    and (every stamp in pings.open { stamp == wait_start - heartbeat.started })
    and (every stamp in pings.closed { stamp < wait_start - heartbeat.started })
}

pub proof fn answering_keeps_track(heartbeat: Heartbeat?, pings: Pings, pong: Duration?) {
  require is_waiting_for(heartbeat, pings)
  claim is_waiting_for(after_pong(heartbeat, pong), after_answer(pings, pong))
}

pub proof fn writing_keeps_track(
  before: Heartbeat?,
  after: Heartbeat?,
  pings: Pings,
  now: MonotonicTime,
  stamps: [Duration],
) {
  require is_waiting_for(before, pings) and at_most_pings(before, after, now, stamps)
  claim is_waiting_for(after, after_writing(pings, now, stamps))
}
