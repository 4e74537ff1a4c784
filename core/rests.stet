// Decides how long an end stays silent between two attempts.
//
// A sequential gateway keeps each destination's port for as long as it's used. Attempts that follow
// each other closely keep the old ports alive, so that the mirrors don't see where the gateway has
// got to, and the probes don't leave from there. With no relay to fall back on, an end therefore
// rests between them. It sends nothing meanwhile, so its peer doesn't ask the mirrors either.

import ./rendezvous { Rendezvous }

// Few gateways forget a port sooner. An end can't tell when its own does, so each rest is twice as
// long as the last.
const first_rest = 30s

pub type Rests {
  // Whether any attempt so far has found this end's gateway to be sequential.
  is_sequential: Bool = false,
  // The attempt after the call's first begins at once.
  next_length: Duration = 0s,
}

pub fn Rests.new() -> Rests { Rests {} }

// Notes that an attempt has ended, and returns when to begin the next. `has_searched_in_vain` is
// whether it found no path though the peer was there.
pub fn Rests.next_start(
  edit self,
  now: MonotonicTime,
  ended: Rendezvous,
  has_searched_in_vain: Bool,
  offer_due: MonotonicTime,
) -> MonotonicTime {
  if ended.has_found_stride() { @is_sequential = true }
  needs_rest = has_searched_in_vain and @is_sequential and ended.setup.servers.relay is none
  length = if needs_rest { @next_length } else { 0s }
  @next_length = max(first_rest, length * 2)

  // A rest is cut short to leave time for a last swap.
  max(now, min(now + length, offer_due - ended.setup.options.peer_timeout))
}
