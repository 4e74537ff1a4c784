// The settings of one end.

import addr { Endpoint }
import ./offer { Sockets }
import ./packet { Key }
import ./prediction { mirror_count }
import ./routes { Side }
import ./timing { Timing }

// Both ends have to name the same meeting server and relay. All five endpoints should differ, since
// a sequential gateway only shows its stride when it's sent to a new one.
pub data Servers { meeting: Endpoint, mirrors: [Endpoint; mirror_count], relay: Endpoint? }

pub type Interval = Duration where it > 0s

// An offer carries it as a 32-bit count of milliseconds.
pub type Keepalive = Duration where 1ms <= it <= 4_294_967_295ms

// The two ends' options don't have to match.
pub data Options {
  // The most probes in each attempt. An eighth of them are kept for the relay, if there is one.
  probe_budget: u32 = 600,
  // The least time between two probes.
  pace: Interval = 10ms,
  // How many times each direct route is probed.
  rounds: u8 = 4,
  // How many ports other devices may take from a sequential gateway without spoiling a prediction.
  drift: u8 = 16,
  // The pause between rounds, and before any other unanswered message is repeated.
  retry: Interval = 250ms,
  // How long to wait for a silent mirror, and for a reply to the last direct probe.
  reply_timeout: Interval = 1.5s,
  // How long to wait for the peer to come to the meeting server and make its first offer.
  meeting_timeout: Interval = 2m,
  // How long after the swap direct probes may still be sent. If late ticks drag them out, they may
  // stop sooner, so as not to miss the peer at the relay.
  direct_timeout: Interval = 10s,
  // How long it may take to agree on a path once the slower end has finished its search, and how
  // long a keepalive may go unanswered.
  peer_timeout: Interval = 15s,
  // The longest that this end's gateway may be left idle. The shorter of the two ends' is used,
  // and on a relayed path at most a minute.
  keepalive: Keepalive = 15s,
  // How long to wait for the peer's next offer, once a path has been lost or none was agreed.
  // Without it, an end makes one attempt.
  reconnect_timeout: Interval? = none,
}

// The pause after a round of probes, which also has to keep the pace. Each probe of the relay is a
// round of its own.
internal fn Options.round_pause(self) -> Duration { max(@pace, @retry) }

// The longest that an end may take, from the swap, to give up on direct routes and probe the relay.
// timing.stet works out this and the next two, and shows how they're used.
pub fn Options.search_time(self) -> Duration { Timing(self).waits.search_time }

// How long an end waits from the swap, however quick its peer, before `peer_timeout` begins.
pub fn Options.patience(self) -> Duration { Timing(self).waits.patience }

// How long direct probes may go on, if the end is to reach the relay within `wait`.
pub fn Options.probing_limit(self, wait: Duration) -> Duration { Timing(self).probing_limit(wait) }

pub data Setup {
  side: Side,
  // Both ends know this, and nobody else does. Use a new one for each call.
  secret: Key,
  // A fresh random number.
  ticket: u64,
  // The addresses that this end's UDP sockets are bound to, best first.
  sockets: Sockets,
  servers: Servers,
  options: Options = Options {},
}
