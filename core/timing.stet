// How long an end searches and waits in one attempt. Every time is counted from the swap.
//
//   | direct probes | last replies | the rest of the wait | peer_timeout |
//   swap                           search time            wait           `no_path`
//
// An end's *search time* is the longest that it takes to give up on direct routes and probe the
// relay, if its ticks are on time. Its *patience* is the least that it waits, however quick its
// peer. Each end tells the other both. It then waits for its own patience or its peer's search
// time, whichever is longer, and has `peer_timeout` more to agree on a path.

import ./candidates { max_routes }
import ./options { Options }

// The two times that an end tells its peer.
pub data Waits { search_time: Duration, patience: Duration }

// One end's times, as its own options give them.
pub type Timing {
  options: Options,
  // The longest that direct probes may take if they're on time. A small budget or few rounds can
  // end them long before `direct_timeout` does.
  probing_time: Duration,
  // The longest that it may take, from the last direct probe, to give up and probe the relay.
  time_to_relay: Duration,
  pub readonly waits: Waits,
}

pub fn Timing.new(options: Options) -> Timing {
  most_probes = min(Int(options.probe_budget), Int(options.rounds) * max_routes)
  probing_time = min(options.direct_timeout, options.round_pause() * most_probes)
  time_to_relay = max(options.reply_timeout, options.round_pause())
  search_time = probing_time + time_to_relay
  patience = max(search_time, options.direct_timeout + options.reply_timeout)
  Timing { options, probing_time, time_to_relay, waits: Waits { search_time, patience } }
}

// When an attempt's direct probes have to stop, and when it ends if no path has been agreed.
pub data Schedule { direct_end: MonotonicTime, deadline: MonotonicTime }

pub fn Timing.schedule(self, swap: MonotonicTime, peer: Waits, has_relay: Bool) -> Schedule {
  wait = max(@waits.patience, peer.search_time)

  // Late ticks drag the direct probes out, so they stop in time for whichever end waits less.
  limit = if has_relay { @probing_limit(min(wait, peer.patience)) } else { @options.direct_timeout }
  Schedule { direct_end: swap + limit, deadline: swap + wait + @options.peer_timeout }
}

// How long direct probes may go on, if the end is to reach the relay within `wait`. Both ends also
// wait for its search time, so probes that are on time are never cut short.
pub fn Timing.probing_limit(self, wait: Duration) -> Duration {
  min(@options.direct_timeout, max(@probing_time, wait - @time_to_relay))
}
