import ./samples { time }

test "the search time allows for the budget and the pauses, and patience for direct_timeout" {
  (options, search_time, patience) = each(
    (Options {}, 11.5s, 11.5s),
    (Options { probe_budget: 8 }, 3.5s, 11.5s),
    (Options { rounds: 0 }, 1.5s, 11.5s),
    (Options { probe_budget: 2, pace: 3s }, 9s, 11.5s),
    (Options { retry: 5s }, 15s, 15s),
  )

  expect Timing(options).waits == Waits { search_time, patience }
  expect options.search_time() == search_time and options.patience() == patience
}

test "an attempt ends peer_timeout after this end's patience and the peer's search time" {
  (search_time, deadline) = each((2s, 26.5s), (1m, 75s))
  schedule = Timing(Options {}).schedule(time(0s), Waits { search_time, patience: 1h }, true)
  expect schedule == Schedule { direct_end: time(10s), deadline: time(deadline) }
}

test "direct probes may use what a wait leaves, between their own time and direct_timeout" {
  (wait, limit) = each((0s, 2s), (5s, 3.5s), (1h, 10s))
  expect Options { probe_budget: 8 }.probing_limit(wait) == limit
}
