import ./samples { at, time }

fn route(port: Int) -> Route {
  Route { local: at("10.0.0.2:1"), remote: at("203.0.113.2:{port}") }
}

const relay_port = 9999

fn checklist(options: Options, count: Size, has_relay: Bool) -> Checklist {
  relay = if has_relay { some(route(relay_port)) } else { none }
  Checklist.new(
    time(0s),
    options,
    Timing(options).waits,
    List.filled_by(count, i => route(i + 1)),
    relay,
  )
}

// Returns each probe's time in milliseconds, and its port.
fn Checklist.run(edit self) -> List<(Int, u16)> {
  var probes = List<(Int, u16)>()
  while @wake_at() < @deadline {
    now = @wake_at()
    if @next_probe(now) is some(probed) { probes.push(((now - time(0s)).ms(), probed.remote.port)) }
    _ = @next_hold(now)
  }

  probes
}

test "direct routes are probed in order and in rounds, and then the relay" {
  var list = checklist(Options { rounds: 2 }, 2, true)
  expect list.run()[..6] == [(0, 1), (10, 2), (260, 1), (270, 2), (520, 9999), (770, 9999)]
  expect list.give_up_at() == time(1770ms)
}

test "direct probes leave an eighth of the budget for the relay" {
  var with_relay = checklist(Options { probe_budget: 16 }, 100, true)
  probes = with_relay.run()
  expect probes.size == 16 and probes.count(probe => probe.1 == relay_port) == 2
  expect probes[15].0 > 10_000

  var without = checklist(Options { probe_budget: 16 }, 100, false)
  expect without.run().size == 16
}

test "slow direct probes stop in time for the relay" {
  var list = checklist(Options { pace: 4s }, 100, true)
  expect list.run()[..4] == [(0, 1), (4000, 2), (8000, 3), (12_000, 9999)]
}

test "with no direct route, the relay is probed at once, until it's known to work" {
  var list = checklist(Options {}, 0, true)
  expect list.next_probe(time(0s)) == route(relay_port)
  list.skip_relay()
  expect list.run().is_empty()
}

test "an end that has no probe left holds its seat once in each keepalive" {
  var list = checklist(Options { probe_budget: 2, keepalive: 1s }, 0, true)
  for second in 0..5 {
    now = time(1s * second)
    expect list.wake_at() == now
    expect (list.next_probe(now) is not none) == (second < 2)
    expect (list.next_hold(now) == route(relay_port)) == (second >= 2)
  }

  list.skip_relay()
  expect list.next_hold(time(5s)) is none
}

test "no pattern of calls beats the budget or the pace" (
  budget: u8,
  count: u8,
  calls_ms: List<u16>,
) {
  var list = checklist(Options { probe_budget: budget }, count, true), sent_ms = List<Int>()
  for ms in calls_ms {
    if list.next_probe(time(1ms * ms)) is not none { sent_ms.push(ms) }
  }

  expect sent_ms.size <= budget
  for i in 1..sent_ms.size { expect sent_ms[i] - sent_ms[i - 1] >= 10 }
}

test "a small budget doesn't shorten the time that a late caller has" {
  list = checklist(Options { probe_budget: each(2, 600) }, 1, true)
  expect list.deadline == time(26.5s)
}

test "a late caller's direct probes stop when the peer's patience requires, and no sooner" {
  // On time, its 40 probes would be over within 10s.
  options = Options { probe_budget: 40, direct_timeout: 1m }
  (patience, has_relay, give_up_at) =
    each((2s, true, 11.5s), (30s, true, 30s), (1h, true, 61.5s), (2s, false, 61.5s))
  relay = if has_relay { some(route(relay_port)) } else { none }
  list = Checklist(time(0s), options, Waits { search_time: 2s, patience }, [route(1)], relay)
  expect list.give_up_at() == time(give_up_at) and list.deadline == time(76.5s)
}

// Returns a checklist of two direct routes that has sent this many probes, each on time.
fn after_probes(options: Options, count: Size) -> Checklist {
  var list = checklist(options, 2, true)
  for _ in 0..count { expect list.next_probe(list.wake_at()) is not none }
  list
}

test "if every direct probe is skipped, there's no reply to wait for" {
  var list = checklist(Options {}, each(0, 2), true)
  list.skip_direct()
  expect list.give_up_at() <= time(0s) and list.deadline == time(26.5s)
  probes = list.run()
  expect probes[0].0 == 0 and probes.all(probe => probe.1 == relay_port)
}

test "skipping keeps the pace and the last probe's reply_timeout, but no pause between rounds" {
  (sent, last_ms) = each((1, 0), (2, 10), (3, 5010), (4, 5020))
  var list = after_probes(Options { rounds: 2, retry: 5s }, sent)
  list.skip_direct()
  expect list.give_up_at() == time(1ms * last_ms + 1.5s)
  probes = list.run()
  expect probes[0].0 == last_ms + 10 and probes.all(probe => probe.1 == relay_port)
}

test "skipping doesn't hurry an end that's already at the relay" {
  var list = after_probes(Options { rounds: 1, probe_budget: each(3, 600) }, 3)
  before = copy list
  list.skip_direct()
  expect list.wake_at() == before.wake_at() and list.give_up_at() == before.give_up_at()
}

test "a skipped route never comes within the count of probes" {
  var list = after_probes(Options {}, 1)
  list.skip_direct()
  _ = list.run()
  expect list.is_within_probe_count(route(1)) and not list.is_within_probe_count(route(2))
}

test "probes of the relay bring a route that was never probed within the count" {
  var list = after_probes(Options { pace: 1s, direct_timeout: 1s }, 1)
  expect not list.is_within_probe_count(route(2))
  expect list.next_probe(list.wake_at()) == route(relay_port)
  expect list.is_within_probe_count(route(2))
}
