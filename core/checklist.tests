import ./samples { at, time }

fn route(port: Int) -> Route {
  Route { local: at("10.0.0.2:1"), remote: at("203.0.113.2:{port}") }
}

const relay_port = 9999

fn checklist(options: Options, count: Size, has_relay: Bool) -> Checklist {
  relay = if has_relay { some(route(relay_port)) } else { none }
  Checklist.new(
    time(0s),
    options,
    options.search_time(),
    List.filled_by(count, i => route(i + 1)),
    relay,
  )
}

// Returns each probe's time in milliseconds, and its port.
fn Checklist.run(edit self) -> List<(Int, u16)> {
  var probes = List<(Int, u16)>()
  while @wake_at() < @deadline {
    now = @wake_at()
    if @next_probe(now) is some(probed) { probes.push(((now - time(0s)).ms(), probed.remote.port)) }
    _ = @next_hold(now)
  }

  probes
}

test "direct routes are probed in order and in rounds, and then the relay" {
  var list = checklist(Options { rounds: 2 }, 2, true)
  expect list.run()[..6] == [(0, 1), (10, 2), (260, 1), (270, 2), (520, 9999), (770, 9999)]
  expect list.give_up_at() == time(1770ms)
}

test "direct probes leave an eighth of the budget for the relay" {
  var with_relay = checklist(Options { probe_budget: 16 }, 100, true)
  probes = with_relay.run()
  expect probes.size == 16 and probes.count(probe => probe.1 == relay_port) == 2
  expect probes[15].0 > 10_000

  var without = checklist(Options { probe_budget: 16 }, 100, false)
  expect without.run().size == 16
}

test "slow direct probes stop in time for the relay" {
  var list = checklist(Options { pace: 4s }, 100, true)
  expect list.run()[..4] == [(0, 1), (4000, 2), (8000, 3), (12_000, 9999)]
}

test "with no direct route, the relay is probed at once, until it's known to work" {
  var list = checklist(Options {}, 0, true)
  expect list.next_probe(time(0s)) == route(relay_port)
  list.skip_relay()
  expect list.run().is_empty()
}

test "an end that has no probe left holds its seat once in each keepalive" {
  var list = checklist(Options { probe_budget: 2, keepalive: 1s }, 0, true)
  for second in 0..5 {
    now = time(1s * second)
    expect list.wake_at() == now
    expect (list.next_probe(now) is not none) == (second < 2)
    expect (list.next_hold(now) == route(relay_port)) == (second >= 2)
  }

  list.skip_relay()
  expect list.next_hold(time(5s)) is none
}

test "no pattern of calls beats the budget or the pace" (
  budget: u8,
  count: u8,
  calls_ms: List<u16>,
) {
  var list = checklist(Options { probe_budget: budget }, count, true), sent_ms = List<Int>()
  for ms in calls_ms {
    if list.next_probe(time(1ms * ms)) is not none { sent_ms.push(ms) }
  }

  expect sent_ms.size <= budget
  for i in 1..sent_ms.size { expect sent_ms[i] - sent_ms[i - 1] >= 10 }
}

test "a small budget doesn't shorten the time that a late caller has" {
  list = checklist(Options { probe_budget: each(2, 600) }, 1, true)
  expect list.deadline == time(26.5s)
}
