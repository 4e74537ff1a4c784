// The two ends' options don't have to match, and a relay that works still has to connect them.

import ../holepunch { Options, Side }
import ../network { Scenario, Weather, servers }
import ./homes { hopeless }
import ./packets { is_direct_probe }
import ./wire { Wire, persistent }

test "an end waits at the relay for a peer that probes for longer" {
  weather = Weather { loss: each(0.0, 0.1) }
  var wire = Wire(Scenario { ..hopeless, weather }, [persistent, Options {}], each(Side.all))
  wire.expect_relayed()
}

test "an end waits at the relay for a peer that's slow in any other way" {
  slow = each(Options { reply_timeout: 1m }, Options { pace: 28s }, Options { retry: 28s })
  var wire = Wire(hopeless, [slow, each(slow, Options {})], each(Side.all))
  wire.expect_relayed()
}

test "an end with only one relay probe is still there for a late peer" {
  late = Options { rounds: 255, direct_timeout: 1m }
  var wire = Wire(hopeless, [late, Options { probe_budget: each(1, 2, 8) }], each(Side.all))
  wire.expect_relayed()
}

test "an end with few probes doesn't let its gateway close and lose its seat at the relay" {
  late = Options { probe_budget: 1, retry: 20s, reply_timeout: 90s, keepalive: 29s }
  sparing = Options { probe_budget: 20, rounds: 255, keepalive: 29s }
  var wire = Wire(hopeless, [late, sparing], each(Side.all))
  wire.expect_relayed()
}

test "a peer that's limited only by its rounds doesn't hold up the relay" {
  unlimited = Options { direct_timeout: 100_000h, probe_budget: u32.max_value() }
  var wire = Wire(hopeless, [unlimited, Options {}], :customer)
  wire.run_for(500ms)
  wire.network.weather = Weather { loss: 1.0 }
  wire.run_for(5s)
  wire.network.weather = Weather {}
  wire.run_for(15s)
  expect wire.status(each(Side.all)) is :connected(_)
}

test "a peer that might have searched for a day, but took a minute, is met after a minute" {
  tireless = Options { rounds: 255, direct_timeout: 100_000h, probe_budget: u32.max_value() }
  var wire = Wire(hopeless, [tireless, Options {}], each(Side.all))
  wire.run_for(70s)
  expect wire.status(each(Side.all)) is :connected(_)
}

test "with the relay down, each end fails peer_timeout after the longer search" {
  var wire = Wire(hopeless, [persistent, Options { peer_timeout: 5s }], each(Side.all))
  _ = wire.network.running.swap_remove(servers.relay else panic("there's a relay"))
  wire.run_for(36.5s)
  expect wire.status(:customer) == :checking
  wire.run_for(1s)
  expect wire.status(:customer) == :failed(:no_path)
  wire.run_for(9s)
  expect wire.status(:technician) == :checking
  wire.run_for(1s)
  expect wire.status(:technician) == :failed(:no_path)
}

test "an end that waits long for a silent mirror still gets its offer through" {
  var wire = Wire(hopeless, [Options { reply_timeout: 1m }, Options {}], each(Side.all))
  _ = wire.network.running.swap_remove(servers.mirrors[0])
  wire.expect_relayed()
}

test "an offer that comes within meeting_timeout counts, though a mirror is still awaited" {
  waiting = Options { meeting_timeout: 4s, reply_timeout: 5s }
  var wire = Wire(hopeless, [waiting, Options {}], each(Side.all))
  _ = wire.network.running.swap_remove(servers.mirrors[0])
  wire.expect_relayed()
}

type Level = low | usual | high

fn Level.pick<T: Copy + Owned>(self, choices: [T; 3]) -> T { choices[Int(self)] }

data Levels {
  budget: Level,
  pace: Level,
  rounds: Level,
  retry: Level,
  reply: Level,
  direct: Level,
  peer: Level,
  keepalive: Level,
}

// These stay within what README.md asks of each end: a probe to spend, no pause as long as the
// gateway's idle timeout of 30s, and a `peer_timeout` of a few round trips.
fn Levels.options(self) -> Options {
  Options {
    probe_budget: @budget.pick<u32>([1, 20, 600]),
    pace: @pace.pick([1ms, 10ms, 20s]),
    rounds: @rounds.pick<u8>([0, 4, 255]),
    retry: @retry.pick([100ms, 250ms, 20s]),
    reply_timeout: @reply.pick([1ms, 1.5s, 90s]),
    direct_timeout: @direct.pick([1ms, 10s, 3m]),
    peer_timeout: @peer.pick([1s, 15s, 2m]),
    keepalive: @keepalive.pick([1s, 15s, 29s]),
  }
}

test "any two sets of options meet at the relay" (first: Levels, second: Levels, chooser: Side) {
  var wire = Wire(hopeless, [first.options(), second.options()], chooser)
  wire.expect_relayed()
}

// When an end had waited out its last packet to anyone but the relay, by the recorded traffic.
fn search_ended(wire: Wire, side: Side, options: Options) -> MonotonicTime {
  last = wire.sent.last_where(sent => sent.side == side and sent.route.remote != servers.relay)
    else panic("each end greets its peer")
  last.at + max(options.pace, options.retry) + options.reply_timeout
}

test "they meet there within a second of when both have really stopped searching" (
  first: Levels,
  second: Levels,
  chooser: Side,
) {
  var wire = Wire(hopeless, [first.options(), second.options()], chooser)
  wire.expect_relayed()
  technician = search_ended(wire, :technician, first.options())
  customer = search_ended(wire, :customer, second.options())
  expect wire.now() - max(technician, customer) <= 1s
}

test "they meet there whichever mirrors are down" (
  first: Levels,
  second: Levels,
  chooser: Side,
  is_down: [Bool; 3],
) {
  var wire = Wire(hopeless, [first.options(), second.options()], chooser)
  for i, mirror in servers.mirrors {
    if is_down[i] { _ = wire.network.running.swap_remove(mirror) }
  }

  wire.expect_relayed()
}

// Until then, both gateways are still open to the meeting server.
type EarlyMs = u16 where it < 29_000

test "a request for the relay waits only for the pace, and for replies to the probes already out" (
  levels: [Levels; 2],
  chooser: Side,
  asker: Side,
  asked_ms: EarlyMs,
) {
  options = [levels[0].options(), levels[1].options()]
  var wire = Wire(hopeless, options, chooser)
  wire.run_for(1ms * asked_ms)
  asked_at = wire.now()
  wire.ask_for_relay(asker)
  wire.expect_relayed()

  var ready_at = asked_at
  for probe in wire.sent.filter(is_direct_probe) {
    expect probe.at <= asked_at + 40ms  // Word takes two hops.
    own = options[Int(probe.side)]
    ready_at = max(ready_at, probe.at + max(own.pace, own.reply_timeout))
  }

  expect wire.now() - ready_at <= 1s
}

test "they meet at the relay though word of a request never arrives" (
  levels: [Levels; 2],
  chooser: Side,
  asker: Side,
  asked_ms: u16,
) {
  var wire = Wire(hopeless, [levels[0].options(), levels[1].options()], chooser)
  wire.run_for(200ms)
  _ = wire.network.running.swap_remove(servers.meeting)
  wire.run_for(1ms * asked_ms)
  wire.ask_for_relay(asker)
  wire.expect_relayed()
}
