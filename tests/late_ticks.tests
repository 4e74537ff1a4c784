// Two ends with different options meet at the relay, though their ticks come late.

import ../holepunch { Options, Side }
import ../network { Scenario, servers }
import ./homes { hopeless, scattered, sequential }
import ./wire { Timer, Wire }

test "an end with a long search whose timer fires on whole seconds is relayed" {
  slow = Options { probe_budget: 40, rounds: 20, direct_timeout: 1m }
  var wire = Wire(hopeless, [slow, Options {}], chooser: each(Side.all))
  wire.timers[0] = :in_steps(1s)
  wire.expect_relayed()
}

test "an end whose retry is shorter than its timer's step is relayed" {
  eager = Options { rounds: 255, retry: 50ms, direct_timeout: 1m }
  var wire = Wire(hopeless, [eager, Options {}], chooser: each(Side.all))
  wire.timers = [:in_steps(100ms), :in_steps(100ms)]
  wire.expect_relayed()
}

test "a late end comes to the relay before its own time is up, though its peer would wait longer" {
  slow = Options { probe_budget: 8, pace: 15s, reply_timeout: 100ms, direct_timeout: 3m }
  waiting = Options { probe_budget: 1, reply_timeout: 10s, direct_timeout: 3m }
  var wire = Wire(hopeless, [slow, waiting], chooser: each(Side.all))
  wire.timers[0] = :late_by(14s)
  wire.expect_relayed()
}

test "a late end keeps its direct path, if the peer's options give it time" {
  var wire = Wire(options: [Options { probe_budget: 3 }; 2], chooser: each(Side.all))
  wire.timers = [:in_steps(2s), :in_steps(2s)]
  expect not wire.connect().is_relayed
}

type Level = u8 where it < 4

// The default `peer_timeout` is 15s, and the gateways close after 30s. These leave room for a tick
// that's 14s late.
data End {
  budget: Level,
  pace: Level,
  rounds: Level,
  retry: Level,
  reply: Level,
  direct: Level,
  keepalive: Level,
  lateness: Level,
  is_in_steps: Bool,
}

fn End.options(self) -> Options {
  Options {
    probe_budget: [u32(1), 8, 40, 600][@budget],
    pace: [1ms, 10ms, 300ms, 15s][@pace],
    rounds: [u8(0), 4, 20, 255][@rounds],
    retry: [20ms, 50ms, 250ms, 15s][@retry],
    reply_timeout: [100ms, 1.5s, 10s, 90s][@reply],
    direct_timeout: [1ms, 10s, 1m, 3m][@direct],
    keepalive: [1s, 5s, 10s, 15s][@keepalive],
  }
}

fn End.timer(self) -> Timer {
  lateness = [1us, 100ms, 1s, 14s][@lateness]
  if @is_in_steps { :in_steps(lateness) } else { :late_by(lateness) }
}

test "any two sets of options meet at the relay, unless a tick is nearly peer_timeout late" (
  ends: [End; 2],
  has_ports_to_sweep: Bool,
  is_mirror_down: Bool,
) {
  customer = if has_ports_to_sweep { sequential } else { scattered }
  scenario = Scenario { technician: scattered, customer }
  var wire = Wire(scenario, [ends[0].options(), ends[1].options()], chooser: each(Side.all))
  wire.timers = [ends[0].timer(), ends[1].timer()]
  if is_mirror_down { _ = wire.network.running.swap_remove(servers.mirrors[0]) }

  wire.expect_relayed()
}
