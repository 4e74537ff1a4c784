// A lost request to a mirror doesn't cost the direct path, even if it never reached the gateway.

import ../gateway { Behavior }
import ../holepunch { Options, Side }
import ../network { Scenario, Weather, servers }
import ./homes { PredictableHome, sequential }
import ./wire { Fate, Mishap, Wire }

fn striding(stride: i16) -> Behavior { Behavior { mapping: :sequential(stride) } }

test "a sequential gateway is punched though a first request is lost inside the home" {
  scenario = Scenario { customer: striding(each(1, -1, 2, 10)) }
  var wire = Wire(scenario, chooser: each(Side.all), has_relay: each(true, false))
  wire.mishaps = [Mishap { side: :customer, to: servers.mirrors[each(0..3)], fate: :lost_at_home }]
  expect not wire.connect(1s).is_relayed and wire.mishaps.is_empty()
}

test "two sequential gateways are punched though either end's first request is lost, anywhere" {
  scenario = Scenario { technician: sequential, customer: striding(each(1, -1, 2, 10)) }
  var wire = Wire(scenario, chooser: each(Side.all), has_relay: each(true, false))
  fate = each(Fate.lost_at_home, :lost_outside)
  wire.mishaps = [Mishap { side: each(Side.all), to: servers.mirrors[each(0..3)], fate }]
  expect not wire.connect(1s).is_relayed and wire.mishaps.is_empty()
}

// No round trip takes as long as `reply_timeout`.
type LatencyMs = u16 where it <= 700
type JitterMs = u8 where it <= 40

data Quiet { homes: [PredictableHome; 2], latency_ms: LatencyMs, jitter_ms: JitterMs, seed: u64 }

fn Quiet.wire(self, options: Options) -> Wire {
  scenario = Scenario {
    technician: @homes[0].behavior(),
    customer: @homes[1].behavior(),
    weather: Weather { latency: 1ms * @latency_ms, jitter: 1ms * @jitter_ms },
    seed: @seed,
  }

  Wire(scenario, [options; 2], chooser: each(Side.all))
}

fn loss(is_at_home: Bool) -> Fate {
  if is_at_home { :lost_at_home } else { :lost_outside }
}

type Mirror = u8 where it < 3

test "no one packet to a mirror, wherever it's lost, costs quiet gateways their direct path" (
  case: Quiet,
  side: Side,
  mirror: Mirror,
  is_at_home: Bool,
) {
  // A request may be repeated before any answer comes, or not until it's too late.
  var wire = case.wire(Options { retry: each(20ms, 250ms, 2s) })
  wire.mishaps = [Mishap { side, to: servers.mirrors[mirror], fate: loss(is_at_home) }]
  expect not wire.connect(20s).is_relayed and wire.mishaps.is_empty()
}

type Losses = u8 where 1 <= it <= 4

test "nor does a run of losses that spares a mirror, or hits them all alike" (
  case: Quiet,
  side: Side,
  is_hit: [Bool; 3],
  losses: Losses,
  is_at_home: Bool,
) {
  var wire = case.wire(Options { reply_timeout: 3s })
  for i, to in servers.mirrors {
    if is_hit[i] {
      wire.mishaps.grow_by(losses, Mishap { side, to, fate: loss(is_at_home) })
    }
  }

  expect not wire.connect(20s).is_relayed and wire.mishaps.is_empty()
}
