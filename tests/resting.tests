// With no relay, a call between sequential gateways still comes back, though each gateway goes on
// showing the mirrors the ports that it gave them before.

import ../gateway { Behavior }
import ../holepunch { Options, Side }
import ../network { Scenario, Weather, servers }
import ./homes { PredictableHome, scattered, sequential }
import ./packets { is_from_server, room_of }
import ./trouble { Fault, first_wanted, suffer }
import ./wire { Wire }

const hour = Options { reconnect_timeout: 1h }

// A call that connected five seconds ago, and whose technician's gateway has just restarted.
fn restarted(options: Options) -> Wire {
  gateway = Behavior { ..sequential, idle_timeout: 2m }
  scenario = Scenario {
    technician: gateway,
    customer: gateway,
    weather: Weather { latency: 100ms },
  }

  var wire = Wire(scenario, [options; 2], chooser: each(Side.all), has_relay: false)
  expect wire.connect().attempt == 1
  wire.run_for(5s)
  wire.network.restart_gateway(:technician)
  wire
}

test "a call between quiet sequential gateways comes back after a restart" {
  var wire = restarted(hour)
  wire.run_for(10m - 1s)
  expect wire.shared_path() is some(path) and not path.is_relayed and path.attempt > 1
  wire.expect_payloads_to_cross("hello")
}

test "quiet sequential gateways connect though one restarts during the first search" {
  has_relay = each(false, true)
  scenario = Scenario { technician: sequential, customer: sequential }
  var wire = Wire(scenario, [hour; 2], chooser: each(Side.all), has_relay: has_relay)
  wire.run_for(200ms)
  wire.network.restart_gateway(:customer)
  expect wire.connect(if has_relay { 5.8s } else { 10m }).is_relayed == has_relay
}

test "a rest is cut short to leave time for a last attempt" {
  // The third rest would have lasted until 292s after the loss.
  var wire = restarted(Options { reconnect_timeout: 290s })
  wire.run_for(6m)
  expect wire.shared_path()?.attempt == 5
}

// Runs a call in which only the servers can be reached, and returns how long the customer was
// silent at the start of each later attempt.
fn rests(scenario: Scenario, has_relay: Bool) -> List<Int> {
  var wire = Wire(scenario, [hour; 2], chooser: each(Side.all), has_relay: has_relay)
  wire.run_with(
    10m,
    got => got.route.remote == servers.meeting or servers.mirrors.has(got.route.remote),
  )
  own = wire.sent.filter(sent => sent.side is :customer)
  starts = own.chunks_by(sent => room_of(sent.bytes)).map(attempt => attempt[0].at)

  // Each attempt lasts a little under 27s.
  List.filled_by(5, i => (starts[i + 1] - starts[i]).seconds() - 26)
}

test "only a call with a sequential gateway and no relay rests, and each rest is twice the last" {
  (gateway, has_relay) = (each(sequential, Behavior {}, scattered), each(false, true))
  lengths = rests(Scenario { customer: gateway }, has_relay)
  expect lengths
    == if gateway == sequential and not has_relay { [0, 30, 60, 120, 240] } else { [0, 0, 0, 0, 0] }
}

// The meeting server passes none on, unless a late knock has got the resting end a seat.
test "a greeting doesn't end a rest" {
  var wire =
    Wire(Scenario { technician: sequential }, [hour; 2], chooser: each(Side.all), has_relay: false)
  wire.run_with(1m, is_from_server)
  hello = copy (wire.sent.last() else panic("the customer is waiting"))
  already_sent = wire.sent.size
  wire.pass_on(hello)
  wire.run_for(20s)
  expect wire.sent[already_sent..].all(sent => sent.side is :customer)
  expect wire.connect(5s).attempt == 3
}

test "a path puts an end to the resting" {
  var wire = restarted(hour)
  wire.run_for(10m)
  first = wire.connect(0s)
  wire.network.restart_gateway(:customer)
  wire.run_for(31s)
  expect wire.shared_path()?.attempt == first.attempt + 1
}

type IdleSeconds = u16 where 20 <= it <= 300
type LatencyMs = u8 where it <= 150

data End { home: PredictableHome, idle_seconds: IdleSeconds }

fn End.gateway(self) -> Behavior {
  Behavior { ..@home.behavior(), idle_timeout: 1s * @idle_seconds }
}

fn is_played(fault: Fault) -> Bool {
  fault is :wait | :wait_briefly | :restart(_) | :cut_off(_) | :block_direct
}

test "gateways that could be punched once are punched again, after any faults" (
  ends: [End; 2],
  latency_ms: LatencyMs,
  faults: List<(Fault, u8)>,
  seed: u64,
) {
  scenario = Scenario {
    technician: ends[0].gateway(),
    customer: ends[1].gateway(),
    weather: Weather { latency: 1ms * latency_ms },
    seed,
  }

  options = Options { reconnect_timeout: 24h, meeting_timeout: 24h }
  var wire = Wire(scenario, [options; 2], chooser: each(Side.all), has_relay: false)
  for (fault, seconds) in first_wanted(faults, 6, is_played) { suffer(edit wire, fault, seconds) }

  // By then any cut is over, and a dead path has been noticed.
  wire.run_for(5m)
  _ = wire.connect(10m + 4 * max(scenario.technician.idle_timeout, scenario.customer.idle_timeout))
}
