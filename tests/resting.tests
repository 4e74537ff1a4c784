// With no relay, a call between sequential gateways still comes back, though each gateway goes on
// showing the mirrors the ports that it gave them before.

import ../gateway { Behavior, Filter }
import ../holepunch { Options, Route, Side }
import ../network { Delivery, Scenario, Weather, servers }
import ./packets { is_from_server, room_of }
import ./wire { Wire, scattered }

const sequential = Behavior { mapping: :sequential(1) }
const hour = Options { reconnect_timeout: 1h }

// A call that connected five seconds ago, and whose technician's gateway has just restarted.
fn restarted(options: Options) -> Wire {
  gateway = Behavior { ..sequential, idle_timeout: 2m }
  scenario = Scenario {
    technician: gateway,
    customer: gateway,
    weather: Weather { latency: 100ms },
  }

  var wire = Wire.for_each_chooser(scenario, [options; 2], has_relay: false)
  expect wire.connect().attempt == 1
  wire.run_for(5s)
  wire.call.network.restart_gateway(:technician)
  wire
}

test "a call between quiet sequential gateways comes back after a restart" {
  var wire = restarted(hour)
  wire.run_for(10m - 1s)
  expect wire.shared_path() is some(path) and not path.is_relayed and path.attempt > 1
  wire.expect_payloads_to_cross("hello")
}

test "quiet sequential gateways connect though one restarts during the first search" {
  has_relay = each(false, true)
  scenario = Scenario { technician: sequential, customer: sequential }
  var wire = Wire.for_each_chooser(scenario, [hour; 2], has_relay)
  wire.run_for(200ms)
  wire.call.network.restart_gateway(:customer)
  expect wire.connect(if has_relay { 5.8s } else { 10m }).is_relayed == has_relay
}

test "a rest is cut short to leave time for a last attempt" {
  // The third rest would have lasted until 292s after the loss.
  var wire = restarted(Options { reconnect_timeout: 290s })
  wire.run_for(6m)
  expect wire.shared_path()?.attempt == 5
}

// Runs a call in which only the servers can be reached, and returns how long the customer was
// silent at the start of each later attempt.
fn rests(scenario: Scenario, has_relay: Bool) -> List<Int> {
  var wire = Wire.for_each_chooser(scenario, [hour; 2], has_relay)
  wire.run_with(
    10m,
    got => got.route.remote == servers.meeting or servers.mirrors.has(got.route.remote),
  )
  own = wire.sent.filter(sent => sent.side is :customer)
  starts = own.chunks_by(sent => room_of(sent.bytes)).map(attempt => attempt[0].at)

  // Each attempt lasts a little under 27s.
  List.filled_by(5, i => (starts[i + 1] - starts[i]).seconds() - 26)
}

test "only a call with a sequential gateway and no relay rests, and each rest is twice the last" {
  (gateway, has_relay) = (each(sequential, Behavior {}, scattered), each(false, true))
  lengths = rests(Scenario { customer: gateway }, has_relay)
  expect lengths
    == if gateway == sequential and not has_relay { [0, 30, 60, 120, 240] } else { [0, 0, 0, 0, 0] }
}

// The meeting server passes none on, unless a late knock has got the resting end a seat.
test "a greeting doesn't end a rest" {
  var wire = Wire.for_each_chooser(Scenario { technician: sequential }, [hour; 2], has_relay: false)
  wire.run_with(1m, is_from_server)
  hello = copy (wire.sent.last() else panic("the customer is waiting"))
  route = Route { ..hello.route, local: wire.call.network.sockets(:technician)[0] }
  already_sent = wire.sent.size
  wire.hand_over(Delivery {
    at: wire.now(),
    side: :technician,
    route,
    bytes: hello.bytes,
    sent_on: hello.route,
  })

  wire.run_for(20s)
  expect wire.sent[already_sent..].all(sent => sent.side is :customer)
  expect wire.connect(5s).attempt == 3
}

test "a path puts an end to the resting" {
  var wire = restarted(hour)
  wire.run_for(10m)
  first = wire.connect(0s)
  wire.call.network.restart_gateway(:customer)
  wire.run_for(31s)
  expect wire.shared_path()?.attempt == first.attempt + 1
}

// A stride of 0 stands for a stable port.
type Stride = i16 where -64 <= it <= 64
type IdleSeconds = u16 where 20 <= it <= 300
type LatencyMs = u8 where it <= 150

data Home { stride: Stride, filter: Filter, idle_seconds: IdleSeconds }

fn Home.behavior(self) -> Behavior {
  Behavior {
    mapping: if @stride == 0 { :stable } else { :sequential(@stride) },
    filter: @filter,
    idle_timeout: 1s * @idle_seconds,
  }
}

type Fault = wait_ms(u8) | wait(u8) | restart(Side) | cut_off(Side, u8) | block_direct(u8)
type Faults = List<Fault> where it.size <= 6

fn suffer(edit wire: Wire, fault: Fault) {
  match fault {
    :wait_ms(ms) => wire.run_for(1ms * ms)
    :wait(seconds) => wire.run_for(1s * seconds)
    :restart(side) => wire.call.network.restart_gateway(side)
    :cut_off(side, seconds) => wire.call.network.cut_off(side, 1s * seconds)
    :block_direct(seconds) => wire.run_with(1s * seconds, is_from_server)
  }
}

test "gateways that could be punched once are punched again, after any faults" (
  homes: [Home; 2],
  latency_ms: LatencyMs,
  faults: Faults,
  seed: u64,
) {
  scenario = Scenario {
    technician: homes[0].behavior(),
    customer: homes[1].behavior(),
    weather: Weather { latency: 1ms * latency_ms },
    seed,
  }

  options = Options { reconnect_timeout: 24h, meeting_timeout: 24h }
  var wire = Wire.for_each_chooser(scenario, [options; 2], has_relay: false)
  for fault in faults { suffer(edit wire, fault) }

  // By then any cut is over, and a dead path has been noticed.
  wire.run_for(5m)
  _ = wire.connect(10m + 4 * max(scenario.technician.idle_timeout, scenario.customer.idle_timeout))
}
