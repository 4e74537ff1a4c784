// With no relay, a call between sequential gateways still comes back, though each gateway goes on
// showing the mirrors the ports that it gave them before.

import ../gateway { Behavior }
import ../holepunch { Options, Side }
import ../network { Scenario, Weather }
import ./wire { Wire }

const sequential = Behavior { mapping: :sequential(1) }
const hour = Options { reconnect_timeout: 1h }

// A call that connected five seconds ago, and whose technician's gateway has just restarted.
fn restarted(options: Options) -> Wire {
  gateway = Behavior { ..sequential, idle_timeout: 2m }
  scenario = Scenario {
    technician: gateway,
    customer: gateway,
    weather: Weather { latency: 100ms },
  }

  var wire = Wire.for_each_chooser(scenario, [options; 2], has_relay: false)
  expect wire.connect().attempt == 1
  wire.run_for(5s)
  wire.call.network.restart_gateway(:technician)
  wire
}

test "a call between quiet sequential gateways comes back after a restart" {
  var wire = restarted(hour)
  wire.run_for(10m - 1s)
  expect wire.shared_path() is some(path) and not path.is_relayed and path.attempt > 1
  for side in Side.all { expect wire.send(side, "hello") }
  wire.run_for(1s)
  expect wire.payloads == [(:customer, copy "hello".bytes), (:technician, copy "hello".bytes)]
}

test "quiet sequential gateways connect though one restarts during the first search" {
  has_relay = each(false, true)
  scenario = Scenario { technician: sequential, customer: sequential }
  var wire = Wire.for_each_chooser(scenario, [hour; 2], has_relay)
  wire.run_for(200ms)
  wire.call.network.restart_gateway(:customer)
  expect wire.connect(if has_relay { 5.8s } else { 10m }).is_relayed == has_relay
}
