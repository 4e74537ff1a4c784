// Gateways whose ports can be predicted get a direct path, and not only when all else is ideal.

import ../call { Call }
import ../gateway { Behavior }
import ../holepunch { Options, Side }
import ../network { Scenario, Weather, servers }
import ./homes { PredictableHome, bind_sockets, sequential }

fn connects_directly(take call: Call) -> Bool {
  call.connect()
  Side.all.all(side => call.status(side) is :connected(path) and not path.is_relayed)
}

test "two busy sequential gateways that check only the address are punched" {
  busy = Behavior { ..sequential, filter: :address, background_flows: 20 }
  for seed in 0..10 {
    scenario = Scenario { technician: busy, customer: busy, seed: u64(seed) }
    expect connects_directly(Call(scenario, (edit _) => {}))
  }
}

test "a sequential gateway is punched while the middle mirror is down" {
  var call = Call(Scenario { customer: sequential }, (edit _) => {})
  _ = call.network.running.swap_remove(servers.mirrors[1])
  expect connects_directly(call)
}

// Within these limits, other devices take fewer ports during a search than the default `drift`.
type Flows = u16 where it <= 10
type LatencyMs = u8 where it <= 40
type SocketCount = u8 where 1 <= it <= 3

data End { home: PredictableHome, flows: Flows, sockets: SocketCount }

fn End.gateway(self) -> Behavior { Behavior { ..@home.behavior(), background_flows: @flows } }

data Predictable { ends: [End; 2], latency_ms: LatencyMs, seed: u64 }

fn Predictable.call(self, options: Options = Options {}) -> Call {
  scenario = Scenario {
    technician: @ends[0].gateway(),
    customer: @ends[1].gateway(),
    weather: Weather { latency: 1ms * @latency_ms },
    seed: @seed,
  }

  Call(scenario, (edit setup) => {
    setup.options = options
    bind_sockets(edit setup, @ends[Int(setup.side)].sockets)
  })
}

test "any two gateways that are stable or sequential are punched" (case: Predictable) {
  expect connects_directly(case.call())
}

test "any two mirrors are enough to punch them" (case: Predictable) {
  // Other devices take more ports while the ends wait for the third.
  var call = case.call(Options { drift: 48 })
  _ = call.network.running.swap_remove(servers.mirrors[each(0..3)])
  expect connects_directly(call)
}

test "two sequential gateways are relayed from 12 sockets at each end" {
  count = each(1..17)
  var call = Call(
    Scenario { technician: sequential, customer: sequential, seed: u64(each(0..4)) },
    (edit setup) => bind_sockets(edit setup, count),
  )

  call.connect()
  expect call.status(each(Side.all)) is :connected(path) and path.is_relayed == (count >= 12)
}
