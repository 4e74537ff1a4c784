// Gateways whose ports can be predicted get a direct path, and not only when all else is ideal.

import addr { Endpoint }
import ../call { Call }
import ../gateway { Behavior, Filter }
import ../holepunch { Options, Side }
import ../network { Scenario, Weather, servers }

fn connects_directly(take call: Call) -> Bool {
  call.connect()
  Side.all.all(side => call.status(side) is :connected(path) and not path.is_relayed)
}

test "two busy sequential gateways that check only the address are punched" {
  busy = Behavior { mapping: :sequential(1), filter: :address, background_flows: 20 }
  for seed in 0..10 {
    scenario = Scenario { technician: busy, customer: busy, seed: u64(seed) }
    expect connects_directly(Call(scenario, (edit _) => {}))
  }
}

test "a sequential gateway is punched while the middle mirror is down" {
  var call = Call(Scenario { customer: Behavior { mapping: :sequential(1) } }, (edit _) => {})
  _ = call.network.running.swap_remove(servers.mirrors[1])
  expect connects_directly(call)
}

// A stride of 0 stands for a stable port.
type Stride = i16 where -64 <= it <= 64

// Within these limits, other devices take fewer ports during a search than the default `drift`.
type Flows = u16 where it <= 10
type LatencyMs = u8 where it <= 40
type SocketCount = u8 where 1 <= it <= 3

data Home { stride: Stride, filter: Filter, flows: Flows, sockets: SocketCount }

fn Home.behavior(self) -> Behavior {
  Behavior {
    mapping: if @stride == 0 { :stable } else { :sequential(@stride) },
    filter: @filter,
    background_flows: @flows,
  }
}

data Predictable { homes: [Home; 2], latency_ms: LatencyMs, seed: u64 }

fn Predictable.call(self, options: Options = Options {}) -> Call {
  scenario = Scenario {
    technician: @homes[0].behavior(),
    customer: @homes[1].behavior(),
    weather: Weather { latency: 1ms * @latency_ms },
    seed: @seed,
  }

  Call(scenario, (edit setup) => {
    setup.options = options
    first = setup.sockets[0]
    count = @homes[Int(setup.side)].sockets
    setup.sockets = List.filled_by(count, i => Endpoint { ..first, port: u16(5000 + i) })
  })
}

test "any two gateways that are stable or sequential are punched" (case: Predictable) {
  expect connects_directly(case.call())
}

test "any two mirrors are enough to punch them" (case: Predictable) {
  // Other devices take more ports while the ends wait for the third.
  var call = case.call(Options { drift: 48 })
  _ = call.network.running.swap_remove(servers.mirrors[each(0..3)])
  expect connects_directly(call)
}

test "two sequential gateways are relayed from 12 sockets at each end" {
  count = each(1..17)
  sequential = Behavior { mapping: :sequential(1) }
  var call = Call(
    Scenario { technician: sequential, customer: sequential, seed: u64(each(0..4)) },
    (edit setup) => {
      first = setup.sockets[0]
      setup.sockets = List.filled_by(count, i => Endpoint { ..first, port: u16(5000 + i) })
    },
  )

  call.connect()
  expect call.status(each(Side.all)) is :connected(path) and path.is_relayed == (count >= 12)
}
