// Gateways whose ports can be predicted get a direct path, and not only when all else is ideal.

import ../call { Call }
import ../gateway { Behavior }
import ../holepunch { Side }
import ../network { Scenario }

fn is_direct(take call: Call) -> Bool {
  call.connect()
  Side.all.all(side => call.status(side) is :connected(path) and not path.is_relayed)
}

test "two busy sequential gateways that check only the address are punched" {
  busy = Behavior { mapping: :sequential(1), filter: :address, background_flows: 20 }
  for seed in 0..10 {
    scenario = Scenario { technician: busy, customer: busy, seed: u64(seed) }
    expect is_direct(Call(scenario, (edit _) => {}))
  }
}
