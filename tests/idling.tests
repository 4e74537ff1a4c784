// A path that reads as connected carries payloads, however long it has been idle.

import ../gateway { Behavior, Mapping }
import ../holepunch { Options, Side }
import ../network { Scenario }
import ./wire { Wire }

fn expect_payloads_to_cross(edit wire: Wire) {
  wire.payloads.clear()
  for side in Side.all { expect wire.send(side, "hello") }
  wire.run_for(1s)
  expect wire.payloads == [(:customer, copy "hello".bytes), (:technician, copy "hello".bytes)]
}

test "a relayed path is kept alive once a minute, and a direct one as seldom as the ends ask" {
  (mapping, keepalive) = each((Mapping.random, 1m), (Mapping.stable, 150s))
  gateway = Behavior { mapping, idle_timeout: 5m }
  scenario = Scenario { technician: gateway, customer: gateway }
  var wire = Wire.for_each_chooser(scenario, [Options { keepalive: 150s }; 2])
  path = wire.connect()
  for pause in [130s, 149s, 280s] {
    wire.run_for(pause)
    expect_payloads_to_cross(edit wire)
  }

  expect path.is_relayed == (mapping is :random) and path.keepalive == keepalive
}
