// A lost request to a mirror doesn't cost the direct path, even if it never reached the gateway.

import ../gateway { Behavior }
import ../holepunch { Side }
import ../network { Scenario, servers }
import ./wire { Fate, Mishap, Wire }

fn sequential(stride: i16) -> Behavior { Behavior { mapping: :sequential(stride) } }

test "a sequential gateway is punched though a first request is lost inside the home" {
  scenario = Scenario { customer: sequential(each(1, -1, 2, 10)) }
  var wire = Wire.for_each_chooser(scenario, has_relay: each(true, false))
  wire.mishaps = [Mishap { side: :customer, to: servers.mirrors[each(0..3)], fate: :lost_at_home }]
  expect not wire.connect(1s).is_relayed and wire.mishaps.is_empty()
}

test "two sequential gateways are punched though either end's first request is lost, anywhere" {
  scenario = Scenario { technician: sequential(1), customer: sequential(each(1, -1, 2, 10)) }
  var wire = Wire.for_each_chooser(scenario, has_relay: each(true, false))
  fate = each(Fate.lost_at_home, :lost_outside)
  wire.mishaps = [Mishap { side: each(Side.all), to: servers.mirrors[each(0..3)], fate }]
  expect not wire.connect(1s).is_relayed and wire.mishaps.is_empty()
}
