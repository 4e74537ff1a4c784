// A packet that reaches a server long after it was sent doesn't delay a later attempt.

import ../holepunch { Side }
import ../network { Scenario, servers }
import ./wire { Fate, Mishap, Wire, is_offer, patient }

const knock: u8 = 5

// Runs a call in which the customer has to knock, and later sleeps through a restart. Returns at
// the moment that they wake.
fn sleep_after_knocking(take wire: Wire, first_knock: Fate) -> Wire {
  wire.mishaps = [Mishap { side: :customer, to: servers.meeting, fate: first_knock, kind: knock }]
  wire.run_with(13s, got => got.side is :technician or not is_offer(got.bytes))
  expect wire.connect(500ms).attempt == 1 and wire.mishaps.is_empty()
  wire.run_for(5s)
  wire.call.network.restart_gateway(:customer)
  wire.is_asleep[1] = true
  wire.run_for(40s)
  wire.is_asleep[1] = false
  wire
}

test "a knock that arrives from an old address doesn't keep its sender out of the next attempt" {
  start = Wire.for_each_chooser(Scenario {}, [patient; 2])
  woken_at = sleep_after_knocking(start, :lost_outside).now()
  var wire = sleep_after_knocking(start, :held_until(woken_at - 1s))
  expect wire.now() == woken_at and wire.connect(16s).attempt == 2
}
