// Two ends with different options meet at the relay, though their ticks come late.

import ../holepunch { Options }
import ../network { Scenario }
import ./wire { Wire, scattered }

const hopeless = Scenario { technician: scattered, customer: scattered }

fn expect_relayed(edit wire: Wire) {
  path = wire.connect(10m)
  expect path.is_relayed and path.attempt == 1
}

test "a patient end whose timer fires on whole seconds is relayed" {
  slow = Options { probe_budget: 40, rounds: 20, direct_timeout: 1m }
  var wire = Wire.for_each_chooser(hopeless, [slow, Options {}])
  wire.timers[0] = :in_steps(1s)
  expect_relayed(edit wire)
}

test "an end whose retry is shorter than its timer's step is relayed" {
  eager = Options { rounds: 255, retry: 50ms, direct_timeout: 1m }
  var wire = Wire.for_each_chooser(hopeless, [eager, Options {}])
  wire.timers = [:in_steps(100ms), :in_steps(100ms)]
  expect_relayed(edit wire)
}
