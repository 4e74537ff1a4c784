// A path that reads as connected carries payloads, however long it has been idle.

import ../gateway { Behavior, Mapping }
import ../holepunch { Options, Side }
import ../network { Scenario }
import ./packets { kind_of }
import ./wire { Wire }

test "a relayed path is kept alive once a minute, and a direct one as seldom as the ends ask" {
  (mapping, keepalive) = each((Mapping.random, 1m), (Mapping.stable, 150s))
  gateway = Behavior { mapping, idle_timeout: 5m }
  scenario = Scenario { technician: gateway, customer: gateway }
  var wire = Wire(scenario, [Options { keepalive: 150s }; 2], chooser: each(Side.all))
  path = wire.connect()
  for pause in [130s, 149s, 280s] {
    wire.run_for(pause)
    wire.expect_payloads_to_cross("hello")
  }

  expect path.is_relayed == (mapping is :random) and path.keepalive == keepalive
}

type Seconds = u16 where 1 <= it <= 600
type Pauses = List<Seconds> where it.size <= 4

test "with any keepalives, payloads cross after any pause, and each end pings as it reports" (
  is_relayed: Bool,
  keepalives: [Seconds; 2],
  pauses: Pauses,
) {
  gateway = Behavior { mapping: if is_relayed { :random } else { :stable }, idle_timeout: 11m }
  options = keepalives.map(seconds => Options { keepalive: 1s * seconds })
  scenario = Scenario { technician: gateway, customer: gateway }
  var wire = Wire(scenario, [options[0], options[1]], chooser: each(Side.all))
  path = wire.connect()
  for seconds in pauses + [600] {
    wire.run_for(1s * seconds)
    wire.expect_payloads_to_cross("hello")
  }

  asked = min(options[0].keepalive, options[1].keepalive)
  expect path.keepalive == if is_relayed { min(asked, 1m) } else { asked }
  for side in Side.all {
    pings = wire.sent.filter(sent => sent.side == side and kind_of(sent.bytes) is :ping)
    expect pings.size > 1
    for i in 1..pings.size { expect pings[i].at - pings[i - 1].at == path.keepalive }
  }
}
