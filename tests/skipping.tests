// Either end may ask for the relay, and then neither goes on with its search.

import ../holepunch { NoRelay, Options, Side }
import ../network { Scenario, servers }
import ./homes { bind_sockets, hopeless, scattered, sequential }
import ./packets { is_direct_probe, kind_of }
import ./wire { Wire, persistent, reconnects }

// The technician's options are the first. A test that calls this runs with each end as the chooser.
fn start(options: [Options; 2] = [Options {}; 2], scenario: Scenario = hopeless) -> Wire {
  Wire(scenario, options, chooser: each(Side.all))
}

test "a request before the first tick skips the search, even where it would have worked" {
  var wire = start(scenario: each(hopeless, Scenario {}))
  wire.ask_for_relay(each(Side.all))
  wire.expect_relayed(1s)
  expect not wire.sent.any(is_direct_probe)
}

test "a request before the first tick skips a persistent peer's search" {
  var wire = start([persistent, Options {}])
  wire.ask_for_relay(:customer)
  wire.expect_relayed(1s)
  expect not wire.sent.any(is_direct_probe)
}

const unhurried = Options { retry: 5s }

test "a request in the pause between rounds ends both searches, and a second changes nothing" {
  var once = start([unhurried; 2])
  once.run_for(3s)
  already_sent = once.sent.size
  once.ask_for_relay(:technician)
  once.run_for(100ms)
  var twice = copy once
  twice.ask_for_relay(:technician)
  twice.expect_relayed(900ms)
  expect not twice.sent[already_sent..].any(is_direct_probe)
  once.expect_relayed(900ms)
  expect twice.sent == once.sent
}

test "if word never reaches the peer, the ends meet once its own search is over" {
  var wire = start([unhurried; 2])
  wire.run_for(2s)
  _ = wire.network.running.swap_remove(servers.meeting)
  wire.run_for(1s)
  already_sent = wire.sent.size
  wire.ask_for_relay(:technician)
  wire.expect_relayed(12s)
  later = wire.sent[already_sent..].filter(is_direct_probe)
  expect not later.is_empty() and later.all(sent => sent.side is :customer)
}

test "a request is repeated once in each retry, until the end that made it connects" {
  var wire = start([Options {}, persistent])
  wire.run_for(10s)
  (asked_at, already_sent) = (wire.now(), wire.sent.size)
  wire.ask_for_relay(:technician)
  wire.run_with(900ms, got => kind_of(got.bytes) is not :offer)
  wire.expect_relayed(2s)
  connected_at = wire.last_report(:technician).at
  wire.run_for(1m)
  requests = wire.sent[already_sent..].filter(sent => kind_of(sent.bytes) is :offer)
  for i, sent in requests {
    expect sent.side is :technician and sent.at == asked_at + 250ms * i
  }

  expect requests.size == (connected_at - asked_at).ms() / 250 + 1
}

test "an end that's still waiting for its peer's offer can stop the peer's search" {
  var wire = start([persistent, unhurried])
  wire.run_with(3s, got => got.side is :technician or kind_of(got.bytes) is not :offer)
  expect wire.status(:technician) == :checking and wire.status(:customer) == :meeting
  wire.ask_for_relay(:customer)
  wire.run_for(41ms)
  already_sent = wire.sent.size
  wire.expect_relayed(3s)
  expect not wire.sent[already_sent..].any(is_direct_probe)
}

test "a direct probe that's already out still gets its reply_timeout, and may still win" {
  scenario = each(hopeless, Scenario {})
  var wire = start(scenario: scenario)
  while wire.sent.count(is_direct_probe) < 4 { wire.run_for(1ms) }
  wire.ask_for_relay(each(Side.all))
  path = wire.connect(2s)
  last = wire.sent.last_where(is_direct_probe) else panic("there were four")
  expect path.is_relayed == (scenario == hopeless)
  expect path.is_relayed == (wire.now() >= last.at + 1.5s)
}

test "a peer whose gateway has closed to the meeting server is met after its own search" {
  var wire = start([Options {}, Options { ..persistent, direct_timeout: 1m }])
  wire.run_for(40s)
  wire.ask_for_relay(:technician)
  wire.run_for(20s)
  expect wire.status(:customer) == :checking
  wire.expect_relayed(2s)
}

test "a request ends the largest search that the options allow" {
  scenario = Scenario { technician: scattered, customer: sequential }
  var wire = Wire.adjusted(scenario, (edit setup) => {
    bind_sockets(edit setup, 16)
    setup.options = Options {
      probe_budget: u32.max_value(),
      rounds: 255,
      drift: 255,
      direct_timeout: 100_000h,
    }
  })

  wire.run_for(20s)
  wire.ask_for_relay(each(Side.all))
  wire.expect_relayed(2s)
  expect wire.sent.all(sent => sent.bytes.size <= 508)
}

test "a connected end keeps its path, and skips the search once that's lost" {
  scenario = each(hopeless, Scenario {})
  var wire = start([reconnects; 2], scenario)
  first = wire.connect()
  expect first.attempt == 1 and first.is_relayed == (scenario == hopeless)
  wire.ask_for_relay(:customer)
  expect wire.send(:technician, "hello") and wire.send(:customer, "hi")
  wire.run_for(5s)
  expect wire.shared_path() == first
  expect wire.payloads == [(:customer, copy "hello".bytes), (:technician, copy "hi".bytes)]

  already_sent = wire.sent.size
  wire.network.restart_gateway(:customer)
  wire.run_for(27s)
  wire.expect_relayed(0s, attempt: 2)
  wire.network.restart_gateway(:technician)
  wire.run_for(31s)
  wire.expect_relayed(0s, attempt: 3)
  expect not wire.sent[already_sent..].any(is_direct_probe)
}

test "an end with no relay refuses the request, and carries on unchanged" {
  var left_alone = Wire(chooser: each(Side.all), has_relay: false)
  var refused = copy left_alone
  expect refused.ask_for_relay(:technician) fails NoRelay {}
  expect not refused.connect().is_relayed
  _ = left_alone.connect()
  expect refused.reports == left_alone.reports and refused.sent == left_alone.sent
}

test "an end with no relay goes on searching, whatever its peer has asked" {
  var wire = Wire.adjusted(Scenario { is_same_home: true }, (edit setup) => {
    if setup.side is :customer { setup.servers.relay = none }
  })

  wire.ask_for_relay(:technician)
  expect not wire.connect(1s).is_relayed
  expect wire.sent.all(sent => sent.side is :customer or not is_direct_probe(sent))
}

test "with the relay down, both ends fail when they would have without the request" {
  var left_alone = start()
  _ = left_alone.network.running.swap_remove(servers.relay else panic("there's a relay"))
  var wire = copy left_alone
  wire.ask_for_relay(:technician)
  wire.run_for(26s)
  expect Side.all.all(side => wire.status(side) == :checking)
  wire.run_for(1s)
  expect Side.all.all(side => wire.status(side) == :failed(:no_path))
  expect not wire.sent.any(is_direct_probe)
  left_alone.run_for(27s)
  expect wire.reports == left_alone.reports
}

test "a request after hanging up sends nothing" {
  var wire = start()
  wire.hang_up(:technician)
  wire.ask_for_relay(:technician)
  wire.run_for(1m)
  expect wire.status(:technician) == :failed(:hung_up)
  expect wire.sent.all(sent => sent.side is :customer)
}
