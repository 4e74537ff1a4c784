import random
import ./call { Call }
import ./core/samples { at, time }
import ./gateway { Behavior, Filter, Mapping }
import ./network { Scenario, Weather, servers }
import ./tests/homes { scattered }

fn connected(scenario: Scenario) -> Call {
  var call = Call(scenario, (edit _) => {})
  call.connect()
  call
}

type Outcome = direct | relayed | failed

fn Call.outcome(self) -> Outcome {
  :connected(ours) = @status(:technician) else return :failed
  :connected(theirs) = @status(:customer) else return :failed
  expect ours.pair.near == theirs.pair.far and ours.pair.far == theirs.pair.near
  expect ours.is_relayed == (ours.pair.near.remote == servers.relay)
  if ours.is_relayed { :relayed } else { :direct }
}

// Random ports can't be predicted, so the other end has to stay put and admit any of them.
fn lets_in(host: Behavior, visitor: Behavior) -> Bool {
  visitor.mapping is not :random or (host.mapping is :stable and host.filter is :address)
}

test "every two kinds of gateway connect, and directly wherever that's possible" {
  mappings = [Mapping.stable, :sequential(1), :sequential(-2), :random]
  technician = Behavior { mapping: mappings[each(0..4)], filter: each(Filter.all) }
  customer = Behavior { mapping: mappings[each(0..4)], filter: each(Filter.all) }
  is_possible = lets_in(technician, customer) and lets_in(customer, technician)
  for seed in 0..4 {
    call = connected(Scenario { technician, customer, seed: u64(seed) })
    expect call.outcome() == if is_possible { Outcome.direct } else { :relayed }
    expect call.sessions[0].role() != call.sessions[1].role()
  }
}

test "two sequential gateways are punched while other devices use them" (seed: u64) {
  busy = Behavior { mapping: :sequential(1), background_flows: 10 }
  expect connected(Scenario { technician: busy, customer: busy, seed }).outcome() == :direct
}

test "ends in one home, or with IPv6, go from socket to socket" {
  is_same_home = each(true, false)
  call = connected(Scenario {
    technician: scattered,
    customer: scattered,
    is_same_home,
    has_ipv6: not is_same_home,
  })

  :connected(path) = call.status(:technician) else panic("not connected")
  expect path.pair.near.remote == path.pair.far.local
}

test "with no relay, hostile gateways end in a failure" {
  var call =
    Call(Scenario { technician: scattered }, (edit setup) => { setup.servers.relay = none })
  call.connect()
  expect call.status(each(Side.all)) == :failed(:no_path)
}

test "with the mirrors down, the relay still connects" {
  var call = Call(Scenario {}, (edit _) => {})
  for mirror in servers.mirrors { _ = call.network.running.swap_remove(mirror) }
  call.connect()
  expect call.outcome() == :relayed
}

test "ends with different secrets never meet" {
  var call = Call(Scenario {}, (edit setup) => { setup.secret[0] = u8(Int(setup.side)) })
  call.connect()
  expect call.status(each(Side.all)) == :failed(:peer_never_came)
  expect call.network.elapsed() == 2m
}

test "a setup with no socket that can reach the servers is refused" {
  setup = Setup {
    side: :customer,
    secret: [0; 16],
    ticket: 0,
    sockets: [at("[2001:db8::1]:1")],
    servers,
  }

  expect Session(time(0s), setup) fails ServersUnreachable {}
}

test "a setup is refused if any one server can't be reached" {
  far = at("[2001:db8::9]:3478")
  var mixed = servers
  match each(0..3) {
    0 => mixed.meeting = far
    1 => mixed.mirrors[2] = far
    else => mixed.relay = far
  }

  expect Call(Scenario {}, (edit setup) => { setup.servers = mixed }) fails ServersUnreachable {}
}

test "payloads cross in both directions, even after an idle hour" {
  technician = each(Behavior { mapping: :sequential(1) }, scattered)
  var call = connected(Scenario { technician, customer: Behavior { mapping: :sequential(1) } })
  call.run_for(1h)
  call.send(:technician, "hello")
  call.send(:customer, "")
  call.run_for(1s)
  expect call.payloads == [(:customer, copy "hello".bytes), (:technician, [])]
  expect call.sent.any(sent => sent.bytes.size == 5 + overhead)
}

test "a payload of any size arrives as it was sent" (
  size: u16,
  sender: Side,
  is_relayed: Bool,
  seed: u64,
) {
  var rng = random.new(seed)
  var call = connected(Scenario { technician: if is_relayed { scattered } else { Behavior {} } })
  payload = rng.bytes(size)
  call.send(sender, payload)
  call.run_for(1s)
  expect call.payloads == [(sender.other(), payload)]
}

test "both ends ping at the shorter of their intervals" {
  hasty = Behavior { idle_timeout: 5s }
  var call = Call(Scenario { customer: hasty }, (edit setup) => {
    if setup.side is :customer { setup.options.keepalive = 4s }
  })

  call.connect()
  call.run_for(1s)
  already_sent = call.sent.size
  call.run_for(40s)
  expect call.status(each(Side.all)) is :connected(Path { keepalive: 4s, .. })
  expect call.sent.size - already_sent == 40  // Ten pings and ten pongs from each end.
}

test "a path survives a short outage, and is reported lost after a long one" {
  var call = connected(Scenario {})
  call.run_for(14s)
  call.network.weather = Weather { loss: 1.0 }
  call.run_for(10s)
  call.network.weather = Weather {}
  call.run_for(1m)
  expect call.outcome() == :direct

  call.network.weather = Weather { loss: 1.0 }
  call.run_for(30s)
  expect call.status(each(Side.all)) == :failed(:path_lost)
  expect call.send(:customer, "hello") fails NotConnected {}
}

test "nothing can be sent before there's a path" {
  var call = Call(Scenario {}, (edit _) => {})
  expect call.send(:customer, "hello") fails NotConnected {}
}

test "a simulated call ends at both ends when either hangs up" {
  side = each(Side.all)
  var call = connected(Scenario { technician: each(Behavior {}, scattered) })
  already_sent = call.sent.size
  call.hang_up(side)
  expect call.status(side) == :failed(:hung_up) and call.sent.size == already_sent + 3
  call.run_for(1s)
  expect call.status(side.other()) == :failed(:peer_hung_up)
  expect call.send(each(Side.all), "hello") fails NotConnected {}
}
