import ./core/samples { at, time }

const laptop = at("192.168.1.2:5000")
const server = at("198.51.100.1:80")

fn gateway(behavior: Behavior) -> Gateway { Gateway.new(at("203.0.113.1:1").address, behavior, 1) }

fn Gateway.source_for(edit self, elapsed: Duration, port: u16) -> Endpoint {
  @send(time(elapsed), laptop, Endpoint { ..server, port }) else panic("no port is free")
}

test "only answers are admitted" {
  filter = each(Filter.all)
  var home = gateway(Behavior { filter })
  outside = home.source_for(0s, 80)
  expect outside.address == home.address
  expect home.admit(time(1s), server, outside) == laptop
  expect home.admit(time(1s), at("198.51.100.2:80"), outside) is none
  expect home.admit(time(1s), server, Endpoint { ..outside, port: 1 }) is none
  expect (home.admit(time(1s), at("198.51.100.1:81"), outside) is none)
    == (filter is :address_and_port)
}

test "a hole closes unless outgoing packets keep it open" {
  var home = gateway(Behavior {})
  outside = home.source_for(0s, 80)
  expect home.source_for(20s, 80) == outside
  expect home.admit(time(49s), server, outside) == laptop
  expect home.admit(time(50s), server, outside) is none
  expect home.source_for(50s, 80) != outside
}

test "only a stable mapping gives two destinations the same port" {
  mapping = each(Mapping.stable, :sequential(1), :random)
  var home = gateway(Behavior { mapping })
  first = home.source_for(0s, 80)
  expect (home.source_for(0s, 81) == first) == (mapping is :stable)
  expect home.source_for(0s, 80) == first
}

test "sequential ports move by their stride, and wrap around" {
  var home = gateway(Behavior { mapping: :sequential(2) })
  home.last_port = 65532
  expect [u16(1), 2, 3].map(port => home.source_for(0s, port).port) == [65534, 1024, 1026]
}

test "other devices use up sequential ports" {
  var home = gateway(Behavior { mapping: :sequential(1), background_flows: 5 })
  home.last_port = 2000
  expect home.source_for(0s, 80).port == 2001
  expect home.source_for(2s, 81).port == 2012
}

test "a port that's in use isn't assigned again" {
  var home = gateway(Behavior { mapping: :sequential(0) })
  _ = home.source_for(0s, 81)
  expect home.send(time(1s), laptop, server) is none
  expect home.send(time(30s), laptop, server) is not none
}

test "IPv6 is filtered but not rewritten" {
  inside = at("[2001:db8:1::2]:5000")
  remote = at("[2001:db8:2::2]:5000")
  var home = gateway(Behavior { mapping: :random })
  expect home.admit(time(0s), remote, inside) is none
  expect home.send(time(0s), inside, remote) == inside
  expect home.admit(time(0s), remote, inside) == inside
}

test "a restart forgets every port and hole" {
  var home = gateway(Behavior { mapping: each(Mapping.stable, :sequential(1), :random) })
  outside = home.source_for(0s, 80)
  home.restart()
  expect home.admit(time(1s), server, outside) is none

  next = home.source_for(1s, 80)
  expect next.address == outside.address and next.port != outside.port
  expect home.admit(time(1s), server, next) == laptop
}
