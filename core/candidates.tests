import ../gateway { Behavior, Gateway, Mapping }
import ./prediction { Public, Sighting, measure }
import ./samples { at, time }
import ./timing { Waits }

fn offer_of(sockets: [Str], public: Public?) -> Offer {
  Offer {
    ticket: 0,
    keepalive_ms: 1,
    waits: Waits { search_time: 1s, patience: 1s },
    peer_timeout: 1s,
    sockets: sockets.map(socket => at(socket)),
    public,
  }
}

test "sockets come first, then the public address, then predictions" {
  mine = offer_of(["10.0.0.2:1", "[2001:db8::1]:1"], none)
  public = Public { endpoint: at("203.0.113.2:5000"), stride: 2 }
  theirs = offer_of(["[2001:db8::2]:2", "10.0.1.2:2"], public)
  routes = direct_routes(:chooser, mine, theirs, at("10.0.0.2:1"), 0)
  expect routes.map(route => "{route.local} {route.remote}") == [
    "10.0.0.2:1 10.0.1.2:2",
    "[2001:db8::1]:1 [2001:db8::2]:2",
    "10.0.0.2:1 203.0.113.2:5000",
    "10.0.0.2:1 203.0.113.2:5002",
    "10.0.0.2:1 203.0.113.2:5004",
    "10.0.0.2:1 203.0.113.2:5006",
    "10.0.0.2:1 203.0.113.2:5008",
  ]
}

test "a peer with no gateway is tested once" {
  theirs = offer_of(["203.0.113.2:5000"], Public { endpoint: at("203.0.113.2:5000"), stride: 0 })
  expect direct_routes(:chooser, offer_of(["10.0.0.2:1"], none), theirs, at("10.0.0.2:1"), 9).size
    == 1
}

test "both ends test their sockets in the same order" (a: List<Endpoint>, b: List<Endpoint>) {
  mirrored =
    socket_routes(:follower, b, a).map(route => Route { local: route.remote, remote: route.local })
  expect socket_routes(:chooser, a, b) == mirrored
}

type Home { gateway: Gateway, socket: Endpoint, offer: Offer }

// A home that has asked the mirrors, and whose other devices have then taken `drift` ports.
fn Home.new(number: u8, mapping: Mapping, drift: Int) -> Home {
  socket = at("10.0.{number}.2:1")
  var gateway = Gateway.new(at("203.0.113.{number}:1").address, Behavior { mapping }, number)
  var seen: [Sighting?; 3] = [none; 3]
  for i in 0..3 {
    source = gateway.send(time(0s), socket, at("198.51.100.{i + 1}:1"))
    seen[i] = source.map(endpoint => Sighting { endpoint, at: time(0s) })
  }

  for i in 0..drift {
    _ = gateway.send(time(0s), at("10.0.0.9:{i}"), at("198.51.100.9:1"))
  }

  offer = Offer {
    ticket: 0,
    keepalive_ms: 1,
    waits: Waits { search_time: 1s, patience: 1s },
    peer_timeout: 1s,
    sockets: [socket],
    public: measure(seen),
  }

  Home { gateway, socket, offer }
}

// Returns the source and the destination of each probe, as the internet sees them.
fn Home.probe(edit self, role: Role, peer: Offer, drift: u8) -> List<(Endpoint?, Endpoint?)> {
  routes = direct_routes(role, @offer, peer, @socket, drift)
  routes.map(route => (@gateway.send(time(0s), route.local, route.remote), some(route.remote)))
}

test "two probes aim at each other, for every drift that's allowed" {
  mappings = [Mapping.stable, :sequential(1), :sequential(-3)]
  (first, second) = (mappings[each(0..3)], mappings[each(0..3)])
  for chooser_drift in 0..=5 {
    for follower_drift in 0..=5 {
      var chooser = Home(1, first, chooser_drift), follower = Home(2, second, follower_drift)
      forward = chooser.probe(:chooser, follower.offer, 5)
      back = follower.probe(:follower, chooser.offer, 5)
      expect forward.any(((from, to)) => back.has((to, from)))
    }
  }
}

test "a public address of another version of IP isn't probed" {
  theirs = offer_of(["[2001:db8::2]:2"], Public { endpoint: at("[2001:db8::2]:2"), stride: 1 })
  expect direct_routes(:chooser, offer_of(["10.0.0.2:1"], none), theirs, at("10.0.0.2:1"), 9)
    .is_empty()
}
