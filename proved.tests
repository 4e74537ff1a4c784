import ./core/samples { at }

// The claims would also hold of a network in which nothing could ever be agreed.
test "the proof's network can reach an agreement" {
  route = Route { local: at("10.0.0.1:1"), remote: at("10.0.0.2:2") }
  back = Route { local: route.remote, remote: route.local }
  (chooser, follower) = run(none, [
    :at_chooser(:probe(route)),
    :at_follower(:deliver(0, back)),
    :at_chooser(:deliver(0, route)),
    :at_chooser(:announce),
    :at_follower(:deliver(1, back)),
    :at_chooser(:deliver(1, route)),
  ])

  expect chooser.agreement.committed_pair() == Pair { near: route, far: back }
  expect follower.agreement.committed_pair() == Pair { near: back, far: route }
}
