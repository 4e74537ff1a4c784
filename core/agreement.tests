import ./samples { at }

const relay = at("198.51.100.9:9")

fn route(local: Str, remote: Str) -> Route { Route { local: at(local), remote: at(remote) } }

// These are as the chooser sees them.
const wired = Pair {
  near: route("10.0.1.2:1", "203.0.113.2:2"),
  far: route("10.0.2.2:2", "203.0.113.1:1"),
}

const wireless = Pair {
  near: route("10.0.1.3:1", "203.0.113.2:2"),
  far: route("10.0.2.2:2", "203.0.113.1:7"),
}

const relayed = Pair {
  near: route("10.0.1.2:1", "198.51.100.9:9"),
  far: route("10.0.2.2:2", "198.51.100.9:9"),
}

fn both_ends() -> (Agreement, Agreement) {
  (Agreement(:chooser, relay), Agreement(:follower, relay))
}

// Returns the reply to a probe of a pair, which is given as the prober sees it.
fn reply_from(edit peer: Agreement, pair: Pair) -> Signal {
  peer.hear(:probe(pair.near), pair.far) else panic("a probe is answered")
}

fn probe(edit prober: Agreement, edit peer: Agreement, pair: Pair) {
  _ = prober.hear(reply_from(edit peer, pair), pair.near)
}

// Delivers an end's announcement, and then any answer to it.
fn announce(edit speaker: Agreement, edit peer: Agreement) {
  :about(verb, pair) = (speaker.announcement() else return) else return
  if peer.hear(:about(verb, pair), pair.far) is some(answer) { _ = speaker.hear(answer, pair.near) }
}

fn settle(edit chooser: Agreement, edit follower: Agreement) {
  for _ in 0..2 {
    announce(edit chooser, edit follower)
    announce(edit follower, edit chooser)
  }
}

test "a probe alone verifies nothing, and nor does a reply that comes another way" {
  var (chooser, follower) = both_ends()
  _ = chooser.hear(reply_from(edit follower, wired), wireless.near)
  expect chooser.is_searching() and follower.is_searching()
}

test "ends that verify different pairs both commit to the chooser's" {
  var (chooser, follower) = both_ends()
  probe(edit follower, edit chooser, wireless.flipped())
  probe(edit chooser, edit follower, wired)
  expect chooser.committed_pair() is none
  expect not chooser.is_searching() and not follower.is_searching()
  settle(edit chooser, edit follower)
  expect chooser.committed_pair() == wired and follower.committed_pair() == wired.flipped()
}

test "a direct pair that only the follower has verified beats the relay" {
  var (chooser, follower) = both_ends()
  probe(edit chooser, edit follower, relayed)
  probe(edit follower, edit chooser, wired.flipped())
  chooser.give_up()
  follower.give_up()
  settle(edit chooser, edit follower)
  expect chooser.committed_pair() == wired
}

test "the relay waits until both ends have given up" {
  var (chooser, follower) = both_ends()
  probe(edit chooser, edit follower, relayed)
  if each(true, false) { chooser.give_up() } else { follower.give_up() }
  settle(edit chooser, edit follower)
  expect chooser.choice is none

  chooser.give_up()
  follower.give_up()
  settle(edit chooser, edit follower)
  expect chooser.committed_pair() == relayed and follower.committed_pair() == relayed.flipped()
}

test "a late reply counts unless the follower may have conceded" {
  var (chooser, follower) = both_ends()
  late_reply = reply_from(edit chooser, wired.flipped())
  has_relay = each(true, false)
  if has_relay { probe(edit follower, edit chooser, relayed.flipped()) }
  follower.give_up()
  _ = follower.hear(late_reply, wired.far)
  expect (follower.direct is none) == has_relay
}

test "a payload on the chosen pair stands in for a lost acceptance" {
  var (chooser, follower) = both_ends()
  probe(edit chooser, edit follower, wired)
  expect not chooser.hear_payload(wireless.near) and not chooser.is_committed
  expect chooser.hear_payload(wired.near) and chooser.committed_pair() == wired
}
