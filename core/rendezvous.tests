import ../gateway { Behavior }
import ../network { Network, Scenario, Weather, servers }
import ./routes { Side }
import ./samples { at }

fn end_at(net: Network, side: Side, secret: u8 = 7) -> Rendezvous {
  sockets = net.sockets(side)
  Rendezvous(
    net.now,
    Setup { side, secret: [secret; 16], ticket: u64(Int(side)), sockets, servers },
    sockets[0],
  )
}

// Runs the ends, of which the first is the technician, for this long.
fn run(edit net: Network, edit ends: [Rendezvous], length: Duration) {
  var outbox = Outbox.new()
  finish = net.now + length
  while net.now < finish {
    var wake = finish
    for edit end in ends {
      _ = end.offer_if_ready(net.now, false, edit outbox)
      end.greet_if_due(net.now, edit outbox)
      outbox.drain((route, bytes) => net.send(end.setup.side, route, bytes))
      wake = min(wake, end.wake_at())
    }

    delivery = net.next_delivery(wake) else continue
    header = packet.read_header(delivery.bytes) else panic("every packet has a header")
    _ = ends[Int(delivery.side)].receive(
      net.now,
      delivery.route.remote,
      header,
      delivery.bytes,
      edit outbox,
    )
    outbox.drain((route, bytes) => net.send(delivery.side, route, bytes))
  }
}

test "the ends swap offers over a lossy network" (seed: u64) {
  var net =
    Network(Scenario { seed, weather: Weather { loss: 0.2, duplication: 0.2, jitter: 80ms } })
  var ends = [end_at(net, :technician), end_at(net, :customer)]
  run(edit net, edit ends, 20s)
  (mine, theirs) = ends[0].offers() else panic("the technician has no offer")
  expect ends[1].offers() == (theirs, mine)
  expect mine.ticket == 0 and theirs.ticket == 1
}

test "an offer has the gateway's stride, and no mirror is asked until the peer comes" {
  var net = Network(Scenario { technician: Behavior { mapping: :sequential(3) } })
  var ends: List<Rendezvous> = [end_at(net, :technician)]
  run(edit net, edit ends, 10s)
  expect ends[0].seen == [none, none, none]

  ends.push(end_at(net, :customer))
  run(edit net, edit ends, 200ms)
  (mine, theirs) = ends[0].offers() else panic("the technician has no offer")
  expect mine.public?.stride == 3 and theirs.public?.stride == 0
}

test "with the mirrors down, an end offers only its sockets" {
  var net = Network(Scenario {})
  for mirror in servers.mirrors { _ = net.running.swap_remove(mirror) }
  var ends = [end_at(net, :technician), end_at(net, :customer)]
  run(edit net, edit ends, 4s)
  expect ends[0].offers() is some((mine, theirs)) and mine.public is none and theirs.public is none
}

test "someone who knows the room but not the secret isn't taken for the peer" {
  var net = Network(Scenario {})
  var ends = [end_at(net, :technician), end_at(net, :customer, secret: 8)]
  ends[1].channel.room = ends[0].channel.room
  run(edit net, edit ends, 4s)
  expect ends.all(end => end.stage is :waiting)
}

test "only a mirror's first answer, in this end's room, is believed" {
  net = Network(Scenario {})
  var end = end_at(net, :technician)
  end.stage = :gathering(net.now + 1s)
  ours = end.channel.header(:locate)
  answers = [
    (servers.meeting, ours, at("192.0.2.1:1")),
    (servers.mirrors[0], Header { ..ours, room: ours.room ^ 1 }, at("192.0.2.1:2")),
    (servers.mirrors[0], ours, at("203.0.113.1:3")),
    (servers.mirrors[0], ours, at("192.0.2.1:4")),
  ]

  for (from, header, seen) in answers {
    end.hear_mirror(net.now, from, header, concat([
      [u8(0); header_size],
      packet.endpoint_bytes(seen),
    ]))
  }

  expect end.seen == [Sighting { endpoint: at("203.0.113.1:3"), at: net.now }, none, none]
}
