// What someone can do who sees every packet, but doesn't know the secret.

import ../core/samples { at }
import ../holepunch { Route, Side }
import ../network { Delivery, Scenario, Weather }
import ./homes { hopeless }
import ./packets { header_size, is_direct_probe, kind_of, side_offset }
import ./wire { Wire, connected_call }

fn finished_call() -> Wire {
  var wire = connected_call(is_relayed: false)
  expect wire.send(:technician, "reboot")
  wire.run_for(1s)
  wire
}

// The customer is ticked first, so that nothing which was due anyway passes for an answer.
fn customer_heeds(edit wire: Wire, route: Route, bytes: [u8]) -> Bool {
  wire.tick(:customer)
  wire.is_heeded(Delivery { at: wire.now(), side: :customer, route, bytes, sent_on: route })
}

test "a payload is refused if it's altered, reflected or from another address" {
  var wire = finished_call()
  packet = copy (wire.delivered.first_where(got => got.bytes.contains("reboot"))
    else panic("the payload arrived"))
  expect customer_heeds(edit wire, packet.route, packet.bytes)
  elsewhere = Route { ..packet.route, remote: at("192.0.2.1:1") }
  expect not customer_heeds(edit wire, elsewhere, packet.bytes)
  for i in 0..packet.bytes.size {
    var altered = copy packet.bytes
    altered[i] ^= 1
    expect not customer_heeds(edit wire, packet.route, altered)
  }

  expect wire.send(:customer, "done")
  own = copy (wire.sent.last() else panic("it was sent"))
  expect not customer_heeds(edit wire, packet.route, own.bytes)
}

test "replaying a whole call from another address changes nothing" {
  var wire = finished_call()
  before = wire.status(:customer)
  for sent in copy wire.sent {
    _ = customer_heeds(
      edit wire,
      Route { local: at("192.168.1.20:5000"), remote: at("192.0.2.1:1") },
      sent.bytes,
    )
  }

  expect before is :connected(_) and wire.status(:customer) == before
}

test "an old call can't be replayed to a new session with the same secret" {
  old_call = finished_call()
  ticket = each(u64(0), u64.max_value())  // The new customer follows, and then it chooses.
  var wire = Wire.adjusted(Scenario {}, (edit setup) => { setup.ticket = ticket })
  for got in old_call.delivered + old_call.delivered {
    if got.side is :customer { _ = customer_heeds(edit wire, got.route, got.bytes) }
  }

  expect wire.status(:customer) == :checking
}

test "a pong that comes by another route doesn't keep a dead path alive" {
  var wire = finished_call()
  pong = copy (wire.delivered.first_where(
    got => got.side is :customer and kind_of(got.bytes) is :pong
  ) else panic("a pong arrived"))
  elsewhere = at("192.0.2.1:1")
  route = each(Route { ..pong.route, remote: elsewhere }, Route { ..pong.route, local: elsewhere })
  wire.network.weather = Weather { loss: 1.0 }
  for _ in 0..30 {
    wire.run_for(1s)
    _ = customer_heeds(edit wire, route, pong.bytes)
  }

  expect wire.status(:customer) == :failed(:path_lost)
}

test "nothing else that comes by the chosen route keeps a dead path alive" {
  var wire = finished_call()
  others = wire.delivered.filter(got => got.side is :customer and kind_of(got.bytes) is not :pong)

  wire.network.weather = Weather { loss: 1.0 }
  for _ in 0..30 {
    wire.run_for(1s)
    for got in others { _ = customer_heeds(edit wire, got.route, got.bytes) }
  }

  expect wire.status(:customer) == :failed(:path_lost)
}

test "junk after a real header is ignored" (pick: u8, junk: List<u8>) {
  var wire = finished_call()
  real = copy wire.delivered[Int(pick) % wire.delivered.size]
  expect not customer_heeds(edit wire, real.route, concat([real.bytes[..header_size], junk]))
  for side in Side.all { expect wire.status(side) is :connected(_) }
}

// A call in the middle of a search that will fail. Its secret is always the same.
fn searching(technician_ticket: u64) -> Wire {
  var wire = Wire.adjusted(hopeless, (edit setup) => {
    if setup.side is :technician { setup.ticket = technician_ticket }
  })

  wire.run_for(200ms)
  wire
}

// The packet by which one end's peer would hear that it had asked for the relay.
fn request_from(side: Side, take wire: Wire) -> Delivery {
  wire.ask_for_relay(side)
  wire.run_for(50ms)
  wire.delivered.last_where(got => got.side != side and kind_of(got.bytes) is :offer)
    else panic("the request arrived")
}

test "a request for the relay is ignored if it's forged, reflected or from an old session" {
  var left_alone = searching(1), attacked = searching(1), asked = searching(1)
  real = request_from(:technician, left_alone)
  for i in 0..real.bytes.size {
    var altered = copy real
    altered.bytes[i] ^= 1
    attacked.hand_over(altered)
  }

  var turned = request_from(:customer, left_alone).bytes
  attacked.hand_over(Delivery { ..real, bytes: turned })
  turned[side_offset] ^= 1
  attacked.hand_over(Delivery { ..real, bytes: turned })
  attacked.hand_over(request_from(:technician, searching(2)))
  _ = attacked.connect()
  _ = left_alone.connect()
  expect attacked.sent == left_alone.sent

  // The real one stops the search, and a late copy of the first offer doesn't start it again.
  already_sent = asked.sent.size
  asked.hand_over(real)
  for got in copy asked.delivered { asked.hand_over(got) }
  _ = asked.connect()
  expect asked.sent[already_sent..].all(
    sent => sent.side is :technician or not is_direct_probe(sent)
  )
}
