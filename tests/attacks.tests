// What someone can do who sees every packet, but doesn't know the secret.

import ../call { Call }
import ../core/samples { at }
import ../holepunch { Outbox, Route, Side }
import ../network { Delivery, Scenario, Weather }
import ./homes { hopeless }
import ./packets { header_size, is_direct_probe, kind_of, side_offset }
import ./wire { Wire }

fn finished_call() -> Call {
  var call = Call(Scenario {}, (edit _) => {})
  call.connect()
  call.send(:technician, "reboot")
  call.run_for(1s)
  call
}

// Hands a packet to the customer, and returns whether it drew an answer or yielded a payload.
fn is_heeded(edit call: Call, route: Route, bytes: [u8]) -> Bool {
  var outbox = Outbox()
  call.sessions[1].tick(call.network.now, edit outbox)
  outbox.drain((_, _) => {})
  var heeded = call.sessions[1].receive(call.network.now, route, bytes, edit outbox) is not none
  outbox.drain((_, _) => { heeded = true })
  heeded
}

test "a payload is refused if it's altered, reflected or from another address" {
  var call = finished_call()
  packet = copy (call.delivered.first_where(got => got.bytes.contains("reboot"))
    else panic("the payload arrived"))
  expect is_heeded(edit call, packet.route, packet.bytes)
  expect not is_heeded(edit call, Route { ..packet.route, remote: at("192.0.2.1:1") }, packet.bytes)
  for i in 0..packet.bytes.size {
    var altered = copy packet.bytes
    altered[i] ^= 1
    expect not is_heeded(edit call, packet.route, altered)
  }

  call.send(:customer, "done")
  own = copy (call.sent.last() else panic("it was sent"))
  expect not is_heeded(edit call, packet.route, own.bytes)
}

test "replaying a whole call from another address changes nothing" {
  var call = finished_call()
  before = call.status(:customer)
  for sent in copy call.sent {
    _ = is_heeded(
      edit call,
      Route { local: at("192.168.1.20:5000"), remote: at("192.0.2.1:1") },
      sent.bytes,
    )
  }

  expect before is :connected(_) and call.status(:customer) == before
}

test "an old call can't be replayed to a new session with the same secret" {
  old_call = finished_call()
  ticket = each(u64(0), u64.max_value())  // The new customer follows, and then it chooses.
  var call = Call(Scenario {}, (edit setup) => { setup.ticket = ticket })
  for got in old_call.delivered + old_call.delivered {
    if got.side is :customer { _ = is_heeded(edit call, got.route, got.bytes) }
  }

  expect call.status(:customer) == :checking
}

test "a pong that comes by another route doesn't keep a dead path alive" {
  var call = finished_call()
  pong = copy (call.delivered.first_where(
    got => got.side is :customer and kind_of(got.bytes) is :pong
  ) else panic("a pong arrived"))
  elsewhere = at("192.0.2.1:1")
  route = each(Route { ..pong.route, remote: elsewhere }, Route { ..pong.route, local: elsewhere })
  call.network.weather = Weather { loss: 1.0 }
  for _ in 0..30 {
    call.run_for(1s)
    _ = is_heeded(edit call, route, pong.bytes)
  }

  expect call.status(:customer) == :failed(:path_lost)
}

test "nothing else that comes by the chosen route keeps a dead path alive" {
  var call = finished_call()
  others =
    call.delivered.filter(got => { got.side is :customer and kind_of(got.bytes) is not :pong })

  call.network.weather = Weather { loss: 1.0 }
  for _ in 0..30 {
    call.run_for(1s)
    for got in others { _ = is_heeded(edit call, got.route, got.bytes) }
  }

  expect call.status(:customer) == :failed(:path_lost)
}

test "junk after a real header is ignored" (pick: u8, junk: List<u8>) {
  var call = finished_call()
  real = copy call.delivered[Int(pick) % call.delivered.size]
  expect not is_heeded(edit call, real.route, concat([real.bytes[..header_size], junk]))
  for side in Side.all { expect call.status(side) is :connected(_) }
}

// A call in the middle of a search that will fail. Its secret is always the same.
fn searching(technician_ticket: u64) -> Wire {
  var wire = Wire.adjusted(hopeless, (edit setup) => {
    if setup.side is :technician { setup.ticket = technician_ticket }
  })

  wire.run_for(200ms)
  wire
}

// The packet by which one end's peer would hear that it had asked for the relay.
fn request_from(side: Side, take wire: Wire) -> Delivery {
  wire.ask_for_relay(side)
  wire.run_for(50ms)
  wire.delivered.last_where(got => got.side != side and kind_of(got.bytes) is :offer)
    else panic("the request arrived")
}

test "a request for the relay is ignored if it's forged, reflected or from an old session" {
  var left_alone = searching(1), attacked = searching(1), asked = searching(1)
  real = request_from(:technician, left_alone)
  for i in 0..real.bytes.size {
    var altered = copy real
    altered.bytes[i] ^= 1
    attacked.hand_over(altered)
  }

  var turned = request_from(:customer, left_alone).bytes
  attacked.hand_over(Delivery { ..real, bytes: turned })
  turned[side_offset] ^= 1
  attacked.hand_over(Delivery { ..real, bytes: turned })
  attacked.hand_over(request_from(:technician, searching(2)))
  _ = attacked.connect()
  _ = left_alone.connect()
  expect attacked.sent == left_alone.sent

  // The real one stops the search, and a late copy of the first offer doesn't start it again.
  already_sent = asked.sent.size
  asked.hand_over(real)
  for got in copy asked.delivered { asked.hand_over(got) }
  _ = asked.connect()
  expect asked.sent[already_sent..].all(
    sent => sent.side is :technician or not is_direct_probe(sent)
  )
}
