// What someone can do who sees every packet, but doesn't know the secret.

import ../call { Call }
import ../core/samples { at }
import ../holepunch { Outbox, Route, Side }
import ../network { Scenario, Weather }

fn finished_call() -> Call {
  var call = Call(Scenario {}, (edit _) => {})
  call.connect()
  call.send(:technician, "reboot")
  call.run_for(1s)
  call
}

// Hands a packet to the customer, and returns whether it drew an answer or yielded a payload.
fn is_heeded(edit call: Call, route: Route, bytes: [u8]) -> Bool {
  var outbox = Outbox()
  call.sessions[1].tick(call.network.now, edit outbox)
  outbox.drain((_, _) => {})
  var heeded = call.sessions[1].receive(call.network.now, route, bytes, edit outbox) is not none
  outbox.drain((_, _) => { heeded = true })
  heeded
}

test "a payload is refused if it's altered, reflected or from another address" {
  var call = finished_call()
  packet = copy (call.delivered.first_where(got => got.bytes.contains("reboot"))
    else panic("the payload arrived"))
  expect is_heeded(edit call, packet.route, packet.bytes)
  expect not is_heeded(edit call, Route { ..packet.route, remote: at("192.0.2.1:1") }, packet.bytes)
  for i in 0..packet.bytes.size {
    var altered = copy packet.bytes
    altered[i] ^= 1
    expect not is_heeded(edit call, packet.route, altered)
  }

  call.send(:customer, "done")
  own = copy (call.sent.last() else panic("it was sent"))
  expect not is_heeded(edit call, packet.route, own.bytes)
}

test "replaying a whole call from another address changes nothing" {
  var call = finished_call()
  before = call.status(:customer)
  for sent in copy call.sent {
    _ = is_heeded(
      edit call,
      Route { local: at("192.168.1.20:5000"), remote: at("192.0.2.1:1") },
      sent.bytes,
    )
  }

  expect before is :connected(_) and call.status(:customer) == before
}

test "an old call can't be replayed to a new session with the same secret" {
  old_call = finished_call()
  ticket = each(u64(0), u64.max_value())  // The new customer follows, and then it chooses.
  var call = Call(Scenario {}, (edit setup) => { setup.ticket = ticket })
  for got in old_call.delivered + old_call.delivered {
    if got.side is :customer { _ = is_heeded(edit call, got.route, got.bytes) }
  }

  expect call.status(:customer) == :checking
}

test "a pong that comes by another route doesn't keep a dead path alive" {
  var call = finished_call()
  pong = copy (call.delivered.first_where(
    got => got.side is :customer and got.bytes[1] == 3 and got.bytes[11] == 7
  ) else panic("a pong arrived"))
  elsewhere = at("192.0.2.1:1")
  route = each(Route { ..pong.route, remote: elsewhere }, Route { ..pong.route, local: elsewhere })
  call.network.weather = Weather { loss: 1.0 }
  for _ in 0..30 {
    call.run_for(1s)
    _ = is_heeded(edit call, route, pong.bytes)
  }

  expect call.status(:customer) == :failed(:path_lost)
}

test "nothing else that comes by the chosen route keeps a dead path alive" {
  var call = finished_call()
  others = call.delivered.filter(got => {
    got.side is :customer and not (got.bytes[1] == 3 and got.bytes[11] == 7)
  })

  call.network.weather = Weather { loss: 1.0 }
  for _ in 0..30 {
    call.run_for(1s)
    for got in others { _ = is_heeded(edit call, got.route, got.bytes) }
  }

  expect call.status(:customer) == :failed(:path_lost)
}

test "junk after a real header is ignored" (pick: u8, junk: List<u8>) {
  var call = finished_call()
  real = copy call.delivered[Int(pick) % call.delivered.size]
  expect not is_heeded(edit call, real.route, concat([real.bytes[..11], junk]))
  for side in Side.all { expect call.status(side) is :connected(_) }
}
