// A call stays ended when someone means to end it.

import ../call { Call }
import ../core/samples { at }
import ../gateway { Behavior }
import ../holepunch { NotConnected, Outbox, Route, Side }
import ../network { Delivery, Scenario }
import ./homes { scattered }
import ./packets { kind_of }

// The technician makes the final choice.
fn new_call(is_relayed: Bool) -> Call {
  gateway = if is_relayed { scattered } else { Behavior {} }
  Call(Scenario { technician: gateway, customer: gateway }, (edit setup) => {
    setup.ticket = if setup.side is :technician { 1 } else { 0 }
  })
}

fn connected_call(is_relayed: Bool) -> Call {
  var call = new_call(is_relayed)
  call.connect()
  call.run_for(5s)
  expect call.status(:customer) is :connected(path) and path.is_relayed == is_relayed
  call
}

// Hangs up, and takes the first goodbye off the network just before it arrives.
fn intercept_goodbye(edit call: Call, side: Side) -> Delivery {
  call.hang_up(side)
  loop {
    got = call.network.next_delivery(call.network.now + 1s) else panic("a goodbye arrives")
    if kind_of(got.bytes) is :goodbye { return got }
  }
}

// Returns whether a packet drew an answer or yielded a payload.
fn hand_over(edit call: Call, packet: Delivery) -> Bool {
  var outbox = Outbox()
  edit session = call.sessions[Int(packet.side)]
  var heeded =
    session.receive(call.network.now, packet.route, packet.bytes, edit outbox) is not none
  outbox.drain((_, _) => { heeded = true })
  heeded
}

test "an end that hangs up sends three goodbyes at once, and then neither end sends anything" {
  side = each(Side.all)
  var call = connected_call(each(true, false))
  :connected(path) = call.status(side) else panic("not connected")
  already_sent = call.sent.size
  probes = call.sessions[Int(side)].probes_sent()
  call.hang_up(side)
  expect call.status(side) == :failed(:hung_up)
  expect call.sent.size == already_sent + 3 and call.sessions[Int(side)].probes_sent() == probes
  expect call.sent[already_sent..].all(
    sent => kind_of(sent.bytes) is :goodbye and sent.route == path.pair.near
  )

  call.run_for(10m)
  expect call.status(side.other()) == :failed(:peer_hung_up)
  expect call.send(each(Side.all), "hello") fails NotConnected {}
  expect call.sent.size == already_sent + 3
}

test "the first goodbye ends the call, and isn't answered even if a ping is due" {
  var call = connected_call(each(true, false))
  goodbye = intercept_goodbye(edit call, :technician)
  finish = call.sessions[1].wake_at()
  while call.network.next_delivery(finish) is not none {}
  expect not hand_over(edit call, goodbye)
  expect call.status(:customer) == :failed(:peer_hung_up)
}

test "if the goodbyes are lost, the peer finds the path lost" {
  var call = connected_call(each(true, false))
  call.network.cut_off(:technician, 1s)
  call.hang_up(:technician)
  call.run_for(30s)
  expect call.status(:customer) == :failed(:path_lost)
}

test "an end with no path hangs up in silence" {
  var call = new_call(true)
  call.run_for(each(0s, 100ms, 1s))
  expect call.status(:customer) is :meeting | :checking
  already_sent = call.sent.size
  call.hang_up(:customer)
  call.run_for(10m)
  expect call.status(:customer) == :failed(:hung_up)
  expect call.sent[already_sent..].all(sent => sent.side is :technician)
}

test "hanging up after a failure changes nothing" {
  var call = connected_call(false)
  if each(true, false) { call.hang_up(:technician) } else { call.network.cut_off(:customer, 1m) }
  call.run_for(1m)
  already_sent = call.sent.size
  for side in Side.all {
    before = call.status(side)
    call.hang_up(side)
    expect before is :failed(_) and call.status(side) == before
  }

  expect call.sent.size == already_sent
}

test "a goodbye is refused if it's altered, reflected or on another route" {
  var call = connected_call(each(true, false))
  var other_ending = copy call
  reflected = intercept_goodbye(edit other_ending, :customer)
  goodbye = intercept_goodbye(edit call, :technician)
  elsewhere = at("192.0.2.1:1")
  var fakes: List<Delivery> = [
    Delivery { ..goodbye, bytes: reflected.bytes },
    Delivery { ..goodbye, route: Route { ..goodbye.route, remote: elsewhere } },
    Delivery { ..goodbye, route: Route { ..goodbye.route, local: elsewhere } },
  ]

  for i in 0..goodbye.bytes.size {
    var altered = copy goodbye
    altered.bytes[i] ^= 4
    fakes.push(altered)
  }

  for fake in fakes { _ = hand_over(edit call, fake) }
  expect call.status(:customer) is :connected(_)
}

test "a goodbye that overtakes the acceptance still ends the call" {
  var call = new_call(each(true, false))
  while call.status(:customer) is not :connected(_) { call.run_for(1ms) }
  goodbye = intercept_goodbye(edit call, :customer)
  expect call.status(:technician) == :checking
  expect not hand_over(edit call, goodbye)
  expect call.status(:technician) == :failed(:peer_hung_up)
}

test "once a call has ended, no packet draws an answer or yields a payload" {
  var call = connected_call(each(true, false))
  for side in Side.all { call.send(side, "hello") }
  call.run_for(1s)
  call.hang_up(:customer)
  call.run_for(1s)
  for got in copy call.delivered { expect not hand_over(edit call, got) }
  expect call.status(:customer) == :failed(:hung_up)
  expect call.status(:technician) == :failed(:peer_hung_up)
}
