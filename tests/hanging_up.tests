// A call stays ended when someone means to end it.

import ../core/samples { at }
import ../holepunch { Route, Side }
import ../network { Delivery, Scenario }
import ./homes { hopeless }
import ./packets { kind_of }
import ./wire { Wire, connected_call }

// The technician makes the final choice in both of these.
fn new_call(is_relayed: Bool) -> Wire {
  Wire(if is_relayed { hopeless } else { Scenario {} }, chooser: :technician)
}

fn ongoing_call(is_relayed: Bool) -> Wire {
  var wire = connected_call(is_relayed, chooser: :technician)
  wire.run_for(5s)
  expect wire.shared_path()?.is_relayed == is_relayed
  wire
}

// Hangs up, and takes the first goodbye off the network just before it arrives.
fn intercept_goodbye(edit wire: Wire, side: Side) -> Delivery {
  wire.hang_up(side)
  loop {
    got = wire.network.next_delivery(wire.now() + 1s) else panic("a goodbye arrives")
    if kind_of(got.bytes) is :goodbye { return got }
  }
}

test "an end that hangs up sends three goodbyes at once, and then neither end sends anything" {
  side = each(Side.all)
  var wire = ongoing_call(each(true, false))
  :connected(path) = wire.status(side) else panic("not connected")
  already_sent = wire.sent.size
  probes = wire.sessions[Int(side)].probes_sent()
  wire.hang_up(side)
  expect wire.status(side) == :failed(:hung_up)
  expect wire.sent.size == already_sent + 3 and wire.sessions[Int(side)].probes_sent() == probes
  expect wire.sent[already_sent..].all(
    sent => kind_of(sent.bytes) is :goodbye and sent.route == path.pair.near
  )

  wire.run_for(10m)
  expect wire.status(side.other()) == :failed(:peer_hung_up)
  expect not wire.send(each(Side.all), "hello")
  expect wire.sent.size == already_sent + 3
}

test "the first goodbye ends the call, and isn't answered even if a ping is due" {
  var wire = ongoing_call(each(true, false))
  goodbye = intercept_goodbye(edit wire, :technician)
  finish = wire.sessions[1].wake_at()
  while wire.network.next_delivery(finish) is not none {}
  expect not wire.is_heeded(goodbye)
  expect wire.status(:customer) == :failed(:peer_hung_up)
}

test "if the goodbyes are lost, the peer finds the path lost" {
  var wire = ongoing_call(each(true, false))
  wire.network.cut_off(:technician, 1s)
  wire.hang_up(:technician)
  wire.run_for(30s)
  expect wire.status(:customer) == :failed(:path_lost)
}

test "an end with no path hangs up in silence" {
  var wire = new_call(true)
  wire.run_for(each(0s, 100ms, 1s))
  expect wire.status(:customer) is :meeting | :checking
  already_sent = wire.sent.size
  wire.hang_up(:customer)
  wire.run_for(10m)
  expect wire.status(:customer) == :failed(:hung_up)
  expect wire.sent[already_sent..].all(sent => sent.side is :technician)
}

test "hanging up after a failure changes nothing" {
  var wire = ongoing_call(false)
  if each(true, false) { wire.hang_up(:technician) } else { wire.network.cut_off(:customer, 1m) }
  wire.run_for(1m)
  already_sent = wire.sent.size
  for side in Side.all {
    before = wire.status(side)
    wire.hang_up(side)
    expect before is :failed(_) and wire.status(side) == before
  }

  expect wire.sent.size == already_sent
}

test "a goodbye is refused if it's altered, reflected or on another route" {
  var wire = ongoing_call(each(true, false))
  var other_ending = copy wire
  reflected = intercept_goodbye(edit other_ending, :customer)
  goodbye = intercept_goodbye(edit wire, :technician)
  elsewhere = at("192.0.2.1:1")
  var fakes: List<Delivery> = [
    Delivery { ..goodbye, bytes: reflected.bytes },
    Delivery { ..goodbye, route: Route { ..goodbye.route, remote: elsewhere } },
    Delivery { ..goodbye, route: Route { ..goodbye.route, local: elsewhere } },
  ]

  for i in 0..goodbye.bytes.size {
    var altered = copy goodbye
    altered.bytes[i] ^= 4
    fakes.push(altered)
  }

  for fake in fakes { wire.hand_over(fake) }
  expect wire.status(:customer) is :connected(_)
}

test "a goodbye that overtakes the acceptance still ends the call" {
  var wire = new_call(each(true, false))
  while wire.status(:customer) is not :connected(_) { wire.run_for(1ms) }
  goodbye = intercept_goodbye(edit wire, :customer)
  expect wire.status(:technician) == :checking
  expect not wire.is_heeded(goodbye)
  expect wire.status(:technician) == :failed(:peer_hung_up)
}

test "once a call has ended, no packet draws an answer or yields a payload" {
  var wire = ongoing_call(each(true, false))
  for side in Side.all { expect wire.send(side, "hello") }
  wire.run_for(1s)
  wire.hang_up(:customer)
  wire.run_for(1s)
  for got in copy wire.delivered { expect not wire.is_heeded(got) }
  expect wire.status(:customer) == :failed(:hung_up)
  expect wire.status(:technician) == :failed(:peer_hung_up)
}
