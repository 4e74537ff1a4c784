// Which pongs keep a path alive. Packets are read by their offsets, and not by the package's
// decoders.

import ../call { Call }
import ../gateway { Behavior }
import ../holepunch { Options, Outbox, Side }
import ../network { Delivery, Scenario, Weather }

fn is_ping(bytes: [u8]) -> Bool { bytes[1] == 3 and bytes[11] == 6 }
fn is_pong(bytes: [u8]) -> Bool { bytes[1] == 3 and bytes[11] == 7 }

fn connected_call(is_relayed: Bool, options: Options = Options {}) -> Call {
  gateway = if is_relayed { Behavior { mapping: :random } } else { Behavior {} }
  var call = Call(Scenario { technician: gateway, customer: gateway }, (edit setup) => {
    setup.options = options
  })

  call.connect()
  for side in Side.all {
    expect call.status(side) is :connected(path) and path.is_relayed == is_relayed
  }

  call
}

// A call that has been idle for 61s, with someone on the wire who can stop packets and hand them
// over.
type Tap { call: Call, stopped: List<Delivery> = [], lost_at: [MonotonicTime?; 2] = [none, none] }

fn Tap.new(is_relayed: Bool) -> Tap {
  var call = connected_call(is_relayed)
  call.run_for(61s)
  Tap { call }
}

fn Tap.now(self) -> MonotonicTime { @call.network.now }

fn Tap.last_received(self, side: Side, is_wanted: fn([u8]) -> Bool) -> Delivery {
  @call.delivered.last_where(got => got.side == side and is_wanted(got.bytes))
    else panic("one arrived")
}

fn Tap.hand_over(edit self, packet: Delivery) {
  var outbox = Outbox()
  _ = @call.sessions[Int(packet.side)].receive(@now(), packet.route, packet.bytes, edit outbox)
  outbox.drain((route, bytes) => @call.network.send(packet.side, route, bytes))
}

fn Tap.run_for(edit self, length: Duration, arrives: fn(Delivery) -> Bool) {
  finish = @now() + length
  while @now() < finish {
    wake = min(finish, min(@call.sessions[0].wake_at(), @call.sessions[1].wake_at()))
    if @call.network.next_delivery(wake) is some(packet) {
      if arrives(packet) { @hand_over(packet) } else { @stopped.push(packet) }
    }

    for side in Side.all {
      var outbox = Outbox()
      @call.sessions[Int(side)].tick(@now(), edit outbox)
      outbox.drain((route, bytes) => @call.network.send(side, route, bytes))
      if @lost_at[Int(side)] is none and @call.status(side) == :failed(:path_lost) {
        @lost_at[Int(side)] = @now()
      }
    }
  }
}

// Cuts the network, hands over these packets each second, and returns how long an end took to
// report it.
fn time_to_notice(take tap: Tap, side: Side, copies: [Delivery]) -> Duration? {
  cut_at = tap.now()
  for _ in 0..60 {
    tap.run_for(1s, _ => false)
    for packet in copies { tap.hand_over(packet) }
  }

  (try tap.lost_at[Int(side)]) - cut_at
}

test "copies of the last pong don't keep a dead path alive" {
  tap = Tap(each(false, true))
  taken = time_to_notice(tap, :technician, [tap.last_received(:technician, is_pong)])
  expect taken is some(delay) and delay <= 30s
  expect taken == time_to_notice(tap, :technician, [])
}

test "copies of every packet that an end ever received don't keep a dead path alive" {
  tap = Tap(each(true, false))
  taken = time_to_notice(tap, :customer, tap.call.delivered.filter(got => got.side is :customer))
  expect taken is not none
  expect taken == time_to_notice(tap, :customer, [])
}

test "fresh answers to a copy of an old ping don't keep a one-way path alive" {
  var tap = Tap(each(false, true))
  ping = tap.last_received(:customer, is_ping)
  for _ in 0..30 {
    tap.hand_over(ping)
    tap.run_for(1s, got => got.side is :technician)
  }

  expect tap.call.status(:technician) == :failed(:path_lost)
}

test "of the pongs that were held back, only the first counts" {
  var tap = Tap(each(false, true))
  tap.run_for(tap.call.sessions[0].wake_at() - tap.now(), _ => true)
  tap.run_for(10s, got => not (got.side is :technician and is_pong(got.bytes)))
  held = copy tap.stopped
  expect held.size == 40

  for second, pong in held[..30] {
    if second == 20 { expect tap.call.status(:technician) is :connected(_) }
    tap.hand_over(pong)
    tap.run_for(1s, _ => false)
  }

  expect tap.call.status(:technician) == :failed(:path_lost)
}

test "a path stays up when its round trip grows" {
  (keepalive, round_trip) = each((15s, 10s), (1s, 2s))
  is_relayed = each(false, true)
  var call = connected_call(is_relayed, Options { keepalive })
  call.network.weather = Weather { latency: round_trip / if is_relayed { 4 } else { 2 } }
  call.run_for(10m)
  for side in Side.all { expect call.status(side) is :connected(_) }
}

test "a payload that comes twice is returned twice" {
  var call = connected_call(each(false, true)), outbox = Outbox()
  call.send(:technician, "reboot")
  call.run_for(1s)
  packet = copy (call.delivered.first_where(got => got.bytes.contains("reboot"))
    else panic("the payload arrived"))
  expect packet.bytes.size == "reboot".size + 19
  for _ in 0..2 {
    payload = call.sessions[1].receive(call.network.now, packet.route, packet.bytes, edit outbox)
    expect payload == "reboot".bytes
  }
}
