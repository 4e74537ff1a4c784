// The ends find each other though one fails an attempt that the other never got going.

import ../gateway { Behavior }
import ../holepunch { Options, Side }
import ../network { Delivery, Scenario }
import ./homes { scattered }
import ./packets { kind_of, room_of }
import ./wire { Wire, reconnects }

fn reconnecting_call() -> Wire { Wire(options: [reconnects; 2]) }

// Runs until an end has made a new offer. The peer's own offer may be kept from it.
fn run_until_offer(edit wire: Wire, side: Side, hears_offer: Bool) {
  (start, already_sent) = (wire.now(), wire.sent.size)
  while not wire.sent[already_sent..].any(
    sent => sent.side == side and kind_of(sent.bytes) is :offer
  ) {
    expect wire.now() < start + 1m
    wire.step(start + 1m, got => hears_offer or not is_offer_for(side, got))
  }
}

fn is_offer_for(side: Side, packet: Delivery) -> Bool {
  packet.side == side and kind_of(packet.bytes) is :offer
}

test "the ends meet again though one hears nothing for a minute after its new offer" {
  (deaf, restarted) = (each(Side.all), each(Side.all))
  var wire = reconnecting_call()
  _ = wire.connect()
  wire.run_for(5s)
  wire.network.restart_gateway(restarted)
  run_until_offer(edit wire, deaf, hears_offer: each(true, false))
  wire.run_with(60s, got => got.side != deaf)
  expect wire.connect(1s).attempt == 3
  for side in Side.all {
    expect wire.reports[Int(side)].last_items(2)[0].status == :reconnecting(:path_lost)
  }
}

test "an end left behind in its first attempt reports no_path, and outlasts meeting_timeout" {
  gateway = each(Behavior {}, scattered)
  options = Options { ..reconnects, meeting_timeout: 30s }
  var wire = Wire(Scenario { technician: gateway, customer: gateway }, [options; 2])
  wire.run_with(40s, got => not is_offer_for(:customer, got))
  expect wire.reports[1].map(report => report.status) == [:meeting, :reconnecting(:no_path)]
  expect wire.connect(30s).attempt >= 2
}

test "an end that makes one attempt isn't drawn into a second" {
  var wire = Wire(options: [reconnects, Options {}])
  wire.run_with(3m, got => not is_offer_for(:customer, got))
  expect wire.reports[1].map(report => report.status) == [:meeting, :failed(:peer_never_came)]
  rooms = wire.sent.filter(sent => sent.side is :customer).map(sent => room_of(sent.bytes))
  expect Set.of(rooms).size == 1
}

test "a restart during the attempt that fails doesn't keep the ends apart" {
  var wire = reconnecting_call()
  lead = each(5s, 15s, 26s)
  wire.run_with(lead, got => not is_offer_for(:customer, got))
  expect wire.status(:technician) == :checking and wire.status(:customer) == :meeting
  wire.network.restart_gateway(each(Side.all))
  wire.run_with(26.5s - lead, got => not is_offer_for(:customer, got))
  expect wire.connect(2s).attempt == 2
}

test "an end that was stuck itself, at an old address, can still tell its peer to move on" {
  var wire = reconnecting_call()
  wire.run_with(15s, got => kind_of(got.bytes) is not :offer)
  wire.run_with(1s, got => not is_offer_for(:customer, got))
  expect wire.status(:technician) == :checking
  wire.network.restart_gateway(:technician)
  expect wire.connect(30s).attempt == 2
}

test "two ends that are both stuck don't send each other on" {
  var wire = reconnecting_call()
  wire.run_with(1m, got => kind_of(got.bytes) is not :offer)

  // The server passes on no knock here, but someone on the wire could.
  knocks = wire.sent.filter(sent => kind_of(sent.bytes) is :knock)
  expect Side.all.all(side => knocks.any(sent => sent.side == side))
  for knock in knocks { wire.pass_on(knock) }
  expect wire.connect(1s).attempt == 1
}

test "a knock doesn't delay the attempt after a later loss" {
  var wire = reconnecting_call()
  wire.run_with(15s, got => kind_of(got.bytes) is not :offer)
  _ = wire.connect()
  wire.network.restart_gateway(each(Side.all))
  wire.run_for(31s)
  expect wire.shared_path()?.attempt == 2
}

test "the news that the peer has left moves an end on only once, and only if it's genuine" {
  var wire = reconnecting_call()
  wire.run_with(26s, got => not is_offer_for(:customer, got))
  stuck = copy wire
  wire.run_with(10s, got => not is_offer_for(:customer, got))
  first_room = room_of(wire.sent[0].bytes)
  news = copy (wire.delivered.first_where(
    got => got.side is :customer and room_of(got.bytes) != first_room
  ) else panic("the customer was told"))

  // It's stuck again, in the second attempt.
  for _ in 0..3 { wire.hand_over(news) }
  expect wire.connect(1s).attempt == 2

  var fooled = copy stuck
  for i in 0..news.bytes.size {
    var altered = copy news
    altered.bytes[i] ^= 1
    fooled.hand_over(altered)
  }

  for own in stuck.sent {
    if own.side is :customer { fooled.hand_over(Delivery { ..news, bytes: own.bytes }) }
  }

  expect fooled.status(:customer) == :meeting
  fooled.hand_over(news)
  expect fooled.status(:customer) == :reconnecting(:no_path)
}

test "an end whose address changes again while it's reconnecting waits out seat_timeout" {
  var wire = reconnecting_call()
  _ = wire.connect()
  wire.is_asleep[0] = true
  wire.run_for(40s)
  wire.network.restart_gateway(:customer)
  wire.is_asleep[0] = false
  wire.run_for(119s)
  expect wire.status(each(Side.all)) == :reconnecting(:path_lost)
  expect wire.connect(2s).attempt == 2
}
