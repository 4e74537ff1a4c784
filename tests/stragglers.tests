// A packet that reaches a server long after it was sent doesn't delay a later attempt.

import ../gateway { Behavior }
import ../holepunch { Options, Side }
import ../network { Scenario, servers }
import ./homes { hopeless, scattered }
import ./packets { Kind, kind_of }
import ./trouble { Fault, first_wanted, suffer }
import ./wire { Fate, Mishap, Wire, reconnects }

// Runs a call in which the customer has to knock, and later sleeps through a restart. Returns at
// the moment that they wake.
fn sleep_after_knocking(take wire: Wire, first_knock: Fate) -> Wire {
  wire.mishaps = [Mishap { side: :customer, to: servers.meeting, fate: first_knock, kind: :knock }]
  wire.run_with(13s, got => got.side is :technician or kind_of(got.bytes) is not :offer)
  expect wire.connect(500ms).attempt == 1 and wire.mishaps.is_empty()
  wire.run_for(5s)
  wire.network.restart_gateway(:customer)
  wire.is_asleep[1] = true
  wire.run_for(40s)
  wire.is_asleep[1] = false
  wire
}

test "a knock that arrives from an old address doesn't keep its sender out of the next attempt" {
  start = Wire(options: [reconnects; 2], chooser: each(Side.all))
  woken_at = sleep_after_knocking(start, :lost_outside).now()
  var wire = sleep_after_knocking(start, :held_until(woken_at - 1s))
  expect wire.now() == woken_at and wire.connect(16s).attempt == 2
}

// Runs a call in which no offer gets through from one end, who then leaves the first attempt while
// it's cut off. Returns when the cut ends.
fn leave_unheard(take wire: Wire, side: Side, first_offer: Fate, cut: Duration) -> Wire {
  wire.mishaps = [Mishap { side, to: servers.meeting, fate: first_offer, kind: :offer }]
  wire.run_with(5s, got => got.side == side or kind_of(got.bytes) is not :offer)
  wire.network.cut_off(side, cut)
  wire.run_for(cut)
  wire
}

test "an offer from an attempt that its sender has left doesn't keep the peer there" {
  start = Wire(options: [reconnects; 2], chooser: each(Side.all))
  var wire = leave_unheard(start, :technician, :held_until(start.now() + 30s), 30s)
  expect wire.connect(1s).attempt == 2
}

test "an offer that comes while its sender must still be there starts an attempt of full length" {
  var wire =
    Wire(gateways([true, true]), [reconnects; 2], chooser: each(Side.all), has_relay: false)
  start = wire.now()
  wire.run_with(26s, got => got.side is :technician or kind_of(got.bytes) is not :offer)
  wire.run_for(1m)
  expect wire.last_report(:customer).status == :reconnecting(:no_path)
  expect 52.5s <= wire.last_report(:customer).at - start <= 53s
}

test "ends whose offers both come late stop knocking once they connect" {
  var wire = Wire(gateways([true, true]), [reconnects; 2], chooser: each(Side.all))
  wire.run_with(1m, got => kind_of(got.bytes) is not :offer)
  expect wire.connect().attempt == 1
  already_sent = wire.sent.size
  wire.run_for(1m)
  expect wire.sent[already_sent..].all(sent => sent.route.remote == servers.relay)
}

test "knocks keep time with the greetings, and go on at that beat after a late offer" {
  var wire = Wire(hopeless, [reconnects; 2], chooser: each(Side.all))
  wire.run_with(1m, got => kind_of(got.bytes) is not :offer)
  own = wire.sent.filter(sent => sent.side is :customer)
  for i, sent in own {
    if kind_of(sent.bytes) is :knock {
      expect kind_of(own[i - 1].bytes) is :hello and own[i - 1].at == sent.at
    }
  }

  // The offer comes just as the next knock is due.
  offer = copy (wire.stopped.last_where(got => got.side is :customer) else panic("one was stopped"))
  last_knock = own.last_where(sent => kind_of(sent.bytes) is :knock) else panic("it has knocked")
  wire.is_asleep = [true, true]
  wire.run_for(last_knock.at + 250ms - wire.now())
  already_sent = wire.sent.size
  wire.hand_over(offer)
  expect wire.sent[already_sent..].map(sent => kind_of(sent.bytes)) == [Kind.knock, :probe]

  wire.is_asleep[1] = false
  wire.run_for(600ms)
  knocks = wire.sent[already_sent..].filter(sent => kind_of(sent.bytes) is :knock)
  expect knocks.map(knock => knock.at - last_knock.at) == [250ms, 500ms, 750ms]
}

type Seconds = u8 where it <= 70

fn gateways(is_scattered: [Bool; 2]) -> Scenario {
  behaviors = is_scattered.map(is_so => if is_so { scattered } else { Behavior {} })
  Scenario { technician: behaviors[0], customer: behaviors[1] }
}

test "however late that offer comes, and however long each end waits, the call is no slower" (
  is_scattered: [Bool; 2],
  side: Side,
  timeouts: [Seconds; 2],
  lateness: u8,
  longer_cut: Seconds,
) {
  options = timeouts.map(seconds => Options { ..reconnects, peer_timeout: 1s + 1s * seconds })
  start = Wire(gateways(is_scattered), [options[0], options[1]], chooser: each(Side.all))
  left_after = 12s + options[Int(side)].peer_timeout
  cut = left_after + 250ms * longer_cut
  var left_alone = leave_unheard(start, side, :lost_outside, cut)
  var haunted =
    leave_unheard(start, side, :held_until(start.now() + left_after + 100ms * lateness), cut)
  expect left_alone.connect().attempt == 2 and haunted.connect().attempt == 2
  expect haunted.now() <= left_alone.now()
}

data Story { is_scattered: [Bool; 2], hears_offers: [Bool; 2], faults: List<(Fault, Seconds)> }

fn is_outage(fault: Fault) -> Bool { fault is :restart(_) | :cut_off(_) | :sleep(_) }

fn Story.start(self) -> Wire {
  Wire(gateways(@is_scattered), [Options { reconnect_timeout: 1h }; 2], chooser: each(Side.all))
}

// Returns when the call came back for the last time.
fn Story.play(self, take wire: Wire) -> MonotonicTime {
  wire.run_with(13s, got => @hears_offers[Int(got.side)] or kind_of(got.bytes) is not :offer)
  wire.run_for(7s)
  expect wire.connect(0s).attempt == 1
  wire.copies_due = none
  wire.network.restart_gateway(:customer)
  for (fault, seconds) in first_wanted(@faults, 3, is_outage) { suffer(edit wire, fault, seconds) }
  wire.run_for(6m)
  expect wire.connect(0s).attempt > 1
  max(wire.last_report(:technician).at, wire.last_report(:customer).at)
}

test "nothing that the servers were sent in the first attempt delays the call by coming again" (
  story: Story,
  lateness: u8,
) {
  left_alone = story.start()
  haunted = Wire { ..left_alone, copies_due: left_alone.now() + 20s + 500ms * lateness }
  expect story.play(haunted) <= story.play(left_alone)
}
