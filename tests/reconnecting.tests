// A call comes back by itself after its path is lost.

import ../gateway { Behavior }
import ../holepunch { Options, Side }
import ../network { Scenario, servers }
import ./homes { hopeless, scattered, sequential }
import ./packets { is_from_server, kind_of, room_of }
import ./wire { Report, Wire, reconnects }

// A call that connected five seconds ago.
fn ongoing(scenario: Scenario = Scenario {}, options: [Options; 2] = [reconnects; 2]) -> Wire {
  var wire = Wire(scenario, options)
  expect wire.connect().attempt == 1
  wire.run_for(5s)
  wire
}

// Returns when an end began to reconnect, which has to be the last thing before it connected.
fn reconnected_from(wire: Wire, side: Side) -> Report {
  [lost, found] = wire.reports[Int(side)].last_items(2) else panic("the status has changed")
  expect found.status is :connected(_)
  lost
}

test "a direct call survives a restart, and another ten minutes later" {
  var wire = ongoing()
  for attempt in [u64(2), 3] {
    restarted_at = wire.now()
    wire.network.restart_gateway(:customer)
    while Side.all.any(side => wire.status(side) is :connected(_)) { wire.run_for(10ms) }
    for side in Side.all { expect not wire.send(side, "refused") }

    path = wire.connect(restarted_at + 30s - wire.now())
    expect path.attempt == attempt and not path.is_relayed
    for side in Side.all {
      lost = reconnected_from(wire, side)
      expect lost.status == :reconnecting(:path_lost)
      if attempt == 2 { expect 24.9s <= lost.at - restarted_at <= 25s }
    }

    wire.expect_payloads_to_cross("hello")
    wire.run_for(restarted_at + 10m - wire.now())
  }
}

test "a relayed call comes back at once, though its old address still holds a seat" {
  options = Options { ..reconnects, probe_budget: 8 }
  var wire = ongoing(hopeless, [options; 2])
  expect wire.shared_path() is some(path) and path.is_relayed
  wire.network.restart_gateway(:customer)
  wire.run_for(35s)
  expect wire.shared_path() is some(path) and path.is_relayed and path.attempt == 2
  for side in Side.all {
    probes = wire.sent.filter(sent => sent.side == side and kind_of(sent.bytes) is :probe)
    counts = probes.chunks_by(sent => room_of(sent.bytes)).map(attempt => attempt.size)
    expect counts == [8, 8] and wire.sessions[Int(side)].probes_sent() == 8
  }
}

test "a direct pair that dies before the ends commit is followed by the relay" {
  var wire = Wire(options: [reconnects; 2])
  start = wire.now()
  while not wire.delivered.any(got => kind_of(got.bytes) is :reply) {
    wire.step(start + 1s, _ => true)
  }

  wire.run_with(start + 35s - wire.now(), is_from_server)
  expect wire.shared_path() is some(path) and path.is_relayed and path.attempt == 2
  for side in Side.all {
    lost = reconnected_from(wire, side)
    expect lost.status == :reconnecting(:no_path) and 26.5s <= lost.at - start <= 27s
  }

  // The next attempt probes afresh, and finds that the direct pair works again.
  wire.network.restart_gateway(:technician)
  wire.run_for(35s)
  expect wire.shared_path() is some(path) and not path.is_relayed and path.attempt == 3
}

// Until the gateway forgets its ports for the mirrors, they can't see how far it has moved on.
test "a busy sequential gateway is punched again, unless it was measured within its idle timeout" {
  busy = Behavior { ..sequential, background_flows: 5, idle_timeout: 2m }
  var wire = ongoing(Scenario { technician: busy, customer: busy, seed: u64(each(0..4)) })
  is_recent = each(true, false)
  if not is_recent { wire.run_for(2m) }
  wire.network.restart_gateway(:customer)
  wire.run_for(45s)
  expect wire.shared_path() is some(path) and path.attempt == 2 and path.is_relayed == is_recent
}

test "a call survives a sleep of 40 seconds" {
  var wire = ongoing()
  wire.is_asleep[1] = true
  wire.run_for(40s)
  expect wire.status(:technician) == :reconnecting(:path_lost)
  expect wire.sessions[0].probes_sent() == 0
  wire.is_asleep[1] = false
  wire.run_for(20s)
  expect wire.shared_path()?.attempt == 2
}

test "no packet from before a restart disturbs the next attempt" {
  var wire = ongoing()
  wire.expect_payloads_to_cross("old")
  recorded = copy wire.delivered
  restarted_at = wire.now()
  wire.network.restart_gateway(:customer)

  // The shorter pause hands them over at every stage of the new attempt.
  (pause, length) = each((1s, 630s), (10ms, 31s))
  var next_replay: [MonotonicTime?; 2] = [none, none]
  while wire.now() < restarted_at + length {
    wire.step(wire.now() + 10ms, _ => true)
    for side in Side.all {
      edit next = next_replay[Int(side)]
      if next is none and wire.status(side) is :reconnecting(_) { next = wire.now() }
      if next is some(at) and at <= wire.now() {
        for packet in recorded {
          if packet.side == side { wire.hand_over(packet) }
        }

        next = at + pause
      }
    }
  }

  expect wire.shared_path() is some(path) and not path.is_relayed and path.attempt == 2
  expect wire.last_report(each(Side.all)).at - restarted_at <= 30s
  expect wire.payloads.size == 2
}

test "an end whose peer doesn't reconnect fails exactly reconnect_timeout after the loss" {
  var today = ongoing(options: [Options {}; 2])
  var wire = ongoing(options: [Options { reconnect_timeout: 60s }, Options {}])
  cut_and_wait(edit today)
  cut_and_wait(edit wire)
  expect wire.reports[1] == today.reports[1] and wire.status(:customer) == :failed(:path_lost)

  lost_at = today.last_report(:technician).at
  expect wire.reports[0].last_items(2) == [
    Report { at: lost_at, status: :reconnecting(:path_lost) },
    Report { at: lost_at + 60s, status: :failed(:path_lost) },
  ]
  expect wire.sent.all(sent => sent.at < lost_at + 60s)
}

fn cut_and_wait(edit wire: Wire) {
  wire.network.cut_off(:customer, 30s)
  wire.run_for(10m)
}

test "an end that's told of a hang-up doesn't reconnect, and one that isn't tries in vain" {
  var wire = ongoing(hopeless)
  is_told = each(true, false)
  (start, already_sent) = (wire.now(), wire.sent.size)
  wire.hang_up(:technician)
  wire.run_with(1s, _ => is_told)
  wire.run_for(10m)
  expect wire.last_report(:technician) == Report { at: start, status: :failed(:hung_up) }
  expect wire.sent[already_sent..].count(sent => sent.side is :technician) == 3
  if is_told {
    expect wire.last_report(:customer)
      == Report { at: start + 40ms, status: :failed(:peer_hung_up) }
    expect wire.sent.size == already_sent + 3
  } else {
    [lost, failed] = wire.reports[1].last_items(2) else panic("the status has changed")
    expect lost.status == :reconnecting(:path_lost) and lost.at - start <= 30s
    expect failed == Report { at: lost.at + 5m, status: :failed(:path_lost) }
  }
}

test "an end that hangs up while it's reconnecting sends nothing, and stays away" {
  var wire = ongoing()
  wire.network.restart_gateway(:customer)
  wire.run_for(each(25s, 25.2s))
  expect wire.status(:customer) == :reconnecting(:path_lost)
  already_sent = wire.sent.size
  wire.hang_up(:customer)
  wire.run_for(10m)
  expect wire.status(:customer) == :failed(:hung_up)
  expect wire.status(:technician) == :failed(:path_lost)
  expect wire.sent[already_sent..].all(sent => sent.side is :technician)
}

test "an attempt that has the offer in time runs to its end, and the first reason is kept" {
  var wire = ongoing(options: [Options { reconnect_timeout: 60s }; 2])
  wire.run_with(80s, got => got.route.remote == servers.meeting)
  expect wire.status(:customer) == :reconnecting(:path_lost)
  lost_at = wire.last_report(:customer).at

  // Each attempt waits 1.5s for the mirrors and then lasts 26.5s, so the third ends after 84s.
  works_again = each(true, false)
  wire.run_with(lost_at + 70s - wire.now(), got => got.route.remote == servers.meeting)
  wire.run_with(5m, got => works_again or got.route.remote == servers.meeting)
  [lost, last] = wire.reports[1].last_items(2) else panic("the status has changed")
  expect lost.at == lost_at
  if works_again {
    expect last.status is :connected(path) and path.attempt == 4
  } else {
    expect last.status == :failed(:path_lost) and 84s <= last.at - lost_at <= 85s
  }
}

test "each loss gets the whole reconnect_timeout, and meeting_timeout no longer applies" {
  var wire = ongoing(options: [Options { reconnect_timeout: 60s, meeting_timeout: 1s }; 2])
  for attempt in [u64(2), 3, 4] {
    wire.network.cut_off(each(Side.all), 74s)
    wire.run_for(80s)
    expect wire.shared_path()?.attempt == attempt
  }
}

test "a peer that never came isn't waited for again" {
  var wire = Wire(options: [reconnects; 2])
  wire.is_asleep[1] = true
  start = wire.now()
  wire.run_for(10m)
  expect wire.last_report(:technician)
    == Report { at: start + 2m, status: :failed(:peer_never_came) }
}

test "the pace holds from one attempt to the next" {
  // A path is lost within two seconds of the cut, long before another probe is due.
  options = Options { ..reconnects, pace: 20s, rounds: 0, keepalive: 1s, peer_timeout: 1s }
  var wire = Wire(options: [options; 2])
  _ = wire.connect()
  wire.network.cut_off(:customer, 3s)
  wire.run_for(30s)
  expect wire.shared_path()?.attempt == 2
  side = each(Side.all)
  probes = wire.sent.filter(sent => sent.side == side and kind_of(sent.bytes) is :probe)
  expect probes.size == 2 and probes[1].at - probes[0].at == 20s
}

test "a call survives 300 restarts, each while the last attempt's seats are still held" {
  var wire = ongoing(Scenario { technician: each(Behavior {}, scattered) })
  role = wire.sessions[0].role()
  for restarts in u64(1)..=300 {
    wire.network.restart_gateway(Side.all[Int(restarts % 2)])
    wire.run_for(35s)
    expect wire.shared_path()?.attempt == restarts + 1 and wire.sessions[0].role() == role
  }
}
