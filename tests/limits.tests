// Limits that README.md warns of, with each end as the chooser. Times are from the call's start.

import ../core/samples { time }
import ../gateway { Behavior }
import ../holepunch { Interval, Options, Path, Session, Setup, Side, Status }
import ../network { Scenario, servers }
import ./homes { hopeless, scattered, sequential }
import ./packets { kind_of }
import ./wire { Report, Wire, ticket_of }

fn run_until(edit wire: Wire, elapsed: Duration) { wire.run_for(elapsed - wire.network.elapsed()) }

// Expects that neither end connects before `from`, and returns the path that both have by `to`.
fn connect_between(edit wire: Wire, from: Duration, to: Duration) -> Path {
  run_until(edit wire, from)
  for side in Side.all { expect wire.status(side) is :meeting | :checking }
  wire.connect(to - from)
}

test "a request for the relay doesn't reach the peer after the meeting server's seat_timeout" {
  (asked_at, from, to) = each((115s, 115s, 116s), (125s, 258s, 259s))
  gateway = Behavior { ..scattered, idle_timeout: 1h }
  scenario = Scenario { technician: gateway, customer: gateway }
  options = Options { rounds: 255, retry: 1s, direct_timeout: 5m }
  var wire = Wire(scenario, [options; 2], chooser: each(Side.all))
  run_until(edit wire, asked_at)
  wire.ask_for_relay(:technician)
  expect connect_between(edit wire, from, to).is_relayed
}

test "after a request, a long direct_timeout slows the recovery from lost probes" {
  (direct_timeout, from, to) = each((30s, 1.3s, 1.5s), (1h, 6.3s, 6.5s))
  var wire = Wire(hopeless, [Options { direct_timeout }; 2], chooser: each(Side.all))
  all_running = copy wire.network.running
  relay = servers.relay else panic("there's a relay")
  _ = wire.network.running.swap_remove(relay)
  wire.ask_for_relay(:technician)
  run_until(edit wire, 1s)
  wire.network.running[relay] = all_running[relay]
  expect connect_between(edit wire, from, to).is_relayed
}

// The customer's gateway restarts while they wait for a technician who's cut off.
fn restarted_while_waiting(options: Options) -> Wire {
  var wire = Wire(options: [options; 2], chooser: each(Side.all))
  wire.network.cut_off(:technician, 20s)
  run_until(edit wire, 10s)
  wire.network.restart_gateway(:customer)
  wire
}

test "the default meeting_timeout doesn't outlast the seat of an address that has changed" {
  var wire = restarted_while_waiting(Options {})
  run_until(edit wire, 10m)
  expect wire.last_report(each(Side.all))
    == Report { at: time(120s), status: :failed(:peer_never_came) }
}

test "a longer meeting_timeout waits that seat out" {
  var wire = restarted_while_waiting(Options { meeting_timeout: 10m })
  path = connect_between(edit wire, 130s, 131s)
  expect not path.is_relayed and path.attempt == 1
}

// The customer's gateway restarts, and the technician is slow to notice.
fn lost_at_different_times(reconnect_timeout: Interval) -> Wire {
  options = Options { reconnect_timeout }
  slow = Options { ..options, peer_timeout: 2m }
  var wire = Wire(options: [slow, options], chooser: each(Side.all))
  _ = wire.connect()
  wire.run_for(5s)
  wire.network.restart_gateway(:customer)
  wire
}

test "an end can stop reconnecting before its peer has noticed the loss" {
  var wire = lost_at_different_times(reconnect_timeout: 1m)
  path = wire.status(:technician)
  expect path is :connected(_)
  timeline: List<(Duration, Side, Status)> = [
    (31s, :customer, :reconnecting(:path_lost)),
    (89s, :customer, :reconnecting(:path_lost)),
    (91s, :customer, :failed(:path_lost)),
    (134s, :technician, path),
    (136s, :technician, :reconnecting(:path_lost)),
    (196s, :technician, :failed(:path_lost)),
  ]

  for (elapsed, side, status) in timeline {
    run_until(edit wire, elapsed)
    expect wire.status(side) == status
  }
}

test "a reconnect_timeout that allows for the peer's timeouts brings the call back" {
  var wire = lost_at_different_times(reconnect_timeout: 3m)
  run_until(edit wire, 136s)
  expect wire.shared_path() is some(path) and not path.is_relayed and path.attempt == 2
}

// Makes five calls through the same two sequential gateways, and returns which were relayed.
fn relayed_calls(has_new_ports: Bool) -> List<Bool> {
  chooser = each(Side.all)
  var wire = Wire(Scenario { technician: sequential, customer: sequential }), relayed = List<Bool>()
  for number in u8(0)..5 {
    for side in Side.all {
      var socket = wire.network.sockets(side)[0]
      if has_new_ports { socket.port += number }
      ticket = ticket_of(side, chooser)
      setup = Setup { side, secret: [number; 16], ticket, sockets: [socket], servers }
      wire.sessions[Int(side)] = Session(wire.now(), setup)
    }

    relayed.push(wire.connect(30s).is_relayed)
    wire.run_for(10s)
    wire.hang_up(:technician)
    wire.run_for(5s)
    wire.network.restart_gateway(:customer)
  }

  relayed
}

test "calls from the same sockets come to be relayed between sequential gateways" {
  expect relayed_calls(has_new_ports: false) is [false, false, _, true, true]
}

test "calls from new ports stay direct" { expect relayed_calls(has_new_ports: true) == [false; 5] }

test "an end whose sweep was cut short replies on routes that it never probed" {
  gateway = Behavior { ..sequential, filter: :address }
  scenario = Scenario { technician: gateway, customer: gateway }
  hasty = Options { pace: 250ms, direct_timeout: 1s }
  var wire = Wire(scenario, [hasty, Options {}], chooser: each(Side.all))
  wire.expect_relayed(5s)
  own = wire.sent.filter(sent => sent.side is :technician)
  probed = own.filter(sent => kind_of(sent.bytes) is :probe).map(probe => probe.route)
  expect own.any(sent => kind_of(sent.bytes) is :reply and not probed.has(sent.route))
}

test "a peer's short keepalive sets how much this end sends" {
  var wire = Wire(options: [Options {}, Options { keepalive: 1ms }], chooser: each(Side.all))
  _ = wire.connect()
  wire.run_for(1s)
  already_sent = wire.sent.size
  wire.run_for(1s)
  expect wire.sent[already_sent..].count(sent => sent.side is :technician) == 2000
}
