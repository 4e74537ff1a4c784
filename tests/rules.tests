// Checks the rules on whole calls, from the recorded traffic alone, and with none of the package's
// own decoders.

import ../call { Call }
import ../gateway { Behavior }
import ../holepunch { Options, Pair, Side }
import ../network { Scenario, Weather, servers }
import ./homes { Home, bind_sockets, hopeless, sequential }
import ./packets { Kind, is_direct_probe, kind_of }

fn first_sent(call: Call, side: Side, kind: Kind) -> MonotonicTime? {
  call.sent.first_where(sent => sent.side == side and kind_of(sent.bytes) == kind)?.at
}

fn crossed_by(call: Call, time: MonotonicTime, receiver: Side, pair: Pair) -> Bool {
  call.delivered.any(got => {
    got.at <= time and got.side == receiver and got.route == pair.near and got.sent_on == pair.far
  })
}

// Whether a direct probe got its reply, on the route that it left by, before this time.
fn verified_direct_before(call: Call, time: MonotonicTime, side: Side) -> Bool {
  call.delivered.any(got => {
    got.at < time
      and got.side == side
      and kind_of(got.bytes) is :reply
      and got.route.remote != servers.relay
      and call.delivered.any(asked => asked.route == got.sent_on and asked.sent_on == got.route)
  })
}

fn audit_probes(call: Call, side: Side, options: Options) {
  probes = call.sent.filter(sent => sent.side == side and kind_of(sent.bytes) is :probe)
  expect probes.size <= options.probe_budget
  expect probes.size == call.sessions[Int(side)].probes_sent()
  for i in 1..probes.size { expect probes[i].at - probes[i - 1].at >= options.pace }
}

// An end that settles for the relay has waited for the reply to each of its direct probes.
fn audit_wait_for_replies(call: Call, side: Side, settled_at: MonotonicTime, options: Options) {
  for sent in call.sent {
    if sent.side == side and is_direct_probe(sent) {
      expect settled_at - sent.at >= options.reply_timeout
    }
  }
}

fn audit_path(call: Call, side: Side, options: Options) {
  :connected(path) = call.status(side) else return
  mirrored = Pair { near: path.pair.far, far: path.pair.near }
  if call.status(side.other()) is :connected(theirs) { expect theirs.pair == mirrored }

  chooser: Side = if first_sent(call, :technician, :choose) is none {
    :customer
  } else {
    :technician
  }

  expect first_sent(call, chooser.other(), :choose) is none
  chosen_at = first_sent(call, chooser, :choose) else panic("nobody chose")
  expect crossed_by(call, chosen_at, side, path.pair)
    and crossed_by(call, chosen_at, side.other(), mirrored)

  if path.pair.near.remote != servers.relay { return }
  conceded_at = first_sent(call, chooser.other(), :concede) else panic("nobody conceded")
  expect not verified_direct_before(call, chosen_at, chooser)
  expect not verified_direct_before(call, conceded_at, chooser.other())
  audit_wait_for_replies(call, chooser, chosen_at, options)
  audit_wait_for_replies(call, chooser.other(), conceded_at, options)
}

// Returns whether both ends connected.
fn connect_and_audit(edit call: Call, options: Options) -> Bool {
  call.connect()
  for side in Side.all {
    audit_probes(call, side, options)
    audit_path(call, side, options)
  }

  Side.all.all(side => call.status(side) is :connected(_))
}

data End { home: Home, is_busy: Bool }

fn End.gateway(self) -> Behavior {
  Behavior { ..@home.behavior(), background_flows: if @is_busy { 20 } else { 0 } }
}

fn scenario(ends: (End, End), weather: Weather, seed: u64) -> Scenario {
  Scenario { technician: ends.0.gateway(), customer: ends.1.gateway(), weather, seed }
}

type Percent = u8 where it <= 100

test "the rules hold in any weather, on any budget" (
  ends: (End, End),
  loss: Percent,
  jitter_ms: u8,
  budget: u8,
  seed: u64,
) {
  weather = Weather { loss: F64(loss) / 100.0, duplication: 0.2, jitter: 10ms * jitter_ms }
  options = Options { probe_budget: budget }
  var call = Call(scenario(ends, weather, seed), (edit setup) => { setup.options = options })
  _ = connect_and_audit(edit call, options)
}

test "the rules hold whenever either end asks for the relay, or both do" (
  ends: (End, End),
  loss: Percent,
  jitter_ms: u8,
  requests: List<(u8, Side)>,
  seed: u64,
) {
  weather = Weather { loss: F64(loss) / 200.0, duplication: 0.2, jitter: 1ms * jitter_ms }
  var call = Call(scenario(ends, weather, seed), (edit _) => {})
  for (pause, side) in requests {
    call.run_for(5ms * pause)
    call.sessions[Int(side)].ask_for_relay()
  }

  _ = connect_and_audit(edit call, Options {})
}

// With so short a `reply_timeout`, direct replies race against the relay.
test "the rules hold when replies come after an end has given up" {
  options = Options { rounds: 1, reply_timeout: 150ms, retry: 20ms }
  weather = Weather { loss: 0.3, jitter: 120ms }
  var relayed = 0
  for seed in 0..200 {
    var call =
      Call(Scenario { weather, seed: u64(seed) }, (edit setup) => { setup.options = options })
    expect connect_and_audit(edit call, options)
    if call.status(:customer) is :connected(path) and path.is_relayed { relayed += 1 }
  }

  expect 20 <= relayed <= 180
}

test "any two homes connect through a tenth of their packets being lost" (
  ends: (End, End),
  seed: u64,
) {
  weather = Weather { loss: 0.1, duplication: 0.1, jitter: 50ms }
  var call = Call(scenario(ends, weather, seed), (edit _) => {})
  expect connect_and_audit(edit call, Options {})
}

test "one probe each is enough for the relay, and none is enough for nothing" {
  options = Options { probe_budget: each(0, 1) }
  var call = Call(Scenario {}, (edit setup) => { setup.options = options })
  expect connect_and_audit(edit call, options) == (options.probe_budget == 1)
}

test "an end with a small budget still meets a slow peer at the relay" {
  slow = each(Side.all)
  var call = Call(Scenario { technician: sequential, customer: sequential }, (edit setup) => {
    setup.options = if setup.side == slow {
      Options { pace: 1s }
    } else {
      Options { probe_budget: 2 }
    }
  })

  call.connect()
  for side in Side.all {
    expect call.status(side) is :connected(path) and path.is_relayed
  }
}

test "the most sockets, with the widest sweep, stay within the budget" {
  options = Options { probe_budget: each(600, 5000), drift: 255, pace: 1ms }
  var call = Call(Scenario { technician: sequential, customer: sequential }, (edit setup) => {
    bind_sockets(edit setup, 16)
    setup.options = options
  })

  expect connect_and_audit(edit call, options)
  expect call.status(:customer) is :connected(path)
    and path.is_relayed == (options.probe_budget == 600)
}

test "the relay isn't probed again once it's known to work" {
  var call = Call(hopeless, (edit _) => {})
  expect connect_and_audit(edit call, Options {})
  probes =
    call.sent.count(sent => sent.route.remote == servers.relay and kind_of(sent.bytes) is :probe)
  expect probes == 2
}
