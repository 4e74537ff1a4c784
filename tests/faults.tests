// Checks the rules of a whole call under generated faults, from its reports and its traffic alone.

import ../holepunch { Options, Path, Side }
import ../network { Scenario, Weather }
import ./homes { Home }
import ./packets { is_direct_probe, kind_of, room_of }
import ./trouble { Fault, suffer }
import ./wire { Wire }

data End { home: Home, is_hasty: Bool }

// No run is long enough for an end to give up on its peer.
fn End.options(self) -> Options {
  usual = Options { reconnect_timeout: 24h, meeting_timeout: 24h }
  if not @is_hasty { return usual }
  Options { ..usual, probe_budget: 8, pace: 3s, retry: 1s, direct_timeout: 2s, peer_timeout: 2s }
}

data Setting { ends: [End; 2], is_stormy: Bool, seed: u64 }

type Seconds = u8 where it <= 70

type Faults = List<(Fault, Seconds)> where it.size <= 10

fn Setting.wire(self) -> Wire {
  scenario = Scenario {
    technician: @ends[0].home.behavior(),
    customer: @ends[1].home.behavior(),
    weather: if @is_stormy {
      Weather { loss: 0.1, duplication: 0.1, jitter: 200ms }
    } else {
      Weather {}
    },
    seed: @seed,
  }

  Wire(scenario, [@ends[0].options(), @ends[1].options()])
}

// Before each fault, an end that has a path sends a payload over it.
fn talk_through(edit wire: Wire, faults: [(Fault, Seconds)]) {
  for (fault, seconds) in faults {
    for side in Side.all {
      if wire.status(side) is :connected(_) { expect wire.send(side, "hello") }
    }

    suffer(edit wire, fault, seconds)
  }
}

fn paths(wire: Wire, side: Side) -> List<Path> {
  wire.reports[Int(side)].filter_map(report => {
    if report.status is :connected(path) { some(path) } else { none }
  })
}

fn audit(wire: Wire, side: Side, options: Options) {
  mine = paths(wire, side)
  for i in 1..mine.size { expect mine[i].attempt > mine[i - 1].attempt }
  for theirs in paths(wire, side.other()) {
    expect mine.all(path => path.attempt != theirs.attempt or path.pair == theirs.pair.flipped())
  }

  // An end keeps its reason until it connects or fails.
  reports = wire.reports[Int(side)]
  for i in 1..reports.size {
    if reports[i - 1].status is :reconnecting(_) {
      expect reports[i].status is :connected(_) | :failed(_)
    }
  }

  probes = wire.sent.filter(sent => sent.side == side and kind_of(sent.bytes) is :probe)
  for i in 1..probes.size { expect probes[i].at - probes[i - 1].at >= options.pace }
  for _, attempt in probes.group_by(sent => room_of(sent.bytes)) {
    expect attempt.size <= options.probe_budget
  }

  // Only one end ever sends a choice.
  expect not Side.all.all(
    end => wire.sent.any(sent => sent.side == end and kind_of(sent.bytes) is :choose)
  )
}

test "the rules hold through any faults, and the call comes back once they stop" (
  setting: Setting,
  faults: Faults,
) {
  var wire = setting.wire()
  talk_through(edit wire, faults)

  // That's time enough for a cut to end, a seat to be freed and a few attempts to run.
  wire.network.weather = Weather {}
  wire.run_for(5m)
  expect wire.shared_path() is not none
  for side in Side.all { audit(wire, side, setting.ends[Int(side)].options()) }
}

test "an end that asks for the relay never probes directly again, and the call still comes back" (
  setting: Setting,
  before: Faults,
  after: Faults,
  asker: Side,
) {
  var wire = setting.wire()
  talk_through(edit wire, before)
  already_sent = wire.sent.size
  offered = Set.of(
    wire.sent
      .filter(sent => sent.side == asker and kind_of(sent.bytes) is :offer)
      .map(sent => room_of(sent.bytes))
  )

  wire.ask_for_relay(asker)
  talk_through(edit wire, after)
  wire.network.weather = Weather {}
  wire.run_for(5m)
  expect wire.shared_path() is not none
  for side in Side.all { audit(wire, side, setting.ends[Int(side)].options()) }

  // The peer may go on searching only in an attempt whose offer came before the request.
  for probe in wire.sent[already_sent..].filter(is_direct_probe) {
    expect probe.side != asker and offered.has(room_of(probe.bytes))
  }
}

// Hands an end all that it received before it last began to reconnect, on the same routes.
fn replay_old_attempts(edit wire: Wire, side: Side) {
  lost = wire.reports[Int(side)].last_where(report => report.status is :reconnecting(_)) else return
  heard = wire.delivered.filter(got => got.side == side and got.at < lost.at)
  for packet in heard { wire.hand_over(packet) }
}

test "packets from the attempts that an end has left change nothing" (
  setting: Setting,
  faults: Faults,
) {
  var left_alone = setting.wire(), attacked = setting.wire()
  first_loss: Faults = [(:wait, 5), (:restart(:customer), 0), (:wait, 25)]
  for fault in first_loss + faults + [(:wait, 1), (:wait, 70)] {
    talk_through(edit left_alone, [fault])
    talk_through(edit attacked, [fault])
    for side in Side.all { replay_old_attempts(edit attacked, side) }
  }

  expect attacked.reports == left_alone.reports
  expect attacked.sent == left_alone.sent and attacked.payloads == left_alone.payloads
}

test "an end that hangs up, at any point, is never heard from again" (
  setting: Setting,
  before: Faults,
  after: Faults,
  side: Side,
) {
  var wire = setting.wire()
  talk_through(edit wire, before)
  goodbyes = if wire.status(side) is :connected(_) { 3 } else { 0 }
  (sent, payloads) = (wire.sent.size, wire.payloads.size)
  wire.hang_up(side)
  talk_through(edit wire, after)
  for packet in wire.delivered.filter(got => got.side == side) { wire.hand_over(packet) }
  expect wire.status(side) == :failed(:hung_up)
  expect wire.sent[sent..].count(one => one.side == side) == goodbyes
  expect wire.payloads[payloads..].all(((receiver, _)) => receiver != side)
}
