// Holds are outside the probe budget, so only their own rule limits them. These tests check it on
// the recorded traffic.

import ../call { Sent }
import ../holepunch { Options }
import ../network { servers }
import ./homes { hopeless }
import ./packets { Kind, kind_of }
import ./wire { Wire }

// A call that has no direct path, to a customer who searches for 210s.
fn long_wait(options: Options, is_relay_up: Bool) -> Wire {
  var wire = Wire(hopeless, [options, Options { reply_timeout: 200s }])
  if not is_relay_up {
    _ = wire.network.running.swap_remove(servers.relay else panic("there's a relay"))
  }

  wire
}

// Runs until the technician connects or fails, and returns its probes and holds. Besides what
// `wake_at` asks for, it's ticked after each of these pauses, over and over.
fn probes_and_holds(edit wire: Wire, pauses: [Duration]) -> List<Sent> {
  while wire.status(:technician) is :meeting | :checking {
    for pause in pauses {
      wire.run_for(min(pause, wire.sessions[0].wake_at() - wire.now()))
      wire.tick(:technician)
      if wire.status(:technician) is :connected(_) | :failed(_) { break }
    }
  }

  wire.sent.filter(sent => sent.side is :technician and kind_of(sent.bytes) is :probe | :hold)
}

test "an end with one probe holds its seat 14 times in 225s, however often it's ticked" {
  var wire = long_wait(Options { probe_budget: 1 }, false)
  sent = probes_and_holds(edit wire, [0s, each(1h, 1s, 7ms)])
  expect sent.map(one => kind_of(one.bytes)) == [Kind.probe] + List.filled(14, Kind.hold)
  for i, one in sent {
    expect one.route.remote == servers.relay and one.at - sent[0].at == 15s * i
  }

  expect wire.status(:technician) == :failed(:no_path)
  expect wire.now() - sent[0].at == 225s
}

type Budget = u8 where it <= 20
type Seconds = u8 where 1 <= it <= 29

test "a hold comes only after the last probe, and a whole keepalive after the packet before" (
  budget: Budget,
  keepalive: Seconds,
  retry: Seconds,
  is_relay_up: Bool,
  pauses_ms: List<u16>,
) {
  options = Options { probe_budget: budget, keepalive: 1s * keepalive, retry: 250ms * retry }
  var wire = long_wait(options, is_relay_up)
  sent = probes_and_holds(edit wire, pauses_ms.map(ms => 1ms * ms) + [1s])
  for i, one in sent {
    expect (kind_of(one.bytes) is :hold) == (i >= budget)
    if i >= budget and i > 0 {
      expect one.at - sent[i - 1].at == max(options.keepalive, options.retry)
    }
  }
}

test "an end stops holding its seat once the relay is known to work" {
  var wire = long_wait(Options { probe_budget: 1 }, true)
  expect probes_and_holds(edit wire, [1s]).size == 1
  expect wire.status(:technician) is :connected(_) and wire.network.elapsed() > 200s
}
