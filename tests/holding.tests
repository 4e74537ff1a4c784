// Holds are outside the probe budget, so only their own rule limits them. These tests check it on
// the recorded traffic.

import ../call { Call, Sent }
import ../holepunch { Options, Outbox }
import ../network { servers }
import ./homes { hopeless }
import ./packets { Kind, kind_of }

// A call that has no direct path, to a customer who searches for 210s.
fn long_wait(options: Options, is_relay_up: Bool) -> Call {
  var call = Call(hopeless, (edit setup) => {
    setup.options = if setup.side is :technician {
      options
    } else {
      Options { reply_timeout: 200s }
    }
  })

  if not is_relay_up {
    _ = call.network.running.swap_remove(servers.relay else panic("there's a relay"))
  }

  call
}

// Runs until the technician connects or fails, and returns its probes and holds. Besides what
// `wake_at` asks for, it's ticked after each of these pauses, over and over.
fn probes_and_holds(edit call: Call, pauses: [Duration]) -> List<Sent> {
  var extra = List<Sent>(), outbox = Outbox()
  while call.status(:technician) is :meeting | :checking {
    for pause in pauses {
      call.run_for(min(pause, call.sessions[0].wake_at() - call.network.now))
      call.sessions[0].tick(call.network.now, edit outbox)
      outbox.drain((route, bytes) => {
        extra.push(Sent { at: call.network.now, side: :technician, route, bytes })
        call.network.send(:technician, route, bytes)
      })

      if call.status(:technician) is :connected(_) | :failed(_) { break }
    }
  }

  (call.sent + extra)
    .filter(sent => sent.side is :technician and kind_of(sent.bytes) is :probe | :hold)
    .sorted_by(sent => sent.at)
}

test "an end with one probe holds its seat 14 times in 225s, however often it's ticked" {
  var call = long_wait(Options { probe_budget: 1 }, false)
  sent = probes_and_holds(edit call, [0s, each(1h, 1s, 7ms)])
  expect sent.map(one => kind_of(one.bytes)) == [Kind.probe] + List.filled(14, Kind.hold)
  for i, one in sent {
    expect one.route.remote == servers.relay and one.at - sent[0].at == 15s * i
  }

  expect call.status(:technician) == :failed(:no_path)
  expect call.network.now - sent[0].at == 225s
}

type Budget = u8 where it <= 20
type Seconds = u8 where 1 <= it <= 29

test "a hold comes only after the last probe, and a whole keepalive after the packet before" (
  budget: Budget,
  keepalive: Seconds,
  retry: Seconds,
  is_relay_up: Bool,
  pauses_ms: List<u16>,
) {
  options = Options { probe_budget: budget, keepalive: 1s * keepalive, retry: 250ms * retry }
  var call = long_wait(options, is_relay_up)
  sent = probes_and_holds(edit call, pauses_ms.map(ms => 1ms * ms) + [1s])
  for i, one in sent {
    expect (kind_of(one.bytes) is :hold) == (i >= budget)
    if i >= budget and i > 0 {
      expect one.at - sent[i - 1].at == max(options.keepalive, options.retry)
    }
  }
}

test "an end stops holding its seat once the relay is known to work" {
  var call = long_wait(Options { probe_budget: 1 }, true)
  expect probes_and_holds(edit call, [1s]).size == 1
  expect call.status(:technician) is :connected(_) and call.network.elapsed() > 200s
}
