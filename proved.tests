import ./call { Call }
import ./gateway { Behavior }
import ./network { Scenario }

// The claims would also hold of a run in which nothing could ever be agreed. So this replays what
// each end received in a simulated call, with a tick every 10 ms.
test "the proof's run can reach an agreement, direct or relayed, in a first or a later attempt" {
  attempt = each(u64(1), 2)
  gateway = each(Behavior {}, Behavior { mapping: :random })
  var setups = List<Setup>()
  var call = Call(Scenario { technician: gateway, customer: gateway }, (edit setup) => {
    setup.options.reconnect_timeout = 5m
    setups.push(setup)
  })

  start = call.network.now
  call.connect()
  if attempt == 2 {
    call.network.restart_gateway(:customer)
    call.run_for(40s)
  }

  var steps = List<Step>(), now = start
  for got in call.delivered {
    while now < got.at {
      for side in Side.all {
        steps.push(Step { side, now, request: :tick, sent_on: got.sent_on })
      }

      now += 10ms
    }

    request: Request = :receive(got.route, got.bytes)
    steps.push(Step { side: got.side, now: got.at, request, sent_on: got.sent_on })
  }

  ends = run(start, setups[0], setups[1], attempt, steps)
  expect ends.technician.session.status() == call.status(:technician)
  expect ends.customer.session.status() == call.status(:customer)
  expect call.status(:customer) is :connected(path)
    and path.attempt == attempt
    and path.is_relayed == (gateway.mapping is :random)
}
