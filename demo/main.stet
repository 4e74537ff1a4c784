// Connects a technician to a customer through three pairs of simulated gateways. To use real
// sockets, keep the loop in `run_until`, and replace the Network's clock, `send` and
// `next_delivery`.

import holepunch { Outbox, Session, Setup, Side }
import holepunch/gateway { Behavior }
import holepunch/network { Network, Scenario, servers }

fn main() {
  stable = Behavior { mapping: :stable }
  sequential = Behavior { mapping: :sequential(1), background_flows: 5 }
  scattered = Behavior { mapping: :random }
  support_call("Two gateways with stable ports", stable)
  support_call("Two busy gateways with sequential ports", sequential)
  support_call("Two gateways with random ports", scattered)
}

fn support_call(title: Str, gateways: Behavior) {
  Console.print(title)
  var net = Network(Scenario { technician: gateways, customer: gateways })

  // In real use, the secret reaches the customer some other way, such as in a support link.
  var secret = [u8(0); 16]
  secret.copy_from(Random.bytes(16))
  var sessions = [start(net, :technician, secret), start(net, :customer, secret)]
  while sessions[0].status() is :meeting | :checking {
    run_until(edit net, edit sessions, net.now + 10ms)
  }

  if sessions[0].status() is :failed(why) { fail why }
  :connected(path) = sessions[0].status() else return
  kind = if path.is_relayed { "relayed" } else { "direct" }
  Console.print("  {kind} path to {path.pair.near.remote}, with a keepalive every {path.keepalive}")
  Console.print(
    "  found in {net.elapsed()}, with {sessions[0].probes_sent().with_noun("probe", "probes")}"
  )

  var outbox = Outbox()
  sessions[0].send("May I see your screen?", edit outbox)
  outbox.drain((route, bytes) => net.send(:technician, route, bytes))
  run_until(edit net, edit sessions, net.now + 1s)
}

fn start(net: Network, side: Side, secret: [u8; 16]) -> Session {
  ticket = Random.bytes(8).load_le64(0)
  Session(net.now, Setup { side, secret, ticket, sockets: net.sockets(side), servers })
}

fn run_until(edit net: Network, edit sessions: [Session; 2], finish: MonotonicTime) {
  var outbox = Outbox()
  while net.now < finish {
    var wake = finish
    for side in Side.all {
      edit session = sessions[Int(side)]
      session.tick(net.now, edit outbox)
      outbox.drain((route, bytes) => net.send(side, route, bytes))
      wake = min(wake, session.wake_at())
    }

    packet = net.next_delivery(wake) else continue
    edit receiver = sessions[Int(packet.side)]
    if receiver.receive(net.now, packet.route, packet.bytes, edit outbox) is some(payload) {
      Console.print("  the {packet.side} received: {payload.utf8_lossy()}")
    }

    outbox.drain((route, bytes) => net.send(packet.side, route, bytes))
  }
}
