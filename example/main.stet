import holepunch { Outbox, Session, Setup, Side }
import holepunch/gateway { Behavior }
import holepunch/network { Network, Scenario, servers }

fn main() {
  // These gateways give each destination a new port.
  gateway = Behavior { mapping: :sequential(1) }
  var net = Network(Scenario { technician: gateway, customer: gateway })

  // Both ends know the secret, and each draws a ticket of its own.
  var secret = [u8(0); 16]
  secret.copy_from(Random.bytes(16))
  var ends = Side.all.map(side => {
    ticket = Random.bytes(8).load_le64(0)
    Session(net.now, Setup { side, secret, ticket, sockets: net.sockets(side), servers })
  })

  run_for(edit net, edit ends, 5s)
  if ends[0].status() is :connected(path) {
    kind = if path.is_relayed { "relayed" } else { "direct" }
    Console.print("The path is {kind}, with a keepalive every {path.keepalive}.")
  }

  var outbox = Outbox()
  ends[0].send("May I see your screen?", edit outbox)
  ends[0].hang_up(edit outbox)
  outbox.drain((route, bytes) => net.send(:technician, route, bytes))
  run_for(edit net, edit ends, 1s)
  if ends[1].status() is :failed(why) { Console.print("The customer's call ended: {why}.") }
}

// Ticks each end when it asks, hands it its packets, and sends whatever it writes.
fn run_for(edit net: Network, edit ends: [Session], length: Duration) {
  var outbox = Outbox()
  finish = net.now + length
  while net.now < finish {
    for side in Side.all {
      ends[Int(side)].tick(net.now, edit outbox)
      outbox.drain((route, bytes) => net.send(side, route, bytes))
    }

    wake = min(ends[0].wake_at(), ends[1].wake_at())
    packet = net.next_delivery(min(wake, finish)) else continue
    edit end = ends[Int(packet.side)]
    if end.receive(net.now, packet.route, packet.bytes, edit outbox) is some(payload) {
      Console.print("The {packet.side} received: {payload.utf8_lossy()}")
    }

    outbox.drain((route, bytes) => net.send(packet.side, route, bytes))
  }
}
