// Connects a technician to a customer through three pairs of simulated gateways, and then keeps a
// call going through a restart. To use real sockets, keep the loop in `run_until`, and replace the
// Network's clock, `send` and `next_delivery`.

import holepunch { Options, Outbox, Path, Session, Setup, Side }
import holepunch/gateway { Behavior }
import holepunch/network { Network, Scenario, servers }

fn main() {
  stable = Behavior { mapping: :stable }
  sequential = Behavior { mapping: :sequential(1), background_flows: 5 }
  scattered = Behavior { mapping: :random }
  support_call("Two gateways with stable ports", stable)
  support_call("Two busy gateways with sequential ports", sequential)
  support_call("Two gateways with random ports", scattered)
  interrupted_call()
}

fn support_call(title: Str, gateways: Behavior) {
  Console.print(title)
  var net = Network(Scenario { technician: gateways, customer: gateways })
  var sessions = start(net, Options {})
  path = wait_for_path(edit net, edit sessions)
  kind = if path.is_relayed { "relayed" } else { "direct" }
  Console.print("  {kind} path to {path.pair.near.remote}, with a keepalive every {path.keepalive}")
  Console.print(
    "  found in {net.elapsed()}, with {sessions[0].probes_sent().with_noun("probe", "probes")}"
  )

  say(edit net, edit sessions, "May I see your screen?")
}

fn interrupted_call() {
  Console.print("A call that survives a restart")
  var net = Network(Scenario {})
  var sessions = start(net, Options { reconnect_timeout: 5m })
  first = wait_for_path(edit net, edit sessions)
  Console.print("  path {first.attempt} goes to {first.pair.near.remote}")
  say(edit net, edit sessions, "Please restart your router.")

  net.restart_gateway(:customer)
  while sessions[0].status() is :connected(_) { run_until(edit net, edit sessions, net.now + 10ms) }
  if sessions[0].status() is :reconnecting(why) {
    Console.print("  reconnecting at {net.elapsed()}: {why}")
  }

  next = wait_for_path(edit net, edit sessions)
  Console.print("  path {next.attempt} goes to {next.pair.near.remote}")
  say(edit net, edit sessions, "That has fixed it.")

  var outbox = Outbox()
  sessions[0].hang_up(edit outbox)
  outbox.drain((route, bytes) => net.send(:technician, route, bytes))
  run_until(edit net, edit sessions, net.now + 1s)
  if sessions[1].status() is :failed(why) { Console.print("  the customer's call ended: {why}") }
}

fn start(net: Network, options: Options) -> [Session; 2] {
  // In real use, the secret reaches the customer some other way, such as in a support link.
  var secret = [u8(0); 16]
  secret.copy_from(Random.bytes(16))
  [start_end(net, :technician, secret, options), start_end(net, :customer, secret, options)]
}

fn start_end(net: Network, side: Side, secret: [u8; 16], options: Options) -> Session {
  ticket = Random.bytes(8).load_le64(0)
  Session(net.now, Setup { side, secret, ticket, sockets: net.sockets(side), servers, options })
}

// Returns the technician's path.
fn wait_for_path(edit net: Network, edit sessions: [Session; 2]) -> Path {
  loop {
    match sessions[0].status() {
      :meeting | :checking | :reconnecting(_) => run_until(edit net, edit sessions, net.now + 10ms)
      :connected(path) => return path
      :failed(why) => fail why
    }
  }
}

fn say(edit net: Network, edit sessions: [Session; 2], words: Str) {
  var outbox = Outbox()
  sessions[0].send(words, edit outbox)
  outbox.drain((route, bytes) => net.send(:technician, route, bytes))
  run_until(edit net, edit sessions, net.now + 1s)
}

fn run_until(edit net: Network, edit sessions: [Session; 2], finish: MonotonicTime) {
  var outbox = Outbox()
  while net.now < finish {
    var wake = finish
    for side in Side.all {
      edit session = sessions[Int(side)]
      session.tick(net.now, edit outbox)
      outbox.drain((route, bytes) => net.send(side, route, bytes))
      wake = min(wake, session.wake_at())
    }

    packet = net.next_delivery(wake) else continue
    edit receiver = sessions[Int(packet.side)]
    if receiver.receive(net.now, packet.route, packet.bytes, edit outbox) is some(payload) {
      Console.print("  the {packet.side} received: {payload.utf8_lossy()}")
    }

    outbox.drain((route, bytes) => net.send(packet.side, route, bytes))
  }
}
