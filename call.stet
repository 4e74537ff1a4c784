// Runs a technician's Session and a customer's over a simulated Network, and records the traffic.

pub module

import random
import ./holepunch { NotConnected, Outbox, Route, ServersUnreachable, Session, Setup, Side, Status }
import ./network { Delivery, Network, Scenario, servers }

pub data Sent { at: MonotonicTime, side: Side, route: Route, bytes: List<u8> }

pub type Call {
  pub network: Network,
  pub sessions: [Session; 2],
  pub readonly sent: List<Sent> = [],
  pub readonly delivered: List<Delivery> = [],
  // Each payload that has arrived, with the side that received it.
  pub readonly payloads: List<(Side, List<u8>)> = [],
  outbox: Outbox = Outbox(),
}

// Starts both ends. `adjust` may change each one's Setup first.
pub fn Call.new(scenario: Scenario, adjust: fn(edit Setup)) -> Call fails ServersUnreachable {
  network = Network(scenario)
  var rng = random.stream(scenario.seed, 1), secret = [u8(0); 16]
  secret.copy_from(rng.bytes(16))
  var setups = Side.all.map(side => {
    Setup { side, secret, ticket: rng.next(), sockets: network.sockets(side), servers }
  })

  for edit setup in setups { adjust(edit setup) }
  sessions = [Session(network.now, setups[0]), Session(network.now, setups[1])]
  Call { network, sessions }
}

pub fn Call.status(self, side: Side) -> Status { @sessions[Int(side)].status() }

pub fn Call.send(edit self, side: Side, payload: [u8]) fails NotConnected {
  @sessions[Int(side)].send(payload, edit @outbox)
  @flush(side)
}

pub fn Call.hang_up(edit self, side: Side) {
  @sessions[Int(side)].hang_up(edit @outbox)
  @flush(side)
}

// Runs until each end has connected or failed.
pub fn Call.connect(edit self) {
  while @sessions.any(session => session.status() is :meeting | :checking | :reconnecting(_)) {
    @step(MonotonicTime.distant_future())
  }
}

pub fn Call.run_for(edit self, length: Duration) {
  finish = @network.now + length
  while @network.now < finish { @step(finish) }
}

// Handles the next packet or timer, unless `limit` comes first.
fn Call.step(edit self, limit: MonotonicTime) {
  wake = min(limit, min(@sessions[0].wake_at(), @sessions[1].wake_at()))
  if @network.next_delivery(wake) is some(delivery) {
    edit session = @sessions[Int(delivery.side)]
    if session.receive(@network.now, delivery.route, delivery.bytes, edit @outbox)
        is some(payload) {
      @payloads.push((delivery.side, copy payload))
    }

    @flush(delivery.side)
    @delivered.push(delivery)
    return
  }

  for side in Side.all {
    if @sessions[Int(side)].wake_at() > @network.now { continue }
    @sessions[Int(side)].tick(@network.now, edit @outbox)
    @flush(side)
  }
}

fn Call.flush(edit self, side: Side) {
  @outbox.drain((route, bytes) => {
    @sent.push(Sent { at: @network.now, side, route, bytes })
    @network.send(side, route, bytes)
  })
}
