// A simulated home gateway. It rewrites the source of each IPv4 packet that goes out, and admits a
// packet only in answer to a recent outgoing one. IPv6 is filtered in the same way, but not
// rewritten.

pub module

import addr { Addr, Endpoint }
import random

const first_port = 1024
const port_count = 65536 - first_port

// How outside ports are assigned:
// - `stable`: a socket keeps one port, whoever it sends to.
// - `sequential`: each destination gets a new port, this far from the last that was assigned.
// - `random`: each destination gets a new port, at random.
pub type Mapping = stable | sequential(i16) | random

// How much of an incoming packet's source has to match where an outgoing one went.
pub type Filter = address | address_and_port

pub data Behavior {
  mapping: Mapping = :stable,
  filter: Filter = :address_and_port,
  // Only outgoing packets keep a port or a hole alive.
  idle_timeout: Duration = 30s,
  // On average, other devices in the home use up this many sequential ports each second.
  background_flows: u16 = 0,
}

// A port, and the flows that share it. Under a stable mapping that's all of a socket's flows, and
// so there's no `remote`.
data Binding { inside: Endpoint, remote: Endpoint? }

data Lease { binding: Binding, expires: MonotonicTime }
data Hole { inside: Endpoint, expires: MonotonicTime }

pub type Gateway {
  pub readonly address: Addr,
  behavior: Behavior,
  rng: random.Rng,
  last_port: u16,
  last_assigned: MonotonicTime? = none,
  ports: Map<Binding, u16> = Map(),
  leases: Map<u16, Lease> = Map(),
  holes: Map<(Endpoint, Endpoint), Hole> = Map(),  // By outside endpoint and admitted source.
}

pub fn Gateway.new(address: Addr, behavior: Behavior, seed: u64) -> Gateway {
  var rng = random.new(seed)
  last_port = port_at(rng.below(port_count))
  Gateway { address, behavior, rng, last_port }
}

// Forgets every port and hole, and where the next port would have come from.
pub fn Gateway.restart(edit self) { self = Gateway(@address, @behavior, @rng.next()) }

// Returns the source that the outside world sees for a packet, or none if no port is free for it.
pub fn Gateway.send(edit self, now: MonotonicTime, from: Endpoint, to: Endpoint) -> Endpoint? {
  outside = match from.address {
    :v4(_) => Endpoint { address: @address, port: try @lease_port(now, from, to) }
    :v6(_, _) => from
  }

  @holes[(outside, @filtered(to))] = Hole { inside: from, expires: now + @behavior.idle_timeout }
  outside
}

// Returns the inside socket that an incoming packet reaches, or none if it's dropped.
pub fn Gateway.admit(self, now: MonotonicTime, from: Endpoint, to: Endpoint) -> Endpoint? {
  hole = try @holes.get((to, @filtered(from)))
  if now < hole.expires { hole.inside } else { none }
}

fn Gateway.filtered(self, remote: Endpoint) -> Endpoint {
  match @behavior.filter {
    :address => Endpoint { ..remote, port: 0 }
    :address_and_port => remote
  }
}

fn Gateway.lease_port(edit self, now: MonotonicTime, inside: Endpoint, to: Endpoint) -> u16? {
  binding = Binding { inside, remote: if @behavior.mapping is :stable { none } else { to } }
  port = @leased_port(now, binding) else try @assign_port(now)
  @ports[binding] = port
  @leases[port] = Lease { binding, expires: now + @behavior.idle_timeout }
  port
}

fn Gateway.leased_port(self, now: MonotonicTime, binding: Binding) -> u16? {
  port = try @ports.get(binding)
  lease = try @leases.get(port)
  if lease.binding == binding and now < lease.expires { port } else { none }
}

fn Gateway.assign_port(edit self, now: MonotonicTime) -> u16? {
  (skipped, stride) = match @behavior.mapping {
    :sequential(stride) => (@background_ports(now), Int(stride))
    :stable | :random => (@rng.below(port_count), 1)
  }

  @last_assigned = now
  for tries in 1..=port_count {
    port = port_at(Int(@last_port) - first_port + (skipped + tries) * stride)
    if @leases.get(port) is some(lease) and now < lease.expires { continue }
    @last_port = port
    return port
  }

  none
}

// Returns how far other devices have moved the counter since it was last used, modulo a full turn.
fn Gateway.background_ports(edit self, now: MonotonicTime) -> Int {
  claim 0 <= result < port_count

  elapsed_ms = (now - (@last_assigned else now)).ms().floor_mod(1000 * port_count)
  thousandths = elapsed_ms * Int(@behavior.background_flows) + @rng.below(1000)
  (thousandths / 1000).floor_mod(port_count)
}

fn port_at(position: Int) -> u16 { u16(first_port + position.floor_mod(port_count)) }
