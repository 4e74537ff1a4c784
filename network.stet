// A simulated internet with a technician, a customer, their gateways and the servers. It has its
// own clock, and the same scenario always runs the same way.

pub module

import addr { Addr, Endpoint }
import random
import ./gateway { Behavior, Gateway }
import ./holepunch { Route, Servers, Side }
import ./server { Server }

pub type Probability = F64 where 0.0 <= it <= 1.0
pub type Delay = Duration where it >= 0s

// What happens on each hop across the internet. A relayed packet makes two hops.
pub data Weather {
  latency: Delay = 20ms,
  jitter: Delay = 0s,
  loss: Probability = 0.0,
  duplication: Probability = 0.0,
}

pub data Scenario {
  technician: Behavior = Behavior {},
  customer: Behavior = Behavior {},
  // If so, both are behind the technician's gateway, which doesn't loop packets back inside.
  is_same_home: Bool = false,
  has_ipv6: Bool = false,
  weather: Weather = Weather {},
  seed: u64 = 0,
}

// These addresses are reserved for documentation.
pub const servers: Servers = Servers {
  meeting: literal("198.51.100.1:3478"),
  mirrors: [
    literal("198.51.100.2:3478"),
    literal("198.51.100.3:3478"),
    literal("198.51.100.4:3478"),
  ],
  relay: literal("198.51.100.5:3478"),
}

// Each of these has an entry for each side.
const public_addresses = [literal("203.0.113.1:0").address, literal("203.0.113.2:0").address]
const ipv4_sockets = [literal("192.168.1.10:5000"), literal("192.168.1.20:5000")]
const ipv6_sockets = [literal("[2001:db8:1::10]:5000"), literal("[2001:db8:2::20]:5000")]

const home_latency = 1ms

fn literal(text: Str) -> Endpoint { addr.parse_endpoint(text) else panic("a malformed address") }

// A packet that has reached an end on `route`. `sent_on` is the route that its sender used, which a
// real socket couldn't tell you.
pub data Delivery { at: MonotonicTime, side: Side, route: Route, bytes: List<u8>, sent_on: Route }

data InFlight {
  arrives: MonotonicTime,
  serial: Int,  // Keeps packets that arrive together in the order they were sent.
  is_inside_home: Bool,
  from: Endpoint,
  to: Endpoint,
  bytes: List<u8>,
  sent_on: Route,
}

pub type Network {
  pub readonly now: MonotonicTime,
  pub weather: Weather,
  // Remove a server from here to take it down.
  pub running: Map<Endpoint, Server>,
  scenario: Scenario,
  gateways: List<Gateway>,
  // Each home is cut off until this time.
  back_at: [MonotonicTime; 2] = [MonotonicTime.distant_past(); 2],
  rng: random.Rng,
  in_flight: Heap<InFlight> = Heap(),
  serial: Int = 0,
}

pub fn Network.new(scenario: Scenario) -> Network {
  var rng = random.new(scenario.seed), running = Map<Endpoint, Server>()
  running[servers.meeting] = Server(:meeting)
  for mirror in servers.mirrors { running[mirror] = Server(:mirror) }
  if servers.relay is some(relay) { running[relay] = Server(:relay) }
  gateways: List<Gateway> = [
    Gateway(public_addresses[0], scenario.technician, rng.next()),
    Gateway(public_addresses[1], scenario.customer, rng.next()),
  ]

  Network {
    now: MonotonicTime.distant_past(),
    weather: scenario.weather,
    running,
    scenario,
    gateways,
    rng,
  }
}

// The sockets of one side's computer. It may also use other ports on their addresses.
pub fn Network.sockets(self, side: Side) -> List<Endpoint> {
  if @scenario.has_ipv6 {
    [ipv6_sockets[Int(side)], ipv4_sockets[Int(side)]]
  } else {
    [ipv4_sockets[Int(side)]]
  }
}

pub fn Network.elapsed(self) -> Duration { @now - MonotonicTime.distant_past() }

// Restarts one side's gateway, which forgets all its ports. It takes no time, so call `cut_off` too
// for one that's slow to come back.
pub fn Network.restart_gateway(edit self, side: Side) { @gateways[@home_of(side)].restart() }

// For this long, loses every packet between one side's gateway and the internet.
pub fn Network.cut_off(edit self, side: Side, length: Delay) {
  home = @home_of(side)
  @back_at[home] = max(@back_at[home], @now + length)
}

fn Network.is_cut_off(self, side: Side) -> Bool { @now < @back_at[@home_of(side)] }

pub fn Network.send(edit self, side: Side, route: Route, bytes: [u8]) {
  var packet = InFlight {
    arrives: @now + home_latency,
    serial: 0,
    is_inside_home: @scenario.is_same_home and owner(route.remote.address) is not none,
    from: route.local,
    to: route.remote,
    bytes,
    sent_on: route,
  }

  if packet.is_inside_home { return @enqueue(packet) }
  home = @home_of(side)
  packet.from = @gateways[home].send(@now, route.local, route.remote) else return
  if @is_cut_off(side) { return }
  if route.remote.address != @gateways[home].address { @cross_internet(packet) }
}

// Runs the clock until a packet reaches either end, or else until `limit`.
pub fn Network.next_delivery(edit self, limit: MonotonicTime) -> Delivery? {
  while @in_flight.peek() is some(next) and next.arrives <= limit {
    var packet = @in_flight.pop(arrives_first) else break
    @now = packet.arrives
    if edit @running.get(packet.to) is some(server) {
      :send_to(to) = server.receive(@now, packet.from, edit packet.bytes) else continue
      (packet.from, packet.to) = (packet.to, to)
      @cross_internet(packet)
    } else if @admitted(packet) is some(local) and owner(local.address) is some(side) {
      if @is_cut_off(side) and not packet.is_inside_home { continue }
      route = Route { local, remote: packet.from }
      return Delivery { at: @now, side, route, bytes: packet.bytes, sent_on: packet.sent_on }
    }
  }

  @now = max(@now, limit)
  none
}

fn Network.admitted(self, packet: InFlight) -> Endpoint? {
  if packet.is_inside_home { return packet.to }
  @gateways[0].admit(@now, packet.from, packet.to)
    else @gateways[1].admit(@now, packet.from, packet.to)
}

fn Network.cross_internet(edit self, take packet: InFlight) {
  if @rng.chance(@weather.loss) { return }
  if @rng.chance(@weather.duplication) { @enqueue(InFlight { ..packet, arrives: @arrival_time() }) }
  @enqueue(InFlight { ..packet, arrives: @arrival_time() })
}

fn Network.arrival_time(edit self) -> MonotonicTime {
  @now + @weather.latency + 1us * @rng.below(@weather.jitter.micros() + 1)
}

fn Network.enqueue(edit self, take packet: InFlight) {
  @serial += 1
  @in_flight.push(InFlight { ..packet, serial: @serial }, arrives_first)
}

fn Network.home_of(self, side: Side) -> Int {
  if @scenario.is_same_home { 0 } else { Int(side) }
}

fn owner(address: Addr) -> Side? {
  for side in Side.all {
    if address == ipv4_sockets[Int(side)].address or address == ipv6_sockets[Int(side)].address {
      return side
    }
  }

  none
}

fn arrives_first(a: InFlight, b: InFlight) -> Bool {
  a.arrives < b.arrives or (a.arrives == b.arrives and a.serial < b.serial)
}
