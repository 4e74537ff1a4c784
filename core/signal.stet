// What the two ends say to each other over the pairs that they test. On the wire, a signal is one
// byte that's 0 for a probe, 255 for a hold or else its verb's code, then two routes, and then a
// stamp in microseconds. Whatever a signal doesn't have is zeros.

must not panic

import ./packet { endpoint_bytes, endpoint_size, read_endpoint }
import ./routes { Pair, Route }

const route_size = 2 * endpoint_size
const stamp_offset = 1 + 2 * route_size
const signal_size = stamp_offset + 8
const hold_code: u8 = 255

// - `reply`: your probe arrived.
// - `report`: I've verified this pair.
// - `concede`: I've verified this relayed pair, and I will never verify a direct one.
// - `choose`, `accept`: the chooser's final choice, and the follower's acknowledgment.
// - `ping`, `pong`: a keepalive, and its answer, which repeats the ping's stamp.
// - `goodbye`: I've hung up.
pub type Verb =
  | reply
  | report
  | concede
  | choose
  | accept
  | ping(Duration)
  | pong(Duration)
  | goodbye

table code_of(verb: Verb) -> u8 {
  :reply   => 1
  :report  => 2
  :concede => 3
  :choose  => 4
  :accept  => 5
  :ping(_) => 6
  :pong(_) => 7
  :goodbye => 8
}

fn read_verb(code: u8, stamp: Duration) -> Verb? {
  verbs = [Verb.reply, :report, :concede, :choose, :accept, :ping(stamp), :pong(stamp), :goodbye]
  verbs.first_where(verb => code_of(verb) == code)
}

// A signal is sent on the route that it names, which for a pair is `near`. So an end that's sent
// its own route back knows that a packet crossed on it, and needs no table of the probes it has
// sent.
//
// A `hold` only keeps its sender's seat at the relay. It's never answered, so it tests no pair.
pub type Signal = probe(Route) | hold(Route) | about(Verb, Pair)

pub fn Signal.route(self) -> Route {
  match self {
    :probe(route) | :hold(route) => route
    :about(_, pair) => pair.near
  }
}

// Every signal is the same size as its answer, so replaying one amplifies nothing.
pub fn signal_bytes(signal: Signal) -> [u8; signal_size] {
  claim read_signal(result) == signal

  var bytes = [u8(0); signal_size]
  write_route(edit bytes[1..1 + route_size], signal.route())
  if signal is :hold(_) { bytes[0] = hold_code }
  if signal is :about(verb, pair) {
    bytes[0] = code_of(verb)
    write_route(edit bytes[1 + route_size..stamp_offset], pair.far)
    if verb is :ping(stamp) | :pong(stamp) {
      bytes.store_be64(stamp_offset, u64.wrap(stamp.micros()))
    }
  }

  bytes
}

pub fn read_signal(bytes: [u8]) -> Signal? {
  if bytes.size != signal_size { return none }
  near = try read_route(bytes[1..])
  if bytes[0] == 0 { return :probe(near) }
  if bytes[0] == hold_code { return :hold(near) }
  verb = try read_verb(bytes[0], 1us * Int.wrap(bytes.load_be64(stamp_offset)))
  :about(verb, Pair { near, far: try read_route(bytes[1 + route_size..]) })
}

fn write_route(edit bytes: [u8], route: Route) {
  require bytes.size == route_size
  claim read_route(bytes) == route

  bytes[..endpoint_size].copy_from(endpoint_bytes(route.local))
  bytes[endpoint_size..].copy_from(endpoint_bytes(route.remote))
}

fn read_route(bytes: [u8]) -> Route? {
  Route { local: try read_endpoint(bytes, 0), remote: try read_endpoint(bytes, endpoint_size) }
}
