// Works out how a gateway assigns ports, and which ones it will assign next.

must not panic

import addr { Endpoint }

pub const mirror_count = 3

// Gateways assign ports from this one up, and start here again after 65535.
const first_port = 1024
const port_count = 65536 - first_port

// Ports that are further apart than this are taken to be random. Three random ports pass for
// sequential about six times in a million sessions, and that only wastes some probes.
const max_gap = 64

// A socket as the internet last saw it. `stride` is the distance from one assigned port to the
// next, or 0 if the port is stable or can't be predicted.
pub data Public { endpoint: Endpoint, stride: i8 }

// The address that a mirror saw, and when its answer came.
pub data Sighting { endpoint: Endpoint, at: MonotonicTime }

// Takes the mirrors' answers, in the order they were first asked. Returns none if there are none.
//
// A request that's lost before the gateway takes its port only when it's repeated, so the ports may
// have been assigned in another order. They then show which was in the middle, but not which way
// the gateway counts. Of the other two, the one that was answered later is taken to be the newer.
pub fn measure(seen: [Sighting?; mirror_count]) -> Public? {
  as_asked = try measure_in_order([seen[0]?.endpoint, seen[1]?.endpoint, seen[2]?.endpoint])
  [some(a), some(b), some(c)] = seen else return as_asked
  for (one, middle, other) in [(a, c, b), (b, a, c)] {
    (older, newer) = if one.at <= other.at { (one, other) } else { (other, one) }
    public = measure_in_order([older.endpoint, middle.endpoint, newer.endpoint])
    if public is some(found) and found.stride != 0 { return found }
  }

  as_asked
}

// Takes the addresses in the order that the gateway assigned them.
fn measure_in_order(seen: [Endpoint?; mirror_count]) -> Public? {
  endpoint = try (seen[2] else seen[1] else seen[0])
  stride = match (gap(seen[0], seen[1]), gap(seen[1], seen[2])) {
    (some(a), some(b)) => common_stride(a, b)
    (some(only), none) | (none, some(only)) => common_stride(only, only)
    // The request to the middle mirror took a port too, though it wasn't answered.
    (none, none) => match gap(seen[0], seen[2]) {
      some(both) => common_stride(both / 2, both - both / 2)
      none => 0
    }
  }

  Public { endpoint, stride }
}

type Gap = Int where -port_count <= it <= port_count

// Returns the shortest distance around the range of ports.
fn gap(earlier: Endpoint?, later: Endpoint?) -> Gap? {
  from = try earlier
  to = try later
  if from.address != to.address { return none }
  (Int(to.port) - Int(from.port) + port_count / 2).floor_mod(port_count) - port_count / 2
}

// Another device may have taken ports in between, so each gap is only a multiple of the stride.
fn common_stride(a: Gap, b: Gap) -> i8 {
  if a.sign() != b.sign() or a.abs() > max_gap or b.abs() > max_gap { return 0 }
  for size in reverse 1..=max_gap {
    if a != 0 and a % size == 0 and b % size == 0 {
      return i8(if a < 0 { -size } else { size })
    }
  }

  0
}

// Returns the address that the gateway assigns `position` ports after this one.
pub fn Public.ahead(self, position: u32) -> Endpoint {
  offset = Int(@endpoint.port) - first_port + Int(position) * Int(@stride)
  Endpoint { ..@endpoint, port: u16(first_port + offset.floor_mod(port_count)) }
}
