// What each end tells the other through the meeting server. On the wire, an offer is:
//
//   8 bytes   the ticket
//   4 bytes   the keepalive interval, in milliseconds
//   8 bytes   the search time, in microseconds
//   8 bytes   the patience, in microseconds
//   8 bytes   the peer timeout, in microseconds
//   1 byte    1 if there's a public endpoint, and 0 if its bytes and the stride are only padding
//   1 byte    the stride
//   19 bytes  the public endpoint
//   1 byte    1 if the sender has asked for the relay, and otherwise 0
//   the rest  19 bytes for each socket

must not panic

import addr { Endpoint }
import ./packet { endpoint_bytes, endpoint_size, read_endpoint }
import ./prediction { Public }
import ./routes { Side }
import ./timing { Waits }

// With this many, an offer's packet is still under the 508 bytes that any IPv4 host accepts.
pub const max_sockets = 16

const public_offset = 36
const request_offset = public_offset + 2 + endpoint_size
const sockets_offset = request_offset + 1

pub type Sockets = List<Endpoint> where 1 <= it.size <= max_sockets
pub type KeepaliveMs = u32 where it >= 1

// The ticket is a random number that's drawn for one session. The times come from the sender's
// Options.
pub data Offer {
  ticket: u64,
  keepalive_ms: KeepaliveMs,
  waits: Waits,
  peer_timeout: Duration,
  sockets: Sockets,
  public: Public?,
  wants_relay: Bool = false,
}

pub fn Offer.is_sequential(self) -> Bool { @public is some(public) and public.stride != 0 }

// The chooser makes the final choice, and the follower accepts it.
pub type Role = chooser | follower

// The higher ticket chooses, and the technician wins a tie.
pub fn settle_role(side: Side, my_ticket: u64, their_ticket: u64) -> Role {
  wins = my_ticket > their_ticket or (my_ticket == their_ticket and side is :technician)
  if wins { :chooser } else { :follower }
}

pub proof fn exactly_one_end_chooses(side: Side, a: u64, b: u64) {
  claim settle_role(side, a, b) != settle_role(side.other(), b, a)
}

pub fn offer_bytes(offer: Offer) -> List<u8> {
  var out = List<u8>()
  out.put_be64(offer.ticket)
  out.put_be32(offer.keepalive_ms)
  out.put_be64(u64.wrap(offer.waits.search_time.micros()))
  out.put_be64(u64.wrap(offer.waits.patience.micros()))
  out.put_be64(u64.wrap(offer.peer_timeout.micros()))
  if offer.public is some(public) {
    out.extend([1, u8.wrap(public.stride)])
    out.extend(endpoint_bytes(public.endpoint))
  } else {
    out.extend([u8(0); 2 + endpoint_size])
  }

  out.push(if offer.wants_relay { 1 } else { 0 })
  for socket in offer.sockets { out.extend(endpoint_bytes(socket)) }
  out
}

pub fn read_offer(bytes: [u8]) -> Offer? {
  if bytes.size < sockets_offset or bytes[request_offset] > 1 { return none }
  public: Public? = match bytes[public_offset] {
    0 => none
    1 => Public {
      endpoint: try read_endpoint(bytes, public_offset + 2),
      stride: i8.wrap(bytes[public_offset + 1]),
    }
    else => return none
  }

  var sockets = List<Endpoint>()
  for at in sockets_offset..bytes.size by endpoint_size {
    sockets.push(try read_endpoint(bytes, at))
  }

  if not 1 <= sockets.size <= max_sockets { return none }
  Offer {
    ticket: bytes.load_be64(0),
    keepalive_ms: try KeepaliveMs.of(bytes.load_be32(8)),
    waits: Waits {
      search_time: 1us * Int.wrap(bytes.load_be64(12)),
      patience: 1us * Int.wrap(bytes.load_be64(20)),
    },
    peer_timeout: 1us * Int.wrap(bytes.load_be64(28)),
    sockets,
    public,
    wants_relay: bytes[request_offset] == 1,
  }
}
