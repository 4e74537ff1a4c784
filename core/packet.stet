// The frame that every packet has. Numbers are big-endian.
//
//   1 byte    0xd1 as an end sends it, and 0xd2 once a server has passed it on
//   1 byte    its kind
//   1 byte    the sender's side
//   8 bytes   the room, which names one attempt of one call without giving away its secret
//   the body
//   8 bytes   a SipHash-2-4 tag of everything but the first byte
//
// A `locate` has no tag, since a mirror has no secret. Its body is an endpoint that the mirror
// fills in.

must not panic

import addr { Endpoint }
import siphash { siphash }
import ./routes { Side }

pub const header_size = 11
pub const tag_size = 8
pub const endpoint_size = 19

// No real buffer is larger. But a spec's lists have no limit on their size, so a spec has to rule
// out a larger one before it calls a decoder.
pub const max_buffer_size = 1 << 48

const from_an_end: u8 = 0xd1
const from_a_server: u8 = 0xd2

pub type Key = [u8; 16]

// What a server has to do with a packet.
pub type Service = mirror | meeting | relay

// A kind's position is its number on the wire.
pub table Kind | service: Service {
  locate       | :mirror
  hello        | :meeting
  offer        | :meeting
  signal       | :relay
  payload      | :relay
  knock        | :meeting
}

pub data Header { kind: Kind, side: Side, room: u64 }

// Each attempt has its own room. So it finds the servers' seats free, and since the tag covers the
// room, no packet from another attempt can pass for one of its own.
//
// The labels here and in `link_key` begin with a letter. No kind's number is one, so a derived
// value is never some packet's tag.
pub fn room_of(secret: Key, attempt: u64) -> u64 {
  var label = [u8('r'); 9]
  label.store_be64(1, attempt)
  siphash(secret, label)
}

// Returns the key for everything after the swap. Each end's ticket is fresh, so a signal or a
// payload from another session is refused even if the secret was used again. An old offer isn't,
// and would stop the ends from connecting.
pub fn link_key(secret: Key, technician_ticket: u64, customer_ticket: u64) -> Key {
  var label = [u8(0); 17], key = [u8(0); 16]
  label.store_be64(1, technician_ticket)
  label.store_be64(9, customer_ticket)
  label[0] = 'a'
  key.store_be64(0, siphash(secret, label))
  label[0] = 'b'
  key.store_be64(8, siphash(secret, label))
  key
}

pub fn write_header(edit out: List<u8>, header: Header) {
  claim out.size == old out.size + header_size and out[..old out.size] == old out
  claim read_header(out[old out.size..]) == header

  out.extend([from_an_end, u8(Int(header.kind)), u8(Int(header.side))])
  out.put_be64(header.room)
}

pub fn read_header(packet: [u8]) -> Header? {
  claim if result is not none { packet.size >= header_size }

  if packet.size < header_size { return none }
  if packet[0] != from_an_end and packet[0] != from_a_server { return none }
  kind = try Kind.all.get(packet[1])
  side = try Side.all.get(packet[2])
  Header { kind, side, room: packet.load_be64(3) }
}

// `read_header`, for a spec.
pub spec fn header_of(packet: [u8]) -> Header? {
  if packet.size <= max_buffer_size { read_header(packet) } else { none }
}

// Marks a packet as passed on by a server, and returns false if it had been already. Without this,
// forged source addresses could send one packet around a ring of servers forever.
pub fn mark_as_passed_on(edit packet: [u8]) -> Bool {
  if packet.is_empty() or packet[0] != from_an_end { return false }
  packet[0] = from_a_server
  true
}

// Appends the tag of the packet that begins at `start` and runs to the end of `out`.
pub fn seal(edit out: List<u8>, start: Size, key: Key) {
  require start < out.size
  claim out.size == old out.size + tag_size and out[..old out.size] == old out
  claim has_right_tag(out[start..], key)

  out.put_be64(siphash(key, out[start + 1..]))
}

// Returns a packet's body, if its tag is right.
pub fn open(packet: [u8], key: Key) -> [u8]? {
  from packet
  claim (result is not none)
    == (packet.size >= header_size + tag_size and has_right_tag(packet, key))
  claim if result is some(body) { body == packet[header_size..packet.size - tag_size] }

  if packet.size < header_size + tag_size { return none }
  end = packet.size - tag_size
  if siphash(key, packet[1..end]) != packet.load_be64(end) { return none }
  packet[header_size..end]
}

// The tag covers the whole packet, apart from the byte that a server changes.
pub spec fn has_right_tag(packet: [u8], key: Key) -> Bool {
  end = packet.size - tag_size
  1 <= end <= max_buffer_size and packet.load_be64(end) == siphash(key, packet[1..end])
}

pub spec fn is_sealed_by(side: Side, key: Key, header: Header, packet: [u8]) -> Bool {
  header.side == side and has_right_tag(packet, key)
}

// An endpoint is its IP version, 16 bytes of address and a port. An IPv4 address is padded with
// zeros in front, so that every field of a packet has a fixed offset.
pub fn endpoint_bytes(endpoint: Endpoint) -> [u8; endpoint_size] {
  claim read_endpoint(result, 0) == endpoint

  var bytes = [u8(0); endpoint_size]
  match endpoint.address {
    :v4(number) => {
      bytes[0] = 4
      bytes.store_be32(13, number)
    }
    :v6(high, low) => {
      bytes[0] = 6
      bytes.store_be64(1, high)
      bytes.store_be64(9, low)
    }
  }

  bytes.store_be16(17, endpoint.port)
  bytes
}

pub fn read_endpoint(bytes: [u8], at: Size) -> Endpoint? {
  if at > bytes.size - endpoint_size { return none }
  port = bytes.load_be16(at + 17)
  match bytes[at] {
    4 => Endpoint { address: :v4(bytes.load_be32(at + 13)), port }
    6 => Endpoint { address: :v6(bytes.load_be64(at + 1), bytes.load_be64(at + 9)), port }
    else => none
  }
}
