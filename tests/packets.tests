// Reads packets by their offsets. It uses none of the package's decoders or constants, so that a
// slip in those can't hide itself from the tests.

import ../call { Sent }
import ../network { Delivery, servers }

pub const header_size = 11
pub const tag_size = 8
pub const side_offset = 2

const kind_offset = 1
const room_offset = 3

// What a packet is for. Those from `probe` on are signals.
pub type Kind =
  | locate
  | hello
  | offer
  | payload
  | knock
  | probe
  | reply
  | report
  | concede
  | choose
  | accept
  | ping
  | pong
  | goodbye
  | hold

pub fn kind_of(bytes: [u8]) -> Kind {
  match (bytes[kind_offset], bytes[header_size]) {
    (0, _) => :locate
    (1, _) => :hello
    (2, _) => :offer
    (3, 0) => :probe
    (3, 1) => :reply
    (3, 2) => :report
    (3, 3) => :concede
    (3, 4) => :choose
    (3, 5) => :accept
    (3, 6) => :ping
    (3, 7) => :pong
    (3, 8) => :goodbye
    (3, 255) => :hold
    (4, _) => :payload
    (5, _) => :knock
    else => panic("an end wrote a packet of no known kind")
  }
}

pub fn room_of(bytes: [u8]) -> u64 { bytes.load_be64(room_offset) }

pub fn is_direct_probe(sent: Sent) -> Bool {
  kind_of(sent.bytes) is :probe and sent.route.remote != servers.relay
}

pub fn is_from_server(packet: Delivery) -> Bool {
  from = packet.route.remote
  from == servers.meeting or servers.mirrors.has(from) or from == servers.relay
}
