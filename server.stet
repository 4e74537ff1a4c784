// The three services that two ends need on the open internet. None of them knows a session's secret
// or reads more than a packet's header, and none sends more bytes than it receives.
//
// - A mirror tells an end which address its packet came from.
// - A meeting server passes greetings and offers between the two ends in a room. An end that only
//   knocks is lent a seat just if its peer is already there.
// - A relay passes on everything after that, for ends that have no direct path.

pub module

must not panic

import addr { Endpoint }
import ./core/packet { Header, endpoint_bytes, endpoint_size, header_size }

pub type Service = packet.Service

pub data Limits {
  max_rooms: Size = 100_000,
  // How long a seat is held for an end that has gone quiet. A relay's has to be longer than a
  // minute, and than the `keepalive`, `pace` and `retry` of an end that waits there for its peer.
  seat_timeout: Duration = 2m,
}

// What to do with a packet. In every case but `send_to`, drop it.
pub type Verdict =
  | send_to(Endpoint)
  | peer_is_absent
  | seat_is_taken
  | too_many_rooms
  | not_for_this_server

// A knock is sent in the attempt before its room's, so it may come from an address that its sender
// has since lost. It's only lent a seat, which the next packet for that side takes over.
data Seat { occupant: Endpoint, expires: MonotonicTime, is_lent: Bool }

// There's a seat for each side.
type Room = [Seat?; 2]

pub type Server {
  service: Service,
  limits: Limits,
  rooms: Map<u64, Room> = Map(),
  next_sweep: MonotonicTime = MonotonicTime.distant_past(),
}
  claim @rooms.size <= @limits.max_rooms

pub fn Server.new(service: Service, limits: Limits = Limits {}) -> Server {
  Server { service, limits }
}

// Rewrites a packet in place, and says where to send it.
pub fn Server.receive(edit self, now: MonotonicTime, from: Endpoint, edit bytes: [u8]) -> Verdict {
  header = packet.read_header(bytes) else return :not_for_this_server
  if header.kind.service != @service or not packet.mark_as_passed_on(edit bytes) {
    return :not_for_this_server
  }

  if @service is :mirror { reflect(from, edit bytes) } else { @forward(now, from, header) }
}

fn reflect(from: Endpoint, edit bytes: [u8]) -> Verdict {
  if bytes.size != header_size + endpoint_size { return :not_for_this_server }
  bytes[header_size..].copy_from(endpoint_bytes(from))
  :send_to(from)
}

fn Server.forward(edit self, now: MonotonicTime, from: Endpoint, header: Header) -> Verdict {
  if now >= @next_sweep {
    @rooms.retain((_, room) => room.any(seat => occupant(seat, now) is not none))
    @next_sweep = now + @limits.seat_timeout
  }

  is_knock = header.kind is :knock
  if is_knock and not @is_peer_seated(now, header) { return :peer_is_absent }
  if @rooms.size >= @limits.max_rooms and not @rooms.has(header.room) { return :too_many_rooms }
  edit room = @rooms.get_or_insert(header.room, [none, none])

  // Anyone who sees a packet learns its room, and could otherwise take over a working path.
  edit seat = room[Int(header.side)]
  holder = if seat?.is_lent == true { none } else { occupant(seat, now) }
  if holder is not none and holder != from { return :seat_is_taken }

  // Nor does a knock make a held seat last any longer.
  if holder is none or not is_knock {
    seat = Seat { occupant: from, expires: now + @limits.seat_timeout, is_lent: is_knock }
  }

  peer = occupant(room[Int(header.side.other())], now) else return :peer_is_absent
  :send_to(peer)
}

fn Server.is_peer_seated(self, now: MonotonicTime, header: Header) -> Bool {
  room = @rooms.get(header.room) else return false
  occupant(room[Int(header.side.other())], now) is not none
}

fn occupant(seat: Seat?, now: MonotonicTime) -> Endpoint? {
  if seat is some(held) and now < held.expires { held.occupant } else { none }
}
