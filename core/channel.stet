// Writes one end's sealed packets, and opens its peer's.

import ./outbox { Outbox }
import ./packet { Header, Key, Kind }
import ./routes { Route, Side }

pub data Channel { side: Side, room: u64, key: Key }

// Sends a sealed packet, whose body is what `write_body` appends.
pub inline fn Channel.send(
  self,
  kind: Kind,
  route: Route,
  edit outbox: Outbox,
  write_body: fn(edit List<u8>),
) {
  outbox.add(route, (edit out) => {
    start = out.size
    packet.write_header(edit out, Header { kind, side: @side, room: @room })
    write_body(edit out)
    packet.seal(edit out, start, @key)
  })
}

// Returns the body of a packet that the peer sealed. Both ends have the same key, so it's the side
// that stops an end's own packets from being played back to it.
pub fn Channel.open(self, header: Header, bytes: [u8]) -> [u8]? {
  from bytes

  if header.side == @side or header.room != @room { return none }
  packet.open(bytes, @key)
}
