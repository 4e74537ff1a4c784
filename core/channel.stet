// Writes one end's sealed packets, and opens its peer's.

import ./outbox { Outbox, Written, written }
import ./packet { Header, Key, Kind, has_right_tag, header_size, tag_size }
import ./routes { Route, Side }
import ./signal { read_signal }

pub data Channel { side: Side, room: u64, key: Key }

pub fn Channel.header(self, kind: Kind) -> Header { Header { kind, side: @side, room: @room } }

pub fn Channel.send(self, kind: Kind, route: Route, body: [u8], edit outbox: Outbox) {
  claim written(outbox)
    == written(old outbox)
      + [Written { route, kind, signal: if kind is :signal { read_signal(body) } else { none } }]

  outbox.add(route, @header(kind), body, @key)
}

// Returns the body of a packet that the peer sealed. Both ends have the same key, so it's the side
// that stops an end's own packets from being played back to it.
pub fn Channel.open(self, header: Header, bytes: [u8]) -> [u8]? {
  from bytes

  // Only a packet that was sealed with the key, as the other side, is ever opened.
  claim (result is not none)
    == (header.side != @side
      and header.room == @room
      and bytes.size >= header_size + tag_size
      and has_right_tag(bytes, @key))
  claim if result is some(body) { body == bytes[header_size..bytes.size - tag_size] }

  if header.side == @side or header.room != @room { return none }
  packet.open(bytes, @key)
}
