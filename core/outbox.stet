// Holds the packets that are waiting for the caller to send them.

import ./packet { Header, Key }
import ./routes { Route }

type Entry { route: Route, size: Size }

// The packets share one buffer, so an outbox that's reused soon stops allocating.
pub type Outbox { bytes: List<u8> = [], entries: List<Entry> = [] }

pub fn Outbox.new() -> Outbox { Outbox {} }

// Adds a packet, which is sealed if there's a key.
internal fn Outbox.add(edit self, route: Route, header: Header, body: [u8], key: Key?) {
  start = @bytes.size
  packet.write_header(edit @bytes, header)
  @bytes.extend(body)
  if key is some(secret) { packet.seal(edit @bytes, start, secret) }
  @entries.push(Entry { route, size: @bytes.size - start })
}

// Calls `send` with each packet, oldest first, and empties the outbox. If `send` fails, the
// remaining packets are dropped as a network might drop them, since a probe that went out twice
// would break the budget.
pub fn Outbox.drain<E>(edit self, send: fn(Route, [u8]) fails E) fails E {
  var rest = @bytes[..]
  for entry in @entries {
    bytes = rest.first_items(entry.size)
    rest = rest[bytes.size..]
    send(entry.route, bytes) catch problem {
      @clear()
      fail problem
    }
  }

  @clear()
}

fn Outbox.clear(edit self) {
  @bytes.clear()
  @entries.clear()
}
