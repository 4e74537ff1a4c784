// Holds the packets that are waiting for the caller to send them.

import ./routes { Route }

type Entry { route: Route, size: Size }

// The packets share one buffer, so an outbox that's reused soon stops allocating.
pub type Outbox { bytes: List<u8> = [], entries: List<Entry> = [] }

pub fn Outbox.new() -> Outbox { Outbox {} }

// Adds the packet that `write` appends to the buffer.
pub inline fn Outbox.add(edit self, route: Route, write: fn(edit List<u8>)) {
  start = @bytes.size
  write(edit @bytes)
  size = Size.of(@bytes.size - start) else panic("a writer only appends")
  @entries.push(Entry { route, size })
}

// Calls `send` with each packet, oldest first, and empties the outbox. If `send` fails, the
// remaining packets are dropped as a network might drop them, since a probe that went out twice
// would break the budget.
pub fn Outbox.drain<E>(edit self, send: fn(Route, [u8]) fails E) fails E {
  var rest = @bytes[..]
  for entry in @entries {
    packet = rest.first_items(entry.size)
    rest = rest[packet.size..]
    send(entry.route, packet) catch problem {
      @clear()
      fail problem
    }
  }

  @clear()
}

fn Outbox.clear(edit self) {
  @bytes.clear()
  @entries.clear()
}
