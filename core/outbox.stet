// Holds the packets that are waiting for the caller to send them.

import addr { Endpoint }
import ./packet { Header, Key, Kind, header_size, max_buffer_size, tag_size }
import ./routes { Route }
import ./signal { Signal, read_signal }

type Entry { route: Route, start: Size, end: Size }

// The packets share one buffer, so an outbox that's reused soon stops allocating.
pub type Outbox { bytes: List<u8> = [], entries: List<Entry> = [] }
  claim every entry in @entries { entry.start <= entry.end <= @bytes.size }

// A waiting packet, as the peer would read it. Claims about what an end sends are made of these, so
// they're about the bytes that `drain` hands over, and not about anything that the sender counts.
pub spec data Written { route: Route, kind: Kind?, signal: Signal? }

pub spec fn written(outbox: Outbox) -> [Written] {
  opaque

  outbox.entries.map(entry => read_back(entry, outbox.bytes))
}

pub spec fn probes(outbox: Outbox) -> [Written] {
  written(outbox).filter(one => one.signal is some(:probe(_)))
}

pub spec fn probe_count(outbox: Outbox) -> Int { probes(outbox).size }

pub spec fn direct_probe_count(outbox: Outbox, relay: Endpoint?) -> Int {
  probes(outbox).count(probe => relay != probe.route.remote)
}

pub spec fn adds_no_direct_probe(from: Outbox, to: Outbox, relay: Endpoint?) -> Bool {
  direct_probe_count(to, relay) == direct_probe_count(from, relay)
}

pub spec fn hold_count(outbox: Outbox) -> Int {
  written(outbox).count(one => one.signal is some(:hold(_)))
}

pub spec fn ping_stamps(outbox: Outbox) -> [Duration] {
  written(outbox).filter_map(one => {
    if one.signal is some(:about(:ping(stamp), _)) { some(stamp) } else { none }
  })
}

// Whether a call wrote no ping and no hold.
pub spec fn adds_no_upkeep(from: Outbox, to: Outbox) -> Bool {
  ping_stamps(to) == ping_stamps(from) and hold_count(to) == hold_count(from)
}

spec fn read_back(entry: Entry, buffer: [u8]) -> Written {
  opaque

  if not entry.start <= entry.end <= buffer.size <= max_buffer_size {
    return Written { route: entry.route, kind: none, signal: none }
  }

  bytes = buffer[entry.start..entry.end]
  kind = packet.read_header(bytes)?.kind
  is_signal = kind == :signal and bytes.size >= header_size + tag_size
  Written {
    route: entry.route,
    kind,
    signal: if is_signal { read_signal(bytes[header_size..bytes.size - tag_size]) } else { none },
  }
}

pub fn Outbox.new() -> Outbox {
  claim written(result) == []

  Outbox {}
}

// Adds a packet, which is sealed if there's a key.
internal fn Outbox.add(edit self, route: Route, header: Header, body: [u8], key: Key?) {
  proved require key is not none or header.kind is :locate
  claim written(self)
    == written(old self) + [
      Written {
        route,
        kind: header.kind,
        signal: if header.kind is :signal { read_signal(body) } else { none },
      },
    ]

  start = @bytes.size
  packet.write_header(edit @bytes, header)
  @bytes.extend(body)
  if key is some(secret) { packet.seal(edit @bytes, start, secret) }

  // The earlier packets read as they did, and the new one has this header and body.
  prove every entry in @entries { read_back(entry, @bytes) == read_back(entry, old @bytes) }
  prove packet.read_header(@bytes[start..]) == header
  prove @bytes[start..][header_size..header_size + body.size] == body
  @entries.push(Entry { route, start, end: @bytes.size })
}

// Calls `send` with each packet, oldest first, and empties the outbox. If `send` fails, the
// remaining packets are dropped as a network might drop them, since a probe that went out twice
// would break the budget.
pub fn Outbox.drain<E>(edit self, send: fn(Route, [u8]) fails E) fails E {
  claim written(self) == []

  for entry in @entries {
    bytes = @bytes.slice(entry.start, entry.end) else panic("an entry is inside the buffer")
    send(entry.route, bytes) catch problem {
      @clear()
      fail problem
    }
  }

  @clear()
}

fn Outbox.clear(edit self) {
  @bytes.clear()
  @entries.clear()
}
