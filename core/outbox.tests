data SocketClosed {}

test "packets come out once, in order" (header: Header, packets: List<(Route, List<u8>)>) {
  var outbox = Outbox.new(), sent = List<(Route, List<u8>)>()
  for (route, body) in packets { outbox.add(route, header, body, none) }
  for _ in 0..2 {
    outbox.drain((route, bytes) => sent.push((route, copy bytes[packet.header_size..])))
  }

  expect sent == packets
}

test "nothing is sent again after a failure" (route: Route, header: Header) {
  var outbox = Outbox.new(), calls = 0
  for _ in 0..3 { outbox.add(route, header, "hi", none) }
  expect outbox.drain((_, _) => { fail SocketClosed {} }) fails SocketClosed {}
  outbox.drain((_, _) => { calls += 1 })
  expect calls == 0
}
