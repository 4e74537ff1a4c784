data SocketClosed {}

test "packets come out once, in order" (packets: List<(Route, List<u8>)>) {
  var outbox = Outbox.new(), sent = List<(Route, List<u8>)>()
  for (route, bytes) in packets { outbox.add(route, (edit out) => out.extend(bytes)) }
  for _ in 0..2 {
    outbox.drain((route, bytes) => sent.push((route, copy bytes)))
  }

  expect sent == packets
}

test "nothing is sent again after a failure" (route: Route) {
  var outbox = Outbox.new(), calls = 0
  for _ in 0..3 { outbox.add(route, (edit out) => out.push(1)) }
  expect outbox.drain((_, _) => { fail SocketClosed {} }) fails SocketClosed {}
  outbox.drain((_, _) => { calls += 1 })
  expect calls == 0
}
