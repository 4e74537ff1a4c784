import ./core/packet { Header, endpoint_size, header_size }

fn Network.deliveries(edit self) -> List<Delivery> {
  var all = List<Delivery>()
  limit = @now + 1s
  while @next_delivery(limit) is some(delivery) { all.push(delivery) }
  all
}

fn Network.send_to(edit self, side: Side, remote: Endpoint, bytes: [u8]) {
  @send(side, Route { local: ipv4_sockets[Int(side)], remote }, bytes)
}

fn Network.ask_mirror(edit self, side: Side) {
  var bytes = List<u8>()
  packet.write_header(edit bytes, Header { kind: :locate, side, room: 1 })
  bytes.grow_by(endpoint_size, 0)
  @send_to(side, servers.mirrors[0], bytes)
}

fn Network.public_endpoint(edit self, side: Side) -> Endpoint {
  @ask_mirror(side)
  packet.read_endpoint(@deliveries()[0].bytes, header_size) else panic("the mirror answers")
}

test "a hole is punched once both ends have sent" {
  var net = Network(Scenario {})
  technician = net.public_endpoint(:technician)
  customer = net.public_endpoint(:customer)
  net.send_to(:technician, customer, "knock")
  expect net.deliveries().is_empty()

  net.send_to(:customer, technician, "hello")
  [delivery] = net.deliveries() else panic("one packet arrives")
  expect delivery.side == :technician and delivery.route.remote == customer
  expect delivery.bytes == "hello".bytes
}

test "a private address is reached only from the same home" {
  is_same_home = each(true, false)
  var net = Network(Scenario { is_same_home })
  net.send_to(:technician, ipv4_sockets[1], "knock")
  net.send_to(:customer, ipv4_sockets[0], "hello")
  expect net.deliveries().size == if is_same_home { 2 } else { 0 }
}

test "packets take their time, and are lost or doubled on each hop" {
  var net = Network(Scenario {})
  net.ask_mirror(:customer)
  expect net.next_delivery(net.now + 1s) is not none and net.elapsed() == 40ms

  net.weather = Weather { duplication: 1.0 }
  net.ask_mirror(:customer)
  expect net.deliveries().size == 4

  net.weather = Weather { loss: 1.0 }
  net.ask_mirror(:customer)
  expect net.deliveries().is_empty()
}

test "a restart changes the ports of one home, and of both ends if they share it" {
  is_same_home = each(true, false)
  restarted = each(Side.all)
  var net = Network(Scenario { is_same_home })
  before = Side.all.map(side => net.public_endpoint(side))
  net.restart_gateway(restarted)
  for side in Side.all {
    expect (net.public_endpoint(side) != before[Int(side)]) == (is_same_home or side == restarted)
  }
}

test "a home that's cut off neither sends nor receives until the time is up" {
  side = each(Side.all)
  var net = Network(Scenario {})
  own = net.public_endpoint(side)
  peer = net.public_endpoint(side.other())
  net.send_to(side, peer, "knock")
  _ = net.deliveries()

  net.send_to(side.other(), own, "already on its way")
  net.cut_off(side, 2s)
  net.cut_off(side, 1ms)
  expect net.deliveries().is_empty()

  net.send_to(side, peer, "lost")
  net.ask_mirror(side.other())
  expect net.deliveries().map(got => got.route.remote) == [servers.mirrors[0]]

  net.send_to(side, peer, "out")
  net.send_to(side.other(), own, "in")
  expect net.deliveries().size == 2
}

test "packets still cross a home that's cut off" {
  var net = Network(Scenario { is_same_home: true })
  net.cut_off(:customer, 1m)
  net.ask_mirror(:technician)
  net.send_to(:technician, ipv4_sockets[1], "hello")
  expect net.deliveries().map(got => got.bytes) == [copy "hello".bytes]
}
