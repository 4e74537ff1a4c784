import ./samples { at, time }
import ../gateway { Behavior, Gateway }

fn sighting(source: Endpoint?, answered: Duration = 0s) -> Sighting? {
  Sighting { endpoint: try source, at: time(answered) }
}

fn seen_on(port: u16, answered: Duration = 0s) -> Sighting? {
  if port == 0 { none } else { sighting(Endpoint { ..at("203.0.113.1:1"), port }, answered) }
}

// Port 0 stands for a mirror that didn't answer.
fn stride_of(a: u16, b: u16, c: u16) -> i8? {
  measure([seen_on(a), seen_on(b), seen_on(c)])?.stride
}

test stride_of {
  5000, 5000, 5000  => 0
  5000, 5001, 5002  => 1
  5000, 4998, 4996  => -2
  5000, 5004, 5010  => 2
  65535, 1024, 1025 => 1
  1025, 1024, 65535 => -1
  5000, 5064, 5128  => 64
  5000, 5065, 5130  => 0
  5000, 5002, 5001  => 1
  5000, 5002, 5000  => 0
  5000, 5001, 40000 => 0
  5000, 5003, 0     => 3
  0, 5000, 5003     => 3
  5000, 0, 5002     => 1
  5000, 0, 4997     => -1
  5000, 0, 5000     => 0
  5000, 0, 5130     => 0
  5000, 0, 0        => 0
  0, 0, 0           => none
}

// The same three ports each time, with each answer this late.
fn newest_and_stride(a: Duration, b: Duration, c: Duration) -> (u16, i8)? {
  public = try measure([seen_on(5002, a), seen_on(5000, b), seen_on(5001, c)])
  (public.endpoint.port, public.stride)
}

test newest_and_stride {
  1s, 0s, 0s => (5002, 1)
  0s, 1s, 0s => (5000, -1)
  2s, 1s, 3s => (5002, 1)
  1s, 1s, 0s => (5000, -1)
}

test "ports in the order of asking are believed, whenever the answers came" {
  seen = [seen_on(5000, each(0s, 2s)), seen_on(5001, 1s), seen_on(5002, each(0s, 2s))]
  expect measure(seen) == Public { endpoint: at("203.0.113.1:5002"), stride: 1 }
}

test "ports on different addresses predict nothing" {
  seen = [
    sighting(at("203.0.113.1:5000")),
    sighting(at("203.0.113.2:5001")),
    sighting(at("203.0.113.3:5002")),
  ]
  expect measure(seen) == Public { endpoint: at("203.0.113.3:5002"), stride: 0 }
}

type Stride = i16 where -64 <= it <= 64 and it != 0

test "a sequential gateway assigns the ports that were predicted" (stride: Stride, seed: u64) {
  behavior = Behavior { mapping: :sequential(stride) }
  var home = Gateway.new(at("203.0.113.1:1").address, behavior, seed)
  sources = List.filled_by(200, i => {
    home.send(time(0s), at("192.168.1.2:5000"), Endpoint { ..at("198.51.100.1:1"), port: u16(i) })
  })

  public = measure([sighting(sources[0]), sighting(sources[1]), sighting(sources[2])])
    else panic("the mirrors answered")
  for position, source in sources[2..] { expect source == public.ahead(u32(position)) }
}
