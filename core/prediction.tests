import ./samples { at, time }
import ../gateway { Behavior, Gateway }

fn seen_on(port: u16) -> Endpoint? {
  if port == 0 { none } else { Endpoint { ..at("203.0.113.1:1"), port } }
}

// Port 0 stands for a mirror that didn't answer.
fn stride_of(a: u16, b: u16, c: u16) -> i8? {
  measure([seen_on(a), seen_on(b), seen_on(c)])?.stride
}

test stride_of {
  5000, 5000, 5000  => 0
  5000, 5001, 5002  => 1
  5000, 4998, 4996  => -2
  5000, 5004, 5010  => 2
  65535, 1024, 1025 => 1
  1025, 1024, 65535 => -1
  5000, 5064, 5128  => 64
  5000, 5065, 5130  => 0
  5000, 5002, 5001  => 0
  5000, 5001, 40000 => 0
  5000, 5003, 0     => 3
  0, 5000, 5003     => 3
  5000, 0, 5002     => 1
  5000, 0, 4997     => -1
  5000, 0, 5000     => 0
  5000, 0, 5130     => 0
  5000, 0, 0        => 0
  0, 0, 0           => none
}

test "ports on different addresses predict nothing" {
  seen = [some(at("203.0.113.1:5000")), at("203.0.113.2:5001"), at("203.0.113.3:5002")]
  expect measure(seen) == Public { endpoint: at("203.0.113.3:5002"), stride: 0 }
}

type Stride = i16 where -64 <= it <= 64 and it != 0

test "a sequential gateway assigns the ports that were predicted" (stride: Stride, seed: u64) {
  behavior = Behavior { mapping: :sequential(stride) }
  var home = Gateway.new(at("203.0.113.1:1").address, behavior, seed)
  sources = List.filled_by(200, i => {
    home.send(time(0s), at("192.168.1.2:5000"), Endpoint { ..at("198.51.100.1:1"), port: u16(i) })
  })

  public = measure([sources[0], sources[1], sources[2]]) else panic("the mirrors answered")
  for position, source in sources[2..] { expect source == public.ahead(u32(position)) }
}
