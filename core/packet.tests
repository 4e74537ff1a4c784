import addr { Endpoint }

fn sealed(header: Header, body: [u8], key: Key) -> List<u8> {
  var out = List<u8>()
  write_header(edit out, header)
  out.extend(body)
  seal(edit out, 0, key)
  out
}

const hello = Header { kind: :hello, side: :customer, room: 0x0102_0304_0506_0708 }

test "the frame, worked by hand" {
  packet = sealed(hello, "hi", [7; 16])
  expect packet[..13] == [0xd1, 1, 1, 1, 2, 3, 4, 5, 6, 7, 8, 'h', 'i']
  expect packet.size == 21
}

test "a sealed packet reads back" (header: Header, body: List<u8>, key: Key) {
  packet = sealed(header, body, key)
  expect read_header(packet) == header
  expect open(packet, key) == body[..]
}

test "a packet with any bit flipped, or cut short, or under another key is refused" {
  packet = sealed(hello, "hi", [7; 16])
  for bit in 0..packet.size * 8 {
    var damaged = copy packet
    damaged[bit / 8] ^= u8(1) << (bit % 8)
    expect read_header(damaged) is none or open(damaged, [7; 16]) is none
  }

  for size in 0..packet.size { expect open(packet[..size], [7; 16]) is none }
  expect open(packet, [8; 16]) is none
}

test "a packet is passed on only once, and its tag survives" {
  var packet = sealed(hello, "hi", [7; 16])
  expect mark_as_passed_on(edit packet)
  expect not mark_as_passed_on(edit packet)
  expect read_header(packet) == hello and open(packet, [7; 16]) is not none
}

test "the link key depends on the secret and on each ticket" {
  keys = [
    link_key([7; 16], 1, 2),
    link_key([7; 16], 2, 1),
    link_key([7; 16], 1, 3),
    link_key([7; 16], 3, 2),
    link_key([8; 16], 1, 2),
  ]
  expect Set.of(keys).size == 5
}

test "an endpoint reads back" (endpoint: Endpoint) {
  expect read_endpoint(endpoint_bytes(endpoint), 0) == endpoint
  expect read_endpoint(endpoint_bytes(endpoint), 1) is none
}

test "the room shows no part of the secret, and the link key has two different halves" {
  secret: Key = [1, 2, 3, 4, 5, 6, 7, 8, 9, 10, 11, 12, 13, 14, 15, 16]
  key = link_key(secret, 1, 2)
  words = [
    secret.load_be64(0),
    secret.load_be64(8),
    key.load_be64(0),
    key.load_be64(8),
    room_of(secret, 1),
  ]
  expect Set.of(words).size == 5

  var other = copy secret
  other[each(0..16)] ^= 1
  expect room_of(other, 1) != room_of(secret, 1)
}

test "each attempt has a room of its own" (secret: Key) {
  rooms = List.filled_by(1000, i => room_of(secret, u64(i + 1)))
  expect Set.of(rooms).size == 1000
}
