import ./core/packet { Kind }
import ./core/routes { Side }
import ./core/samples { at, time }

const ann = at("203.0.113.1:1")
const bo = at("203.0.113.2:2")
const stranger = at("203.0.113.3:3")

fn packet_of(kind: Kind, side: Side, room: u64) -> List<u8> {
  var bytes = List<u8>()
  packet.write_header(edit bytes, Header { kind, side, room })
  bytes.grow_by(endpoint_size, 0)
  bytes
}

fn Server.relay(
  edit self,
  elapsed: Duration,
  from: Endpoint,
  side: Side,
  room: u64 = 1,
) -> Verdict {
  var bytes = packet_of(:payload, side, room)
  @receive(time(elapsed), from, edit bytes)
}

test "a mirror tells the sender its address, and doesn't answer another mirror" {
  var mirror = Server(:mirror), bytes = packet_of(:locate, :customer, 1)
  expect mirror.receive(time(0s), ann, edit bytes) == :send_to(ann)
  expect packet.read_endpoint(bytes, header_size) == ann
  expect mirror.receive(time(0s), bo, edit bytes) == :not_for_this_server
}

test "each service takes only its own kinds of packet" {
  (service, kind) = (each(Service.all), each(Kind.all))
  var server = Server(service), bytes = packet_of(kind, :customer, 1)
  is_its_own = (service, kind) is (:mirror, :locate)
    | (:meeting, :hello | :offer | :knock)
    | (:relay, :signal | :payload)
  expect (server.receive(time(0s), ann, edit bytes) != :not_for_this_server) == is_its_own
}

test "packets go to the other seat of the same room" {
  var server = Server(:relay)
  expect server.relay(0s, ann, :technician) == :peer_is_absent
  expect server.relay(0s, stranger, :customer, room: 2) == :peer_is_absent
  expect server.relay(0s, bo, :customer) == :send_to(ann)
  expect server.relay(0s, ann, :technician) == :send_to(bo)
}

test "a seat can't be taken over until its occupant has gone quiet" {
  var server = Server(:relay)
  _ = server.relay(0s, ann, :technician)
  _ = server.relay(1m, bo, :customer)
  expect server.relay(119s, stranger, :technician) == :seat_is_taken
  expect server.relay(119s, bo, :customer) == :send_to(ann)
  expect server.relay(2m, bo, :customer) == :peer_is_absent
  expect server.relay(2m, stranger, :technician) == :send_to(bo)
}

fn Server.meet(edit self, elapsed: Duration, from: Endpoint, kind: Kind, side: Side) -> Verdict {
  var bytes = packet_of(kind, side, 1)
  @receive(time(elapsed), from, edit bytes)
}

test "a knock takes a seat only if the peer is there, and never one that's held" {
  var server = Server(:meeting)
  expect server.meet(0s, stranger, :knock, :customer) == :peer_is_absent
  expect server.meet(0s, stranger, :knock, :technician) == :peer_is_absent
  expect server.rooms.is_empty()

  expect server.meet(0s, ann, :hello, :technician) == :peer_is_absent
  expect server.meet(0s, bo, :knock, :customer) == :send_to(ann)
  expect server.meet(1m, ann, :hello, :technician) == :send_to(bo)

  expect server.meet(1m, bo, :hello, :customer) == :send_to(ann)
  expect server.meet(1m, bo, :knock, :customer) == :send_to(ann)
  expect server.meet(1m, stranger, :knock, :customer) == :seat_is_taken
  expect server.meet(1m, ann, :hello, :technician) == :send_to(bo)
}

test "a seat that was lent to a knock goes to whoever comes next" {
  var server = Server(:meeting)
  _ = server.meet(0s, ann, :hello, :technician)
  _ = server.meet(0s, stranger, :knock, :customer)
  expect server.meet(0s, bo, each(Kind.hello, :offer, :knock), :customer) == :send_to(ann)
  expect server.meet(0s, ann, :hello, :technician) == :send_to(bo)
}

test "a knock takes no seat beside a peer that has gone quiet" {
  var server = Server(:meeting)
  _ = server.meet(0s, stranger, :knock, :customer)
  _ = server.meet(1m, ann, :hello, :technician)
  _ = server.meet(2m, stranger, :knock, :technician)
  expect server.meet(3m, stranger, :knock, :customer) == :peer_is_absent
  expect server.meet(3m, bo, :hello, :customer) == :peer_is_absent
}

test "a full server keeps serving its rooms, and frees the abandoned ones" {
  var server = Server(:relay, Limits { max_rooms: 1 })
  _ = server.relay(0s, ann, :technician)
  expect server.relay(0s, stranger, :technician, room: 2) == :too_many_rooms
  expect server.relay(0s, bo, :customer) == :send_to(ann)
  expect server.relay(2m, stranger, :technician, room: 2) == :peer_is_absent
}

test "junk is dropped" (service: Service, junk: List<u8>) {
  var server = Server(service), bytes = concat([[u8(0)], junk])
  expect server.receive(time(0s), ann, edit bytes) == :not_for_this_server
}

test "freeing abandoned rooms spares an end that's still waiting for its peer" {
  var server = Server(:relay)
  _ = server.relay(0s, stranger, :technician, room: 2)
  _ = server.relay(119s, ann, :technician)
  expect server.relay(2m, bo, :customer) == :send_to(ann)
  expect server.rooms.size == 1
}

test "a mirror answers only a request of the right size" {
  var mirror = Server(:mirror), bytes = packet_of(:locate, :customer, 1)
  if each(true, false) { bytes.push(0) } else { _ = bytes.pop() }
  expect mirror.receive(time(0s), ann, edit bytes) == :not_for_this_server
}

type Sender = u8 where it < 3

data Visit { pause: u8, sender: Sender, side: Side, is_knock: Bool }

test "no knock, from anywhere or at any time, decides who is refused a seat" (visits: List<Visit>) {
  var server = Server(:meeting), without_knocks = Server(:meeting), elapsed = 0s
  for visit in visits {
    elapsed += 500ms * visit.pause
    from = [ann, bo, stranger][visit.sender]
    if visit.is_knock {
      _ = server.meet(elapsed, from, :knock, visit.side)
    } else {
      expect (server.meet(elapsed, from, :hello, visit.side) == :seat_is_taken)
        == (without_knocks.meet(elapsed, from, :hello, visit.side) == :seat_is_taken)
    }
  }
}
