// Shows how often simulated calls find a direct path, and times the work that's done per packet.

import addr { Endpoint }
import holepunch { Outbox }
import holepunch/call { Call }
import holepunch/gateway { Behavior, Mapping }
import holepunch/network { Scenario, Weather }
import holepunch/server { Server }

const calls = 2000
const packets = 2_000_000
const rooms = 100_000

fn main() {
  for loss in [0.0, 0.1, 0.3] {
    for mapping in [Mapping.stable, :sequential(1), :random] { survey(mapping, loss) }
  }

  time_payloads()
  time_relay()
}

fn survey(mapping: Mapping, loss: F64) {
  gateway = Behavior { mapping, background_flows: 5 }
  weather = Weather { loss, jitter: 20ms }
  var direct = 0, relayed = 0, simulated = 0s
  start = Clock.monotonic()
  for seed in 0..calls {
    var call = Call(
      Scenario { technician: gateway, customer: gateway, weather, seed: u64(seed) },
      (edit _) => {},
    )
    call.connect()
    simulated += call.network.elapsed()
    :connected(path) = call.status(:customer) else continue
    if path.is_relayed { relayed += 1 } else { direct += 1 }
  }

  cost = (Clock.monotonic() - start) / calls
  Console.print(
    "{mapping} ports, loss {loss}: {direct} direct and {relayed} relayed of {calls}, "
      + "in {(simulated / calls).ms()} simulated ms and {cost.micros()} real us each"
  )
}

fn time_payloads() {
  var call = Call(Scenario {}, (edit _) => {})
  call.connect()
  :connected(path) = call.status(:customer) else panic("stable gateways connect")
  payload = List.filled(1200, u8(7))
  var sender = copy call.sessions[0], receiver = copy call.sessions[1]
  var outbox = Outbox(), answers = Outbox(), received = 0
  start = Clock.monotonic()
  for _ in 0..packets {
    sender.send(payload, edit outbox)
    outbox.drain((_, bytes) => {
      if receiver.receive(call.network.now, path.pair.near, bytes, edit answers) is not none {
        received += 1
      }
    })
  }

  Console.print(
    "{received} payloads of 1200 bytes sent and received, {nanoseconds_each(start)} ns each"
  )
}

fn time_relay() {
  var relay = Server(:relay), bytes = List.filled(1219, u8(0)), forwarded = 0
  start = Clock.monotonic()
  for i in 0..packets {
    room = i * 7919 % rooms
    side = u8(i / rooms % 2)
    bytes[..3].copy_from([0xd1, 4, side])
    bytes.store_be64(3, u64(room))
    from = Endpoint { address: :v4(u32(room)), port: side }
    if relay.receive(start, from, edit bytes) is :send_to(_) { forwarded += 1 }
  }

  Console.print(
    "{forwarded} packets relayed among {rooms} rooms, {nanoseconds_each(start)} ns each"
  )
}

fn nanoseconds_each(start: MonotonicTime) -> Int {
  (Clock.monotonic() - start).micros() * 1000 / packets
}
