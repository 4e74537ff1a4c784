# holepunch
Connects a support technician to a customer through two home gateways that admit packets only in answer to outgoing ones. Each end gathers its addresses, swaps them through a meeting server, and probes pairs in priority order: socket to socket, the public address, predicted ports, and last the relay. The result is one path that both ends agree on, with a keepalive interval.

The package does no input or output and reads no clock. It comes with simulated gateways and a simulated network, and hasn't been tried on real ones. Its packets are its own, and aren't STUN, TURN or ICE.

## Try it
Add it with `stet add PATH/TO/THIS/FOLDER support/holepunch`. This program punches through two gateways that give each destination a new port:

```stet
import support/holepunch/call { Call }
import support/holepunch/gateway { Behavior }
import support/holepunch/network { Scenario }

fn main() {
  sequential = Behavior { mapping: :sequential(1) }
  var call = Call(Scenario { technician: sequential, customer: sequential }, (edit _) => {})
  call.connect()
  if call.status(:technician) is :connected(path) {
    Console.print("{path.pair.near.remote}, relayed: {path.is_relayed}, keepalive: {path.keepalive}")
  }
}
```

To drive the ends yourself, start from demo/main.stet, which `stet run demo/main.stet` runs.

| Call | What it does |
|-|-|
| `Session(now, setup)` | Starts one end, from its side, a shared 16-byte secret, a random ticket, 1 to 16 sockets and the servers. |
| `tick(now, edit outbox)` | Does what's due. Call it at `wake_at()`, for as long as you use the path. |
| `receive(now, route, bytes, edit outbox)` | Takes a packet, and returns its payload if it has one. |
| `status()` | `meeting`, `checking`, `connected(path)` or `failed(why)`. |
| `send(payload, edit outbox)` | Sends a datagram over the path. |
| `outbox.drain((route, bytes) => …)` | Hands you each packet to send from `route.local` to `route.remote`. |

Use a new secret for each attempt. core/options.stet lists the probe budget (600), the pace (10 ms), the keepalive (15 s) and the timeouts. The two ends' options needn't match, and each waits at the relay for the slower one, with no cap. So a peer can make the wait very long: with the relay down, one with 255 rounds and no other limit keeps an end checking for 32 hours. A caller who wants a limit drops the Session.

Payloads are authenticated but not encrypted, and can be repeated, so run a secure protocol over the path that refuses repeats.

`holepunch/server` has the services to run on the open internet: a meeting server, three mirrors that tell an end its public address, and a relay. They check no credential, so a stranger can fill the meeting server or the relay, or take a call's seat after seeing one of its packets.

| Ports of the two gateways | Path |
|-|-|
| Each is stable or sequential | Direct |
| Random, and stable with a filter that checks only the address | Direct |
| Random, and anything else | Relayed |
| Any, if the ends share a home or both have IPv6 | Direct |

A sequential gateway needs answers from two mirrors, and other devices mustn't take more than `drift` of its ports during the search. Many sockets can use up the direct probes: with the defaults, two sequential gateways are relayed from 12 sockets at each end. Any direct path may lose to the relay if a round trip takes longer than `reply_timeout`.

## What's proved
The proofs are of real Sessions, from the bytes that `receive` is given to the bytes that wait in the Outbox. proved.stet runs them through any calls that their owners could make.

**Of two Sessions,** with any options, however packets are lost, repeated, delayed, altered or misrouted:
- A pair is chosen only after packets have crossed it in both directions.
- Once either end commits to a pair, the other holds the same one. That's the pair that `status()` reports.
- The relay is chosen only once both ends have given up on direct pairs, and never while either holds a verified one. A direct reply that comes before an end has given up, chosen or failed always verifies one.
- Each pong repeats the stamp of a ping that the other end really wrote.

These four assume that the ends take opposite sides and name the same relay, that a signal or a payload with the right tag is one that the peer sent in this call, and that an offer with the right tag has the peer's ticket. That exactly one end makes the final choice is then proved too.

**Of one Session,** whatever packets it's given:
- It never writes more probes than its budget, and each is written at least `pace` after the last, by the times that it's given.
- It writes a hold, to keep its seat at the relay, only when it has written its whole budget of probes and has verified no pair. Each is written at least `keepalive`, `pace` and `retry` after the last probe and the last hold, however often it's called. That it holds its seat at all is only tested.
- If its clock doesn't go backward, it gives up on direct pairs only when each direct probe has had `reply_timeout` to be answered.
- It never swaps its path for another, and a failure is final. It never reports `peer_never_came` while it holds the peer's offer.
- While it's connected, `send` writes exactly one payload packet, on the agreed path. That the peer reads the same bytes from it is only tested.
- A packet without the peer's side and the right tag is never taken for an offer, a signal or a payload. A payload is returned only if it came over the agreed path.
- A pong counts exactly when it comes on the chosen route with the stamp of a ping that was written since the last pong that counted. No later ping has that stamp, so a copy of the pong never counts again. Any other packet leaves the keepalive alone, except that `receive`, like `tick`, may write a ping that was already due.
- The path is reported lost only when the first of those pings has waited `peer_timeout` with no pong that counted, and the next `tick` then reports it. That pings are sent on time, and that the peer answers them, is only tested.
- No packet, time or setting makes `new`, `tick`, `receive` or `send` panic.

No packet makes a Server panic, and it never holds more than `max_rooms`.

**Where the proofs stop.** They don't show that a tag is hard to forge, which rests on SipHash and on a secret that's new for each attempt. A mirror's answer has no tag. That `drain` hands over each waiting packet just once is only tested.

## What's only tested
- That the ends do connect, and directly where the table says so. tests/punching.tests tries generated gateways, and tests/mismatch.tests tries the relay with different options at the two ends, and how soon it connects. Both also take mirrors down.
- That `wake_at` is never too late, the order of probes, the port prediction, that both ends report the same keepalive, and how long an end waits before it fails with `no_path` or `peer_never_came`.
- That replays never change the moment at which a lost path is reported to an owner who ticks at `wake_at`, and that a slow path stays up. tests/keepalive.tests tries both with generated waits, answers and replays, and compares each ping's time with a model.
- The format of an offer, how the room and the keys are derived, and the refusal of packets from an old session.
- The servers' forwarding, and the simulator.

tests/rules.tests also checks the rules of agreement, the budget, the pace and the wait for replies on whole generated calls, from their recorded traffic and without the package's decoders. tests/holding.tests does the same for holds.

## Speed
bench/main.stet measured these on one core. A whole simulated call takes 7 to 63 µs of processor time. Sending and receiving a 1,200-byte payload takes 1.4 µs, and relaying a packet among 100,000 rooms takes 27 ns. With a tenth of all packets lost, 2,000 of 2,000 calls between busy sequential gateways found a direct path, in a simulated second on average. With three tenths lost, 95% did, and the rest were relayed.
