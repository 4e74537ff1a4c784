# holepunch
Connects a support technician to a customer through two home gateways that admit packets only in answer to outgoing ones. Each end gathers its addresses, swaps them through a meeting server, and probes pairs in priority order: socket to socket, the public address, predicted ports, and last the relay. The result is one path that both ends agree on, with a keepalive interval.

The package does no input or output and reads no clock. It comes with simulated gateways and a simulated network, and hasn't been tried on real ones. Its packets are its own, and aren't STUN, TURN or ICE.

## Try it
Add it with `stet add PATH/TO/THIS/FOLDER support/holepunch`. This program punches through two gateways that give each destination a new port:

```stet
import support/holepunch/call { Call }
import support/holepunch/gateway { Behavior }
import support/holepunch/network { Scenario }

fn main() {
  sequential = Behavior { mapping: :sequential(1) }
  var call = Call(Scenario { technician: sequential, customer: sequential }, (edit _) => {})
  call.connect()
  if call.status(:technician) is :connected(path) {
    Console.print("{path.pair.near.remote}, relayed: {path.is_relayed}, keepalive: {path.keepalive}")
  }
}
```

To drive the ends yourself, start from demo/main.stet, which `stet run demo/main.stet` runs.

| Call | What it does |
|-|-|
| `Session(now, setup)` | Starts one end, from its side, a shared 16-byte secret, a random ticket, 1 to 16 sockets and the servers. |
| `tick(now, edit outbox)` | Does what's due. Call it at `wake_at()`, for as long as you use the path. |
| `receive(now, route, bytes, edit outbox)` | Takes a packet, and returns its payload if it has one. |
| `status()` | `meeting`, `checking`, `connected(path)` or `failed(why)`. |
| `send(payload, edit outbox)` | Sends a datagram over the path. |
| `outbox.drain((route, bytes) => …)` | Hands you each packet to send from `route.local` to `route.remote`. |

Use a new secret for each attempt. core/options.stet lists the probe budget (600), the pace (10 ms), the keepalive (15 s) and the timeouts. Payloads are authenticated but not encrypted, and can be replayed, so run a secure protocol over the path.

`holepunch/server` has the services to run on the open internet: a meeting server, three mirrors that tell an end its public address, and a relay. They serve anyone who asks.

| Ports of the two gateways | Path |
|-|-|
| Each is stable or sequential | Direct |
| Random, and stable with a filter that checks only the address | Direct |
| Random, and anything else | Relayed |
| Any, if the ends share a home or both have IPv6 | Direct |

## What's proved
The first three are proved of the two ends' agreement logic (proved.stet), however signals are lost, repeated, delayed or misrouted. They assume that signals aren't forged and that both ends name the same relay. The code that encodes those signals and connects that logic to a Session is only tested.
- A pair is chosen only after packets have crossed it in both directions.
- Once either end commits to a pair, the other holds the same one, and neither changes its choice.
- The relay is never chosen while either end holds a verified direct pair. A direct reply that comes before an end has given up or chosen always verifies one.
- A Session never writes more probes than its budget, and each needs a permit that comes at least `pace` after the last.
- For any two tickets, the rule that settles roles gives the final choice to exactly one end.
- No packet, time or setting makes a Session's `new`, `tick`, `receive` or `send` panic, or a Server. A Server never holds more than `max_rooms`.

## What's only tested
That the ends do connect, and directly where the table says so; the order of probes and the port prediction; keepalives and timeouts; the packet formats; the refusal of altered packets and of those from an old session; the servers' forwarding; and the simulator. tests/rules.tests also checks the first four proved rules on whole generated calls, from their recorded traffic.

## Speed
bench/main.stet measured these on one core. A whole simulated call takes 7 to 63 µs of processor time. Sending and receiving a 1,200-byte payload takes 1.4 µs, and relaying a packet among 100,000 rooms takes 27 ns. With a tenth of all packets lost, 2,000 of 2,000 calls between busy sequential gateways found a direct path, in a simulated second on average. With three tenths lost, 93% did, and the rest were relayed.
