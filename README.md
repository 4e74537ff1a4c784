# holepunch
Connects a support technician to a customer through two home gateways that admit packets only in answer to outgoing ones. Each end gathers its addresses, swaps them through a meeting server, and probes pairs in priority order: socket to socket, the public address, predicted ports, and last the relay. The result is one path that both ends agree on, with a keepalive interval. If it's lost, the call can come back by itself.

The package does no input or output and reads no clock. It comes with simulated gateways and a simulated network, and hasn't been tried on real ones. Its packets are its own, and aren't STUN, TURN or ICE.

## Try it
Add it with `stet add PATH/TO/THIS/FOLDER support/holepunch`. This program punches through two gateways that give each destination a new port:

```stet
import support/holepunch/call { Call }
import support/holepunch/gateway { Behavior }
import support/holepunch/network { Scenario }

fn main() {
  sequential = Behavior { mapping: :sequential(1) }
  var call = Call(Scenario { technician: sequential, customer: sequential }, (edit _) => {})
  call.connect()
  if call.status(:technician) is :connected(path) {
    Console.print("{path.pair.near.remote}, relayed: {path.is_relayed}, keepalive: {path.keepalive}")
  }
}
```

To drive the ends yourself, start from demo/main.stet, which `stet run demo/main.stet` runs.

| Call | What it does |
|-|-|
| `Session(now, setup)` | Starts one end, from its side, a shared 16-byte secret, a random ticket, 1 to 16 sockets and the servers. |
| `tick(now, edit outbox)` | Does what's due. Call it at `wake_at()`, for as long as you use the path. |
| `receive(now, route, bytes, edit outbox)` | Takes a packet, and returns its payload if it has one. |
| `status()` | `meeting`, `checking`, `connected(path)`, `reconnecting(why)` or `failed(why)`. |
| `send(payload, edit outbox)` | Sends a datagram over the path. |
| `ask_for_relay()` | Skips the search for a direct path, at both ends and for the rest of the call. |
| `hang_up(edit outbox)` | Ends the call for good, and tells the peer if there's a path. |
| `outbox.drain((route, bytes) => …)` | Hands you each packet to send from `route.local` to `route.remote`. |

One secret serves a whole call, and each call needs a new one. core/options.stet lists the probe budget (600), the pace (10 ms), the keepalive (15 s) and the timeouts. The two ends' options needn't match, and each waits at the relay for the slower one, with no cap. So a peer can make the wait very long: with the relay down, one with 255 rounds and no other limit keeps an end checking for 32 hours. A caller who wants a limit hangs up.

Payloads are authenticated but not encrypted, and can be repeated, so run a secure protocol over the path that refuses repeats.

`holepunch/server` has the services to run on the open internet: a meeting server, three mirrors that tell an end its public address, and a relay. They check no credential, so a stranger can fill the meeting server or the relay, or take a call's seat after seeing one of its packets.

| Ports of the two gateways | Path |
|-|-|
| Each is stable or sequential | Direct |
| Random, and stable with a filter that checks only the address | Direct |
| Random, and anything else | Relayed |
| Any, if the ends share a home or both have IPv6 | Direct |

A sequential gateway needs answers from two mirrors, and other devices mustn't take more than `drift` of its ports during the search. Many sockets can use up the direct probes: with the defaults, two sequential gateways are relayed from 12 sockets at each end. Any direct path may lose to the relay if a round trip takes longer than `reply_timeout`.

## Skipping to the relay
Either end may call `ask_for_relay()` at any time. It writes nothing itself, so ask `wake_at()` again afterward, or just `tick`. That end sends no more direct probes in the call, and its peer drops its own as soon as it hears. Both go to the relay, without waiting for their rounds, the pause between them or `direct_timeout`.

| When an end asks | What happens |
|-|-|
| Before it has sent its offer | Neither end sends a direct probe. On the default simulated network, both are relayed within a second of the start. |
| During the search | The direct probes that are already out still get their `reply_timeout` (1.5 s from the last one). If one is answered, the path is direct after all, since the relay is never chosen over a verified direct path. |
| While it's connected | It keeps its path. Once that's lost, each later attempt skips the search. |
| Again, or after the call has ended | Nothing changes. |
| With no relay in its `Servers` | The call to `ask_for_relay` fails with `NoRelay`, and the end carries on unchanged. |

The request travels in the end's offer, through the meeting server, and isn't a probe. If it never arrives, the ends still meet at the relay once the peer's own search is over. That happens if the meeting server is down, or if the search has already outlasted a gateway's idle timeout, since nothing keeps the way to that server open after the swap. If the relay doesn't work, the attempt ends with `no_path` at the usual time, and the ends don't go back to searching.

## Reconnecting and hanging up
With `reconnect_timeout` on, a call is a series of attempts. Where an end would fail with `path_lost` or `no_path`, it reports `reconnecting` with that reason, and gathers, swaps and probes afresh. Sending is refused meanwhile. It waits that long for the peer's offer, lets an attempt that has the offer run to its end, and then fails with the same reason. Both ends need the option on, though their values needn't match. `path.attempt` counts from 1, so it tells you that the path has changed. Each attempt has the whole probe budget, and `probes_sent()` is the current attempt's.

`hang_up` fails this end with `hung_up`. If it was connected, it writes three goodbyes, and the peer fails with `peer_hung_up` on the first to arrive. Otherwise, or if all three are lost, the peer finds out by its timeouts.

Two limits apply:
- Each attempt has new seats at the servers, so seats from before the loss don't delay it. But a server never gives away a held seat, so an end whose address changes again while it's reconnecting may have to wait out `seat_timeout` (2 minutes). A sleep that outlasts the gateway's idle timeout changes the address too. Make `reconnect_timeout` longer than `seat_timeout` to ride that out.
- A sequential gateway shows the mirrors its old ports until those have been idle for its timeout. So if it's busy, an attempt that comes that soon after the last may be relayed, where the first was direct.

To try these in the simulator, call `network.restart_gateway(side)` or `network.cut_off(side, length)`.

## What's proved
The proofs are of real Sessions, from the bytes that `receive` is given to the bytes that wait in the Outbox. proved.stet runs them through any calls that their owners could make.

**Of two Sessions,** in each attempt and with any options, however packets are lost, repeated, delayed, altered or misrouted:
- A pair is chosen only after packets have crossed it in both directions.
- Once either end commits to a pair, the other holds the same one. That's the pair that `status()` reports, so paths with the same number are the same pair, whenever each was reported.
- The relay is chosen only once both ends have given up on direct pairs, and never while either holds a verified one. A direct reply that comes before an end has given up, chosen or failed always verifies one.
- Each pong repeats the stamp of a ping that the other end really wrote.
- An end reports `peer_hung_up` only if its peer has hung up.

These five assume that the ends take opposite sides and name the same relay, that a signal or a payload with the right tag and an attempt's room is one that the peer sent in that attempt, and that an offer with the right tag has the peer's ticket. That exactly one end makes the final choice, and the same one in every attempt, is then proved too.

**Of one Session,** whatever packets it's given:
- It never writes more probes in an attempt than its budget, and `probes_sent()` is their number. Each is written at least `pace` after the last, even from one attempt to the next, by the times that it's given.
- It writes a hold, to keep its seat at the relay, only when it has written the attempt's whole budget of probes and has verified no pair. Each is written at least `keepalive`, `pace` and `retry` after the last probe and that attempt's last hold, however often it's called. That it holds its seat at all is only tested.
- If its clock doesn't go backward, it gives up on direct pairs only when each of the attempt's direct probes has had `reply_timeout` to be answered.
- `ask_for_relay` is refused exactly when no relay is named. It changes nothing then, or a second time, or after a failure, and never changes the status. Once it's accepted, the Session never writes another direct probe, in any attempt.
- If it has a relay, it writes no direct probe in an attempt once it has taken its peer's request in that attempt. That the request is sent, and that the ends then go to the relay, is only tested.
- It never swaps an attempt's path for another, and its number never goes back. It never reports `peer_never_came` while it holds the peer's offer, or after its first attempt.
- A failure is final. After one, it writes nothing and returns no payload. `hang_up` writes exactly three goodbyes on the path if it's connected, and otherwise nothing. A goodbye on the chosen route always fails it with `peer_hung_up`, and isn't answered.
- Without `reconnect_timeout`, it makes one attempt. With it, `path_lost` and `no_path` are first reported as `reconnecting`, and the reason then stays the same. Short of a hang-up, it doesn't fail until that time has passed. From then on it begins no attempt, and the first `tick` fails it unless it has the peer's offer. This leaves out a clock at its last moment, and attempt 2^64 - 1.
- A packet without the current attempt's room changes nothing, draws no answer and yields no payload. The one exception is the peer's hello for the next attempt, which can move on an end whose swap of offers hasn't finished.
- While it's connected, `send` writes exactly one payload packet, on the agreed path. That the peer reads the same bytes from it is only tested.
- A packet without the peer's side and the right tag is never taken for an offer, a request for the relay, a signal or a payload. A payload is returned only if it came over the agreed path.
- A pong counts exactly when it comes on the chosen route with the stamp of a ping that was written since the last pong that counted. No later ping of that attempt has that stamp, so a copy of the pong never counts again. Any other packet leaves the keepalive alone, except that `receive`, like `tick`, may write a ping that was already due.
- The path is reported lost only when the first of those pings has waited `peer_timeout` with no pong that counted, and the next `tick` then reports it. That pings are sent on time, and that the peer answers them, is only tested.
- No packet, time or setting makes `new`, `tick`, `receive`, `send`, `ask_for_relay` or `hang_up` panic.

No packet makes a Server panic, and it never holds more than `max_rooms`.

**Where the proofs stop.** They don't show that a tag is hard to forge, or that two attempts have different rooms, which rest on SipHash and on a secret that's new for each call. That each packet is written with its attempt's room is only tested. A mirror's answer has no tag. That `drain` hands over each waiting packet just once is only tested.

## What's only tested
- That the ends do connect, and directly where the table says so. tests/punching.tests tries generated gateways, and tests/mismatch.tests tries the relay with different options at the two ends, and how soon it connects. Both also take mirrors down.
- That a call comes back, and how soon, and that an attempt with the offer runs to its end. tests/reconnecting.tests and tests/catching_up.tests have the cases, and tests/faults.tests tries generated restarts, cuts, sleeps and replays.
- How soon a request for the relay connects the ends, that they connect if it's lost, and that an end drops its probes only on a request. tests/skipping.tests has the cases, tests/mismatch.tests and tests/faults.tests try generated options and faults, and tests/attacks.tests tries forged requests.
- That `wake_at` is never too late, the order of probes, the port prediction, that both ends report the same keepalive, and how long an end waits before it fails with `no_path` or `peer_never_came`.
- That replays never change the moment at which a lost path is reported to an owner who ticks at `wake_at`, and that a slow path stays up. tests/keepalive.tests tries both with generated waits, answers and replays, and compares each ping's time with a model.
- The format of an offer, how the room and the keys are derived, and the refusal of packets from an old session.
- The servers' forwarding and seats, and the simulator.

tests/rules.tests also checks the rules of agreement, the budget, the pace and the wait for replies on whole generated calls, from their recorded traffic and without the package's decoders. tests/holding.tests does the same for holds.

## Speed
bench/main.stet measured these on one core. A whole simulated call takes 7 to 63 µs of processor time. Sending and receiving a 1,200-byte payload takes 1.4 µs, and relaying a packet among 100,000 rooms takes 27 ns. With a tenth of all packets lost, 2,000 of 2,000 calls between busy sequential gateways found a direct path, in a simulated second on average. With three tenths lost, 95% did, and the rest were relayed.
