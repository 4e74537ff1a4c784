# holepunch
Connects a support technician to a customer through two home gateways that admit packets only in answer to outgoing ones. Each end gathers its addresses, swaps them through a meeting server, and probes pairs in priority order: socket to socket, the public address, predicted ports, and last the relay. The result is one path that both ends agree on, with a keepalive interval. If it's lost, the call can come back by itself.

The package does no input or output and reads no clock. It comes with simulated gateways and a simulated network, and hasn't been tried on real ones. Its packets are its own, and aren't STUN, TURN or ICE.

## Try it
Add it with `stet add PATH/TO/THIS/FOLDER support/holepunch`. This program punches through two gateways that give each destination a new port:

```stet
import support/holepunch/call { Call }
import support/holepunch/gateway { Behavior }
import support/holepunch/network { Scenario }

fn main() {
  sequential = Behavior { mapping: :sequential(1) }
  var call = Call(Scenario { technician: sequential, customer: sequential }, (edit _) => {})
  call.connect()
  if call.status(:technician) is :connected(path) {
    Console.print("{path.pair.near.remote}, relayed: {path.is_relayed}, keepalive: {path.keepalive}")
  }
}
```

To drive the ends yourself, start from demo/main.stet, which `stet run demo/main.stet` runs.

| Call | What it does |
|-|-|
| `Session(now, setup)` | Starts one end, from its side, a shared 16-byte secret, a random ticket, 1 to 16 sockets and the servers. |
| `tick(now, edit outbox)` | Does what's due. Call it at `wake_at()`, for as long as you use the path. |
| `receive(now, route, bytes, edit outbox)` | Takes a packet, and returns its payload if it has one. |
| `status()` | `meeting`, `checking`, `connected(path)`, `reconnecting(why)` or `failed(why)`. |
| `send(payload, edit outbox)` | Sends a datagram over the path. |
| `ask_for_relay()` | Skips the search for a direct path, at both ends and for the rest of the call. |
| `hang_up(edit outbox)` | Ends the call for good, and tells the peer if there's a path. |
| `outbox.drain((route, bytes) => …)` | Hands you each packet to send from `route.local` to `route.remote`. |

One secret serves a whole call, and each call needs a new one. core/options.stet lists the probe budget (600), the pace (10 ms), the keepalive (15 s) and the timeouts. The two ends' options needn't match, and each waits at the relay for the slower one, with no cap. So a peer can make the wait very long: with the relay down, one with 255 rounds and no other limit keeps an end checking for 32 hours. A caller who wants a limit hangs up.

Payloads are authenticated but not encrypted, and can be repeated, so run a secure protocol over the path that refuses repeats.

`holepunch/server` has the services to run on the open internet: a meeting server, three mirrors that tell an end its public address, and a relay. They check no credential, so a stranger can fill the meeting server or the relay, or take a call's seat after seeing one of its packets.

A relayed path's keepalive is at most 1 minute, and `path.keepalive` is the interval that both ends use. So the relay's `seat_timeout` (2 minutes) has to be longer than a minute, with room for late ticks and for lost pings to be repeated. If it isn't, an idle path can read as connected and drop payloads. It also has to be longer than each end's own `keepalive`, `pace` and `retry`, since an end that waits at the relay for its peer may be quiet for that long.

| Ports of the two gateways | Path |
|-|-|
| Each is stable or sequential | Direct |
| Random, and stable with a filter that checks only the address | Direct |
| Random, and anything else | Relayed |
| Any, if the ends share a home or both have IPv6 | Direct |

A sequential gateway needs answers from two mirrors, and other devices mustn't take more than `drift` of its ports during the search. Many sockets can use up the direct probes: with the defaults, two sequential gateways are relayed from 12 sockets at each end. Any direct path may lose to the relay if a round trip takes longer than `reply_timeout`.

Each request to a mirror is sent twice, so losing one packet, inside the home or outside, does no harm. Two limits apply to a sequential gateway:
- If several requests are lost, the answers may not settle how it counts. The ports are taken to be in the order that the mirrors were asked, if that fits. If it doesn't, then of the two outer ports, the one that was answered later is taken to be the newer. A wrong guess can cost the direct path.
- Between two sequential gateways, a probe that's lost inside the home takes no port, which puts the two searches out of step. That can cost the direct path too.

## Late ticks
A late `tick` never sends a burst, so a coarse timer slows the search. If a relay is named, an end then stops its direct probes early where it would otherwise miss its peer there, and that can cost a direct path.

Each tick's lateness has to be less than both ends' `peer_timeout`, with a few round trips to spare. It doesn't add up from tick to tick, so with the default of 15 s, ticks that are each 14 s late still get the ends relayed. A tick is also too late if it lets the gateway close: `pace`, `retry` and `keepalive` each have to be shorter than its idle timeout by more than the lateness.

## Skipping to the relay
Either end may call `ask_for_relay()` at any time. It writes nothing itself, so ask `wake_at()` again afterward, or just `tick`. That end sends no more direct probes in the call, and its peer drops its own as soon as it hears. Both go to the relay, without waiting for their rounds, the pause between them or `direct_timeout`. A silent mirror still delays an end's offer by `reply_timeout`.

| When an end asks | What happens |
|-|-|
| Before it has sent its offer | Neither end sends a direct probe. On the default simulated network, both are relayed within a second of the start. |
| During the search | The direct probes that are already out still get their `reply_timeout` (1.5 s from the last one). If one is answered, the path is direct after all, since the relay is never chosen over a verified direct path. |
| While it's connected | It keeps its path. Once that's lost, each later attempt skips the search. |
| Again, or after the call has ended | Nothing changes. |
| With no relay in its `Servers` | The call to `ask_for_relay` fails with `NoRelay`, and the end carries on unchanged. |

The request travels in the end's offer, through the meeting server, and isn't a probe. If it never arrives, the ends still meet at the relay once the peer's own search is over. That happens if the meeting server is down, or if the search has already outlasted a gateway's idle timeout, since nothing keeps the way to that server open after the swap. If the relay doesn't work, the attempt ends with `no_path` at the usual time, and the ends don't go back to searching.

## Reconnecting and hanging up
With `reconnect_timeout` on, a call is a series of attempts. Where an end would fail with `path_lost` or `no_path`, it reports `reconnecting` with that reason, and gathers, swaps and probes afresh. Sending is refused meanwhile. It waits that long for the peer's offer, lets an attempt that has the offer run to its end, and then fails with the same reason. Both ends need the option on, though their values needn't match. `path.attempt` counts from 1, so it tells you that the path has changed. Each attempt has the whole probe budget, and `probes_sent()` is the current attempt's.

`hang_up` fails this end with `hung_up`. If it was connected, it writes three goodbyes, and the peer fails with `peer_hung_up` on the first to arrive. Otherwise, or if all three are lost, the peer finds out by its timeouts.

These limits apply:
- Each attempt has new seats at the servers, so seats from before the loss don't delay it. But a server never gives away a held seat, so an end whose address changes again while it's reconnecting may have to wait out `seat_timeout` (2 minutes). A sleep that outlasts the gateway's idle timeout changes the address too. Make `reconnect_timeout` longer than `seat_timeout` to ride that out.
- A sequential gateway keeps using its old ports until those have been idle for its timeout, and they no longer show where it has got to. So even if it's quiet, an attempt that comes that soon after the last may be relayed, where the first was direct. If the relay is named but down, every attempt may fail.
- With no relay named, an end behind a sequential gateway waits for those ports to go. Its first attempt to reconnect begins at once. After each one that finds no path, it rests and sends nothing: for 30 s, and then twice as long each time. So the call may not come back until a rest is about as long as the longer of the gateways' idle timeouts, which takes about 1 minute from the loss if that's 30 s, 5 minutes if it's 2 minutes, and 18 minutes if it's 5. Give both ends a `reconnect_timeout` that allows for this. If something else was in the way, the call also waits for the rest to end.
- A late packet from an attempt that you've left still counts if it reaches a peer who's in that attempt. So a late pong or choice can put off the next attempt, by up to one `keepalive` and one `peer_timeout`. A late offer doesn't hold that peer back, since it leaves the attempt as soon as it hears that you have. But the probes that the offer sets off can move a sequential gateway on.
- A new call from a socket that was just used meets the same old ports, so it may be relayed, or find no path in its first attempt. To avoid that, bind new ports for each call.

To try these in the simulator, call `network.restart_gateway(side)` or `network.cut_off(side, length)`.

## What's proved
The proofs run real Sessions through any calls that their owners could make (proved.stet). That the ends connect at all is only tested.

Here a Session *writes* a packet when it puts it in the Outbox. A packet's *room* names its attempt, and its *tag* shows that its sender knew the secret. An end *verifies* a pair when it learns that the pair works both ways, and *commits* to one when it reports `connected`.

**The two ends agree,** in each attempt and with any options, however packets are lost, repeated, delayed, altered or misrouted:
- A pair is chosen only after packets have crossed it in both directions.
- Once one end commits to a pair, the other has chosen the same one. So paths with the same number are the same pair, whenever each was reported.
- Exactly one end makes the final choice, and it's the same one in every attempt.
- The relay is chosen only once both ends have given up on direct pairs without verifying one. A reply that comes back on a direct probe's own route always verifies one, unless the end has already given up, chosen or failed.
- Each pong answers a ping that the other end really wrote.
- An end reports `peer_hung_up` only if its peer has hung up.

These assume that the ends take opposite sides and name the same relay, and that a packet with an attempt's room and the right tag really came from the peer, in that attempt.

The rules below are about one Session, and hold whatever packets it's given.

**Probes**
- It never writes more probes in an attempt than its budget, and `probes_sent()` is their number.
- Its probes are at least `pace` apart, even from one attempt to the next.
- It gives up on direct pairs only when each direct probe has had `reply_timeout` to be answered, provided that its clock doesn't go backward.
- It writes a hold, which keeps its seat at the relay, only when its budget is spent and it has verified no pair. A hold comes at least `keepalive`, `pace` and `retry` after the last probe and that attempt's last hold. That it holds its seat at all is only tested.

**Asking for the relay**
- `ask_for_relay` is refused exactly when no relay is named, and never changes the status. It changes nothing at all if it's refused or repeated, or the call has ended.
- Once it's accepted, the Session never writes another direct probe, in any attempt.
- Once a Session with a relay has recognized its peer's request, it writes no direct probe in that attempt. That a request is sent and recognized, and that the ends then go to the relay, is only tested.

**Strangers and old packets**
- Only a packet with the peer's side and the right tag is taken for an offer, a request for the relay, a payload, or a message that tests, chooses, keeps or ends a path.
- A packet without the current attempt's room changes nothing, draws no answer and yields no payload. The one exception is the peer's greeting from the next attempt, which can move on an end that hasn't finished swapping offers, or that got the offer late and isn't connected.
- No packet, time or setting makes `new`, `tick`, `receive`, `send`, `ask_for_relay` or `hang_up` panic.

**Using the path**
- An attempt's path is never swapped for another, and the path's number never goes back.
- While it's connected, `send` writes exactly one packet, on the agreed path. A payload is returned only if it came over that path. That the peer gets the bytes that were sent is only tested.
- A relayed path reports a keepalive of at most 1 minute. That the pings keep to it, and so keep the seats at the relay, is only tested.
- A pong counts exactly when it comes over the path and answers a ping written since the last pong that counted. So a copy of it never counts again, and no other packet keeps the path alive.
- The path is reported lost only when the first of those pings has waited `peer_timeout`, and the next `tick` then reports it. That pings are sent on time, and that the peer answers them, is only tested.

**Ending and reconnecting**
- A failure is final. After one, the Session writes nothing and returns no payload.
- `hang_up` writes exactly three goodbyes on the path if it's connected, and otherwise nothing. The peer's goodbye on the chosen route always ends the call with `peer_hung_up`, and isn't answered.
- It never reports `peer_never_came` once it has the peer's offer, or after its first attempt.
- Without `reconnect_timeout`, it makes one attempt. With it, `path_lost` and `no_path` are first reported as `reconnecting`, and the reason then stays the same.
- An end that's reconnecting doesn't fail before `reconnect_timeout` has passed, unless either end hangs up. After that it begins no new attempt, and the next `tick` fails it unless it has the peer's offer. (These last two rules leave out the clock's last moment, and attempt 2^64 - 1.)

No packet makes a Server panic, and it never holds more than `max_rooms`.

**Where the proofs stop**
- They end at the Outbox, and go by the times that you pass in. So drain it after every call, or probes may leave in a burst, or after you've asked for the relay. That `drain` hands over each packet just once is only tested.
- They don't show that a tag is hard to forge, or that two attempts have different rooms. Those rest on SipHash, and on a secret that's new for each call. That each packet is written with its attempt's room is only tested.
- A mirror's answer has no tag. A stranger who sees your packets can forge one, and so misdirect the peer's probes and force the call onto the relay.

## What's only tested
- That the ends do connect, and directly where the table says so. tests/punching.tests tries generated gateways, and tests/mismatch.tests tries the relay with different options at the two ends, and how soon it connects. Both also take mirrors down, and tests/lost_requests.tests loses requests to them, inside the home and outside. tests/late_ticks.tests tries generated options with late timers.
- That a call comes back, and how soon, and that an attempt with the offer runs to its end. tests/reconnecting.tests and tests/catching_up.tests have the cases, and tests/faults.tests tries generated restarts, cuts, sleeps and replays. tests/resting.tests tries generated gateways and faults with no relay, and tests/stragglers.tests has old packets reach the servers late.
- How soon a request for the relay connects the ends, that they connect if it's lost, and that an end drops its probes only on a request. tests/skipping.tests has the cases, tests/mismatch.tests and tests/faults.tests try generated options and faults, and tests/attacks.tests tries forged requests.
- That `wake_at` is never too late, the order of probes, the port prediction, that both ends report the same keepalive (tests/idling.tests), and how long an end waits before it fails with `no_path` or `peer_never_came`.
- That replays never change the moment at which a lost path is reported to an owner who ticks at `wake_at`, and that a slow path stays up. tests/keepalive.tests tries both with generated waits, answers and replays, and compares each ping's time with a model.
- The format of an offer, how the room and the keys are derived, and the refusal of packets from an old session.
- The servers' forwarding and seats, and the simulator.

tests/rules.tests also checks the rules of agreement, the budget, the pace and the wait for replies on whole generated calls, from their recorded traffic and without the package's decoders. tests/holding.tests does the same for holds.

## Speed
bench/main.stet measured these on one core. A whole simulated call takes 7 to 63 µs of processor time. Sending and receiving a 1,200-byte payload takes 1.4 µs, and relaying a packet among 100,000 rooms takes 27 ns. With a tenth of all packets lost, 2,000 of 2,000 calls between busy sequential gateways found a direct path, in 0.8 simulated seconds on average. With three tenths lost, 97% did, and the rest were relayed.
