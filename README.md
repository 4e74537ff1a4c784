# holepunch
This package connects a support technician to a customer when both are behind home gateways, which admit packets only in answer to outgoing ones. It finds a direct path if it can, and uses a relay if it can't. Both ends get the same path, and the package keeps it open. If the path is lost, the call can come back by itself.

The package does no input or output and reads no clock, so your program owns the sockets and the timer. It comes with simulated gateways and a simulated network, and hasn't been tried on real ones. Its packets are its own, and aren't STUN, TURN or ICE. Read [Limits](#limits) before you rely on it.

## Making a call
Add the package with `stet add PATH/TO/THIS/FOLDER support/holepunch`. This program runs both ends of a call on the simulated network. It connects them, sends a message and hangs up.

```stet
import support/holepunch { Outbox, Session, Setup, Side }
import support/holepunch/gateway { Behavior }
import support/holepunch/network { Network, Scenario, servers }

fn main() {
  // These gateways give each destination a new port.
  gateway = Behavior { mapping: :sequential(1) }
  var net = Network(Scenario { technician: gateway, customer: gateway })

  // Both ends know the secret, and each draws a ticket of its own.
  var secret = [u8(0); 16]
  secret.copy_from(Random.bytes(16))
  var ends = Side.all.map(side => {
    ticket = Random.bytes(8).load_le64(0)
    Session(net.now, Setup { side, secret, ticket, sockets: net.sockets(side), servers })
  })

  run_for(edit net, edit ends, 5s)
  if ends[0].status() is :connected(path) {
    kind = if path.is_relayed { "relayed" } else { "direct" }
    Console.print("The path is {kind}, with a keepalive every {path.keepalive}.")
  }

  var outbox = Outbox()
  ends[0].send("May I see your screen?", edit outbox)
  ends[0].hang_up(edit outbox)
  outbox.drain((route, bytes) => net.send(:technician, route, bytes))
  run_for(edit net, edit ends, 1s)
  if ends[1].status() is :failed(why) { Console.print("The customer's call ended: {why}.") }
}

// Ticks each end when it asks, hands it its packets, and sends whatever it writes.
fn run_for(edit net: Network, edit ends: [Session], length: Duration) {
  var outbox = Outbox()
  finish = net.now + length
  while net.now < finish {
    for side in Side.all {
      ends[Int(side)].tick(net.now, edit outbox)
      outbox.drain((route, bytes) => net.send(side, route, bytes))
    }

    wake = min(ends[0].wake_at(), ends[1].wake_at())
    packet = net.next_delivery(min(wake, finish)) else continue
    edit end = ends[Int(packet.side)]
    if end.receive(net.now, packet.route, packet.bytes, edit outbox) is some(payload) {
      Console.print("The {packet.side} received: {payload.utf8_lossy()}")
    }

    outbox.drain((route, bytes) => net.send(packet.side, route, bytes))
  }
}
```

It prints this:

```text
The path is direct, with a keepalive every 15s.
The customer received: May I see your screen?
The customer's call ended: the peer hung up.
```

A real program runs one end, in the same loop as `run_for`, with its own clock and UDP sockets in place of `net`. For a longer example, which includes a relayed call and one that reconnects, run `stet run demo/main.stet` in this folder.

A `Session` is one end of one call. You use it in this order:
1. `Session(now, setup)` starts it. The `Setup` has its side, a 16-byte secret, a random ticket, 1 to 16 sockets, the servers and the options. Both ends need the same secret, and each call needs a new one.
2. `tick(now, edit outbox)` does whatever is due. Call it at `wake_at()`, for as long as you use the path.
3. `receive(now, route, bytes, edit outbox)` takes each packet that arrives, and returns its payload if it has one.
4. `outbox.drain((route, bytes) => …)` hands you each packet to send from `route.local` to `route.remote`. Drain the outbox after every call that takes it.
5. `status()` returns `meeting`, `checking`, `connected(path)`, `reconnecting(why)` or `failed(why)`.
6. `send(payload, edit outbox)` sends a datagram over the path, once there is one.
7. `hang_up(edit outbox)` ends the call for good, and this end fails with `hung_up`. If it was connected, it writes three goodbyes, and the peer fails with `peer_hung_up` on the first to arrive. Otherwise, or if all three are lost, the peer finds out by its timeouts.

core/options.stet lists the options, such as the probe budget (600), the pace (10 ms), the keepalive (15 s) and the timeouts. The two ends' options needn't match. They both use the shorter keepalive, which is at most 1 minute on a relayed path, and `path.keepalive` reports it.

A call needs servers on the open internet, which `holepunch/server` provides. A meeting server introduces the ends, three mirrors tell each end its public address, and a relay carries the call if no direct path works. The relay is optional.

### How the path is found
Each end gathers its addresses, and sends them to its peer through the meeting server in an *offer*. It then sends *probes* to test pairs of addresses, in priority order: socket to socket, the peer's public address, the ports that the peer's gateway is predicted to assign, and last the relay. One end makes the final choice, and the other accepts it. All of this is one *attempt*.

The path depends on how the two gateways assign ports. A *stable* gateway keeps one port for each socket, and a *sequential* or a *random* one gives each destination a new port.

| Ports of the two gateways | Path |
|-|-|
| Each is stable or sequential | Direct |
| Random, and stable with a filter that checks only the address | Direct |
| Random, and anything else | Relayed |
| Any, if the ends share a home or both have IPv6 | Direct |

### Skipping to the relay
Either end may call `ask_for_relay()` at any time. That end sends no more direct probes in the call, and its peer drops its own as soon as it hears. Both go to the relay, without waiting for their rounds, the pause between them or `direct_timeout`. The request travels in the end's offer, and isn't a probe. The call to `ask_for_relay` writes nothing itself, so ask `wake_at()` again afterward, or just `tick`.

- If an end asks before it has sent its offer, neither end sends a direct probe. On the default simulated network, both are relayed within a second of the start.
- If it asks during the search, the direct probes that are already out still get their `reply_timeout` (1.5 s from the last one). If one is answered, the path is direct after all, since the relay is never chosen over a verified direct path.
- If it asks while it's connected, it keeps its path. Once that's lost, each later attempt skips the search.
- If it asks again, or after the call has ended, nothing changes.
- If its `Servers` has no relay, `ask_for_relay` fails with `NoRelay`, and the end carries on unchanged.

### Reconnecting
By default, a call has one attempt. If both ends set `reconnect_timeout`, it has a series of them, and the two values needn't match. Where an end would fail with `path_lost` or `no_path`, it then reports `reconnecting` with that reason, and gathers, swaps and probes afresh. Sending is refused meanwhile. The end waits for `reconnect_timeout` for the peer's offer, lets an attempt that has the offer run to its end, and then fails with the same reason.

`path.attempt` counts from 1, so it tells you that the path has changed. Each attempt has the whole probe budget, and `probes_sent()` counts the current attempt's probes. To try this in the simulator, call `restart_gateway(side)` or `cut_off(side, length)` on the network.

## Limits
A *seat* is an end's place at the meeting server or the relay. The server holds it for that end's address until the address has been quiet for `seat_timeout`, which is 2 minutes by default.

### Security
- Payloads are authenticated but not encrypted, and can be repeated. So run a secure protocol over the path that refuses repeats.
- The servers check no credential. A stranger can fill the meeting server or the relay, or take a call's seat after seeing one of its packets.
- A mirror's answer isn't authenticated. A stranger who sees your packets can forge one, and so misdirect the peer's probes and force the call onto the relay.

### What the peer's options can do to you
- Each end waits at the relay for the slower one, with no cap. With the relay down, a peer with 255 rounds and no other limit keeps an end checking for 32 hours. If you want a limit, hang up.
- A peer's short `keepalive` sets how much this end sends, outside the budget and the pace. At the least value, 1 ms, this end sends 2,000 packets a second on an idle call.

### Finding a direct path
- Any direct path may lose to the relay if a round trip takes longer than `reply_timeout`.
- Many sockets can use up the direct probes. With the defaults, two sequential gateways are relayed from 12 sockets at each end.
- An end behind a sequential gateway needs answers from two mirrors, and other devices mustn't take more than `drift` of the gateway's ports during the search.
- Each request to a mirror is sent twice, so losing one, inside the home or outside, does no harm. If several are lost, the answers may not settle how a sequential gateway counts. The ports are taken to be in the order that the mirrors were asked, if that fits. If it doesn't, then of the two outer ports, the one that was answered later is taken to be the newer. A wrong guess can cost the direct path.
- Between two sequential gateways, a probe that's lost inside the home takes no port, which puts the two searches out of step. That can cost the direct path too.
- A sequential gateway keeps using its old ports until they have been idle for its timeout, and they no longer show where it has got to. So a new call from a socket that was just used may be relayed, or find no path in its first attempt. To avoid that, bind new ports for each call.

### Using the relay
- To meet at the relay, each end needs a budget of at least one probe and a `peer_timeout` of a few round trips. If a mirror is silent, an end's `reply_timeout` also has to fit within its peer's `meeting_timeout`.
- An end that waits at the relay may be quiet for as long as its `keepalive`, `pace` or `retry`. So each of those has to be shorter than its gateway's idle timeout and the relay's `seat_timeout`.
- The relay's `seat_timeout` also has to be longer than a minute, with room for late ticks and for lost pings to be repeated. If it isn't, an idle path can read as connected and drop payloads.
- A request for the relay doesn't reach the peer if the meeting server is down. Nor does it once the search has outlasted a gateway's idle timeout or the meeting server's `seat_timeout`, since nothing keeps the way to that server open after the swap. The ends then meet at the relay only when the peer's own search is over.
- After a request, a long `direct_timeout` slows the recovery from lost probes, since an end spreads its budget over the time that's left. If the first probes of the relay are lost, the next come 250 ms later with a `direct_timeout` of 30 s, but 6 s later with one of an hour.
- A request doesn't skip the wait for a silent mirror, which is `reply_timeout`.
- A request can't be taken back. If the relay doesn't work, the attempt ends with `no_path` at the usual time, and the ends don't go back to searching.

### Late ticks
- A late `tick` never sends a burst, so a coarse timer slows the search. If a relay is named, an end then stops its direct probes early where it would otherwise miss its peer there, and that can cost a direct path.
- Each tick's lateness has to be less than both ends' `peer_timeout`, with a few round trips to spare. It doesn't add up from tick to tick, so with the default of 15 s, ticks that are each 14 s late still get the ends relayed.
- A tick is also too late if it lets the gateway close. So `pace`, `retry` and `keepalive` each have to be shorter than the gateway's idle timeout by more than the lateness.

### Changing address and reconnecting
- A server never gives away a held seat. So an end whose address changes while it's waiting for its peer may have to wait out `seat_timeout`. A restart of the gateway changes the address, and so does a sleep that outlasts the gateway's idle timeout.
  - That applies while it waits for the first attempt too, and the default `meeting_timeout` of 2 minutes doesn't outlast it, so both ends fail with `peer_never_came`. Make `meeting_timeout` longer to ride that out.
  - Each later attempt has new seats, so seats from before a loss don't delay it. To ride out a second change of address, make `reconnect_timeout` longer than `seat_timeout`.
- `reconnect_timeout` has to allow for the peer's `keepalive` and `peer_timeout`, since the peer may take that long to notice the loss. Otherwise an end can fail while its peer still reports the old path.
- An attempt that comes within a sequential gateway's idle timeout of the last one meets its old ports, even if the gateway is quiet. So it may be relayed where the first was direct. If the relay is named but down, every attempt may fail.
- With no relay named, an end behind a sequential gateway waits for those ports to go. Its first attempt to reconnect begins at once. After each one that finds no path, it rests and sends nothing, for 30 s and then twice as long each time. So the call may not come back until a rest is about as long as the longer of the gateways' idle timeouts. That takes about 1 minute from the loss if the timeout is 30 s, 5 minutes if it's 2 minutes, and 18 minutes if it's 5. Give both ends a `reconnect_timeout` that allows for this. If something else was in the way, the call also waits for the rest to end.
- A late packet from an attempt that you've left still counts if it reaches a peer who's in that attempt, as when a server passes it on. So a late pong, choice or acceptance can put off the next attempt, by up to one `keepalive` and one `peer_timeout`. A late offer doesn't hold that peer back, since it leaves the attempt as soon as it hears that you have. But the probes that the offer sets off can move a sequential gateway on.

## What's proved
The proofs run real Sessions through any calls that their owners could make (proved.stet). That the ends connect at all is only tested.

Here a Session *writes* a packet when it puts it in the Outbox. A packet's *room* names its attempt, and its *tag* shows that its sender knew the secret. An end *verifies* a pair when it learns that the pair works both ways, and *commits* to one when it reports `connected`.

**The two ends agree,** in each attempt and with any options, however packets are lost, repeated, delayed, altered or misrouted:
- A pair is chosen only after packets have crossed it in both directions.
- Once one end commits to a pair, the other has chosen the same one. So paths with the same number are the same pair, whenever each was reported.
- Exactly one end makes the final choice, and it's the same one in every attempt.
- The relay is chosen only once both ends have given up on direct pairs without verifying one. A reply that comes back on a direct probe's own route always verifies one, unless the end has already given up, chosen or failed.
- Each pong answers a ping that the other end really wrote.
- An end reports `peer_hung_up` only if its peer has hung up.

These assume that the ends take opposite sides and name the same relay, and that a packet with an attempt's room and the right tag really came from the peer, in that attempt.

The rules below are about one Session, and hold whatever packets it's given.

**Probes**
- It never writes more probes in an attempt than its budget, and `probes_sent()` is their number.
- Its probes are at least `pace` apart, even from one attempt to the next.
- It gives up on direct pairs only when each direct probe has had `reply_timeout` to be answered, provided that its clock doesn't go backward.
- It writes a hold, which keeps its seat at the relay, only when its budget is spent and it has verified no pair. A hold comes at least `keepalive`, `pace` and `retry` after the last probe and that attempt's last hold. That it holds its seat at all is only tested.

**Asking for the relay**
- `ask_for_relay` is refused exactly when no relay is named, and never changes the status. It changes nothing at all if it's refused or repeated, or the call has ended.
- Once it's accepted, the Session never writes another direct probe, in any attempt.
- Once a Session with a relay has recognized its peer's request, it writes no direct probe in that attempt. That a request is sent and recognized, and that the ends then go to the relay, is only tested.

**Strangers and old packets**
- Only a packet with the peer's side and the right tag is taken for an offer, a request for the relay, a payload, or a message that tests, chooses, keeps or ends a path.
- A packet without the current attempt's room changes nothing, draws no answer and yields no payload. The one exception is the peer's greeting from the next attempt, which can move on an end that hasn't finished swapping offers, or that got the offer late and isn't connected.
- No packet, time or setting makes `new`, `tick`, `receive`, `send`, `ask_for_relay` or `hang_up` panic.

**Using the path**
- An attempt's path is never swapped for another, and the path's number never goes back.
- While it's connected, `send` writes exactly one packet, on the agreed path. A payload is returned only if it came over that path. That the peer gets the bytes that were sent is only tested.
- A relayed path reports a keepalive of at most 1 minute. That the pings keep to it, and so keep the seats at the relay, is only tested.
- A pong counts exactly when it comes over the path and answers a ping written since the last pong that counted. So a copy of it never counts again, and no other packet keeps the path alive.
- The path is reported lost only when the first of those pings has waited `peer_timeout`, and the next `tick` then reports it. That pings are sent on time, and that the peer answers them, is only tested.

**Ending and reconnecting**
- A failure is final. After one, the Session writes nothing and returns no payload.
- `hang_up` writes exactly three goodbyes on the path if it's connected, and otherwise nothing. The peer's goodbye on the chosen route always ends the call with `peer_hung_up`, and isn't answered.
- It never reports `peer_never_came` once it has the peer's offer, or after its first attempt.
- Without `reconnect_timeout`, it makes one attempt. With it, `path_lost` and `no_path` are first reported as `reconnecting`, and the reason then stays the same.
- An end that's reconnecting doesn't fail before `reconnect_timeout` has passed, unless either end hangs up. After that it begins no new attempt, and the next `tick` fails it unless it has the peer's offer. (These last two rules leave out the clock's last moment, and attempt 2^64 - 1.)

No packet makes a Server panic, and it never holds more than `max_rooms`.

**Where the proofs stop**
- They end at the Outbox, and go by the times that you pass in. So drain it after every call, or probes may leave in a burst, or after you've asked for the relay. That `drain` hands over each packet just once is only tested.
- They don't show that a tag is hard to forge, or that two attempts have different rooms. Those rest on SipHash, and on a secret that's new for each call. That each packet is written with its attempt's room is only tested.

## What's only tested
- **The ends connect,** and do so directly where the table says. tests/punching.tests tries generated gateways, and tests/mismatch.tests tries the relay with different options at the two ends, and checks how soon it connects. Both also take mirrors down, and tests/lost_requests.tests loses requests to them, inside the home and outside. tests/late_ticks.tests tries generated options with late timers.
- **A call comes back in time,** and an attempt that has the offer runs to its end. tests/reconnecting.tests and tests/catching_up.tests have the cases, and tests/faults.tests tries generated restarts, cuts, sleeps and replays. tests/resting.tests tries generated gateways and faults with no relay, and tests/stragglers.tests has old packets reach the servers late.
- **A request for the relay connects the ends quickly.** They still connect if it's lost, and an end drops its probes only on a request. tests/skipping.tests has the cases, tests/mismatch.tests and tests/faults.tests try generated options and faults, and tests/attacks.tests tries forged requests.
- **A slow path stays up, and a dead one is reported on time.** Replays never change the moment at which the loss is reported to an owner who ticks at `wake_at`. tests/keepalive.tests tries both with generated waits, answers and replays, and compares each ping's time with a model. tests/idling.tests checks that both ends report the same keepalive.
- **The timing is right.** `wake_at` is never too late, and an end waits as long as it should before it fails with `no_path` or `peer_never_came`. tests/limits.tests shows several of the limits above at work.
- **The smaller parts work.** These are the order of probes, the port prediction, the format of an offer, how the room and the keys are derived, the refusal of packets from an old session, the servers' forwarding and seats, and the simulator.

tests/rules.tests also checks the rules of agreement, the budget, the pace and the wait for replies on whole generated calls, from their recorded traffic and without the package's decoders. tests/holding.tests does the same for holds.

## Speed
bench/main.stet measured these on one core. A whole simulated call takes 7 to 63 µs of processor time. Sending and receiving a 1,200-byte payload takes 1.4 µs, and relaying a packet among 100,000 rooms takes 27 ns. With a tenth of all packets lost, 2,000 of 2,000 calls between busy sequential gateways found a direct path, in 0.8 simulated seconds on average. With three tenths lost, 97% did, and the rest were relayed.
