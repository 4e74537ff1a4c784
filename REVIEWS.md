# Reviews

## 2027-01-07, at 23991aa
One small bug, which did no harm in any run. None was found in the request for the relay.

### What was tried
- 100,000 generated calls, each with and without a request at a random moment. They mixed gateways, options, 1 to 16 sockets, delays, duplicates and dead mirrors. All connected on one pair, sent no forbidden probe and stayed up for 200 s. Those that could reconnect came back after a restart.
- 30,000 more with 10% to 50% of packets lost. Only 10 failed with a request and 10 without, all at 50%, and no two ends chose different pairs.
- 40,000 calls between stable or sequential gateways, with different options or sockets at the two ends, slow links or a mirror down. All were direct, as README.md's table says.
- Payloads of 0 and 65,488 bytes and one that holds a real packet, a relay flooded with 200,000 rooms, README.md's example from another project, the demo and the benchmark.

### Bug
**An end answers probes on routes that it never probed, between two sequential gateways.**
- Input: both gateways are `Behavior { mapping: :sequential(1), filter: :address }`, in an otherwise default `Scenario`. The technician has `Options { pace: 250ms, direct_timeout: 1s }`, and the customer has the defaults. Run `call.connect()`, and read `call.sent`.
- Right answer: NOTES.md says that such a probe "is answered only on a route that this end has probed too". At 203.0.113.2, the technician probes only ports 5664, 5666 and 5668.
- What it did: it also replied to ports 5670 and 5672, at 1.85 s and 1.87 s, and again in the next round. The call was still relayed, at 4.8 s.

### Gaps for the owner to decide
Each was seen, and README.md or NOTES.md allows it, except where this says otherwise. Options are the same at both ends, and the defaults unless given. Gateways have random ports in 1 to 4 and 6, and stable ones in the rest.
1. **"Use the relay" saves no time late in a long search, and gives no sign of that.** With 255 `rounds` and a `direct_timeout` of 1 minute, a request at 31 s connects at 61.7 s. With the ticket's 30 s and gateways that close after 20 s, one at 19 s connects at 20.5 s, but one at 21 s connects at 31.7 s. It also happens after the meeting server's `seat_timeout`, which README.md doesn't mention. With gateways that stay open, 255 `rounds`, a `retry` of 1 s and a `direct_timeout` of 5 minutes, a request at 115 s connects at 116 s, but one at 125 s connects at 258 s.
2. **A request still waits for a silent mirror,** though the relay needs none. With one mirror down and a request before the first tick, the ends connect at 1.8 s, or at 60.3 s with a `reply_timeout` of 1 minute.
3. **After a request, a long `direct_timeout` slows the recovery from lost probes.** Neither file mentions this. With a request before the first tick, and the relay losing probes for the first second, the ends connect at 1.4 s with a `direct_timeout` of 30 s, but at 6.4 s with one of an hour.
4. **A stranger who sees one packet can spoil the call.** Eleven bytes to the relay, with the room from a hello, take that end's seat, and both ends fail with `no_path` at 27 s.
5. **A stranger can also force the relay, without the secret.** Forged answers from the mirrors got two stable gateways relayed, and aimed the technician's probes at an address that the stranger chose.
6. **A peer's options can keep an end waiting for 32 hours,** with the relay down, even if that peer hung up after a second.
7. **A request can't be taken back.** With the relay down and a `reconnect_timeout` of 5 minutes, ends that would have connected directly in a quarter of a second fail with `no_path` at 347 s.
8. **A request doesn't rescue a direct pair that dies before the ends commit.** If the customer's gateway restarts just as a pair is verified, and the technician asks 2 s later, both fail with `no_path` at 27 s, though the relay works.
9. **A customer whose gateway restarts while they wait for the technician is locked out.** With a restart at 10 s and the technician arriving at 20 s, both fail with `peer_never_came` at 120 s. README.md gives this limit only for reconnecting, where a second restart ended a call with a `reconnect_timeout` of 1 minute, and delayed one with 5 minutes by 2 minutes.
10. **A payload that's played again is returned again.** A caller who sends "reboot" with no protocol of its own on top can have it delivered twice.

## 2027-01-07, at faeeeaa
Three bugs. Each can end a call with no path, or relay one that should be direct. The bug above is still open.

### What was tried
This looked where the last review didn't, with a caller of its own that drives two Sessions over the simulated network.
- Packets lost between a computer and its own gateway, which the simulator never does.
- Quiet sequential gateways over several attempts, and over several calls from one socket, with and without a relay.
- 20,000 generated calls with different options at the two ends, timeouts of forever, and up to six faults: restarts, cuts, sleeps, requests for the relay, and a relay or meeting server that restarts or is down. Ticked on time, all came back on one pair, stayed up and carried payloads. With most of them ticked late, 46 never did (bug 3).
- 14,400 calls in which other devices took exactly `drift` ports, at any moment of the search. All were direct.
- An end whose program restarts during a call, and a replayed hello. Neither did harm.

### Bugs
Gateways, options and the network are the default unless given. No other device uses any gateway.

**1. One packet lost inside the home costs a sequential gateway its direct path.**
- Input: the customer's gateway is `Behavior { mapping: :sequential(1) }`. The customer's first packet to `servers.mirrors[0]` is lost before it reaches the gateway, as on Wi-Fi: leave it out when draining the Outbox. Nothing else is lost.
- Right answer: a direct path, by README.md's table. The request is repeated, and all three mirrors answer, with ports 5664, 5662 and 5663. NOTES.md says that any two are enough.
- What it did: both ends were relayed at 2.8 s, or with no relay named, failed with `no_path` at 26.9 s. Without the loss, they're direct at 0.29 s. Losing the packet to `mirrors[1]` does the same, and none of 160 such calls with strides of 1, -1, 2 and 10 was direct. Losing the one to `mirrors[2]` does no harm.
- How often: between two sequential gateways, with 2% of outgoing packets lost inside each home, 308 of 2,000 calls weren't direct, and with 10%, 1,072 weren't. The same rates of loss on the internet cost none.

**2. Quiet sequential gateways stop being punched, and without a relay the call never comes back.**
- Input: both gateways are `Behavior { mapping: :sequential(1), idle_timeout: 2m }`, the latency is 100 ms, no relay is named, and `reconnect_timeout` is an hour. The ends connect directly, and 5 s later the technician's gateway restarts.
- Right answer: a direct path with number 2, as with an `idle_timeout` of 30 s. README.md's table says direct. Its limit on later attempts is only for a gateway that's busy, and says only that an attempt that comes soon after the last may be relayed.
- What it did: every attempt for an hour failed, on a network that lost nothing, and both ends failed with `path_lost` at 3,652 s. With a relay, they were relayed.
- It also happens with the default `idle_timeout` and latency, if the customer's gateway restarts 200 ms after the start. Both fail with `no_path` at 3,652 s, though two new Sessions on other ports, started 5 minutes in, connect directly in 0.3 s.
- A new call's first attempt can suffer too. Between two default sequential gateways, make one call after another from the same sockets, each with a new secret. Hang up 10 s after it connects, and 5 s later restart the customer's gateway, to stand for the next customer, and call again. The fourth call is relayed, or fails with `no_path` if there's no relay. With new ports for each call, all five that were tried are direct.

**3. Late ticks can keep two ends with different options from meeting at a relay that works.**
- Input: both gateways have random ports. The technician has `Options { probe_budget: 40, rounds: 20, direct_timeout: 1m }`, and is ticked at the first whole second that isn't before `wake_at()`. It gets each packet at once. The customer has the defaults, and is ticked on time.
- Right answer: both are relayed. That's rule 5 of NOTES.md, whose conditions for meeting at the relay are all met. README.md says that each end waits for the slower one, and `tick`'s comment says that it's safe to call late.
- What it did: the customer failed with `no_path` at 26.7 s, and the technician at 77 s. With a `reconnect_timeout` of an hour, every attempt failed. Ticked on time, they're relayed at 6.2 s.
- A timer of 100 ms at both ends is enough if the technician has `Options { rounds: 255, retry: 50ms, direct_timeout: 1m }`. With the defaults at both ends, even a timer of 5 s connects.

### Gaps for the owner to decide
These go on from the list above. Both were seen between stable gateways.

11. **An end can stop reconnecting before its peer has noticed the loss.** Both have a `reconnect_timeout` of 1 minute, and the technician has a `peer_timeout` of 2 minutes. After a restart of the customer's gateway at 5 s, the customer reconnects from 30 s and fails at 90 s, while the technician reports `connected` until 135 s. README.md says that options needn't match, and not that `reconnect_timeout` has to allow for the peer's `keepalive` and `peer_timeout`.
12. **A peer's `keepalive` sets how much I send, with a floor of only 1 ms.** With 1 ms at the customer, a technician with the defaults sends 2,000 packets a second on an idle call. Neither the budget nor the pace covers those.
