# Reviews

## 2027-01-07, at 23991aa
One small bug, which did no harm in any run. None was found in the request for the relay.

### What was tried
- 100,000 generated calls, each with and without a request at a random moment. They mixed gateways, options, 1 to 16 sockets, delays, duplicates and dead mirrors. All connected on one pair, sent no forbidden probe and stayed up for 200 s. Those that could reconnect came back after a restart.
- 30,000 more with 10% to 50% of packets lost. Only 10 failed with a request and 10 without, all at 50%, and no two ends chose different pairs.
- 40,000 calls between stable or sequential gateways, with different options or sockets at the two ends, slow links or a mirror down. All were direct, as README.md's table says.
- Payloads of 0 and 65,488 bytes and one that holds a real packet, a relay flooded with 200,000 rooms, README.md's example from another project, the demo and the benchmark.

### Bug
**An end answers probes on routes that it never probed, between two sequential gateways.**
- Input: both gateways are `Behavior { mapping: :sequential(1), filter: :address }`, in an otherwise default `Scenario`. The technician has `Options { pace: 250ms, direct_timeout: 1s }`, and the customer has the defaults. Run `call.connect()`, and read `call.sent`.
- Right answer: NOTES.md says that such a probe "is answered only on a route that this end has probed too". At 203.0.113.2, the technician probes only ports 5664, 5666 and 5668.
- What it did: it also replied to ports 5670 and 5672, at 1.85 s and 1.87 s, and again in the next round. The call was still relayed, at 4.8 s.

### Gaps for the owner to decide
Each was seen, and README.md or NOTES.md allows it, except where this says otherwise. Options are the same at both ends, and the defaults unless given. Gateways have random ports in 1 to 4 and 6, and stable ones in the rest.
1. **"Use the relay" saves no time late in a long search, and gives no sign of that.** With 255 `rounds` and a `direct_timeout` of 1 minute, a request at 31 s connects at 61.7 s. With the ticket's 30 s and gateways that close after 20 s, one at 19 s connects at 20.5 s, but one at 21 s connects at 31.7 s. It also happens after the meeting server's `seat_timeout`, which README.md doesn't mention. With gateways that stay open, 255 `rounds`, a `retry` of 1 s and a `direct_timeout` of 5 minutes, a request at 115 s connects at 116 s, but one at 125 s connects at 258 s.
2. **A request still waits for a silent mirror,** though the relay needs none. With one mirror down and a request before the first tick, the ends connect at 1.8 s, or at 60.3 s with a `reply_timeout` of 1 minute.
3. **After a request, a long `direct_timeout` slows the recovery from lost probes.** Neither file mentions this. With a request before the first tick, and the relay losing probes for the first second, the ends connect at 1.4 s with a `direct_timeout` of 30 s, but at 6.4 s with one of an hour.
4. **A stranger who sees one packet can spoil the call.** Eleven bytes to the relay, with the room from a hello, take that end's seat, and both ends fail with `no_path` at 27 s.
5. **A stranger can also force the relay, without the secret.** Forged answers from the mirrors got two stable gateways relayed, and aimed the technician's probes at an address that the stranger chose.
6. **A peer's options can keep an end waiting for 32 hours,** with the relay down, even if that peer hung up after a second.
7. **A request can't be taken back.** With the relay down and a `reconnect_timeout` of 5 minutes, ends that would have connected directly in a quarter of a second fail with `no_path` at 347 s.
8. **A request doesn't rescue a direct pair that dies before the ends commit.** If the customer's gateway restarts just as a pair is verified, and the technician asks 2 s later, both fail with `no_path` at 27 s, though the relay works.
9. **A customer whose gateway restarts while they wait for the technician is locked out.** With a restart at 10 s and the technician arriving at 20 s, both fail with `peer_never_came` at 120 s. README.md gives this limit only for reconnecting, where a second restart ended a call with a `reconnect_timeout` of 1 minute, and delayed one with 5 minutes by 2 minutes.
10. **A payload that's played again is returned again.** A caller who sends "reboot" with no protocol of its own on top can have it delivered twice.
