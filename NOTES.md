# Notes

## Rules that must always hold
A call is a series of attempts. Rules 1, 3, 5 and 9 hold within each one.
1. I'm never given a path until packets have crossed it in both directions.
2. My peer and I never commit to different pairs in one attempt, and neither of us changes our mind in it. So when we report paths with the same number, they're the same pair. My number never goes back.
3. We're never put on the relay while either of us has verified a direct path, or before each direct probe has had its `reply_timeout`.
4. I never send more probes in an attempt than my budget, or send them faster than my pace, even from one attempt to the next.
5. If direct attempts fail and the relay works, we still get connected, even if our options differ and our ticks are a little late. There's one exception of this kind: a verified direct path that dies before the ends commit doesn't fall back on the relay within that attempt, since a second choice could break rule 2.
6. No packet can crash my program, and nobody without our secret can pose as my peer or ask for the relay in their name.
7. Playing me packets again, on the routes that they first came by, never delays the report that my path is lost.
8. A path on which each ping is answered within `peer_timeout` is never reported lost.
9. Holding my seat at the relay never sends more than one packet in each `keepalive`, however often I call `tick`.
10. No packet from an attempt that I've left, however late or often it reaches me, verifies a pair, is returned as a payload, or starts, ends, spoils or delays a later attempt. Nor does it delay one by reaching a server late, unless the server passes it on to a peer who's still in that attempt.
11. Once I've hung up or failed for good, I never connect again, return a payload or send anything after my goodbyes.
12. Once my request for the relay has been accepted, I never send another direct probe in that call.
13. One lost packet to a mirror, wherever it's lost, never costs us a direct path between gateways that nobody else is using.

## Other rules

### Searching
- A probe is a packet that tests a pair, whether direct or through the relay, and each end has its own budget. Replies, and the messages that gather addresses, hold a seat at the relay, ask for the relay, settle the choice, keep the path open or say goodbye, aren't probes.
- Priority order is strict: predicted ports have no share of the budget kept for them.
- Only the first socket with the servers' version of IP is punched or relayed. The others are tested from socket to socket.
- A stride of more than 64 ports is taken to be random.
- If no mirror answers, an end offers only its sockets, and can still be relayed.
- Between two sequential gateways, an end that has sent n probes in an attempt answers a probe from the peer's public address only on the first n of its direct routes. Probes of the relay count toward n. So once the sweep has been cut short, as by `direct_timeout`, the end also answers on routes that it never probed. A request for the relay stops that list from growing.
- An end goes to the relay as soon as its direct probes end. If its budget runs out there, it holds its seat with a packet that's never answered, one in each `keepalive`, or in each `pace` or `retry` if that's longer.

### How long an end waits
- Each end tells the other its search time: `direct_timeout`, or less if its budget or rounds must run out sooner, plus the longest of `reply_timeout`, `pace` and `retry`. It also tells its patience: its search time, or `direct_timeout` plus `reply_timeout` if that's longer.
- An end fails with `no_path` once its own patience and the peer's search time have both passed since the swap, and then its own `peer_timeout`.
- With a relay named, an end stops its direct probes in time to reach the relay before either end's `peer_timeout` begins. That cuts short only a search whose ticks are late.

### Choosing
- The end with the higher ticket makes the final choice, and the technician wins a tie. `role()` is none between attempts, until the offers have been swapped again.
- A direct path is "available" once either end has verified it. An end that has waited out its last probe and told its peer so counts any later reply as lost.
- The first direct pair to be verified is chosen, without waiting for one of higher priority.
- If the last acknowledgment never arrives, one end may commit while the other times out. The first then finds the path dead by its keepalives.

### Asking for the relay
- An end that has asked for the relay, or heard its peer ask, probes the relay as soon as its `pace` allows, and goes on answering its peer's direct probes.
- The request is part of an end's offer, in that attempt and each later one. If the offer has already gone out, it's sent again through the meeting server, at the next `tick` and then once in each `retry`, until that end connects or the attempt ends.
- An end that has no relay named refuses its caller's request even after the call has ended, and ignores its peer's.

### Keeping and ending a path
- After a pong that counts, the next ping goes out one `path.keepalive` after the latest.
- A pong is never larger than its ping.
- A pong that comes exactly `peer_timeout` after its ping is in time only if it's received before that moment's `tick`.
- A goodbye on the chosen route also fails a chooser that's still waiting for its acknowledgment.

### Reconnecting
- `reconnect_timeout` is counted from when an end begins to report `reconnecting`, and each later loss gets the whole time again.
- A rest between attempts counts toward `reconnect_timeout`, and ends at least `peer_timeout` before that runs out, so that there's a last attempt. With no relay named, an end rests if any attempt of the call has found its gateway to be sequential, but not after an attempt in which it never got the peer's offer. That, or a path, sets the next rest back to 30 s.
- The ends find each other even if one fails an attempt that the other never got going. The one that was left behind goes on to the next attempt when it hears of it. Failed attempts count, so a path's number may rise by more than one. If that was its first attempt, it reports `reconnecting` with `no_path` from then on, and `meeting_timeout` no longer applies.
- An end whose offer has gone unanswered for its search time knocks at the next attempt's room, once in each `retry`, and the meeting server lends it a seat there only if its peer is already seated. The next packet for that side takes a lent seat over, from any address, and a knock never renews a seat that's held.
- If the offer comes only once that end's search time and the peer's `peer_timeout` have passed since its own went out, the peer may have left already. The end searches, but goes on knocking until it connects, and leaves the attempt early if it hears that the peer has. It doesn't rest then.

### The servers, the outbox and the simulator
- A server holds a seat for the first address that uses it with anything but a knock, until that address has been quiet for `seat_timeout`. A full server frees abandoned rooms once in each `seat_timeout`.
- If sending fails partway through `drain`, the outbox's remaining packets are dropped.
- A simulated home that's cut off loses every packet to or from the internet, including those that arrive during the cut. Its gateway keeps running, and packets inside the home still cross.
