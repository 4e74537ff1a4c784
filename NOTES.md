# Notes

## Open questions about the spec
- Does rule 16 cover a late packet that a server passes on to a peer who's still in that attempt? The peer can't tell it from a slow one. A late offer is dealt with (see below), though the probes that it sets off may still move a sequential gateway on. A late pong, choice or acceptance still counts, since rules 2 and 8 need it to, so it can put off the peer's leaving by up to one `keepalive` and one `peer_timeout`.

## Rules that must always hold
A call is a series of attempts. Rules 1 to 5 and 9 hold within each one.
1. I'm never given a path until packets have crossed it in both directions.
2. My peer and I never commit to different pairs, and neither of us changes our mind.
3. We're never put on the relay while either of us has verified a direct path, or before each direct probe has had its `reply_timeout`.
4. I never send more probes than my budget, or send them faster than my pace. The pace also holds from one attempt to the next.
5. If direct attempts fail and the relay works, we still get connected, even if our options differ and our ticks are a little late. There's one exception of this kind: a verified direct path that dies before the ends commit doesn't fall back on the relay within that attempt, since a second choice could break rule 2.
6. No packet can crash my program, and nobody without our secret can pose as my peer. A payload can still be repeated: refusing repeats is the job of the secure protocol that runs over the path.
7. Playing me packets again, on the routes that they first came by, never delays the report that my path is lost.
8. A path on which each ping is answered within `peer_timeout` is never reported lost.
9. Holding my seat at the relay never sends more than one packet in each `keepalive`, however often I call `tick`.
10. When my peer and I report paths with the same number, they're the same pair, and my number never goes back.
11. No packet from an attempt that I've left, however late or often it comes, verifies a pair, is returned as a payload, or starts, ends or spoils a later attempt.
12. Once I've hung up or failed for good, I never connect again, return a payload or send anything after my goodbyes.
13. Once my request for the relay has been accepted, I never send another direct probe in that call.
14. Nobody without our secret can ask for the relay in my peer's name.
15. One lost packet to a mirror, wherever it's lost, never costs us a direct path between gateways that nobody else is using.
16. No packet from an attempt that I've left delays a later attempt, however late it reaches me or a server.

## Other rules
- A direct path is "available" once either end has verified it. An end that has waited out its last probe and told its peer so counts any later reply as lost.
- A probe is a packet that tests a pair, whether direct or through the relay, and each end has its own budget. Replies, and the messages that gather addresses, hold a seat at the relay, ask for the relay, settle the choice, keep the path open or say goodbye, aren't probes.
- If the last acknowledgment never arrives, one end may commit while the other times out. The first then finds the path dead by its keepalives.
- Priority order is strict: predicted ports have no share of the budget kept for them.
- The end with the higher ticket makes the final choice, and the technician wins a tie.
- The more patient end's timeouts apply, with no cap. Each end tells the other how long it may search: `direct_timeout`, or less if its budget or rounds must run out sooner, plus the longest of `reply_timeout`, `pace` and `retry`. An end fails with `no_path` only when the longer of the two searches and then its own `peer_timeout` have passed, and never before its own three timeouts (`direct_timeout`, `reply_timeout` and `peer_timeout`) have run out in turn.
- Each end also tells the other its patience: its search time, or `direct_timeout` plus `reply_timeout` if that's longer. With a relay named, an end stops its direct probes in time to reach the relay before either end's `peer_timeout` begins. That cuts short only a search whose ticks are late.
- To meet at the relay, each end needs a budget of at least one probe, a `peer_timeout` of a few round trips, and a `pace`, `retry` and `keepalive` that are shorter than its gateway's idle timeout and the relay's `seat_timeout`. If a mirror is silent, its `reply_timeout` also has to fit within the peer's `meeting_timeout`.
- An end goes to the relay as soon as its direct probes end. If its budget runs out there, it holds its seat with a packet that's never answered, one in each `keepalive`, or in each `pace` or `retry` if that's longer. The first comes that long after the last probe, and they stop once a pair is verified.
- The first direct pair to be verified is chosen, without waiting for one of higher priority.
- A pong on the chosen route counts only if it answers one of the pings that this end has sent since the last pong that counted, or since it connected. The next ping then goes out one `path.keepalive` after the latest. Any other pong changes nothing.
- A pong is never larger than its ping.
- A pong that comes exactly `peer_timeout` after its ping is in time only if it's received before that moment's `tick`.
- With `reconnect_timeout` on, an end that would fail with `path_lost` or `no_path` reports `reconnecting` and begins another attempt. It keeps its first reason until it connects or the call ends.
- It waits for the peer's offer until `reconnect_timeout` after it began to report `reconnecting`. An attempt that has the offer by then runs to its end, and with no path the end then fails with that reason. Each later loss gets the whole time again.
- A rest between attempts counts toward `reconnect_timeout`, and ends at least `peer_timeout` before that runs out, so that there's a last attempt. An end rests if any attempt of the call has found its gateway to be sequential, but not after an attempt in which it never got the peer's offer. That, or a path, sets the next rest back to 30 s.
- The ends find each other even if one fails an attempt that the other never got going. The one that was left behind goes on to the next attempt when it hears of it. Failed attempts count, so a path's number may rise by more than one. If that was its first attempt, it reports `reconnecting` with `no_path` from then on, and `meeting_timeout` no longer applies.
- Seats that an old address took before the loss never delay the call. An end whose offer has gone unanswered for as long as its search may take knocks at the next attempt's room, once in each `retry`, and the meeting server lends it a seat there only if its peer is already seated. The next packet for that side takes a lent seat over, from any address, and a knock never renews a seat that's held.
- If the offer comes only once that end's search time and the peer's `peer_timeout` have passed since its own went out, the peer may have left already. The end searches as usual, but goes on knocking until it connects, and leaves the attempt early if it hears that the peer has. It doesn't rest then.
- `role()` is none between attempts, until the offers have been swapped again.
- An end that hangs up fails with `hung_up`, and sends three goodbyes only if it was connected. A goodbye on the chosen route of the current attempt fails the peer with `peer_hung_up`, even a chooser that's still waiting for its acknowledgment.
- A request for the relay doesn't override rule 3. The direct probes that are already out still get their `reply_timeout`, counted from the last one that was sent, and a direct pair that's verified meanwhile is still chosen. An end that has sent none doesn't wait.
- An end that has asked for the relay, or heard its peer ask, probes the relay as soon as its `pace` allows. It still answers its peer's direct probes. It also waits for the mirrors as before, and its time for `no_path` doesn't move.
- The request is part of an end's offer, in that attempt and each later one. If the offer has already gone out, it's sent again through the meeting server, at the next `tick` and then once in each `retry`, until that end connects or the attempt ends.
- An end that has no relay named refuses its caller's request, even after the call has ended, and ignores its peer's.
- Only the first socket with the servers' version of IP is punched or relayed. The others are tested from socket to socket.
- Between two sequential gateways, a probe from the peer's public address is answered only on a route that this end has probed too.
- A stride of more than 64 ports is taken to be random.
- Any two mirrors are enough to predict ports. If none answers, an end offers only its sockets, and can still be relayed.
- A server holds a seat for the first address that uses it with anything but a knock, until that address has been quiet for `seat_timeout`. A full server frees abandoned rooms once in each `seat_timeout`.
- If sending fails partway through `drain`, the outbox's remaining packets are dropped.
- A simulated home that's cut off loses every packet to or from the internet, including those that arrive during the cut. Its gateway keeps running, and packets inside the home still cross.
