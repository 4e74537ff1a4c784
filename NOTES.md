# Notes

## Open questions about the spec
- **When is a direct path "available"?** No end can know of a packet that's still on its way. Here a direct path is available once either end has verified it. An end that has waited out its last probe and told its peer so counts any later reply as lost.
- **What's a probe?** Here it's a packet that tests a pair, whether direct or through the relay, and each end has its own budget. Replies, and the messages that gather addresses, hold a seat at the relay, settle the choice or keep the path open, aren't probes.
- **What if the last acknowledgment never arrives?** No protocol can make both ends commit at once. One end may commit while the other times out, and the first then finds the path dead by its keepalives.
- **Whose timeouts apply when the two ends' differ?** Here the more patient end's, so that neither end's direct search is cut short. The cost is that a peer can keep me waiting for longer than my own options would: with the relay down, a peer with 255 rounds and no other limit does so for 32 hours. The alternative is an option that caps the wait, and fails some calls that would have connected.
- **Should a direct path that dies before the ends commit fall back on the relay?** Here it doesn't, and the call fails. The peer may already have committed to it, so a second choice could break rule 2. The alternative is to start a new attempt automatically, which is now left to the caller.
- **Must the servers keep strangers out?** Here they hold no secret. Someone who sees one of a call's packets can take its seat at the relay first, and the call then fails unless it has a direct path. Anyone can fill a server with `max_rooms` packets. The alternative is a credential that the servers check.
- **Should predicted ports have a share of the budget?** Here priority order is strict. With the default options, two sequential gateways and 12 or more sockets at each end, the direct probes run out before the predictions meet, and the call is relayed. A share would leave some pairs of sockets untested instead.

## Rules that must always hold
1. I'm never given a path until packets have crossed it in both directions.
2. My peer and I never commit to different pairs, and neither of us changes our mind.
3. We're never put on the relay while either of us has verified a direct path, or before each direct probe has had its `reply_timeout`.
4. I never send more probes than my budget, or send them faster than my pace.
5. If no direct pair is verified and the relay works, we still get connected, even if our options differ.
6. No packet can crash my program, and nobody without our secret can pose as my peer. A payload can still be repeated: refusing repeats is the job of the secure protocol that runs over the path.
7. Playing me packets again, on the routes that they first came by, never delays the report that my path is lost.
8. A path on which each ping is answered within `peer_timeout` is never reported lost.
9. Holding my seat at the relay never sends more than one packet in each `keepalive`, however often I call `tick`.

## Other rules
- The end with the higher ticket makes the final choice, and the technician wins a tie.
- Each end tells the other how long it may search: `direct_timeout`, or less if its budget or rounds must run out sooner, plus the longest of `reply_timeout`, `pace` and `retry`. An end fails with `no_path` only when the longer of the two searches and then its own `peer_timeout` have passed, and never before its own three timeouts (`direct_timeout`, `reply_timeout` and `peer_timeout`) have run out in turn.
- To meet at the relay, each end needs a budget of at least one probe, a `peer_timeout` of a few round trips, and a `pace`, `retry` and `keepalive` that are shorter than its gateway's idle timeout. If a mirror is silent, its `reply_timeout` also has to fit within the peer's `meeting_timeout`.
- An end goes to the relay as soon as its direct probes end. If its budget runs out there, it holds its seat with a packet that's never answered, one in each `keepalive`, or in each `pace` or `retry` if that's longer. The first comes that long after the last probe, and they stop once a pair is verified.
- The first direct pair to be verified is chosen, without waiting for one of higher priority.
- A pong on the chosen route counts only if it answers one of the pings that this end has sent since the last pong that counted, or since it connected. The next ping then goes out one keepalive after the latest. Any other pong changes nothing.
- A pong is never larger than its ping.
- A path that's lost isn't replaced: start a new Session.
- Only the first socket with the servers' version of IP is punched or relayed. The others are tested from socket to socket.
- Between two sequential gateways, a probe from the peer's public address is answered only on a route that this end has probed too.
- A stride of more than 64 ports is taken to be random.
- Any two mirrors are enough to predict ports. If none answers, an end offers only its sockets, and can still be relayed.
- A server holds a seat for the first address that uses it, until that address has been quiet for `seat_timeout`. A full server frees abandoned rooms once in each `seat_timeout`.
- If sending fails partway through `drain`, the outbox's remaining packets are dropped.
