# Notes

## Open questions about the spec
- **When is a direct path "available"?** No end can know of a packet that's still on its way. Here a direct path is available once either end has verified it. An end that has waited out its last probe and told its peer so counts any later reply as lost.
- **What's a probe?** Here it's a packet that tests a pair, whether direct or through the relay, and each end has its own budget. Replies, and the messages that gather addresses, settle the choice or keep the path open, aren't probes.
- **What if the last acknowledgment never arrives?** No protocol can make both ends commit at once. One end may commit while the other times out, and the first then finds the path dead by its keepalives.

## Rules that must always hold
1. I'm never given a path until packets have crossed it in both directions.
2. My peer and I never commit to different pairs, and neither of us changes our mind.
3. We're never put on the relay while either of us has verified a direct path.
4. I never send more probes than my budget, or send them faster than my pace.
5. If direct attempts fail and the relay works, we still get connected.
6. No packet can crash my program, and nobody without our secret can pose as my peer.
