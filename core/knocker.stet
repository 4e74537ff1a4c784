// Finds out whether the peer has gone on to the next attempt without this end.
//
// An end leaves an attempt only once the peer has made an offer in it or has left it, so the two
// are never more than one attempt apart. But the peer may never have got this end's offer, and
// would wait for it in vain. So an end whose offer has gone unanswered also knocks at the next
// attempt's room, and moves on if it's greeted from there. A knock is only lent a seat, so it
// leaves none behind to delay the attempt after a later loss. If the offer comes so late that the
// peer may have left since, the knocking goes on until there's a path.

import ./channel { Channel }
import ./conduct { only_meets }
import ./offer { Offer }
import ./outbox { Outbox, adds_no_upkeep, probes }
import ./packet { Header, room_of }
import ./rendezvous { Rendezvous }
import ./repeater { Repeater }

// Each attempt has a Knocker of its own, whose methods take that attempt's Rendezvous.
pub type Knocker {
  // The peer can't have given up on this attempt before then.
  stuck_at: MonotonicTime = MonotonicTime.distant_future(),
  turns: Repeater = Repeater.stopped(),
  // Whether the peer's offer came so late that the peer may already have left this attempt.
  pub readonly is_offer_late: Bool = false,
}

pub fn Knocker.new() -> Knocker { Knocker {} }

// Call this as this end's offer goes out. The turns to knock keep time with the greetings, so they
// need no tick of their own for as long as those last.
pub fn Knocker.start(edit self, now: MonotonicTime, rendezvous: Rendezvous) {
  @stuck_at = now + rendezvous.setup.options.search_time()
  @turns = rendezvous.greetings
}

// Call this as the peer's first offer comes.
pub fn Knocker.hear_offer(edit self, now: MonotonicTime, theirs: Offer) {
  @is_offer_late = now >= @stuck_at + theirs.peer_timeout
}

pub fn Knocker.wake_at(self) -> MonotonicTime {
  if @is_offer_late { @turns.wake_at() } else { MonotonicTime.distant_future() }
}

// `is_searching` is whether an earlier tick has begun the search. From then on, only a late offer
// is cause to knock.
pub fn Knocker.tick(
  edit self,
  now: MonotonicTime,
  rendezvous: Rendezvous,
  is_searching: Bool,
  edit outbox: Outbox,
) {
  claim probes(outbox) == probes(old outbox) and only_meets(old outbox, outbox)
  claim adds_no_upkeep(old outbox, outbox)
  claim @is_offer_late == old @is_offer_late

  if not @turns.take_turn(now, rendezvous.setup.options.retry) { return }
  has_cause = if is_searching { @is_offer_late } else { now >= @stuck_at }
  if has_cause { @knock(rendezvous, edit outbox) }
}

fn Knocker.knock(self, rendezvous: Rendezvous, edit outbox: Outbox) {
  next = @next_channel(rendezvous) else return
  next.send(:knock, rendezvous.meeting_route(), [], edit outbox)
}

pub fn Knocker.may_be_left_behind(self, rendezvous: Rendezvous) -> Bool {
  rendezvous.theirs is none or @is_offer_late
}

// Whether a packet shows that the peer has left this attempt, so that its offer will never come or
// came too late. A knock doesn't, since the peer may be stuck too.
pub fn Knocker.is_left_behind(self, rendezvous: Rendezvous, header: Header, bytes: [u8]) -> Bool {
  header.kind is :hello
    and @next_channel(rendezvous) is some(next)
    and next.open(header, bytes) is not none
}

// The next attempt's channel, if the peer could have gone there and this end would follow.
fn Knocker.next_channel(self, rendezvous: Rendezvous) -> Channel? {
  if not rendezvous.has_offered() or not @may_be_left_behind(rendezvous) { return none }
  if rendezvous.setup.options.reconnect_timeout is none { return none }
  next = try rendezvous.attempt.checked_add(1)
  Channel { ..rendezvous.channel, room: room_of(rendezvous.setup.secret, next) }
}
