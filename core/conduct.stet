// What one call of a Link or a Session may do to its Agreement, and what it may write. Only claims
// use this. proved.stet shows that two ends which behave like this keep the rules of agreement.

import ./agreement { Agreement }
import ./outbox { Outbox, Written, written }
import ./routes { Pair, Route }
import ./signal { Signal }

// An end's Agreement once it has taken a packet, and the answer that it owes. An end has no
// Agreement until the offers have been swapped.
pub data Reaction { agreement: Agreement?, answer: Signal? = none }

pub fn after_signal(take agreement: Agreement, signal: Signal, arrival: Route) -> Reaction {
  answer = agreement.hear(signal, arrival)
  Reaction { agreement, answer }
}

pub fn after_payload(take agreement: Agreement, arrival: Route) -> Reaction {
  _ = agreement.hear_payload(arrival)
  Reaction { agreement }
}

pub fn after_giving_up(take agreement: Agreement) -> Agreement {
  agreement.give_up()
  agreement
}

// Whether a call that began with this reaction did no more than give up, and write what it may.
pub spec fn behaves(reaction: Reaction, after: Agreement?, from: Outbox, to: Outbox) -> Bool {
  at_most_gives_up(reaction.agreement, after)
    and loses_none(from, to)
    and every packet in written(to) {
      written(from).has(packet) or is_answer(packet, reaction.answer) or may_send(after, packet)
    }
}

// Whether a call wrote no signal and no payload.
pub spec fn only_meets(from: Outbox, to: Outbox) -> Bool {
  loses_none(from, to)
    and every packet in written(to) { written(from).has(packet) or may_send(none, packet) }
}

spec fn loses_none(from: Outbox, to: Outbox) -> Bool {
  every packet in written(from) { written(to).has(packet) }
}

pub spec fn at_most_gives_up(before: Agreement?, after: Agreement?) -> Bool {
  later = after else return before is none
  earlier = before else Agreement(later.role, later.relay)
  later == earlier or later == after_giving_up(earlier)
}

pub spec fn is_answer(packet: Written, answer: Signal?) -> Bool {
  answer is some(signal) and packet == Written { route: signal.route(), kind: :signal, signal }
}

pub spec fn has_answered(reaction: Reaction, outbox: Outbox) -> Bool {
  signal = reaction.answer else return true
  written(outbox).has(Written { route: signal.route(), kind: :signal, signal })
}

// What an end writes as it hangs up, if it has this path.
pub spec fn goodbyes(path: Pair?) -> [Written] {
  pair = path else return []
  goodbye = Written { route: pair.near, kind: :signal, signal: :about(:goodbye, pair) }
  [goodbye, goodbye, goodbye]
}

// Whether an end may send this without being asked.
pub spec fn may_send(sender: Agreement?, packet: Written) -> Bool {
  agreement = sender else return packet.signal is none and packet.kind != :payload
  chosen = agreement.committed_pair()
  if packet.kind == :payload {
    return packet.signal is none and chosen?.near == packet.route
  }

  signal = packet.signal else return true
  packet.route == signal.route() and match signal {
    :probe(_) => true
    :hold(route) => agreement.relay == route.remote
    :about(:ping(_), pair) => chosen == pair
    :about(_, _) => agreement.announcement() == signal
  }
}
