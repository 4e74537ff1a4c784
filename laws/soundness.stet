// The invariant behind the rules of agreement in proved.stet, and why each step keeps it.

import ../core/agreement { Agreement }
import ../core/conduct {
  after_giving_up, after_payload, after_signal, goodbyes, is_answer, may_send,
}
import ../core/outbox { Written }
import ../core/routes { Pair, Route }
import ../core/signal { Signal }

// All that matters of one end. `heard` has an entry for each signal that reached it: the route that
// it arrived on, and the one that it was sent on.
pub spec data View { agreement: Agreement, sent: List<Written>, heard: List<Pair> }

pub spec fn are_sound(a: View, b: View) -> Bool {
  opaque

  is_sound(a, b) and is_sound(b, a)
}

// `next` is the end once it has taken a signal that the peer wrote, and has answered it.
pub proof fn hearing_is_sound(end: View, peer: View, packet: Written, arrival: Route, next: View) {
  require are_sound(end, peer) and peer.sent.has(packet)
  require packet.signal is some(signal) and hears(end, signal, arrival, next)
  require next.heard == end.heard + [Pair { near: arrival, far: packet.route }]
  claim are_sound(next, peer)
}

pub spec fn hears(end: View, signal: Signal, arrival: Route, next: View) -> Bool {
  reaction = after_signal(end.agreement, signal, arrival)
  next.agreement == reaction.agreement
    and (every packet in end.sent { next.sent.has(packet) })
    and every packet in next.sent { end.sent.has(packet) or is_answer(packet, reaction.answer) }
}

pub proof fn a_payload_is_sound(
  end: View,
  peer: View,
  packet: Written,
  arrival: Route,
  next: View,
) {
  require are_sound(end, peer) and peer.sent.has(packet) and packet.kind == :payload
  require next.agreement == after_payload(end.agreement, arrival).agreement
  require next.sent == end.sent and next.heard == end.heard
  claim are_sound(next, peer)
}

pub proof fn ticking_is_sound(end: View, peer: View, next: View) {
  require are_sound(end, peer) and next.heard == end.heard
  require next.agreement == end.agreement or next.agreement == after_giving_up(end.agreement)
  require every packet in end.sent { next.sent.has(packet) }
  require every packet in next.sent { end.sent.has(packet) or may_send(next.agreement, packet) }
  claim are_sound(next, peer)
}

pub proof fn hanging_up_is_sound(end: View, peer: View, next: View) {
  require are_sound(end, peer) and next.agreement == end.agreement and next.heard == end.heard
  require next.sent == end.sent or next.sent == end.sent + goodbyes(end.agreement.committed_pair())
  claim are_sound(next, peer)
}

spec fn has_crossed(held: Pair?, end: View, peer: View) -> Bool {
  pair = held else return true
  end.heard.has(pair) and peer.heard.has(Pair { near: pair.far, far: pair.near })
}

spec fn hold_same_pair(a: Agreement, b: Agreement) -> Bool {
  a.choice is some(ours)
    and b.choice is some(theirs)
    and ours.near == theirs.far
    and ours.far == theirs.near
}

spec fn is_bound_by_concession(agreement: Agreement) -> Bool {
  agreement.role is :follower
    and agreement.has_given_up
    and agreement.relayed is not none
    and agreement.direct is none
}

// Whether these packets have the ping that a pong on this pair, with this stamp, would answer.
pub spec fn has_pinged(sent: [Written], pair: Pair, stamp: Duration) -> Bool {
  ping: Signal = :about(:ping(stamp), Pair { near: pair.far, far: pair.near })
  any packet in sent { packet.signal == ping }
}

// What each packet tells the peer is true when it's sent, and stays true.
spec fn is_truthful(packet: Written, end: View, peer: View) -> Bool {
  if packet.kind == :payload and not end.agreement.is_committed { return false }
  signal = packet.signal else return true
  if packet.route != signal.route() { return false }
  :about(verb, pair) = signal else return true
  match verb {
    :reply => end.heard.has(pair)
    :report => has_crossed(pair, end, peer)
    :concede => has_crossed(pair, end, peer) and is_bound_by_concession(end.agreement)
    :choose => end.agreement.choice == pair
    :accept | :ping(_) | :goodbye => end.agreement.committed_pair() == pair
    :pong(stamp) => end.agreement.committed_pair() == pair and has_pinged(peer.sent, pair, stamp)
  }
}

// What holds of one end after every step.
spec fn is_sound(end: View, peer: View) -> Bool {
  mine = end.agreement
  theirs = peer.agreement
  mine.role != theirs.role
    and mine.relay == theirs.relay
    and has_crossed(mine.direct, end, peer)
    and has_crossed(mine.relayed, end, peer)
    and has_crossed(mine.choice, end, peer)
    and (every packet in end.sent { is_truthful(packet, end, peer) })
    and not (mine.direct is some(pair) and pair.goes_through(mine.relay))
    and (not mine.peer_has_conceded or is_bound_by_concession(theirs))
    and (not mine.is_committed or hold_same_pair(mine, theirs))
    and match mine.role {
      :chooser => not (mine.choice is some(pair) and pair.goes_through(mine.relay))
        or (mine.direct is none and mine.has_given_up and mine.peer_has_conceded)
      :follower => mine.choice is none or mine.is_committed
    }
}
