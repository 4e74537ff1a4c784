// This file is only here for its proofs. It runs the two ends' real Agreements against a network
// that may lose, repeat, delay and misroute anything, but can't forge a signal.

import addr { Endpoint }
import ./core/agreement { Agreement }
import ./core/outbox { direct_probe_count, probe_count }
import ./core/routes { Pair, Route }
import ./core/signal { Signal }
import ./holepunch { Outbox, Session, Setup, pacer_of }

// Anything that a Session's owner can ask of it.
pub type Request = tick | receive(Route, List<u8>) | send(List<u8>)

fn perform(edit session: Session, now: MonotonicTime, request: Request, edit outbox: Outbox) {
  match request {
    :tick => session.tick(now, edit outbox)
    :receive(arrival, bytes) => _ = session.receive(now, arrival, bytes, edit outbox)
    :send(payload) => session.send(payload, edit outbox) catch _ {}
  }
}

// Runs one Session through its whole life, and returns the time of each probe in its outboxes. The
// packets may be forged, and the clock may jump either way.
pub fn probe_times(
  start: MonotonicTime,
  setup: Setup,
  requests: [(MonotonicTime, Request)],
) -> ProofOnly<List<MonotonicTime>> {
  claim if succeeds { result.size <= setup.options.probe_budget }
  claim if succeeds { are_apart(result, setup.options.pace) }

  var session = Session(start, setup)
  spec var times: List<MonotonicTime> = []
  for (now, request) in requests {
    invariant session.rendezvous.setup == setup
    invariant times.size == pacer_of(session).sent and times.last() == pacer_of(session).last_sent
    invariant are_apart(times, setup.options.pace)

    var outbox = Outbox()
    perform(edit session, now, request, edit outbox)
    spec times += range_list(0, probe_count(outbox)).map(_ => now)
  }

  proof_only(times)
}

spec fn are_apart(times: [MonotonicTime], gap: Duration) -> Bool {
  every i in 1..times.size { times[i] - times[i - 1] >= gap }
}

pub type Pause = Duration where it >= 0s

// Runs one Session, with a pause before each request. If it has given up on direct pairs, every
// direct probe that it wrote has had `reply_timeout` to be answered. That holds wherever the run
// stops, so it doesn't write one after giving up either.
pub fn waits_for_replies(
  start: MonotonicTime,
  setup: Setup,
  requests: [(Pause, Request)],
) -> ProofOnly<Bool> {
  claim if succeeds { result }

  var session = Session(start, setup), now = start
  spec var last_direct: MonotonicTime? = none
  for (pause, request) in requests {
    invariant session.rendezvous.setup == setup
    invariant if last_direct is some(at) {
      at <= now and session.link is some(link) and at <= link.checklist.direct_end
    }

    invariant if session.link is some(link) and link.agreement.has_given_up {
      link.checklist.direct_end + setup.options.reply_timeout <= now
    }

    now += pause
    var outbox = Outbox()
    perform(edit session, now, request, edit outbox)
    spec last_direct = if direct_probe_count(outbox, setup.servers.relay) > 0 {
      some(now)
    } else {
      last_direct
    }
  }

  proof_only(
    if has_given_up(session) and last_direct is some(at) {
      at + setup.options.reply_timeout <= now
    } else {
      true
    }
  )
}

spec fn has_given_up(session: Session) -> Bool {
  session.link is some(link) and link.agreement.has_given_up
}

// `heard` has an entry for each signal that reached this end: the route that it arrived on, and the
// one that it was sent on.
pub data End { agreement: Agreement, sent: List<Signal> = [], heard: List<Pair> = [] }

// `deliver` takes any signal that the peer has ever sent, by its position, and any route.
pub type Event =
  | probe(Route)
  | announce
  | give_up
  | ping
  | deliver(Size, Route)
  | deliver_payload(Route)

pub type Step = at_chooser(Event) | at_follower(Event)

pub fn run(relay: Endpoint?, steps: [Step]) -> (End, End) {
  // An end only holds a choice that packets have crossed in both directions.
  claim has_crossed(result.0.agreement.choice, result.0, result.1)
  claim has_crossed(result.1.agreement.choice, result.1, result.0)

  // Once either end has committed to a pair, the other holds the same one.
  claim if result.0.agreement.is_committed or result.1.agreement.is_committed {
    hold_same_pair(result.0.agreement, result.1.agreement)
  }

  // If the relay was chosen, neither end has verified a direct pair.
  claim if is_on_relay(result.0.agreement, relay) or is_on_relay(result.1.agreement, relay) {
    result.0.agreement.direct is none and result.1.agreement.direct is none
  }

  var chooser = End { agreement: Agreement.new(:chooser, relay) }
  var follower = End { agreement: Agreement.new(:follower, relay) }
  for step in steps {
    // The three claims follow from this, which every step keeps.
    invariant is_sound(chooser, follower) and is_sound(follower, chooser)

    match step {
      :at_chooser(event) => apply(edit chooser, follower, event)
      :at_follower(event) => apply(edit follower, chooser, event)
    }
  }

  (chooser, follower)
}

// Does what a Session does with its Agreement.
fn apply(edit end: End, peer: End, event: Event) {
  proved require is_sound(end, peer) and is_sound(peer, end)
  claim is_sound(end, peer) and is_sound(peer, end)

  match event {
    :probe(route) => end.sent.push(:probe(route))
    :announce => if end.agreement.announcement() is some(signal) { end.sent.push(signal) }
    :give_up => end.agreement.give_up()
    :ping => if end.agreement.committed_pair() is some(pair) { end.sent.push(:about(:ping, pair)) }
    :deliver(position, arrival) => if peer.sent.get(position) is some(signal) {
      end.heard.push(Pair { near: arrival, far: signal.route() })
      if end.agreement.hear(signal, arrival) is some(answer) { end.sent.push(answer) }
    }
    :deliver_payload(arrival) => if peer.agreement.is_committed {
      _ = end.agreement.hear_payload(arrival)
    }
  }
}

spec fn has_crossed(held: Pair?, end: End, peer: End) -> Bool {
  pair = held else return true
  end.heard.has(pair) and peer.heard.has(Pair { near: pair.far, far: pair.near })
}

spec fn hold_same_pair(a: Agreement, b: Agreement) -> Bool {
  a.choice is some(ours)
    and b.choice is some(theirs)
    and ours.near == theirs.far
    and ours.far == theirs.near
}

spec fn is_on_relay(agreement: Agreement, relay: Endpoint?) -> Bool {
  agreement.choice is some(pair)
    and relay is some(server)
    and (pair.near.remote == server or pair.far.remote == server)
}

spec fn is_bound_by_concession(agreement: Agreement) -> Bool {
  agreement.role is :follower
    and agreement.has_given_up
    and agreement.relayed is not none
    and agreement.direct is none
}

// What each signal tells the peer is true when it's sent, and stays true.
spec fn is_truthful(signal: Signal, end: End, peer: End) -> Bool {
  :about(verb, pair) = signal else return true
  match verb {
    :reply => end.heard.has(pair)
    :report => has_crossed(pair, end, peer)
    :concede => has_crossed(pair, end, peer) and is_bound_by_concession(end.agreement)
    :choose => end.agreement.choice == pair
    :accept | :ping | :pong => end.agreement.choice == pair and end.agreement.is_committed
  }
}

// What holds of one end after every step.
spec fn is_sound(end: End, peer: End) -> Bool {
  mine = end.agreement
  theirs = peer.agreement
  mine.role != theirs.role
    and mine.relay == theirs.relay
    and has_crossed(mine.direct, end, peer)
    and has_crossed(mine.relayed, end, peer)
    and has_crossed(mine.choice, end, peer)
    and (every signal in end.sent { is_truthful(signal, end, peer) })
    and not (mine.direct is some(pair) and pair.goes_through(mine.relay))
    and (not mine.peer_has_conceded or is_bound_by_concession(theirs))
    and (not mine.is_committed or hold_same_pair(mine, theirs))
    and match mine.role {
      :chooser =>
        not is_on_relay(mine, mine.relay) or (mine.direct is none and mine.peer_has_conceded)
      :follower => mine.choice is none or mine.is_committed
    }
}
