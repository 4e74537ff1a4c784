// This file is only here for its proofs. Each runs real Sessions through any calls that their
// owners could make, and speaks of the packets that they write.

import ./core/agreement { Agreement }
import ./core/checklist { hold_gap }
import ./core/conduct { Reaction }
import ./core/heartbeat { after_pong }
import ./core/link { signal_in, unsealed }
import ./core/offer { settle_role }
import ./core/outbox { Written, direct_probe_count, hold_count, ping_stamps, probe_count, written }
import ./core/packet { read_header }
import ./holepunch { Options, Outbox, Pair, Route, Session, Setup, Side, pacer_of, pong_in, react }
import ./laws/pings {
  after_answer, after_writing, answering_keeps_track, is_waiting_for, no_pings, overdue_at,
  writing_keeps_track,
}
import ./laws/soundness {
  View, a_payload_is_sound, are_sound, has_pinged, hearing_is_sound, ticking_is_sound,
}

// Anything that a Session's owner can ask of it.
pub type Request = tick | receive(Route, List<u8>) | send(List<u8>)

fn perform(edit session: Session, now: MonotonicTime, request: Request, edit outbox: Outbox) {
  match request {
    :tick => session.tick(now, edit outbox)
    :receive(arrival, bytes) => _ = session.receive(now, arrival, bytes, edit outbox)
    :send(payload) => session.send(payload, edit outbox) catch _ {}
  }
}

// Runs one Session through its whole life, and returns the time of each probe in its outboxes. The
// packets may be forged, and the clock may jump either way.
pub fn probe_times(
  start: MonotonicTime,
  setup: Setup,
  requests: [(MonotonicTime, Request)],
) -> ProofOnly<List<MonotonicTime>> {
  claim if succeeds { result.size <= setup.options.probe_budget }
  claim if succeeds { are_apart(result, setup.options.pace) }

  var session = Session(start, setup)
  spec var times: List<MonotonicTime> = []
  for (now, request) in requests {
    invariant times.size == pacer_of(session).sent and times.last() == pacer_of(session).last_sent

    var outbox = Outbox()
    perform(edit session, now, request, edit outbox)
    spec times += range_list(0, probe_count(outbox)).map(_ => now)
  }

  proof_only(times)
}

spec fn are_apart(times: [MonotonicTime], gap: Duration) -> Bool {
  every i in 1..times.size { times[i] - times[i - 1] >= gap }
}

// Runs one Session through its whole life, as `probe_times` does. It writes a hold only while it
// has found no way to its peer and has written its whole budget of probes. The hold comes at least
// `keepalive`, `pace` and `retry` after the last probe and the last hold.
pub fn holds_sparingly(
  start: MonotonicTime,
  setup: Setup,
  requests: [(MonotonicTime, Request)],
) -> ProofOnly<Bool> {
  claim if succeeds { result }

  var session = Session(start, setup)
  spec options = setup.options
  spec var probes = 0, is_right = true
  spec var last_probe: MonotonicTime? = none
  spec var last_hold: MonotonicTime? = none
  for (now, request) in requests {
    invariant is_right
    invariant probes == pacer_of(session).sent and last_probe == pacer_of(session).last_sent
    invariant if last_hold is some(at) {
      session.link?.checklist is some(list)
        and list.wake_at() >= min(at + hold_gap(options), list.deadline)
    }

    var outbox = Outbox()
    perform(edit session, now, request, edit outbox)
    spec probes += probe_count(outbox)
    spec last_probe = if probe_count(outbox) > 0 { some(now) } else { last_probe }
    spec is_right = hold_count(outbox) == 0
      or (hold_count(outbox) == 1
        and has_no_way_to_peer(session)
        and probes == options.probe_budget
        and has_rested(last_probe, now, options)
        and has_rested(last_hold, now, options))
    spec last_hold = if hold_count(outbox) > 0 { some(now) } else { last_hold }
  }

  proof_only(is_right)
}

spec fn has_no_way_to_peer(session: Session) -> Bool {
  session.link?.agreement is some(agreement)
    and agreement.direct is none
    and agreement.relayed is none
    and agreement.choice is none
}

spec fn has_rested(last: MonotonicTime?, now: MonotonicTime, options: Options) -> Bool {
  at = last else return true
  now - at >= options.keepalive and now - at >= options.pace and now - at >= options.retry
}

pub type Pause = Duration where it >= 0s

// Runs one Session, with a pause before each request. If it has given up on direct pairs, every
// direct probe that it wrote has had `reply_timeout` to be answered. That holds wherever the run
// stops, so it doesn't write one after giving up either.
pub fn waits_for_replies(
  start: MonotonicTime,
  setup: Setup,
  requests: [(Pause, Request)],
) -> ProofOnly<Bool> {
  claim if succeeds { result }

  var session = Session(start, setup), now = start
  spec var last_direct: MonotonicTime? = none
  for (pause, request) in requests {
    invariant if last_direct is some(at) {
      at <= now and session.link is some(link) and at <= link.checklist.direct_end
    }

    invariant if session.link is some(link) and link.agreement.has_given_up {
      link.checklist.direct_end + setup.options.reply_timeout <= now
    }

    now += pause
    var outbox = Outbox()
    perform(edit session, now, request, edit outbox)
    spec last_direct = if direct_probe_count(outbox, setup.servers.relay) > 0 {
      some(now)
    } else {
      last_direct
    }
  }

  proof_only(
    if has_given_up(session) and last_direct is some(at) {
      at + setup.options.reply_timeout <= now
    } else {
      true
    }
  )
}

spec fn has_given_up(session: Session) -> Bool {
  session.link is some(link) and link.agreement.has_given_up
}

// Runs one Session through its whole life, and applies the rule for pongs to the packets that it
// writes and is given. The clock may jump either way.
pub fn counts_pongs(
  start: MonotonicTime,
  setup: Setup,
  requests: [(MonotonicTime, Request)],
) -> ProofOnly<Bool> {
  claim if succeeds { result }

  var session = Session(start, setup)
  spec var pings = no_pings()
  spec var is_right = true
  for (now, request) in requests {
    invariant is_right and is_waiting_for(session.link?.heartbeat, pings)

    spec before = session
    spec pong = if request is :receive(arrival, bytes) {
      pong_in(session, arrival, bytes)
    } else {
      none
    }

    spec heard = after_answer(pings, pong)
    proof answering_keeps_track(before.link?.heartbeat, pings, pong)
    var outbox = Outbox()
    perform(edit session, now, request, edit outbox)
    spec pings = after_writing(heard, now, ping_stamps(outbox))
    proof writing_keeps_track(
      after_pong(before.link?.heartbeat, pong),
      session.link?.heartbeat,
      heard,
      now,
      ping_stamps(outbox),
    )

    // An answer to a closed ping, however often it's repeated, can't pass for one to an open ping.
    spec is_unambiguous = every stamp in pings.open { not pings.closed.has(stamp) }

    // The path is lost at the first tick that finds an open ping overdue, and never any sooner.
    spec is_overdue = now >= overdue_at(heard, setup.options.peer_timeout)
    spec is_timely = if session.status() == :failed(:path_lost) {
      is_overdue
    } else {
      not is_overdue or request is not :tick
    }

    spec is_right = is_unambiguous and (before.status() is not :connected(_) or is_timely)
  }

  proof_only(is_right)
}

// The outbox is never drained, so it has every packet that this end has sent. `heard` has an entry
// for each signal that reached this end: the route that it arrived on, and the one it was sent on.
pub data End {
  session: Session,
  outbox: Outbox = Outbox(),
  heard: ProofOnly<List<Pair>> = proof_only([]),
}

// `is_genuine` is whether the run got by without a forgery, as `is_from_peer` and `knows_ticket`
// define one.
pub data Run { technician: End, customer: End, is_genuine: ProofOnly<Bool> }

// If the request brings one of the peer's packets, `sent_on` is the route that the peer wrote it
// to.
pub data Step { side: Side, now: MonotonicTime, request: Request, sent_on: Route }

// Runs both Sessions of a call, with any options. Each may be handed any bytes, on any route and at
// any time, so packets may be lost, repeated, delayed, altered and misrouted.
pub fn run(start: MonotonicTime, first: Setup, second: Setup, steps: [Step]) -> Run {
  require first.side is :technician and second.side is :customer
  require first.servers.relay == second.servers.relay
  claim if succeeds and result.is_genuine {
    keeps_rules(result.technician, result.customer)
      and keeps_rules(result.customer, result.technician)
      and answers_real_pings(result.technician, result.customer)
      and answers_real_pings(result.customer, result.technician)
  }

  var technician = End { session: Session(start, first) }
  var customer = End { session: Session(start, second) }
  spec var is_genuine = true
  for step in steps {
    invariant if is_genuine { is_in_step(technician, customer) }

    if step.side is :technician {
      spec is_genuine = is_genuine and is_from_peer(step, technician, customer)
      apply(edit technician, customer, step)
    } else {
      spec is_genuine = is_genuine and is_from_peer(step, customer, technician)
      apply(edit customer, technician, step)
    }

    spec is_genuine =
      is_genuine and knows_ticket(technician, customer) and knows_ticket(customer, technician)
  }

  prove if is_genuine {
    keeps_rules(technician, customer) and answers_real_pings(technician, customer)
  } by {
    rules_follow(technician, customer)
  }

  Run { technician, customer, is_genuine: proof_only(is_genuine) }
}

spec fn keeps_rules(end: End, peer: End) -> Bool {
  opaque

  link = end.session.link else return end.session.status() is not :connected(_)
  pair = link.agreement.choice else return end.session.status() is not :connected(_)
  flipped = Pair { near: pair.far, far: pair.near }
  other = peer.session.link else return false
  relay = end.session.rendezvous.setup.servers.relay
  is_relayed = relay == pair.near.remote or relay == pair.far.remote

  // An end only holds a choice that packets have crossed in both directions.
  has_crossed = end.heard.has(pair) and peer.heard.has(flipped)

  // Once an end has committed to a pair, the other holds the same one.
  is_shared = not link.agreement.is_committed or other.agreement.choice == flipped

  // If the relay was chosen, each end has given up on direct pairs without verifying one.
  is_last_resort =
    not is_relayed or (found_nothing(link.agreement) and found_nothing(other.agreement))

  // The path that the owner is given is that choice, once it's committed.
  is_reported = if end.session.status() is :connected(path) {
    link.agreement.is_committed and path.pair == pair and path.is_relayed == is_relayed
  } else {
    true
  }

  has_crossed and is_shared and is_last_resort and is_reported
}

// Each pong that an end has written repeats the stamp of a ping that its peer has written.
spec fn answers_real_pings(end: End, peer: End) -> Bool {
  every packet in written(end.outbox) {
    if packet.signal is some(:about(:pong(stamp), pair)) {
      has_pinged(written(peer.outbox), pair, stamp)
    }
  }
}

spec fn found_nothing(agreement: Agreement) -> Bool {
  agreement.has_given_up and agreement.direct is none
}

// The proof assumes that a signal or a payload with the right tag is one that the peer has sent.
spec fn is_from_peer(step: Step, end: End, peer: End) -> Bool {
  packet = taken(step, end) else return true
  written(peer.outbox).has(packet)
}

// It also assumes that an offer with the right tag has the peer's ticket, and not an old one.
spec fn knows_ticket(end: End, peer: End) -> Bool {
  offer = end.session.rendezvous.theirs else return true
  offer.ticket == peer.session.rendezvous.setup.ticket
}

// The signal or the payload that a step brings, if its tag is right.
spec fn taken(step: Step, end: End) -> Written? {
  :receive(_, bytes) = step.request else return none
  if bytes.size > 1 << 48 or end.session.status() is :failed(_) { return none }
  link = try end.session.link
  header = try read_header(bytes)
  match header.kind {
    :locate | :hello | :offer => none
    :signal => Written {
      route: step.sent_on,
      kind: :signal,
      signal: try signal_in(link, header, bytes),
    }
    :payload => if unsealed(link, header, bytes) is none {
      none
    } else {
      Written { route: step.sent_on, kind: :payload, signal: none }
    }
  }
}

fn apply(edit end: End, peer: End, step: Step) {
  claim end.session.rendezvous.setup == old end.session.rendezvous.setup
  claim if is_in_step(old end, peer)
      and is_from_peer(step, old end, peer)
      and knows_ticket(end, peer) {
    is_in_step(end, peer)
  }

  spec before = view(end, peer)
  spec other = view(peer, end)
  spec packet = taken(step, end)
  spec reaction = reaction_to(step.request, end.session)
  spec is_fair = is_in_step(end, peer) and is_from_peer(step, end, peer)
  if step.request is :receive(arrival, _) {
    end.heard = proof_only(
      if packet?.signal is none {
        end.heard
      } else {
        end.heard + [Pair { near: arrival, far: step.sent_on }]
      }
    )
  }

  perform(edit end.session, step.now, step.request, edit end.outbox)

  spec reacted = View {
    agreement: reaction.agreement else before.agreement,
    sent: before.sent
      + if reaction.answer is some(answer) {
        [Written { route: answer.route(), kind: :signal, signal: answer }]
      } else {
        []
      },
    heard: end.heard,
  }

  prove if is_fair { are_sound(reacted, other) } by {
    if packet is some(got) and step.request is :receive(arrival, _) {
      if got.kind == :signal {
        hearing_is_sound(before, other, got, arrival, reacted)
      } else {
        a_payload_is_sound(before, other, got, arrival, reacted)
      }
    }
  }

  prove if is_fair and knows_ticket(end, peer) { are_sound(view(end, peer), other) } by {
    ticking_is_sound(reacted, other, view(end, peer))
  }
}

spec fn reaction_to(request: Request, session: Session) -> Reaction {
  :receive(arrival, bytes) = request else return Reaction { agreement: session.link?.agreement }
  react(session, arrival, bytes)
}

// An end that has no Agreement yet is like one that has just made it.
spec fn view(end: End, peer: End) -> View {
  setup = end.session.rendezvous.setup
  role = settle_role(setup.side, setup.ticket, peer.session.rendezvous.setup.ticket)
  View {
    agreement: end.session.link?.agreement else Agreement(role, setup.servers.relay),
    sent: written(end.outbox),
    heard: end.heard,
  }
}

spec fn is_in_step(end: End, peer: End) -> Bool {
  are_sound(view(end, peer), view(peer, end))
    and (end.session.link is not none or end.heard.is_empty())
    and (peer.session.link is not none or peer.heard.is_empty())
}

proof fn rules_follow(end: End, peer: End) {
  require is_in_step(end, peer) or is_in_step(peer, end)
  claim keeps_rules(end, peer) and answers_real_pings(end, peer)
}
