// This file is only here for its proofs. Each runs real Sessions through any calls that their
// owners could make, and speaks of the packets that they write.

import ./core/agreement { Agreement }
import ./core/checklist { hold_gap, is_no_later }
import ./core/conduct { Reaction, goodbyes, has_answered }
import ./core/heartbeat { after_pong }
import ./core/link { keeps_beat, signal_in, unsealed }
import ./core/offer { settle_role }
import ./core/outbox { Written, direct_probe_count, hold_count, ping_stamps, probe_count, written }
import ./holepunch {
  Options, Outbox, Pair, Path, Route, Session, Setup, Side, acts_on, has_moved_on, header_in,
  heeds_requests, is_goodbye, is_peers_request, keeps_limits, last_agreement, loss_time, pacer_of,
  pong_in, react, reports_loss,
}
import ./laws/pings {
  after_answer, after_writing, answering_keeps_track, is_waiting_for, no_pings, overdue_at,
  writing_keeps_track,
}
import ./laws/soundness {
  View, a_payload_is_sound, are_sound, hanging_up_is_sound, has_pinged, hearing_is_sound,
  ticking_is_sound,
}

// Anything that a Session's owner can ask of it.
pub type Request = tick | receive(Route, List<u8>) | send(List<u8>) | ask_for_relay | hang_up

// The claims gather what the runs below need to know of the five calls.
fn perform(edit session: Session, now: MonotonicTime, request: Request, edit outbox: Outbox) {
  spec heard = after_pong(old session.link?.heartbeat, pong_of(request, old session))
  spec reaction = reaction_to(request, old session)

  claim keeps_limits(old session, session, now, old outbox, outbox)
  claim session.rendezvous.setup == old session.rendezvous.setup
  claim if has_moved_on(old session, session) {
    session.link is none and session.rendezvous.attempt == old session.rendezvous.attempt + 1
  } else {
    keeps_beat(heard, session.link, now, old outbox, outbox)
  }

  claim if (old session).status() is :connected(_) {
    is_timely(session, request, now >= loss_time(heard, session.rendezvous.setup.options))
  }

  claim if request is :ask_for_relay {
    identical(outbox, old outbox)
      and session.rendezvous.peer_wants_relay == old session.rendezvous.peer_wants_relay
      and not has_moved_on(old session, session)
      and session.history.wants_relay
        == (old session.history.wants_relay or is_accepted(request, old session))
  } else {
    heeds_requests(
      old session,
      session,
      is_from_asking_peer(request, old session),
      old outbox,
      outbox,
    )
  }

  claim has_answered(reaction, outbox)
  claim if (old session).status() is :failed(_) { identical(session, old session) }
  claim if request is :hang_up {
    identical(session.link, old session.link)
      and not has_moved_on(old session, session)
      and (written(outbox) == written(old outbox)
        or (session.status() == :failed(:hung_up)
          and written(outbox)
            == written(old outbox) + goodbyes(session.link?.agreement.committed_pair())))
  } else {
    acts_on(reaction, old session, session, old outbox, outbox)
  }

  claim if session.status() == :failed(:peer_hung_up) and (old session).status() is not :failed(_) {
    request is :receive(arrival, bytes) and is_goodbye(old session, arrival, bytes)
  }

  match request {
    :tick => session.tick(now, edit outbox)
    :receive(arrival, bytes) => _ = session.receive(now, arrival, bytes, edit outbox)
    :send(payload) => session.send(payload, edit outbox) catch _ {}
    :ask_for_relay => session.ask_for_relay() catch _ {}
    :hang_up => session.hang_up(edit outbox)
  }
}

// The time of each probe that a Session has written, how many were in its current attempt, and what
// `probes_sent` says.
pub spec data Probes { times: List<MonotonicTime>, in_attempt: Int, reported: Int }

// Runs one Session through its whole life, and returns the probes in its outboxes. The packets may
// be forged, and the clock may jump either way. The run may stop anywhere, so every attempt keeps
// to the budget.
pub fn probe_times(
  start: MonotonicTime,
  setup: Setup,
  requests: [(MonotonicTime, Request)],
) -> ProofOnly<Probes> {
  claim if succeeds {
    result.reported == result.in_attempt <= setup.options.probe_budget
  }

  claim if succeeds { are_apart(result.times, setup.options.pace) }

  var session = Session(start, setup)
  spec var times: List<MonotonicTime> = []
  spec var in_attempt = 0
  for (now, request) in requests {
    invariant in_attempt == pacer_of(session).sent and times.last() == pacer_of(session).last_sent

    spec before = session
    var outbox = Outbox()
    perform(edit session, now, request, edit outbox)
    spec times += range_list(0, probe_count(outbox)).map(_ => now)
    spec in_attempt = probe_count(outbox)
      + if has_moved_on(before, session) { 0 } else { in_attempt }
  }

  proof_only(Probes { times, in_attempt, reported: session.probes_sent() })
}

spec fn are_apart(times: [MonotonicTime], gap: Duration) -> Bool {
  every i in 1..times.size { times[i] - times[i - 1] >= gap }
}

// Runs one Session through its whole life, as `probe_times` does. It writes a hold only while it
// has found no way to its peer and has written its attempt's whole budget of probes. The hold comes
// at least `keepalive`, `pace` and `retry` after the last probe and that attempt's last hold.
pub fn holds_sparingly(
  start: MonotonicTime,
  setup: Setup,
  requests: [(MonotonicTime, Request)],
) -> ProofOnly<Bool> {
  claim if succeeds { result }

  var session = Session(start, setup)
  spec options = setup.options
  spec var probes = 0, is_right = true
  spec var last_probe: MonotonicTime? = none
  spec var last_hold: MonotonicTime? = none
  for (now, request) in requests {
    invariant is_right
    invariant probes == pacer_of(session).sent and last_probe == pacer_of(session).last_sent
    invariant if last_hold is some(at) {
      session.link?.checklist is some(list)
        and list.pacer.sent == list.pacer.budget
        and list.wake_at() >= min(at + hold_gap(options), list.deadline)
    }

    spec before = session
    var outbox = Outbox()
    perform(edit session, now, request, edit outbox)
    spec probes = probe_count(outbox) + if has_moved_on(before, session) { 0 } else { probes }
    spec last_hold = if has_moved_on(before, session) { none } else { last_hold }
    spec last_probe = if probe_count(outbox) > 0 { some(now) } else { last_probe }
    spec is_right = hold_count(outbox) == 0
      or (hold_count(outbox) == 1
        and has_no_way_to_peer(session)
        and probes == options.probe_budget
        and has_rested(last_probe, now, options)
        and has_rested(last_hold, now, options))
    spec last_hold = if hold_count(outbox) > 0 { some(now) } else { last_hold }
  }

  proof_only(is_right)
}

spec fn has_no_way_to_peer(session: Session) -> Bool {
  session.link?.agreement is some(agreement)
    and agreement.direct is none
    and agreement.relayed is none
    and agreement.choice is none
}

spec fn has_rested(last: MonotonicTime?, now: MonotonicTime, options: Options) -> Bool {
  at = last else return true
  now - at >= options.keepalive and now - at >= options.pace and now - at >= options.retry
}

pub type Pause = Duration where it >= 0s

// Runs one Session, with a pause before each request. If it has given up on direct pairs, every
// direct probe of that attempt has had `reply_timeout` to be answered. That holds wherever the run
// stops, so it doesn't write one after giving up either.
pub fn waits_for_replies(
  start: MonotonicTime,
  setup: Setup,
  requests: [(Pause, Request)],
) -> ProofOnly<Bool> {
  claim if succeeds { result }

  var session = Session(start, setup), now = start
  spec var last_direct: MonotonicTime? = none
  for (pause, request) in requests {
    invariant if last_direct is some(at) {
      at <= now and is_no_later(at, session.link?.checklist.last_direct)
    }

    invariant if session.link is some(link) and link.agreement.has_given_up {
      link.checklist.give_up_at() <= now
    }

    now += pause
    spec before = session
    var outbox = Outbox()
    perform(edit session, now, request, edit outbox)
    spec last_direct = if has_moved_on(before, session) { none } else { last_direct }
    spec last_direct = if direct_probe_count(outbox, setup.servers.relay) > 0 {
      some(now)
    } else {
      last_direct
    }
  }

  proof_only(
    if has_given_up(session) and last_direct is some(at) {
      at + setup.options.reply_timeout <= now
    } else {
      true
    }
  )
}

spec fn has_given_up(session: Session) -> Bool {
  session.link is some(link) and link.agreement.has_given_up
}

// Runs one Session that has a relay through its whole life, as `probe_times` does. Once its owner
// has asked for the relay it never writes a direct probe, and once its peer has, it writes none in
// that attempt.
pub fn stops_searching(
  start: MonotonicTime,
  setup: Setup,
  requests: [(MonotonicTime, Request)],
) -> ProofOnly<Bool> {
  require setup.servers.relay is not none
  claim if succeeds { result }

  var session = Session(start, setup)
  spec var has_asked = false, has_heard = false, is_right = true
  for (now, request) in requests {
    invariant is_right and session.rendezvous.setup == setup
    invariant if has_asked {
      session.history.wants_relay or session.status() is :failed(_)
    }

    invariant has_heard == session.rendezvous.peer_wants_relay

    spec before = session
    spec has_asked = has_asked or request is :ask_for_relay
    spec has_heard = has_heard or is_from_asking_peer(request, session)
    var outbox = Outbox()
    perform(edit session, now, request, edit outbox)
    spec is_right =
      not (has_asked or has_heard) or direct_probe_count(outbox, setup.servers.relay) == 0
    spec has_heard = has_heard and not has_moved_on(before, session)
  }

  proof_only(is_right)
}

spec fn is_accepted(request: Request, session: Session) -> Bool {
  request is :ask_for_relay
    and session.rendezvous.setup.servers.relay is not none
    and session.status() is not :failed(_)
}

spec fn is_from_asking_peer(request: Request, session: Session) -> Bool {
  request is :receive(_, bytes) and is_peers_request(session, bytes)
}

// Runs one Session through its whole life, and applies the rule for pongs to the packets that it
// writes and is given in each attempt. The clock may jump either way.
pub fn counts_pongs(
  start: MonotonicTime,
  setup: Setup,
  requests: [(MonotonicTime, Request)],
) -> ProofOnly<Bool> {
  claim if succeeds { result }

  var session = Session(start, setup)
  spec var pings = no_pings()
  spec var is_right = true
  for (now, request) in requests {
    // The Heartbeat always stands for the current attempt's pings.
    invariant is_right and is_waiting_for(session.link?.heartbeat, pings)
    invariant session.rendezvous.setup == setup

    spec before = session
    spec pong = pong_of(request, session)
    spec heard = after_answer(pings, pong)
    proof answering_keeps_track(before.link?.heartbeat, pings, pong)
    var outbox = Outbox()
    perform(edit session, now, request, edit outbox)
    spec pings = after_writing(
      if has_moved_on(before, session) { no_pings() } else { heard },
      now,
      ping_stamps(outbox),
    )

    prove if not has_moved_on(before, session) {
      is_waiting_for(session.link?.heartbeat, pings)
    } by {
      writing_keeps_track(
        after_pong(before.link?.heartbeat, pong),
        session.link?.heartbeat,
        heard,
        now,
        ping_stamps(outbox),
      )
    }

    // An answer to a closed ping, however often it's repeated, can't pass for one to an open ping.
    spec is_unambiguous = every stamp in pings.open { not pings.closed.has(stamp) }

    spec is_overdue = now >= overdue_at(heard, setup.options.peer_timeout)
    spec is_right = is_unambiguous
      and (before.status() is not :connected(_) or is_timely(session, request, is_overdue))
  }

  proof_only(is_right)
}

// The path is lost at the first tick that finds an open ping overdue, and never any sooner.
spec fn is_timely(session: Session, request: Request, is_overdue: Bool) -> Bool {
  if reports_loss(session) { is_overdue } else { not is_overdue or request is not :tick }
}

spec fn pong_of(request: Request, session: Session) -> Duration? {
  :receive(arrival, bytes) = request else return none
  pong_in(session, arrival, bytes)
}

// One end, and the record of one of its attempts, which is kept after the end has left it.
pub data End {
  session: Session,
  attempt: u64,
  // This is never drained, so it has every packet that this end has sent in that attempt.
  outbox: Outbox = Outbox(),
  // An entry for each signal that reached this end in that attempt: the route that it arrived on,
  // and the one it was sent on.
  heard: ProofOnly<List<Pair>> = proof_only([]),
  // That attempt's Agreement, as it is now or as it was left.
  agreement: ProofOnly<Agreement?> = proof_only(none),
  // Each path with that number that `status` has reported.
  paths: ProofOnly<List<Path>> = proof_only([]),
}

// `is_genuine` is whether the run got by without a forgery, as `is_from_peer` and `knows_ticket`
// define one.
pub data Run { technician: End, customer: End, is_genuine: ProofOnly<Bool> }

// If the request brings one of the peer's packets, `sent_on` is the route that the peer wrote it
// to.
pub data Step { side: Side, now: MonotonicTime, request: Request, sent_on: Route }

// Runs both Sessions of a call, with any options. Each may be handed any bytes, on any route and at
// any time, so packets may be lost, repeated, delayed, altered and misrouted. The claims are about
// one attempt, which may be any of them.
pub fn run(start: MonotonicTime, first: Setup, second: Setup, attempt: u64, steps: [Step]) -> Run {
  require first.side is :technician and second.side is :customer
  require first.servers.relay == second.servers.relay
  claim if succeeds and result.is_genuine {
    keeps_rules(result.technician, result.customer)
      and keeps_rules(result.customer, result.technician)
      and answers_real_pings(result.technician, result.customer)
      and answers_real_pings(result.customer, result.technician)
      and report_one_pair(result.technician, result.customer)
      and heeds_real_goodbyes(result.technician, result.customer)
      and heeds_real_goodbyes(result.customer, result.technician)
  }

  var technician = End { session: Session(start, first), attempt }
  var customer = End { session: Session(start, second), attempt }
  spec var is_genuine = true
  for step in steps {
    invariant is_recorded(technician) and is_recorded(customer)
    invariant if is_genuine { is_in_step(technician, customer) }
    invariant if is_genuine {
      heeds_real_goodbyes(technician, customer) and heeds_real_goodbyes(customer, technician)
    }

    if step.side is :technician {
      spec is_genuine = is_genuine and is_from_peer(step, technician, customer)
      apply(edit technician, customer, step)
    } else {
      spec is_genuine = is_genuine and is_from_peer(step, customer, technician)
      apply(edit customer, technician, step)
    }

    spec is_genuine =
      is_genuine and knows_ticket(technician, customer) and knows_ticket(customer, technician)
  }

  prove if is_genuine {
    keeps_rules(technician, customer) and answers_real_pings(technician, customer)
  } by {
    rules_follow(technician, customer)
  }

  // This is the step above, from the other side.
  prove if is_genuine {
    keeps_rules(customer, technician) and answers_real_pings(customer, technician)
  } by {
    rules_follow(customer, technician)
  }

  Run { technician, customer, is_genuine: proof_only(is_genuine) }
}

spec fn keeps_rules(end: End, peer: End) -> Bool {
  opaque

  agreement = end.agreement else return end.paths.is_empty()
  pair = agreement.choice else return end.paths.is_empty()
  flipped = Pair { near: pair.far, far: pair.near }
  other = peer.agreement else return false
  relay = end.session.rendezvous.setup.servers.relay
  is_relayed = relay == pair.near.remote or relay == pair.far.remote

  // An end only holds a choice that packets have crossed in both directions.
  has_crossed = end.heard.has(pair) and peer.heard.has(flipped)

  // Once an end has committed to a pair, the other holds the same one.
  is_shared = not agreement.is_committed or other.choice == flipped

  // If the relay was chosen, each end has given up on direct pairs without verifying one.
  is_last_resort = not is_relayed or (found_nothing(agreement) and found_nothing(other))

  // The path that the owner is given is that choice, once it's committed.
  is_reported = every path in end.paths {
    agreement.is_committed and path.pair == pair and path.is_relayed == is_relayed
  }

  has_crossed and is_shared and is_last_resort and is_reported
}

// Paths with the same number are the same pair, whenever each was reported.
spec fn report_one_pair(end: End, peer: End) -> Bool {
  every ours in end.paths {
    every theirs in peer.paths {
      ours.pair.near == theirs.pair.far and ours.pair.far == theirs.pair.near
    }
  }
}

// An end says that its peer has hung up only if it has.
spec fn heeds_real_goodbyes(end: End, peer: End) -> Bool {
  not is_current(end)
    or end.session.status() != :failed(:peer_hung_up)
    or peer.session.status() == :failed(:hung_up)
}

// Each pong that an end has written repeats the stamp of a ping that its peer has written.
spec fn answers_real_pings(end: End, peer: End) -> Bool {
  every packet in written(end.outbox) {
    if packet.signal is some(:about(:pong(stamp), pair)) {
      has_pinged(written(peer.outbox), pair, stamp)
    }
  }
}

spec fn found_nothing(agreement: Agreement) -> Bool {
  agreement.has_given_up and agreement.direct is none
}

// The proof assumes that a signal or a payload with the right tag and an attempt's room is one that
// the peer has sent in that attempt.
spec fn is_from_peer(step: Step, end: End, peer: End) -> Bool {
  packet = taken(step, end) else return true
  written(peer.outbox).has(packet)
}

// It also assumes that an offer with the right tag has the peer's ticket, and not an old one.
spec fn knows_ticket(end: End, peer: End) -> Bool {
  offer = end.session.rendezvous.theirs else return true
  offer.ticket == peer.session.rendezvous.setup.ticket
}

// The signal or the payload that a step brings, in the recorded attempt, if its tag is right.
spec fn taken(step: Step, end: End) -> Written? {
  :receive(_, bytes) = step.request else return none
  if not is_current(end) { return none }
  link = try end.session.link
  header = try header_in(end.session, bytes)
  match header.kind {
    :locate | :hello | :offer | :knock => none
    :signal => Written {
      route: step.sent_on,
      kind: :signal,
      signal: try signal_in(link, header, bytes),
    }
    :payload => if unsealed(link, header, bytes) is none {
      none
    } else {
      Written { route: step.sent_on, kind: :payload, signal: none }
    }
  }
}

spec fn is_current(end: End) -> Bool { end.session.rendezvous.attempt == end.attempt }

// How an end's record follows from its Session.
spec fn is_recorded(end: End) -> Bool {
  relay = end.session.rendezvous.setup.servers.relay
  (not is_current(end) or end.agreement == end.session.link?.agreement)
    and (end.session.rendezvous.attempt >= end.attempt or end.agreement is none)
    and (end.agreement is none or end.agreement?.relay == relay)
    and (every path in end.paths {
      end.agreement is some(agreement)
        and agreement.committed_pair() == path.pair
        and path.is_relayed == path.pair.goes_through(relay)
    })
    and (end.session.status() == :failed(:hung_up) or not has_said_goodbye(end))
}

spec fn has_said_goodbye(end: End) -> Bool {
  any packet in written(end.outbox) { packet.signal is some(:about(:goodbye, _)) }
}

fn apply(edit end: End, peer: End, step: Step) {
  proved require is_recorded(end) and is_recorded(peer)
  claim is_recorded(end)
  claim end.session.rendezvous.setup == old end.session.rendezvous.setup
  claim if (old end.session).status() is :failed(_) { identical(end.session, old end.session) }
  claim if is_in_step(old end, peer)
      and is_from_peer(step, old end, peer)
      and knows_ticket(end, peer) {
    is_in_step(end, peer)
  }

  claim if heeds_real_goodbyes(old end, peer) and is_from_peer(step, old end, peer) {
    heeds_real_goodbyes(end, peer)
  }

  if end.session.rendezvous.attempt == end.attempt {
    apply_in_attempt(edit end, peer, step)
  } else {
    var unrecorded = Outbox()
    perform(edit end.session, step.now, step.request, edit unrecorded)
  }

  end.paths = proof_only(
    if end.session.status() is :connected(path) and path.attempt == end.attempt {
      end.paths + [path]
    } else {
      end.paths
    }
  )
}

fn apply_in_attempt(edit end: End, peer: End, step: Step) {
  proved require is_current(end) and is_recorded(end) and is_recorded(peer)
  claim is_recorded(end) and end.attempt == old end.attempt
  claim end.session.rendezvous.setup == old end.session.rendezvous.setup
  claim if (old end.session).status() is :failed(_) { identical(end.session, old end.session) }
  claim if heeds_real_goodbyes(old end, peer) and is_from_peer(step, old end, peer) {
    heeds_real_goodbyes(end, peer)
  }

  claim if is_in_step(old end, peer)
      and is_from_peer(step, old end, peer)
      and knows_ticket(end, peer) {
    is_in_step(end, peer)
  }

  spec session = end.session
  spec before = view(end, peer)
  spec other = view(peer, end)
  spec packet = taken(step, end)
  spec reaction = reaction_to(step.request, end.session)
  spec is_fair = is_in_step(end, peer) and is_from_peer(step, end, peer)
  if step.request is :receive(arrival, _) {
    end.heard = proof_only(
      if packet?.signal is none {
        end.heard
      } else {
        end.heard + [Pair { near: arrival, far: step.sent_on }]
      }
    )
  }

  perform(edit end.session, step.now, step.request, edit end.outbox)
  end.agreement = proof_only(last_agreement(reaction, session, end.session))

  prove if session.link?.agreement.committed_pair() is some(pair) {
    end.agreement?.committed_pair() == pair
  }

  spec reacted = View {
    agreement: reaction.agreement else before.agreement,
    sent: before.sent
      + if reaction.answer is some(answer) {
        [Written { route: answer.route(), kind: :signal, signal: answer }]
      } else {
        []
      },
    heard: end.heard,
  }

  prove if is_fair { are_sound(reacted, other) } by {
    if packet is some(got) and step.request is :receive(arrival, _) {
      if got.kind == :signal {
        hearing_is_sound(before, other, got, arrival, reacted)
      } else {
        a_payload_is_sound(before, other, got, arrival, reacted)
      }
    }
  }

  prove if is_fair and knows_ticket(end, peer) { are_sound(view(end, peer), other) } by {
    if step.request is :hang_up {
      hanging_up_is_sound(before, other, view(end, peer))
    } else {
      ticking_is_sound(reacted, other, view(end, peer))
    }
  }
}

spec fn reaction_to(request: Request, session: Session) -> Reaction {
  :receive(arrival, bytes) = request else return Reaction { agreement: session.link?.agreement }
  react(session, arrival, bytes)
}

// An end that has no Agreement yet is like one that has just made it.
spec fn view(end: End, peer: End) -> View {
  setup = end.session.rendezvous.setup
  role = settle_role(setup.side, setup.ticket, peer.session.rendezvous.setup.ticket)
  View {
    agreement: end.agreement else Agreement(role, setup.servers.relay),
    sent: written(end.outbox),
    heard: end.heard,
  }
}

spec fn is_in_step(end: End, peer: End) -> Bool {
  are_sound(view(end, peer), view(peer, end))
    and (end.agreement is not none or end.heard.is_empty())
    and (peer.agreement is not none or peer.heard.is_empty())
}

proof fn rules_follow(end: End, peer: End) {
  require is_recorded(end)
  require is_in_step(end, peer) or is_in_step(peer, end)
  claim keeps_rules(end, peer) and answers_real_pings(end, peer)
}
