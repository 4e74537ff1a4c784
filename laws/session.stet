// The terms that the claims in holepunch.stet and proved.stet use of a Session. None of this runs.

part of holepunch

import ../core/agreement { Agreement }
import ../core/heartbeat { Heartbeat }
import ../core/link {
  allows_for_replies, is_goodbye_on_path, is_sparing, pong_on_path, react_to_payload,
  react_to_signal,
}
import ../core/outbox { adds_no_direct_probe, hold_count, probe_count }
import ../core/pacer { Pacer, is_paced }
import ../core/rendezvous { is_request }

// ## Attempts, and how they end

internal spec fn has_moved_on(before: Session, after: Session) -> Bool {
  after.rendezvous.attempt != before.rendezvous.attempt
}

spec fn has_run_out(session: Session, now: MonotonicTime) -> Bool {
  session.link is some(link) and now >= link.deadline()
}

spec fn reason_to_end(session: Session) -> Failure {
  if session.status() is :connected(_) { :path_lost } else { session.history.loss else :no_path }
}

// Whether a call began to reconnect, went on or gave up as `reconnect_timeout` says. That's left
// open once the clock or the numbers have run out.
spec fn reconnects_by_rule(before: Session, after: Session, now: MonotonicTime) -> Bool {
  if now == MonotonicTime.distant_future() or before.rendezvous.attempt == u64.max_value() {
    return true
  }

  timeout = before.rendezvous.setup.options.reconnect_timeout
  due = before.rendezvous.offer_due
  match (before.status(), after.status()) {
    (:failed(_), _) | (_, :connected(_) | :failed(:peer_hung_up)) => true
    (:reconnecting(why), :reconnecting(still)) => still == why
      and after.rendezvous.offer_due == due
      and (now < due or not has_moved_on(before, after))
    (:reconnecting(why), status) => status == :failed(why) and now >= due
    (_, :reconnecting(_)) => timeout is some(length) and after.rendezvous.offer_due == now + length
    (_, :failed(:path_lost | :no_path)) => timeout is none
    else => true
  }
}

// ## What a packet is

// The header of a packet that a Session is given. One that has failed reads no packets.
internal spec fn header_in(session: Session, bytes: [u8]) -> packet.Header? {
  if session.failure is none { packet.header_of(bytes) } else { none }
}

// A knock has the room of the attempt after its sender's.
spec fn is_for_attempt(session: Session, bytes: [u8]) -> Bool {
  packet.header_of(bytes) is some(header)
    and header.kind is not :knock
    and header.room == packet.room_of(session.rendezvous.setup.secret, session.rendezvous.attempt)
}

// Whether a packet names the other side, and has the tag that the secret and the tickets give it.
spec fn is_authentic(session: Session, bytes: [u8]) -> Bool {
  setup = session.rendezvous.setup
  header = packet.header_of(bytes) else return false
  peer = setup.side.other()
  match header.kind {
    :locate | :knock => false
    :hello | :offer => packet.is_sealed_by(peer, setup.secret, header, bytes)
    :signal | :payload => session.rendezvous.theirs is some(offer)
      and packet.is_sealed_by(peer, call_key(setup, offer.ticket), header, bytes)
  }
}

// Whether this is a hello that the peer sealed for the next attempt.
spec fn says_peer_left(session: Session, bytes: [u8]) -> Bool {
  setup = session.rendezvous.setup
  next = session.rendezvous.attempt.checked_add(1) else return false
  packet.header_of(bytes) is some(header)
    and header.kind is :hello
    and header.room == packet.room_of(setup.secret, next)
    and packet.is_sealed_by(setup.side.other(), setup.secret, header, bytes)
}

internal spec fn is_goodbye(session: Session, arrival: Route, bytes: [u8]) -> Bool {
  header = header_in(session, bytes) else return false
  header.kind is :signal
    and session.link is some(link)
    and is_goodbye_on_path(link, arrival, header, bytes)
}

// ## Agreeing on a path

// What a packet does to a Session's Agreement, before the tick that follows it.
internal spec fn react(session: Session, arrival: Route, bytes: [u8]) -> Reaction {
  ignored = Reaction { agreement: session.link?.agreement }
  link = session.link else return ignored
  header = header_in(session, bytes) else return ignored
  match header.kind {
    :locate | :hello | :offer | :knock => ignored
    :signal => react_to_signal(link, arrival, header, bytes)
    :payload => react_to_payload(link, arrival, header, bytes)
  }
}

// Whether a call behaved in the attempt that it began in.
internal spec fn acts_on(
  reaction: Reaction,
  before: Session,
  after: Session,
  from: Outbox,
  to: Outbox,
) -> Bool {
  behaves(reaction, last_agreement(reaction, before, after), from, to)
}

// The Agreement of the attempt that a call began in, as the call left it.
internal spec fn last_agreement(reaction: Reaction, before: Session, after: Session) -> Agreement? {
  if has_moved_on(before, after) { reaction.agreement } else { after.link?.agreement }
}

// ## Probes, and requests for the relay

// Until there's a link, none of the budget has been spent.
internal spec fn pacer_of(session: Session) -> Pacer {
  options = session.rendezvous.setup.options
  session.link?.checklist.pacer
    else Pacer.new(options.probe_budget, options.pace, session.history.last_probe)
}

// Whether a call kept to its attempt's limits on probes and holds. One that begins an attempt
// writes neither, and remembers the last probe.
internal spec fn keeps_limits(
  before: Session,
  after: Session,
  now: MonotonicTime,
  from: Outbox,
  to: Outbox,
) -> Bool {
  if has_moved_on(before, after) {
    return after.history.last_probe == pacer_of(before).last_sent
      and probes(to) == probes(from)
      and adds_no_upkeep(from, to)
  }

  is_paced(pacer_of(before), pacer_of(after), now, probe_count(to) - probe_count(from))
    and allows_for_replies(before.link, after.link, now, from, to)
    and is_sparing(before.link, after.link, now, hold_count(to) - hold_count(from))
}

internal spec fn is_peers_request(session: Session, bytes: [u8]) -> Bool {
  header = header_in(session, bytes) else return false
  header.kind is :offer and is_request(session.rendezvous, header, bytes)
}

// Whether a call kept this end's request for the relay for good, and the peer's for the attempt,
// made up neither, and wrote no direct probe if there's one.
internal spec fn heeds_requests(
  before: Session,
  after: Session,
  hears_request: Bool,
  from: Outbox,
  to: Outbox,
) -> Bool {
  relay = before.rendezvous.setup.servers.relay
  has_asked = before.history.wants_relay
  has_heard = before.rendezvous.peer_wants_relay or hears_request
  after.history.wants_relay == has_asked
    and after.rendezvous.peer_wants_relay == (has_heard and not has_moved_on(before, after))
    and (relay is none or not (has_asked or has_heard) or adds_no_direct_probe(from, to, relay))
}

// ## Losing the path

// A packet's stamp, if it's a pong that came over the session's path.
internal spec fn pong_in(session: Session, arrival: Route, bytes: [u8]) -> Duration? {
  header = try header_in(session, bytes)
  if header.kind is not :signal { return none }
  pong_on_path(try session.link, arrival, header, bytes)
}

internal spec fn loss_time(heartbeat: Heartbeat?, options: Options) -> MonotonicTime {
  since = heartbeat?.unanswered_since else return MonotonicTime.distant_future()
  since + options.peer_timeout
}

// When the path will count as lost, unless a pong comes first.
spec fn lost_at(session: Session) -> MonotonicTime {
  loss_time(session.link?.heartbeat, session.rendezvous.setup.options)
}

internal spec fn reports_loss(session: Session) -> Bool {
  session.status() is :failed(:path_lost) | :reconnecting(:path_lost)
}
