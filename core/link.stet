// Everything after the swap: sends the checklist's probes and the agreement's signals on time, and
// then keeps the chosen path open and carries payloads over it.

import addr { Endpoint }
import ./agreement { Agreement }
import ./candidates { direct_routes, mutual_sweep }
import ./channel { Channel }
import ./checklist { Checklist, first_hold_waits, is_hold_due, is_no_later }
import ./conduct { Reaction, after_payload, after_signal, behaves, goodbyes }
import ./heartbeat { Heartbeat, after_pong, at_most_pings }
import ./offer { Offer, settle_role }
import ./options { Interval, Options, Setup }
import ./outbox {
  Outbox, Written, adds_no_direct_probe, adds_no_upkeep, hold_count, ping_stamps, probe_count,
  probes, written,
}
import ./pacer { is_paced }
import ./packet { Header, Key, link_key, max_buffer_size }
import ./routes { Pair, Route }
import ./signal { Signal, read_signal, signal_bytes }

// A goodbye is never repeated later, so that its sender's program can exit.
const goodbye_copies = 3

// A relay frees the seat of an end that has gone quiet, and an end can't know how soon.
const max_relayed_keepalive = 1m

// Every signal leaves through here, so the count is of the probes that were really written.
pub type Transmitter { pub readonly channel: Channel, pub readonly probes_sent: Size = 0 }

fn Transmitter.send(edit self, signal: Signal, edit outbox: Outbox) {
  claim written(outbox)
    == written(old outbox) + [Written { route: signal.route(), kind: :signal, signal }]
  claim @channel == old @channel
  claim @probes_sent == old @probes_sent + if signal is :probe(_) { 1 } else { 0 }

  if signal is :probe(_) { @probes_sent += 1 }
  @channel.send(:signal, signal.route(), signal_bytes(signal), edit outbox)
}

pub type Link {
  pub readonly options: Options,
  pub readonly transmitter: Transmitter,
  pub readonly agreement: Agreement,
  // The shorter of the two ends'.
  keepalive: Interval,
  pub readonly heartbeat: Heartbeat,
  pub readonly checklist: Checklist,
  mutual_sweep: Route?,
  announced: Signal? = none,
  next_repeat: MonotonicTime,
}
  // No probe gets around the pacer, and so the budget holds.
  claim @transmitter.probes_sent == @checklist.pacer.sent
  claim @checklist.pacer.budget == @options.probe_budget and @checklist.pacer.pace == @options.pace
  claim @checklist.options == @options and first_hold_waits(@checklist)
  claim @agreement.is_committed or @heartbeat.unanswered_since is none
  claim if @checklist.relay is some(route) { @agreement.relay == route.remote }
  claim every method {
    @options == old @options and @transmitter.channel == old @transmitter.channel
  }
  claim every method {
    @agreement.role == old @agreement.role and @agreement.relay == old @agreement.relay
  }

pub fn Link.new(
  now: MonotonicTime,
  setup: Setup,
  primary: Endpoint,
  mine: Offer,
  theirs: Offer,
  room: u64,
  last_probe: MonotonicTime?,
) -> Link {
  proved require last_probe is none or setup.options.probe_budget > 0
  claim result.options == setup.options
  claim result.transmitter.channel.side == setup.side and result.transmitter.channel.room == room
  claim if mine.ticket == setup.ticket {
    result.transmitter.channel.key == call_key(setup, theirs.ticket)
  }

  claim result.agreement
    == Agreement(settle_role(setup.side, mine.ticket, theirs.ticket), setup.servers.relay)
  claim result.heartbeat.unanswered_since is none and result.checklist.last_direct is none
  claim now < result.deadline() or now == MonotonicTime.distant_future()
  claim result.transmitter.probes_sent == 0 and result.checklist.pacer.last_sent == last_probe

  role = settle_role(setup.side, mine.ticket, theirs.ticket)
  direct = direct_routes(role, mine, theirs, primary, setup.options.drift)
  relay = setup.servers.relay.map(remote => Route { local: primary, remote })
  key = match setup.side {
    :technician => link_key(setup.secret, mine.ticket, theirs.ticket)
    :customer => link_key(setup.secret, theirs.ticket, mine.ticket)
  }

  Link {
    options: setup.options,
    transmitter: Transmitter { channel: Channel { side: setup.side, room, key } },
    agreement: Agreement(role, setup.servers.relay),
    keepalive: 1ms * min(mine.keepalive_ms, theirs.keepalive_ms),
    heartbeat: Heartbeat(now),
    checklist: Checklist(now, setup.options, theirs.waits, direct, relay, last_probe),
    mutual_sweep: mutual_sweep(mine, theirs, primary),
    next_repeat: now,
  }
}

// How often to ping over this pair. Both ends work out the same interval.
pub fn Link.keepalive_on(self, pair: Pair) -> Duration {
  if pair.goes_through(@agreement.relay) {
    min(@keepalive, max_relayed_keepalive)
  } else {
    @keepalive
  }
}

// When to fail, unless something arrives first.
pub fn Link.deadline(self) -> MonotonicTime {
  if not @agreement.is_committed { return @checklist.deadline }
  since = @heartbeat.unanswered_since else return MonotonicTime.distant_future()
  since + @options.peer_timeout
}

pub fn Link.wake_at(self) -> MonotonicTime {
  var wake = @deadline()
  if @agreement.is_committed { return min(wake, @heartbeat.next_ping) }
  if @announced is not none { wake = min(wake, @next_repeat) }
  if @agreement.is_searching() {
    wake = min(wake, @checklist.wake_at())
    if not @agreement.has_given_up { wake = min(wake, @checklist.give_up_at()) }
  }

  wake
}

pub fn Link.tick(edit self, now: MonotonicTime, skips_to_relay: Bool, edit outbox: Outbox) {
  claim is_paced(
    old @checklist.pacer,
    @checklist.pacer,
    now,
    probe_count(outbox) - probe_count(old outbox),
  )
  claim allows_for_replies(old self, self, now, old outbox, outbox)
  claim behaves(Reaction { agreement: old @agreement }, @agreement, old outbox, outbox)
  claim if skips_to_relay { adds_no_direct_probe(old outbox, outbox, @agreement.relay) }
  claim if now < (old self).deadline() {
    keeps_beat(old @heartbeat, self, now, old outbox, outbox)
      and is_sparing(old self, self, now, hold_count(outbox) - hold_count(old outbox))
  }

  if @agreement.committed_pair() is some(pair) {
    if @heartbeat.ping_if_due(now, @keepalive_on(pair), @options.retry) is some(stamp) {
      @transmitter.send(:about(:ping(stamp), pair), edit outbox)
    }

    return
  }

  if @agreement.is_searching() { @search(now, skips_to_relay, edit outbox) }

  announcement = @agreement.announcement()
  if announcement is some(signal) and (announcement != @announced or now >= @next_repeat) {
    @transmitter.send(signal, edit outbox)
    @next_repeat = now + @options.retry
  }

  @announced = announcement
}

fn Link.search(edit self, now: MonotonicTime, skips_to_relay: Bool, edit outbox: Outbox) {
  proved require @agreement.is_searching()
  claim if skips_to_relay { adds_no_direct_probe(old outbox, outbox, @agreement.relay) }
  claim allows_for_replies(old self, self, now, old outbox, outbox)
  claim if now < @checklist.deadline {
    is_sparing(old self, self, now, hold_count(outbox) - hold_count(old outbox))
  }

  if skips_to_relay { @checklist.skip_direct() }
  if now >= @checklist.give_up_at() { @agreement.give_up() }
  if @agreement.relayed is not none { @checklist.skip_relay() }
  if @checklist.next_probe(now) is some(route) { @transmitter.send(:probe(route), edit outbox) }
  if @checklist.next_hold(now) is some(route) { @transmitter.send(:hold(route), edit outbox) }
}

// Returns whether the peer has hung up. If it hasn't, call `tick` after this.
pub fn Link.receive_signal(
  edit self,
  arrival: Route,
  header: Header,
  bytes: [u8],
  edit outbox: Outbox,
) -> Bool {
  claim result == is_goodbye_on_path(old self, arrival, header, bytes)
  claim @checklist == old @checklist and probes(outbox) == probes(old outbox)
  claim @agreement.has_given_up == old @agreement.has_given_up

  // The Agreement hears just what the peer sealed, with the route that it really arrived on.
  spec reaction = react_to_signal(old self, arrival, header, bytes)

  claim @agreement == reaction.agreement
  claim written(outbox)
    == written(old outbox)
      + if reaction.answer is some(answer) {
        [Written { route: arrival, kind: :signal, signal: answer }]
      } else {
        []
      }

  // A pong that came any other way says nothing about the chosen path.
  claim @heartbeat == after_pong(old @heartbeat, pong_on_path(old self, arrival, header, bytes))
  claim adds_no_upkeep(old outbox, outbox)

  body = @transmitter.channel.open(header, bytes) else return false
  signal = read_signal(body) else return false
  prove signal_in(old self, header, bytes) == signal
  if @is_stray_probe(signal, arrival) { return false }
  if @agreement.hear(signal, arrival) is some(answer) { @transmitter.send(answer, edit outbox) }
  if signal is :about(:pong(stamp), _) and @agreement.committed_pair()?.near == arrival {
    @heartbeat.hear_pong(stamp)
  }

  // The choice is enough, since a goodbye may overtake the acceptance that would have committed it.
  signal is :about(:goodbye, _) and @agreement.choice?.near == arrival
}

// A gateway that checks only the address also lets in the probes of a sweep that missed. If it's
// sequential, a reply to one would leave from a new port. That would verify nothing, and would move
// this end's ports away as fast as the peer's sweep gains on them. So a probe is stray if it's
// further along this end's routes than the number of probes that this end has sent.
fn Link.is_stray_probe(self, signal: Signal, arrival: Route) -> Bool {
  signal is :probe(_)
    and @mutual_sweep is some(sweep)
    and arrival.local == sweep.local
    and arrival.remote.address == sweep.remote.address
    and not @checklist.is_within_probe_count(arrival)
}

// Returns false if this end hasn't committed to a path.
pub fn Link.send_payload(self, payload: [u8], edit outbox: Outbox) -> Bool {
  claim behaves(Reaction { agreement: @agreement }, @agreement, old outbox, outbox)

  pair = @agreement.committed_pair() else return false
  @transmitter.channel.send(:payload, pair.near, payload, edit outbox)
  true
}

// Sends nothing if this end hasn't committed to a path.
pub fn Link.say_goodbye(edit self, edit outbox: Outbox) {
  claim identical(self, old self)
  claim written(outbox) == written(old outbox) + goodbyes(@agreement.committed_pair())

  pair = @agreement.committed_pair() else return
  for _ in 0..goodbye_copies { @transmitter.send(:about(:goodbye, pair), edit outbox) }
}

pub fn Link.receive_payload(edit self, arrival: Route, header: Header, bytes: [u8]) -> [u8]? {
  claim @agreement == react_to_payload(old self, arrival, header, bytes).agreement

  payload = try @transmitter.channel.open(header, bytes)
  if @agreement.hear_payload(arrival) { payload } else { none }
}

// The key depends on the secret and on both tickets, and is the same at both ends.
pub spec fn call_key(setup: Setup, their_ticket: u64) -> Key {
  match setup.side {
    :technician => link_key(setup.secret, setup.ticket, their_ticket)
    :customer => link_key(setup.secret, their_ticket, setup.ticket)
  }
}

// The body of a packet, if the peer sealed it.
pub spec fn unsealed(link: Link, header: Header, bytes: [u8]) -> [u8]? {
  if bytes.size <= max_buffer_size { link.transmitter.channel.open(header, bytes) } else { none }
}

pub spec fn signal_in(link: Link, header: Header, bytes: [u8]) -> Signal? {
  opaque

  read_signal(try unsealed(link, header, bytes))
}

// The stamp of a pong that the peer sealed, if it came on the chosen route.
pub spec fn pong_on_path(link: Link, arrival: Route, header: Header, bytes: [u8]) -> Duration? {
  :about(:pong(stamp), _) = (try signal_in(link, header, bytes)) else return none
  if link.agreement.committed_pair()?.near == arrival { stamp } else { none }
}

// Whether this is a goodbye that the peer sealed, and it came on the chosen route.
pub spec fn is_goodbye_on_path(link: Link, arrival: Route, header: Header, bytes: [u8]) -> Bool {
  signal_in(link, header, bytes) is some(:about(:goodbye, _))
    and link.agreement.choice?.near == arrival
}

pub spec fn react_to_signal(link: Link, arrival: Route, header: Header, bytes: [u8]) -> Reaction {
  signal = signal_in(link, header, bytes) else return Reaction { agreement: link.agreement }
  if link.is_stray_probe(signal, arrival) { return Reaction { agreement: link.agreement } }
  after_signal(link.agreement, signal, arrival)
}

pub spec fn react_to_payload(link: Link, arrival: Route, header: Header, bytes: [u8]) -> Reaction {
  if unsealed(link, header, bytes) is none { return Reaction { agreement: link.agreement } }
  after_payload(link.agreement, arrival)
}

// Whether a call noted the time of any direct probe that it wrote, and gave up on them no sooner
// than `reply_timeout` after `direct_end`. proved.stet shows that no probe is then given less time.
pub spec fn allows_for_replies(
  before: Link?,
  after: Link?,
  now: MonotonicTime,
  from: Outbox,
  to: Outbox,
) -> Bool {
  link = after else return before is none and probes(to) == probes(from)
  list = link.checklist
  relay = link.agreement.relay
  had_given_up = before is some(earlier) and earlier.agreement.has_given_up
  (adds_no_direct_probe(from, to, relay) or list.last_direct == now)
    and (list.last_direct == before?.checklist.last_direct or list.last_direct == now)
    and (had_given_up or not link.agreement.has_given_up or list.give_up_at() <= now)
    and is_no_later(list.direct_end, (before?.checklist else list).direct_end)
}

// Whether a call that wrote this many holds had a need and a turn for each. proved.stet shows that
// they're then a keepalive apart.
pub spec fn is_sparing(before: Link?, after: Link?, now: MonotonicTime, holds: Int) -> Bool {
  link = after else return before is none and holds == 0
  list = link.checklist
  earlier = before?.checklist else list
  list.deadline == earlier.deadline
    and (list.wake_at() >= earlier.wake_at() or earlier.pacer.sent < earlier.pacer.budget)
    and (holds == 0
      or (holds == 1
        and now < list.deadline
        and is_hold_due(before?.checklist, list, now)
        and link.agreement.is_searching()
        and link.agreement.relayed is none))
}

// Whether a call that began with this Heartbeat changed it only by writing a ping.
pub spec fn keeps_beat(
  before: Heartbeat?,
  after: Link?,
  now: MonotonicTime,
  from: Outbox,
  to: Outbox,
) -> Bool {
  earlier = ping_stamps(from)
  all = ping_stamps(to)
  all.size >= earlier.size
    and all[..earlier.size] == earlier
    and at_most_pings(before, after?.heartbeat, now, all[earlier.size..])
}
