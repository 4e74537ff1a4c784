// Connects a support technician to a customer through their home gateways, and through a relay if
// no direct path works.
//
// A Session does no input or output, and reads no clock. Its owner calls `tick` at `wake_at` and
// `receive` for each packet, and sends whatever they put in the Outbox. demo/main.stet has that
// loop.

pub module

must only panic explicitly

// The spec functions that the claims below call.
part laws/session

import addr { Endpoint }
import ./core/conduct { Reaction, behaves, goodbyes, has_answered, only_meets }
import ./core/heartbeat { after_pong }
import ./core/knocker { Knocker }
import ./core/link { Link, call_key, keeps_beat }
import ./core/offer { settle_role }
import ./core/options
import ./core/outbox { Written, adds_no_upkeep, probes, written }
import ./core/packet
import ./core/rendezvous { Rendezvous }
import ./core/repeater { Repeater }
import ./core/rests { Rests }
import ./core/routes { is_same_family }

pub type Side = routes.Side
pub type Route = routes.Route
pub type Pair = routes.Pair
pub type Role = offer.Role
pub type Sockets = offer.Sockets
pub type Servers = options.Servers
pub type Interval = options.Interval
pub type Keepalive = options.Keepalive
pub type Options = options.Options
pub type Setup = options.Setup
pub type Outbox = outbox.Outbox

// How many bytes `send` adds to a payload.
pub const overhead = packet.header_size + packet.tag_size

// `pair.near` is this end's route. The peer's Path has the same pair, flipped, and the same
// `keepalive`, which is how often `tick` pings the peer to hold the gateways open. `attempt` is the
// number of the attempt that found it, counted from 1, so a new path has a higher one.
pub data Path { pair: Pair, is_relayed: Bool, keepalive: Duration, attempt: u64 }

pub type Failure = peer_never_came | no_path | path_lost | hung_up | peer_hung_up

Failure is Shown {
  fn text(self) -> Text {
    match self {
      :peer_never_came => "the peer's offer didn't arrive within meeting_timeout"
      :no_path => "no path was agreed, either direct or through a relay"
      :path_lost => "the peer didn't answer a keepalive within peer_timeout"
      :hung_up => "this end hung up"
      :peer_hung_up => "the peer hung up"
    }
  }
}

// `reconnecting` holds `path_lost` or `no_path`, and lasts until there's a path or the call ends.
pub type Status = meeting | checking | connected(Path) | reconnecting(Failure) | failed(Failure)

pub data ServersUnreachable {}

ServersUnreachable is Shown {
  fn text(self) -> Text {
    "the servers and one of the sockets have to use the same version of IP"
  }
}

pub data NotConnected {}

NotConnected is Shown {
  fn text(self) -> Text { "the session has no path" }
}

pub data NoRelay {}

NoRelay is Shown {
  fn text(self) -> Text { "the session's servers don't include a relay" }
}

// All that an end carries from one attempt into the next.
internal data History {
  wants_relay: Bool = false,
  // What `reconnecting` reports. The first attempt has nothing to report.
  loss: Failure? = none,
  // When the last probe of an earlier attempt went out.
  last_probe: MonotonicTime? = none,
  rests: Rests = Rests(),
}

// One end of one call.
pub type Session {
  internal readonly history: History = History {},
  failure: Failure? = none,
  // The other fields belong to the current attempt.
  internal readonly rendezvous: Rendezvous,
  knocker: Knocker = Knocker(),
  // Sends this end's offer again, if it asked for the relay after the offer had gone out.
  request: Repeater = Repeater.stopped(),
  internal readonly link: Link? = none,
}
  claim if @rendezvous.mine() is some(mine) { mine.wants_relay == @history.wants_relay }
  claim if @link is some(link) { link.options == @rendezvous.setup.options }
  claim if @link is some(link) { link.agreement.relay == @rendezvous.setup.servers.relay }
  claim if @link is some(link) {
    @rendezvous.theirs is some(theirs)
      and link.agreement.role
        == settle_role(@rendezvous.setup.side, @rendezvous.setup.ticket, theirs.ticket)
      and link.transmitter.channel.side == @rendezvous.setup.side
      and link.transmitter.channel.key == call_key(@rendezvous.setup, theirs.ticket)
  }
  claim if @link is some(link) { link.transmitter.channel.room == @rendezvous.channel.room }
  claim @history.last_probe is none or @rendezvous.setup.options.probe_budget > 0
  claim if @rendezvous.attempt == 1 {
    @history.loss is none
  } else {
    @history.loss is some(:path_lost | :no_path)
  }
  // Without the option, there's only one attempt.
  claim @rendezvous.attempt == 1 or @rendezvous.setup.options.reconnect_timeout is not none
  // A peer whose offer has come, in any attempt, is never reported absent.
  claim if @failure == :peer_never_came { @rendezvous.theirs is none and @rendezvous.attempt == 1 }
  // The number never goes back, and an attempt begins with nothing from the last one's peer.
  claim every method {
    not has_moved_on(old self, self)
      or (@rendezvous.attempt == old @rendezvous.attempt + 1
        and @rendezvous.theirs is none
        and @status() is :reconnecting(_))
  }
  // An attempt's path is never swapped for another, and a failure is final.
  claim every method {
    match (old self).status() {
      :meeting | :checking | :reconnecting(_) => true
      :connected(_) => @status() == (old self).status()
        or (@status() == :reconnecting(:path_lost) and has_moved_on(old self, self))
        or @status() is :failed(:path_lost | :hung_up | :peer_hung_up)
      :failed(_) => identical(self, old self)
    }
  }
  claim every method { @rendezvous.setup == old @rendezvous.setup }

pub fn Session.new(now: MonotonicTime, take setup: Setup) -> Session fails ServersUnreachable {
  claim never panics

  primary = setup.sockets.first_where(socket => can_reach(socket, setup.servers))
    else fail ServersUnreachable {}
  Session { rendezvous: Rendezvous(now, setup, primary) }
}

pub fn Session.status(self) -> Status {
  claim if result is :connected(path) and path.is_relayed { path.keepalive <= 1m }

  if @failure is some(failure) { return :failed(failure) }
  if @link is some(link) and link.agreement.committed_pair() is some(pair) {
    is_relayed = pair.goes_through(link.agreement.relay)
    keepalive = link.keepalive_on(pair)
    return :connected(Path { pair, is_relayed, keepalive, attempt: @rendezvous.attempt })
  }

  if @history.loss is some(why) { return :reconnecting(why) }
  if @link is none { :meeting } else { :checking }
}

// Whether this end makes the final choice. That's known once an attempt's offers have been swapped,
// and is the same in every attempt.
pub fn Session.role(self) -> Role? { @link?.agreement.role }

// How many probes the current attempt has sent.
pub fn Session.probes_sent(self) -> Size {
  claim result <= @rendezvous.setup.options.probe_budget

  if @link is some(link) { link.transmitter.probes_sent } else { 0 }
}

// When to call `tick` next, which may be in the past. Ask again after each `tick`, `receive` or
// `ask_for_relay`.
pub fn Session.wake_at(self) -> MonotonicTime {
  if @failure is not none { return MonotonicTime.distant_future() }
  link = @link else return min(@rendezvous.wake_at(), @request.wake_at())
  if not @seeks_path() { return link.wake_at() }
  min(link.wake_at(), min(@knocker.wake_at(), @request.wake_at()))
}

// Does whatever is due, so an early call does no harm. A late one never sends a burst, but can cost
// the direct path. It can cost the call if it's nearly as late as either end's `peer_timeout`, or
// late enough to let the gateway close.
pub fn Session.tick(edit self, now: MonotonicTime, edit outbox: Outbox) {
  claim never panics
  claim keeps_limits(old self, self, now, old outbox, outbox)
  claim reconnects_by_rule(old self, self, now)
  claim heeds_requests(old self, self, false, old outbox, outbox)
  claim acts_on(Reaction { agreement: old @link?.agreement }, old self, self, old outbox, outbox)
  claim if has_moved_on(old self, self) {
    has_run_out(old self, now)
  } else {
    keeps_beat(old @link?.heartbeat, @link, now, old outbox, outbox)
      and @rendezvous.theirs == old @rendezvous.theirs
      and @knocker.is_offer_late == old @knocker.is_offer_late
  }

  claim if old @failure is none {
    @status() is not :failed(:hung_up | :peer_hung_up)
  } else {
    identical(outbox, old outbox)
  }

  // A path is lost exactly when a ping has gone unanswered for `peer_timeout`.
  claim if (old self).status() is :connected(_) {
    reports_loss(self) == (now >= lost_at(old self))
      and (has_moved_on(old self, self) or lost_at(self) <= lost_at(old self))
  } else {
    reports_loss(self) == reports_loss(old self)
  }

  // The wait for the peer's next offer ends on time.
  claim if (old self).status() is :reconnecting(why) and old @rendezvous.theirs is none {
    (@status() == :failed(why)) == (now >= old @rendezvous.offer_due)
  }

  if @failure is not none { return }
  if @link is none { @meet(now, edit outbox) } else { @tick_link(now, edit outbox) }
  if not @seeks_path() { return }

  // A knock that's due as the offers are swapped goes ahead of the first probe.
  @knocker.tick(now, @rendezvous, @link is not none, edit outbox)
  prove acts_on(Reaction { agreement: old @link?.agreement }, old self, self, old outbox, outbox)
  if @link is none and @rendezvous.has_swapped() { @start_link(now, edit outbox) }
  prove acts_on(Reaction { agreement: old @link?.agreement }, old self, self, old outbox, outbox)
  if @failure is none and @request.take_turn(now, @rendezvous.setup.options.retry) {
    @rendezvous.send_offer(edit outbox)
  }
}

// Takes a packet that came from `arrival.remote` to the socket `arrival.local`, and returns its
// payload if it has one. A packet from any other attempt than the current one is ignored, except
// the peer's greeting from the next, which can move on an end that has been left behind.
pub fn Session.receive(
  edit self,
  now: MonotonicTime,
  arrival: Route,
  bytes: [u8],
  edit outbox: Outbox,
) -> [u8]? {
  from bytes
  claim never panics
  claim keeps_limits(old self, self, now, old outbox, outbox)
  claim reconnects_by_rule(old self, self, now)
  claim acts_on(react(old self, arrival, bytes), old self, self, old outbox, outbox)
  claim has_answered(react(old self, arrival, bytes), outbox)
  claim heeds_requests(old self, self, is_peers_request(old self, bytes), old outbox, outbox)

  // Any other attempt's packet does nothing at all, unless it's a hello from the next. Nor does any
  // packet once the call has ended.
  claim if old @failure is not none
      or not (is_for_attempt(old self, bytes) or says_peer_left(old self, bytes)) {
    result is none and identical(self, old self) and identical(outbox, old outbox)
  }

  // An attempt is left only when its time is up, or when the peer has left it and its offer
  // didn't come in time. A path is never given up for that.
  claim if has_moved_on(old self, self) {
    has_run_out(old self, now)
      or (says_peer_left(old self, bytes)
        and (old @link is none or old @knocker.is_offer_late)
        and (old self).status() is not :connected(_))
  }

  // A goodbye on the chosen route, and nothing else, ends the call as a hang-up. It isn't answered.
  claim if is_goodbye(old self, arrival, bytes) {
    @status() == :failed(:peer_hung_up) and written(outbox) == written(old outbox)
  } else {
    old @failure is not none or @status() is not :failed(:hung_up | :peer_hung_up)
  }

  // A payload is the body of a packet that the peer sealed, and it came over the agreed path.
  claim if result is some(payload) {
    is_authentic(old self, bytes)
      and is_for_attempt(old self, bytes)
      and payload == bytes[packet.header_size..bytes.size - packet.tag_size]
      and @status() is :connected(path)
      and path.pair.near == arrival
  }

  // A packet that the peer didn't seal isn't taken for its offer, a signal or a sign of life.
  claim if not is_authentic(old self, bytes) {
    acts_on(Reaction { agreement: old @link?.agreement }, old self, self, old outbox, outbox)
      and (has_moved_on(old self, self)
        or (@rendezvous.theirs == old @rendezvous.theirs
          and @knocker.is_offer_late == old @knocker.is_offer_late
          and ((old self).status() is not :connected(_) or lost_at(self) <= lost_at(old self))))
  }

  // Nor is it taken for the peer's request for the relay.
  claim if @rendezvous.peer_wants_relay and not old @rendezvous.peer_wants_relay {
    is_authentic(old self, bytes) and is_for_attempt(old self, bytes)
  }

  // Only a pong on the chosen route shows that the path still works in both directions.
  spec heard = after_pong(old @link?.heartbeat, pong_in(old self, arrival, bytes))

  claim has_moved_on(old self, self) or keeps_beat(heard, @link, now, old outbox, outbox)
  claim if reports_loss(self) and not reports_loss(old self) {
    now >= loss_time(heard, @rendezvous.setup.options)
  }

  if @failure is not none { return none }
  header = try packet.read_header(bytes)
  if header.room != @rendezvous.channel.room {
    if @seeks_path() and @knocker.is_left_behind(@rendezvous, header, bytes) {
      @end_attempt(now, edit outbox)
    }

    return none
  }

  match header.kind {
    :locate | :hello | :offer => {
      is_first = @rendezvous.receive(now, arrival.remote, header, bytes, edit outbox)
      if is_first and @rendezvous.theirs is some(theirs) { @knocker.hear_offer(now, theirs) }
    }
    :signal => if edit @link is some(link) {
      if link.receive_signal(arrival, header, bytes, edit outbox) { @failure = :peer_hung_up }
    }
    :payload => if edit @link is some(link) { return link.receive_payload(arrival, header, bytes) }
    // The peer sent it from the attempt before, and is moved on by this end's next hello.
    :knock => return none
  }

  @tick(now, edit outbox)
  none
}

// Sends a payload over the path. As with any datagram, it may be lost, repeated or reordered. It's
// authenticated, but not encrypted.
pub fn Session.send(self, payload: [u8], edit outbox: Outbox) fails NotConnected {
  claim never panics
  claim fails == (@status() is not :connected(_))
  claim if fails { identical(outbox, old outbox) }
  claim if @status() is :connected(path) {
    written(outbox)
      == written(old outbox) + [Written { route: path.pair.near, kind: :payload, signal: none }]
  }

  claim probes(outbox) == probes(old outbox) and adds_no_upkeep(old outbox, outbox)
  claim behaves(Reaction { agreement: @link?.agreement }, @link?.agreement, old outbox, outbox)

  link = @link else fail NotConnected {}
  if @failure is not none or not link.send_payload(payload, edit outbox) { fail NotConnected {} }
}

// Drops this end's direct probes for the rest of the call, and has the peer drop its own. A path
// that's in use is kept until it's lost. The next `tick` acts on this, so ask `wake_at` again.
pub fn Session.ask_for_relay(edit self) fails NoRelay {
  claim never panics
  claim fails == (@rendezvous.setup.servers.relay is none)
  claim if fails or old @failure is not none or old @history.wants_relay {
    identical(self, old self)
  } else {
    @history.wants_relay
  }

  claim @history == History { ..old @history, wants_relay: @history.wants_relay }
  claim identical(self, Session {
    ..old self,
    history: @history,
    rendezvous: @rendezvous,
    request: @request,
  })

  claim @status() == (old self).status() and not has_moved_on(old self, self)
  claim @rendezvous.peer_wants_relay == old @rendezvous.peer_wants_relay

  if @rendezvous.setup.servers.relay is none { fail NoRelay {} }
  if @failure is not none or @history.wants_relay { return }
  @history.wants_relay = true
  if @rendezvous.add_request() { @request = Repeater.starting(MonotonicTime.distant_past()) }
}

// Ends the call for good. If there's a path, the peer is told over it, and the program can exit as
// soon as it has drained the Outbox.
pub fn Session.hang_up(edit self, edit outbox: Outbox) {
  claim never panics
  claim @status()
    == if (old self).status() is :failed(why) { :failed(why) } else { :failed(:hung_up) }
  claim identical(self, Session { ..old self, failure: @failure })
  claim written(outbox)
    == written(old outbox)
      + goodbyes(if (old self).status() is :connected(path) { path.pair } else { none })
  claim probes(outbox) == probes(old outbox) and adds_no_upkeep(old outbox, outbox)

  if @failure is not none { return }
  if edit @link is some(link) { link.say_goodbye(edit outbox) }
  @failure = :hung_up
}

// ## The steps behind those calls

fn can_reach(socket: Endpoint, servers: Servers) -> Bool {
  is_same_family(socket, servers.meeting)
    and servers.mirrors.all(mirror => is_same_family(socket, mirror))
    and is_same_family(socket, servers.relay else socket)
}

// The meeting server is used only while this holds. Once this end is connected, the peer is in the
// same attempt and has stopped probing too.
fn Session.seeks_path(self) -> Bool { @failure is none and @link?.agreement.is_committed != true }

// Whether either end has asked for the relay, and this one has a relay to go to.
fn Session.skips_to_relay(self) -> Bool {
  (@history.wants_relay or @rendezvous.peer_wants_relay)
    and @rendezvous.setup.servers.relay is not none
}

// Does what's due before the swap. Its claims save the proof of `tick` from reading it.
fn Session.meet(edit self, now: MonotonicTime, edit outbox: Outbox) {
  proved require @link is none and @failure is none
  claim only_meets(old outbox, outbox)
  claim probes(outbox) == probes(old outbox) and adds_no_upkeep(old outbox, outbox)
  claim @link is none and @history == old @history and not has_moved_on(old self, self)
  claim @rendezvous.theirs == old @rendezvous.theirs
  claim @rendezvous.offer_due == old @rendezvous.offer_due
  claim @rendezvous.peer_wants_relay == old @rendezvous.peer_wants_relay
  claim @knocker.is_offer_late == old @knocker.is_offer_late
  claim if (old @rendezvous).is_overdue(now) {
    @failure == (@history.loss else :peer_never_came)
  } else {
    @failure is none
  }

  if @rendezvous.is_overdue(now) {
    @failure = @history.loss else :peer_never_came
    return
  }

  if @rendezvous.offer_if_ready(now, @history.wants_relay, edit outbox) {
    @knocker.start(now, @rendezvous)
  }

  @rendezvous.greet_if_due(now, edit outbox)
}

// Begins the search, once this end has both offers.
fn Session.start_link(edit self, now: MonotonicTime, edit outbox: Outbox) {
  proved require @link is none and @failure is none

  (mine, theirs) = @rendezvous.offers() else return
  room = @rendezvous.channel.room
  @link = Link(now, @rendezvous.setup, @rendezvous.primary, mine, theirs, room, @history.last_probe)
  @tick_link(now, edit outbox)
}

fn Session.tick_link(edit self, now: MonotonicTime, edit outbox: Outbox) {
  proved require @failure is none

  skips_to_relay = @skips_to_relay()
  edit link = @link else return
  if now >= link.deadline() { return @end_attempt(now, edit outbox) }
  link.tick(now, skips_to_relay, edit outbox)
}

// Begins the next attempt if there's time for one, and otherwise fails.
fn Session.end_attempt(edit self, now: MonotonicTime, edit outbox: Outbox) {
  proved require @failure is none
  claim only_meets(old outbox, outbox)
  claim probes(outbox) == probes(old outbox) and adds_no_upkeep(old outbox, outbox)
  claim reconnects_by_rule(old self, self, now)
  claim if has_moved_on(old self, self) {
    now < @rendezvous.offer_due
      and @history.wants_relay == old @history.wants_relay
      and not @rendezvous.peer_wants_relay
      and @history.last_probe == pacer_of(old self).last_sent
      and @status() == :reconnecting(reason_to_end(old self))
  } else {
    identical(self, Session { ..old self, failure: reason_to_end(old self) })
  }

  timeout = @rendezvous.setup.options.reconnect_timeout else 0s
  (why, offer_due) = match @status() {
    :reconnecting(reported) => (reported, @rendezvous.offer_due)
    :connected(_) => (Failure.path_lost, now + timeout)
    else => (Failure.no_path, now + timeout)
  }

  var history = History { ..@history, loss: why }
  if @link is some(link) { history.last_probe = link.checklist.pacer.last_sent }

  // A peer who has left first is already waiting for this end, so a rest would only delay the call.
  has_searched_in_vain =
    @status() is not :connected(_) and not @knocker.may_be_left_behind(@rendezvous)
  start = history.rests.next_start(now, @rendezvous, has_searched_in_vain, offer_due)
  rendezvous = @rendezvous.next(now, start, offer_due) else {
    @failure = why
    return
  }

  self = Session { history, rendezvous }
  @rendezvous.greet_if_due(now, edit outbox)
}
