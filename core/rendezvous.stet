// Finds the peer at the meeting server, gathers this end's addresses, and swaps offers.
//
// An end repeats `hello` until it has both offers, which keeps its gateway open to the meeting
// server, and answers each `hello` with its own offer. It doesn't ask the mirrors until it has
// heard from the peer, since a customer may wait for minutes, and other devices would have used up
// the predicted ports by then.
//
// An end leaves an attempt only once the peer has made an offer in it or has left it, so the two
// are never more than one attempt apart. But the peer may never have got this end's offer, and
// would wait for it in vain. So an end whose offer has gone unanswered also knocks at the next
// attempt's room, and moves on if it's greeted from there. A knock is only lent a seat, so it
// leaves none behind to delay the attempt after a later loss. If the offer comes so late that the
// peer may have left since, the knocking goes on until there's a path.
//
// A sequential gateway keeps each destination's port for as long as it's used. Attempts that follow
// each other closely keep the old ports alive, so that the mirrors don't see where the gateway has
// got to, and the probes don't leave from there. With no relay to fall back on, an end therefore
// rests between them. It sends nothing meanwhile, so its peer doesn't ask the mirrors either.
//
// An offer says whether its sender has asked for the relay. An end that asks after its offer has
// gone out sends the offer again, so the meeting server needs to know nothing about requests.

import addr { Endpoint }
import ./channel { Channel }
import ./conduct { only_meets }
import ./offer { Offer, offer_bytes, read_offer }
import ./options { Setup }
import ./outbox { Outbox, adds_no_upkeep, probes }
import ./packet { Header, endpoint_size, header_size, is_sealed_by, max_buffer_size, room_of }
import ./prediction { Sighting, measure, mirror_count }
import ./routes { Route }
import ./timing { Timing }

// With a second copy right behind it, one lost request can't change the order of the ports. A
// repeat after `retry` may come too late, or be answered too soon to show that it was one.
const locate_copies = 2

// Few gateways forget a port sooner. An end can't tell when its own does, so each rest is twice as
// long as the last.
const first_rest = 30s

// `resting` lasts until `next_retry`. `gathering` holds the time at which to stop waiting for the
// mirrors.
type Stage = resting | waiting | gathering(MonotonicTime) | offering(Offer)

// Each attempt of a call has a Rendezvous of its own.
pub type Rendezvous {
  pub readonly setup: Setup,
  // The socket that talks to the servers.
  pub readonly primary: Endpoint,
  // Counted from 1.
  pub readonly attempt: u64,
  pub readonly offer_due: MonotonicTime,
  pub readonly channel: Channel,
  stage: Stage = :waiting,
  seen: [Sighting?; mirror_count] = [none; mirror_count],
  pub readonly theirs: Offer? = none,
  pub readonly peer_wants_relay: Bool = false,
  next_retry: MonotonicTime,
  // The peer can't have given up on this attempt before then.
  stuck_at: MonotonicTime = MonotonicTime.distant_future(),
  // Whether the peer's offer came so late that the peer may already have left this attempt.
  pub readonly is_offer_late: Bool = false,
  // Whether this attempt or an earlier one has found this end's gateway to be sequential.
  is_sequential: Bool = false,
  // How long to rest if this attempt finds no path.
  next_rest: Duration = 0s,
}
  claim @channel.side == @setup.side and @channel.key == @setup.secret
  claim @attempt >= 1 and @channel.room == room_of(@setup.secret, @attempt)
  claim if @stage is :offering(mine) { mine.ticket == @setup.ticket }
  claim every method {
    @setup == old @setup and @attempt == old @attempt and @offer_due == old @offer_due
  }
  claim every method { old @theirs is none or @theirs == old @theirs }
  claim if @theirs is some(offer) and offer.wants_relay { @peer_wants_relay }

pub fn Rendezvous.new(now: MonotonicTime, take setup: Setup, primary: Endpoint) -> Rendezvous {
  begin(now, setup, primary, 1, now + setup.options.meeting_timeout)
}

// Returns the next attempt's Rendezvous, unless no time or no number is left for one.
pub fn Rendezvous.next(
  self,
  now: MonotonicTime,
  offer_due: MonotonicTime,
  had_path: Bool,
) -> Rendezvous? {
  if now >= offer_due { return none }
  rest = if had_path or not @needs_rest() { 0s } else { @next_rest }

  // A rest is cut short to leave time for a last swap.
  start = max(now, min(now + rest, offer_due - @setup.options.peer_timeout))
  Rendezvous {
    ..begin(start, @setup, @primary, try @attempt.checked_add(1), offer_due),
    stage: if start > now { :resting } else { :waiting },
    is_sequential: @is_sequential,
    next_rest: max(first_rest, rest * 2),
  }
}

// If the peer has left first, it's already waiting for this end.
fn Rendezvous.needs_rest(self) -> Bool {
  @is_sequential and @setup.servers.relay is none and not @may_be_left_behind()
}

fn Rendezvous.may_be_left_behind(self) -> Bool { @theirs is none or @is_offer_late }

fn begin(
  now: MonotonicTime,
  take setup: Setup,
  primary: Endpoint,
  attempt: u64,
  offer_due: MonotonicTime,
) -> Rendezvous {
  proved require attempt >= 1

  channel = Channel { side: setup.side, room: room_of(setup.secret, attempt), key: setup.secret }
  Rendezvous { setup, primary, attempt, offer_due, channel, next_retry: now }
}

// This end's offer, once it has gone out.
pub fn Rendezvous.mine(self) -> Offer? {
  if @stage is :offering(mine) { mine } else { none }
}

// Returns this end's offer and the peer's, once it has both.
pub fn Rendezvous.offers(self) -> (Offer, Offer)? {
  :offering(mine) = @stage else return none
  (mine, try @theirs)
}

// Adds a request for the relay to the offer that has gone out. Returns false if none has yet.
pub fn Rendezvous.add_request(edit self) -> Bool {
  :offering(mine) = @stage else return false
  @stage = :offering(Offer { ..mine, wants_relay: true })
  true
}

// Sends a knock, if one is still due after the swap.
pub fn Rendezvous.follow_up(edit self, now: MonotonicTime, edit outbox: Outbox) {
  claim probes(outbox) == probes(old outbox) and only_meets(old outbox, outbox)
  claim adds_no_upkeep(old outbox, outbox)

  if @is_offer_late and now >= @next_retry {
    @next_retry = now + @setup.options.retry
    @knock(edit outbox)
  }
}

pub fn Rendezvous.follow_up_at(self) -> MonotonicTime {
  if @is_offer_late { @next_retry } else { MonotonicTime.distant_future() }
}

// Whether the peer's offer is too late. Once it has come, this end's own takes at most
// `reply_timeout`.
pub fn Rendezvous.is_overdue(self, now: MonotonicTime) -> Bool {
  @theirs is none and now >= @offer_due
}

pub fn Rendezvous.wake_at(self) -> MonotonicTime {
  next = if @theirs is none { min(@next_retry, @offer_due) } else { @next_retry }
  if @stage is :gathering(until) { min(next, until) } else { next }
}

pub fn Rendezvous.tick(edit self, now: MonotonicTime, wants_relay: Bool, edit outbox: Outbox) {
  claim probes(outbox) == probes(old outbox) and only_meets(old outbox, outbox)
  claim adds_no_upkeep(old outbox, outbox)

  if @stage is :gathering(until) and (now >= until or @seen.all(seen => seen is not none)) {
    mine = @make_offer(wants_relay)
    @stage = :offering(mine)
    if mine.is_sequential() { @is_sequential = true }
    @stuck_at = now + mine.waits.search_time
    @send_offer(edit outbox)
  }

  if now < @next_retry { return }
  if @stage is :resting { @stage = :waiting }
  @next_retry = now + @setup.options.retry
  if @offers() is none { @channel.send(:hello, @meeting_route(), [], edit outbox) }

  if @stage is :gathering(_) { @ask_mirrors(edit outbox) }
  if now >= @stuck_at { @knock(edit outbox) }
}

fn Rendezvous.knock(self, edit outbox: Outbox) {
  if @next_channel() is some(next) { next.send(:knock, @meeting_route(), [], edit outbox) }
}

// Whether a packet shows that the peer has left this attempt, so that its offer will never come or
// came too late. A knock doesn't, since the peer may be stuck too.
pub fn Rendezvous.is_left_behind(self, header: Header, bytes: [u8]) -> Bool {
  header.kind is :hello and @next_channel() is some(next) and next.open(header, bytes) is not none
}

// The next attempt's channel, if the peer could have gone there and this end would follow.
fn Rendezvous.next_channel(self) -> Channel? {
  if @stage is not :offering(_) or not @may_be_left_behind() { return none }
  if @setup.options.reconnect_timeout is none { return none }
  Channel { ..@channel, room: room_of(@setup.secret, try @attempt.checked_add(1)) }
}

// Call `tick` after this.
pub fn Rendezvous.receive(
  edit self,
  now: MonotonicTime,
  from: Endpoint,
  header: Header,
  bytes: [u8],
  edit outbox: Outbox,
) {
  claim probes(outbox) == probes(old outbox) and only_meets(old outbox, outbox)
  claim adds_no_upkeep(old outbox, outbox)

  // Without the secret, a packet can at most pass for a mirror's answer.
  claim if header.kind is :locate {
    self == Rendezvous { ..old self, seen: @seen } and identical(outbox, old outbox)
  } else if not is_sealed_by(@setup.side.other(), @setup.secret, header, bytes) {
    identical(self, old self) and identical(outbox, old outbox)
  }

  claim @mine() == (old self).mine()
  claim @peer_wants_relay
    == (old @peer_wants_relay
      or (header.kind is not :locate | :hello and is_request(old self, header, bytes)))

  if header.kind is :locate { return @hear_mirror(now, from, header, bytes) }
  body = @channel.open(header, bytes) else return
  if header.kind is :hello {
    @send_offer(edit outbox)
  } else if read_offer(body) is some(offer) {
    if @theirs is none {
      @theirs = offer
      @is_offer_late = now >= @stuck_at + offer.peer_timeout
    }

    // An offer with another ticket is from some other session.
    if offer.wants_relay and @theirs?.ticket == offer.ticket { @peer_wants_relay = true }
  }

  if @stage is :waiting {
    @stage = :gathering(now + @setup.options.reply_timeout)
    @next_retry = now
  }
}

// Whether the peer sealed an offer that asks for the relay, with the ticket of its first offer.
pub spec fn is_request(rendezvous: Rendezvous, header: Header, bytes: [u8]) -> Bool {
  if bytes.size > max_buffer_size { return false }
  body = rendezvous.channel.open(header, bytes) else return false
  offer = read_offer(body) else return false
  offer.wants_relay and offer.ticket == (rendezvous.theirs else offer).ticket
}

// The first requests leave together, so that other devices seldom take a port between them.
fn Rendezvous.ask_mirrors(self, edit outbox: Outbox) {
  for i, mirror in @setup.servers.mirrors {
    if @seen[i] is not none { continue }
    route = Route { local: @primary, remote: mirror }
    for _ in 0..locate_copies {
      outbox.add(route, @channel.header(:locate), [u8(0); endpoint_size], none)
    }
  }
}

// A false answer can misdirect the search and so cost a direct path, but can't verify a pair.
fn Rendezvous.hear_mirror(
  edit self,
  now: MonotonicTime,
  from: Endpoint,
  header: Header,
  bytes: [u8],
) {
  if @stage is not :gathering(_) or header != @channel.header(:locate) { return }

  for i in 0..mirror_count {
    if @setup.servers.mirrors[i] == from and @seen[i] is none {
      @seen[i] =
        packet.read_endpoint(bytes, header_size).map(endpoint => Sighting { endpoint, at: now })
    }
  }
}

fn Rendezvous.make_offer(self, wants_relay: Bool) -> Offer {
  Offer {
    ticket: @setup.ticket,
    keepalive_ms: u32(@setup.options.keepalive.ms()),
    waits: Timing(@setup.options).waits,
    peer_timeout: @setup.options.peer_timeout,
    sockets: @setup.sockets,
    public: measure(@seen),
    wants_relay,
  }
}

// Sends this end's offer, if it has been made.
pub fn Rendezvous.send_offer(self, edit outbox: Outbox) {
  claim probes(outbox) == probes(old outbox) and only_meets(old outbox, outbox)
  claim adds_no_upkeep(old outbox, outbox)

  :offering(mine) = @stage else return
  @channel.send(:offer, @meeting_route(), offer_bytes(mine), edit outbox)
}

fn Rendezvous.meeting_route(self) -> Route {
  Route { local: @primary, remote: @setup.servers.meeting }
}
