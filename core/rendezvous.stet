// Finds the peer at the meeting server, gathers this end's addresses, and swaps offers.
//
// An end repeats `hello` until it has both offers, which keeps its gateway open to the meeting
// server, and answers each `hello` with its own offer. It doesn't ask the mirrors until it has
// heard from the peer, since a customer may wait for minutes, and other devices would have used up
// the predicted ports by then.
//
// An offer says whether its sender has asked for the relay. An end that asks after its offer has
// gone out sends the offer again, so the meeting server needs to know nothing about requests.

import addr { Endpoint }
import ./channel { Channel }
import ./conduct { only_meets }
import ./offer { Offer, offer_bytes, read_offer }
import ./options { Setup }
import ./outbox { Outbox, adds_no_upkeep, probes }
import ./packet { Header, endpoint_size, header_size, is_sealed_by, max_buffer_size, room_of }
import ./prediction { Sighting, measure, mirror_count }
import ./repeater { Repeater }
import ./routes { Route }
import ./timing { Timing }

// With a second copy right behind it, one lost request can't change the order of the ports. A
// repeat after `retry` may come too late, or be answered too soon to show that it was one.
const locate_copies = 2

// `postponed` and `gathering` hold the time at which they end, though the mirrors' answers may end
// the gathering sooner.
type Stage = postponed(MonotonicTime) | waiting | gathering(MonotonicTime) | offering(Offer)

// Each attempt of a call has a Rendezvous of its own.
pub type Rendezvous {
  pub readonly setup: Setup,
  // The socket that talks to the servers.
  pub readonly primary: Endpoint,
  // Counted from 1.
  pub readonly attempt: u64,
  pub readonly offer_due: MonotonicTime,
  pub readonly channel: Channel,
  stage: Stage,
  seen: [Sighting?; mirror_count] = [none; mirror_count],
  pub readonly theirs: Offer? = none,
  pub readonly peer_wants_relay: Bool = false,
  pub readonly greetings: Repeater,
}
  claim @channel.side == @setup.side and @channel.key == @setup.secret
  claim @attempt >= 1 and @channel.room == room_of(@setup.secret, @attempt)
  claim if @stage is :offering(mine) { mine.ticket == @setup.ticket }
  claim every method {
    @setup == old @setup and @attempt == old @attempt and @offer_due == old @offer_due
  }
  claim every method { old @theirs is none or @theirs == old @theirs }
  claim if @theirs is some(offer) and offer.wants_relay { @peer_wants_relay }

pub fn Rendezvous.new(now: MonotonicTime, take setup: Setup, primary: Endpoint) -> Rendezvous {
  begin(now, now, setup, primary, 1, now + setup.options.meeting_timeout)
}

// Returns the next attempt's Rendezvous, unless no time or no number is left for one. It sends
// nothing before `start`.
pub fn Rendezvous.next(
  self,
  now: MonotonicTime,
  start: MonotonicTime,
  offer_due: MonotonicTime,
) -> Rendezvous? {
  if now >= offer_due { return none }
  begin(now, start, @setup, @primary, try @attempt.checked_add(1), offer_due)
}

fn begin(
  now: MonotonicTime,
  start: MonotonicTime,
  take setup: Setup,
  primary: Endpoint,
  attempt: u64,
  offer_due: MonotonicTime,
) -> Rendezvous {
  proved require attempt >= 1

  channel = Channel { side: setup.side, room: room_of(setup.secret, attempt), key: setup.secret }
  stage: Stage = if start > now { :postponed(start) } else { :waiting }
  Rendezvous {
    setup,
    primary,
    attempt,
    offer_due,
    channel,
    stage,
    greetings: Repeater.starting(now),
  }
}

// This end's offer, once it has gone out.
pub spec fn Rendezvous.mine(self) -> Offer? {
  if @stage is :offering(mine) { mine } else { none }
}

pub fn Rendezvous.has_offered(self) -> Bool { @stage is :offering(_) }

pub fn Rendezvous.has_swapped(self) -> Bool { @has_offered() and @theirs is not none }

// Whether the mirrors showed that this end's gateway is sequential.
pub fn Rendezvous.has_found_stride(self) -> Bool {
  @stage is :offering(mine) and mine.is_sequential()
}

// Returns this end's offer and the peer's, once it has both.
pub fn Rendezvous.offers(self) -> (Offer, Offer)? {
  :offering(mine) = @stage else return none
  (mine, try @theirs)
}

// Adds a request for the relay to the offer that has gone out. Returns false if none has yet.
pub fn Rendezvous.add_request(edit self) -> Bool {
  :offering(mine) = @stage else return false
  @stage = :offering(Offer { ..mine, wants_relay: true })
  true
}

// Whether the peer's offer is too late. Once it has come, this end's own takes at most
// `reply_timeout`.
pub fn Rendezvous.is_overdue(self, now: MonotonicTime) -> Bool {
  @theirs is none and now >= @offer_due
}

pub fn Rendezvous.wake_at(self) -> MonotonicTime {
  next = match @stage {
    :postponed(until) => until
    :gathering(until) => min(@greetings.wake_at(), until)
    :waiting | :offering(_) => @greetings.wake_at()
  }

  if @theirs is none { min(next, @offer_due) } else { next }
}

// Sends this end's offer if the gathering has just ended, and returns whether it did.
pub fn Rendezvous.offer_if_ready(
  edit self,
  now: MonotonicTime,
  wants_relay: Bool,
  edit outbox: Outbox,
) -> Bool {
  claim probes(outbox) == probes(old outbox) and only_meets(old outbox, outbox)
  claim adds_no_upkeep(old outbox, outbox)

  :gathering(until) = @stage else return false
  if now < until and @seen.any(seen => seen is none) { return false }
  @stage = :offering(@make_offer(wants_relay))
  @send_offer(edit outbox)
  true
}

// Repeats the greeting, and the requests to any mirrors that are still awaited, if it's time to.
pub fn Rendezvous.greet_if_due(edit self, now: MonotonicTime, edit outbox: Outbox) {
  claim probes(outbox) == probes(old outbox) and only_meets(old outbox, outbox)
  claim adds_no_upkeep(old outbox, outbox)

  if @stage is :postponed(until) {
    if now < until { return }
    @stage = :waiting
  }

  if not @greetings.take_turn(now, @setup.options.retry) { return }
  if not @has_swapped() { @channel.send(:hello, @meeting_route(), [], edit outbox) }
  if @stage is :gathering(_) { @ask_mirrors(edit outbox) }
}

// Returns whether this packet is the first to bring the peer's offer. Call `offer_if_ready` and
// `greet_if_due` after this.
pub fn Rendezvous.receive(
  edit self,
  now: MonotonicTime,
  from: Endpoint,
  header: Header,
  bytes: [u8],
  edit outbox: Outbox,
) -> Bool {
  claim probes(outbox) == probes(old outbox) and only_meets(old outbox, outbox)
  claim adds_no_upkeep(old outbox, outbox)

  // Without the secret, a packet can at most pass for a mirror's answer.
  claim if header.kind is :locate {
    self == Rendezvous { ..old self, seen: @seen } and identical(outbox, old outbox)
  } else if not is_sealed_by(@setup.side.other(), @setup.secret, header, bytes) {
    identical(self, old self) and identical(outbox, old outbox)
  }

  claim result == (old @theirs is none and @theirs is not none)
  claim @mine() == (old self).mine()
  claim @peer_wants_relay
    == (old @peer_wants_relay
      or (header.kind is not :locate | :hello and is_request(old self, header, bytes)))

  if header.kind is :locate {
    @hear_mirror(now, from, header, bytes)
    return false
  }

  body = @channel.open(header, bytes) else return false
  had_offer = @theirs is not none
  if header.kind is :hello {
    @send_offer(edit outbox)
  } else if read_offer(body) is some(offer) {
    if not had_offer { @theirs = offer }

    // An offer with another ticket is from some other session.
    if offer.wants_relay and @theirs?.ticket == offer.ticket { @peer_wants_relay = true }
  }

  if @stage is :waiting {
    @stage = :gathering(now + @setup.options.reply_timeout)
    @greetings = Repeater.starting(now)
  }

  not had_offer and @theirs is not none
}

// Whether the peer sealed an offer that asks for the relay, with the ticket of its first offer.
pub spec fn is_request(rendezvous: Rendezvous, header: Header, bytes: [u8]) -> Bool {
  if bytes.size > max_buffer_size { return false }
  body = rendezvous.channel.open(header, bytes) else return false
  offer = read_offer(body) else return false
  offer.wants_relay and offer.ticket == (rendezvous.theirs else offer).ticket
}

// The first requests leave together, so that other devices seldom take a port between them.
fn Rendezvous.ask_mirrors(self, edit outbox: Outbox) {
  for i, mirror in @setup.servers.mirrors {
    if @seen[i] is not none { continue }
    route = Route { local: @primary, remote: mirror }
    for _ in 0..locate_copies {
      outbox.add(route, @channel.header(:locate), [u8(0); endpoint_size], none)
    }
  }
}

// A false answer can misdirect the search and so cost a direct path, but can't verify a pair.
fn Rendezvous.hear_mirror(
  edit self,
  now: MonotonicTime,
  from: Endpoint,
  header: Header,
  bytes: [u8],
) {
  if @stage is not :gathering(_) or header != @channel.header(:locate) { return }

  for i in 0..mirror_count {
    if @setup.servers.mirrors[i] == from and @seen[i] is none {
      @seen[i] =
        packet.read_endpoint(bytes, header_size).map(endpoint => Sighting { endpoint, at: now })
    }
  }
}

fn Rendezvous.make_offer(self, wants_relay: Bool) -> Offer {
  Offer {
    ticket: @setup.ticket,
    keepalive_ms: u32(@setup.options.keepalive.ms()),
    waits: Timing(@setup.options).waits,
    peer_timeout: @setup.options.peer_timeout,
    sockets: @setup.sockets,
    public: measure(@seen),
    wants_relay,
  }
}

// Sends this end's offer, if it has been made.
pub fn Rendezvous.send_offer(self, edit outbox: Outbox) {
  claim probes(outbox) == probes(old outbox) and only_meets(old outbox, outbox)
  claim adds_no_upkeep(old outbox, outbox)

  :offering(mine) = @stage else return
  @channel.send(:offer, @meeting_route(), offer_bytes(mine), edit outbox)
}

pub fn Rendezvous.meeting_route(self) -> Route {
  Route { local: @primary, remote: @setup.servers.meeting }
}
