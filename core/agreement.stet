// Decides when a pair is verified, and brings both ends to the same one. It has no clock, so its
// rules hold however signals are lost, repeated or delayed. They're proved in proved.stet.
//
// The chooser picks the first direct pair that it knows to be verified, and never changes its mind.
// It picks the relay only when it has given up on direct pairs and the follower has conceded, since
// the follower might otherwise hold a verified pair that the chooser hasn't heard about.

must not panic

import addr { Endpoint }
import ./offer { Role }
import ./routes { Pair, Route }
import ./signal { Signal }

pub type Agreement {
  pub readonly role: Role,
  pub readonly relay: Endpoint?,
  // The first pair of each kind that was verified.
  pub readonly direct: Pair? = none,
  pub readonly relayed: Pair? = none,
  pub readonly has_given_up: Bool = false,
  pub readonly peer_has_conceded: Bool = false,
  pub readonly choice: Pair? = none,
  // Whether this end knows that both ends hold the choice.
  pub readonly is_committed: Bool = false,
}
  claim @choice is not none or not @is_committed
  claim every method { old @choice is none or @choice == old @choice }
  claim every method { old @direct is none or @direct == old @direct }
  claim every method { @is_committed or not old @is_committed }

pub fn Agreement.new(role: Role, relay: Endpoint?) -> Agreement { Agreement { role, relay } }

pub fn Agreement.committed_pair(self) -> Pair? {
  if @is_committed { @choice } else { none }
}

// Whether more probes could still change anything.
pub fn Agreement.is_searching(self) -> Bool { @direct is none and @choice is none }

// Takes an authentic signal and the route that it arrived on, and returns the answer to send.
pub fn Agreement.hear(edit self, signal: Signal, arrival: Route) -> Signal? {
  // An answer is never a probe, so the budget can't be spent from here.
  claim if result is some(answer) { answer is :about(_, _) and answer.route() == arrival }

  // A direct reply that comes in time is never overlooked, and a chooser acts on it at once.
  claim if is_direct_reply(signal, arrival, old @relay)
      and old @choice is none
      and not old @has_given_up {
    @direct is not none and (@role is :follower or @choice == @direct)
  }

  (verb, pair) = match signal {
    :probe(far) => return if @is_committed {
      none
    } else {
      :about(:reply, Pair { near: arrival, far })
    }
    :hold(_) => return none
    :about(said, theirs) => (said, theirs.flipped())
  }

  // If it came some other way, this pair has been shown to work in one direction only.
  if pair.near != arrival { return none }

  match verb {
    :reply | :report => @verify(pair)
    :concede => {
      @peer_has_conceded = true
      @verify(pair)
    }
    :choose => if @role is :follower {
      if @choice is none { @choice = pair }
      if @confirm(pair) { return :about(:accept, pair) }
    }
    :ping(stamp) => if @confirm(pair) { return :about(:pong(stamp), pair) }
    :accept | :pong(_) => _ = @confirm(pair)
    :goodbye => {}
  }

  none
}

// Returns whether an authentic payload came over the chosen pair. Only a committed end sends one,
// so it also stands in for an acceptance that it overtook.
pub fn Agreement.hear_payload(edit self, arrival: Route) -> Bool {
  @choice is some(pair) and pair.near == arrival and @confirm(pair)
}

// Call this when the last direct probe has gone unanswered for too long.
pub fn Agreement.give_up(edit self) {
  @has_given_up = true
  @choose_if_ready()
}

// Returns the signal to send, and to repeat for as long as it stays the same.
pub fn Agreement.announcement(self) -> Signal? {
  claim result is not some(:probe(_))

  if @is_committed { return none }
  if @choice is some(pair) { return :about(:choose, pair) }
  if @direct is some(pair) { return :about(:report, pair) }
  pair = try @relayed
  :about(if @role is :follower and @has_given_up { :concede } else { :report }, pair)
}

fn Agreement.verify(edit self, pair: Pair) {
  if @choice is not none { return }
  if pair.goes_through(@relay) {
    if @relayed is none { @relayed = pair }
  } else if @direct is none and not @may_have_conceded() {
    @direct = pair
  }

  @choose_if_ready()
}

// A concession can't be taken back, since the chooser may already have acted on it.
fn Agreement.may_have_conceded(self) -> Bool {
  @role is :follower and @has_given_up and @relayed is not none
}

fn Agreement.choose_if_ready(edit self) {
  if @role is :follower or @choice is not none { return }
  if @direct is not none {
    @choice = @direct
  } else if @has_given_up and @peer_has_conceded {
    @choice = @relayed
  }
}

// Commits, if the pair that the peer is using is this end's choice.
fn Agreement.confirm(edit self, pair: Pair) -> Bool {
  if @choice != pair { return false }
  @is_committed = true
  true
}

spec fn is_direct_reply(signal: Signal, arrival: Route, relay: Endpoint?) -> Bool {
  signal is :about(:reply, pair)
    and pair.far == arrival
    and relay != arrival.remote
    and relay != pair.near.remote
}
