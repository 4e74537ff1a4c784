// A call with someone on the wire, who can lose any packet and notes when each status changes.

import addr { Endpoint }
import ../call { Call, Sent }
import ../holepunch { Interval, Options, Outbox, Path, Route, Session, Setup, Side, Status }
import ../network { Delivery, Network, Scenario, Weather }
import ./homes { hopeless }
import ./packets { Kind, kind_of }

pub const reconnects = Options { reconnect_timeout: 5m }
pub const persistent = Options { rounds: 255, direct_timeout: 30s }

pub data Report { at: MonotonicTime, status: Status }

// A packet that's lost at home never reaches its gateway, and so takes no port there. One that's
// held has passed it.
pub type Fate = lost_at_home | lost_outside | held_until(MonotonicTime)

// What happens to the next packet that `side` sends to `to`, or the next of that kind.
pub data Mishap { side: Side, to: Endpoint, fate: Fate, kind: Kind? = none }

// When an end's ticks come. `in_steps` puts each off to the next multiple of its step. `eager` is
// on time, and adds a tick after every step of the call.
pub type Timer = on_time | in_steps(Interval) | late_by(Interval) | eager

pub data Wire {
  network: Network,
  sessions: [Session; 2],
  // An end that's asleep isn't called, and packets for it are lost.
  is_asleep: [Bool; 2] = [false, false],
  timers: [Timer; 2] = [:on_time, :on_time],
  // Each is removed once it has happened.
  mishaps: List<Mishap> = [],
  // While this is set, a second copy of each packet to a server arrives at that time.
  copies_due: MonotonicTime? = none,
  reports: [List<Report>; 2] = [[], []],
  sent: List<Sent> = [],
  delivered: List<Delivery> = [],
  // The packets that `arrives` turned away.
  stopped: List<Delivery> = [],
  payloads: List<(Side, List<u8>)> = [],
}

// The technician's options are the first. Without a `chooser`, the scenario's seed picks one.
pub fn Wire.new(
  scenario: Scenario = Scenario {},
  options: [Options; 2] = [Options {}; 2],
  chooser: Side? = none,
  has_relay: Bool = true,
) -> Wire {
  Wire.adjusted(scenario, (edit setup) => {
    setup.options = options[Int(setup.side)]
    if chooser is some(side) { setup.ticket = ticket_of(setup.side, side) }
    if not has_relay { setup.servers.relay = none }
  })
}

// The end with the higher ticket makes the final choice.
pub fn ticket_of(side: Side, chooser: Side) -> u64 {
  if side == chooser { 1 } else { 0 }
}

// Starts both ends as a Call would. `adjust` may change each one's Setup first.
pub fn Wire.adjusted(scenario: Scenario, adjust: fn(edit Setup)) -> Wire {
  call = Call(scenario, adjust)
  Wire { network: call.network, sessions: call.sessions }
}

// A call that has just connected, by a path of this kind.
pub fn connected_call(
  is_relayed: Bool,
  options: Options = Options {},
  chooser: Side? = none,
) -> Wire {
  var wire = Wire(if is_relayed { hopeless } else { Scenario {} }, [options; 2], chooser)
  expect wire.connect(1m).is_relayed == is_relayed
  wire
}

pub fn Wire.status(self, side: Side) -> Status { @sessions[Int(side)].status() }

pub fn Wire.now(self) -> MonotonicTime { @network.now }

pub fn Wire.last_report(self, side: Side) -> Report {
  @reports[Int(side)].last() else panic("the end has run")
}

// The technician's path, if the customer reports the same one.
pub fn Wire.shared_path(self) -> Path? {
  :connected(ours) = @status(:technician) else return none
  :connected(theirs) = @status(:customer) else return none
  if theirs == Path { ..ours, pair: ours.pair.flipped() } { ours } else { none }
}

// Runs until both ends report the same path, which has to be within this time.
pub fn Wire.connect(edit self, limit: Duration = 10s) -> Path {
  finish = @now() + limit
  while @shared_path() is none and @now() < finish { @step(finish, _ => true) }
  @shared_path() else panic("no path: {@status(:technician)} and {@status(:customer)}")
}

// Runs until both ends report the same relayed path, which has to be within this time.
pub fn Wire.expect_relayed(edit self, limit: Duration = 10m, attempt: u64 = 1) {
  path = @connect(limit)
  expect path.is_relayed and path.attempt == attempt
}

pub fn Wire.run_for(edit self, length: Duration) { @run_with(length, _ => true) }

pub fn Wire.run_with(edit self, length: Duration, arrives: fn(Delivery) -> Bool) {
  finish = @now() + length
  while @now() < finish { @step(finish, arrives) }
}

// Handles the next packet or timer, unless `limit` comes first.
pub fn Wire.step(edit self, limit: MonotonicTime, arrives: fn(Delivery) -> Bool) {
  var wake = limit
  for side in Side.all {
    if not @is_asleep[Int(side)] { wake = min(wake, @next_tick(side)) }
  }

  delivery = @network.next_delivery(wake)
  if delivery is some(packet) and not @is_asleep[Int(packet.side)] {
    if arrives(packet) {
      @hand_over(packet)
      @delivered.push(packet)
    } else {
      @stopped.push(packet)
    }
  }

  for side in Side.all {
    if @is_asleep[Int(side)] { continue }
    is_due = delivery is none and @next_tick(side) <= @now()
    if is_due or @timers[Int(side)] is :eager { @tick(side) }
  }
}

pub fn Wire.tick(edit self, side: Side) {
  var outbox = Outbox()
  @sessions[Int(side)].tick(@now(), edit outbox)
  expect @sessions[Int(side)].wake_at() > @now()
  @flush(side, outbox)
}

fn Wire.next_tick(self, side: Side) -> MonotonicTime {
  asked = @sessions[Int(side)].wake_at()
  start = MonotonicTime.distant_past()
  match @timers[Int(side)] {
    :on_time | :eager => asked
    :in_steps(step) => start + (asked - start).round_up(step)
    :late_by(delay) => asked + delay
  }
}

pub fn Wire.hand_over(edit self, packet: Delivery) {
  var outbox = Outbox()
  now = @now()
  edit session = @sessions[Int(packet.side)]
  if session.receive(now, packet.route, packet.bytes, edit outbox) is some(payload) {
    @payloads.push((packet.side, copy payload))
  }

  @flush(packet.side, outbox)
}

// Hands a packet over, and returns whether it drew an answer or yielded a payload.
pub fn Wire.is_heeded(edit self, packet: Delivery) -> Bool {
  before = (@sent.size, @payloads.size)
  @hand_over(packet)
  (@sent.size, @payloads.size) != before
}

// Hands one end's packet straight to the other, as if a server had passed it on.
pub fn Wire.pass_on(edit self, sent: Sent) {
  side = sent.side.other()
  route = Route { ..sent.route, local: @network.sockets(side)[0] }
  @hand_over(Delivery { at: @now(), side, route, bytes: sent.bytes, sent_on: sent.route })
}

// Returns false if sending was refused.
pub fn Wire.send(edit self, side: Side, payload: [u8]) -> Bool {
  var outbox = Outbox()
  @sessions[Int(side)].send(payload, edit outbox) catch _ { return false }
  @flush(side, outbox)
  true
}

pub fn Wire.expect_payloads_to_cross(edit self, payload: [u8]) {
  before = copy @payloads
  for side in Side.all { expect @send(side, payload) }
  @run_for(1s)
  expect @payloads == before + [(:customer, copy payload), (:technician, copy payload)]
}

pub fn Wire.hang_up(edit self, side: Side) {
  var outbox = Outbox()
  @sessions[Int(side)].hang_up(edit outbox)
  @flush(side, outbox)
}

pub fn Wire.ask_for_relay(edit self, side: Side) { @sessions[Int(side)].ask_for_relay() }

fn Wire.flush(edit self, side: Side, take outbox: Outbox) {
  outbox.drain((route, bytes) => {
    @sent.push(Sent { at: @now(), side, route, bytes })
    @transmit(side, route, bytes)
  })

  report = Report { at: @now(), status: @status(side) }
  if @reports[Int(side)].last()?.status != report.status { @reports[Int(side)].push(report) }
}

fn Wire.transmit(edit self, side: Side, route: Route, bytes: [u8]) {
  if @copies_due is some(arrival) and @network.running.has(route.remote) {
    @send_with_fate(:held_until(arrival), side, route, bytes)
  }

  due = @mishaps.find_where(
    mishap => mishap.side == side
      and mishap.to == route.remote
      and (mishap.kind is none or mishap.kind == kind_of(bytes))
  )

  at = due else return @network.send(side, route, bytes)
  @send_with_fate(@mishaps.remove(at).fate, side, route, bytes)
}

// A Network can't be told to lose or hold one packet. But it settles a packet's first hop by the
// weather as it's sent, so weather that lasts for just that `send` affects no other packet.
fn Wire.send_with_fate(edit self, fate: Fate, side: Side, route: Route, bytes: [u8]) {
  usual = @network.weather
  @network.weather = match fate {
    :lost_at_home => return
    :lost_outside => Weather { loss: 1.0 }
    :held_until(arrival) => Weather { latency: arrival - @now() }
  }

  @network.send(side, route, bytes)
  @network.weather = usual
}
