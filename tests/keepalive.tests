// Which pongs keep a path alive.

import ../call { Sent }
import ../holepunch { Options, Outbox, Pair, Route, Session, Side }
import ../network { Delivery, Weather }
import ./packets { Kind, header_size, kind_of, tag_size }
import ./wire { Timer, Wire, connected_call }

// A call that has been idle for 61s. A test that calls this runs with and without early ticks.
fn idle_call(is_relayed: Bool) -> Wire {
  var wire = connected_call(is_relayed)
  wire.run_for(61s)
  wire.timers = [each(Timer.on_time, :eager); 2]
  wire
}

fn last_received(wire: Wire, side: Side, kind: Kind) -> Delivery {
  wire.delivered.last_where(got => got.side == side and kind_of(got.bytes) == kind)
    else panic("one arrived")
}

// Cuts the network, hands over these packets each second, and returns how long an end took to
// report it.
fn time_to_notice(take wire: Wire, side: Side, copies: [Delivery]) -> Duration? {
  cut_at = wire.now()
  for _ in 0..60 {
    wire.run_with(1s, _ => false)
    for packet in copies { wire.hand_over(packet) }
  }

  report = wire.last_report(side)
  if report.status == :failed(:path_lost) { report.at - cut_at } else { none }
}

test "copies of the last pong don't keep a dead path alive" {
  wire = idle_call(each(false, true))
  taken = time_to_notice(wire, :technician, [last_received(wire, :technician, :pong)])
  expect taken is some(delay) and delay <= 30s
  expect taken == time_to_notice(wire, :technician, [])
}

test "copies of every packet that an end ever received don't keep a dead path alive" {
  wire = idle_call(each(true, false))
  taken = time_to_notice(wire, :customer, wire.delivered.filter(got => got.side is :customer))
  expect taken is not none
  expect taken == time_to_notice(wire, :customer, [])
}

test "fresh answers to a copy of an old ping don't keep a one-way path alive" {
  var wire = idle_call(each(false, true))
  ping = last_received(wire, :customer, :ping)
  for _ in 0..30 {
    wire.hand_over(ping)
    wire.run_with(1s, got => got.side is :technician)
  }

  expect wire.status(:technician) == :failed(:path_lost)
}

test "of the pongs that were held back, only the first counts" {
  var wire = idle_call(each(false, true))
  wire.run_for(wire.sessions[0].wake_at() - wire.now())
  wire.run_with(10s, got => not (got.side is :technician and kind_of(got.bytes) is :pong))
  held = copy wire.stopped
  expect held.size == 40

  for second, pong in held[..30] {
    if second == 20 { expect wire.status(:technician) is :connected(_) }
    wire.hand_over(pong)
    wire.run_with(1s, _ => false)
  }

  expect wire.status(:technician) == :failed(:path_lost)
}

test "a path stays up when its round trip grows" {
  (keepalive, round_trip) = each((15s, 10s), (1s, 2s))
  is_relayed = each(false, true)
  var wire = connected_call(is_relayed, Options { keepalive })
  wire.network.weather = Weather { latency: round_trip / if is_relayed { 4 } else { 2 } }
  wire.run_for(10m)
  for side in Side.all { expect wire.status(side) is :connected(_) }
}

test "a payload that comes twice is returned twice" {
  var wire = connected_call(each(false, true))
  expect wire.send(:technician, "reboot")
  wire.run_for(1s)
  packet = copy (wire.delivered.first_where(got => got.bytes.contains("reboot"))
    else panic("the payload arrived"))
  expect packet.bytes.size == "reboot".size + header_size + tag_size
  for _ in 0..2 { wire.hand_over(packet) }
  expect wire.payloads == List.filled(3, (Side.customer, copy "reboot".bytes))
}

// The rule for pongs, with no packets in it. A ping is known by its position in `pings`.
type Model {
  options: Options,
  pings: List<MonotonicTime>,
  // The pings from here on were sent since the last pong that counted.
  first_open: Size,
  lost_at: MonotonicTime? = none,
}

fn Model.run_until(edit self, finish: MonotonicTime) {
  while @lost_at is none {
    since = @pings.get(@first_open)
    pause = if since is none { @options.keepalive } else { min(@options.keepalive, @options.retry) }
    next_ping = @pings[@pings.size - 1] + pause
    if since is some(at) and at + @options.peer_timeout <= min(next_ping, finish) {
      @lost_at = at + @options.peer_timeout
    } else if next_ping <= finish {
      @pings.push(next_ping)
    } else {
      return
    }
  }
}

fn Model.hear_answer(edit self, ping: Size) {
  if ping >= @first_open { @first_open = @pings.size }
}

// One end of an idle call. It hears only what a test hands it, and its peer only answers.
type Watched {
  side: Side,
  session: Session,
  peer: Session,
  pair: Pair,
  now: MonotonicTime,
  pings: List<Sent>,
  received: List<(Route, List<u8>)>,
  lost_at: MonotonicTime? = none,
}

type Seconds = u8 where 1 <= it <= 20

data Setting { side: Side, is_relayed: Bool, keepalive: Seconds, retry: Seconds, timeout: Seconds }

fn Setting.options(self) -> Options {
  Options { keepalive: 1s * @keepalive, retry: 250ms * @retry, peer_timeout: 1s * @timeout }
}

// Every ping so far has been answered.
fn Watched.new(setting: Setting) -> Watched {
  side = setting.side
  var wire = connected_call(setting.is_relayed, setting.options())
  wire.run_for(20.5s)
  :connected(path) = wire.status(side) else panic("an idle path stays up")
  Watched {
    side,
    session: wire.sessions[Int(side)],
    peer: wire.sessions[Int(side.other())],
    pair: path.pair,
    now: wire.now(),
    pings: wire.sent.filter(sent => sent.side == side and kind_of(sent.bytes) is :ping),
    received: wire.delivered.filter(got => got.side == side).map(got => (got.route, got.bytes)),
  }
}

fn Watched.record(edit self, take outbox: Outbox) {
  outbox.drain((route, bytes) => {
    if kind_of(bytes) is :ping { @pings.push(Sent { at: @now, side: @side, route, bytes }) }
  })

  if @lost_at is none and @session.status() == :failed(:path_lost) { @lost_at = @now }
}

fn Watched.run_until(edit self, finish: MonotonicTime) {
  while @session.wake_at() <= finish {
    var outbox = Outbox()
    @now = @session.wake_at()
    @session.tick(@now, edit outbox)
    @record(outbox)
  }

  @now = finish
}

fn Watched.hand_over(edit self, route: Route, bytes: [u8]) {
  var outbox = Outbox()
  _ = @session.receive(@now, route, bytes, edit outbox)
  @received.push((route, copy bytes))
  @record(outbox)
}

// A copy of the peer does the answering, so that the peer itself never loses the path.
fn Watched.hear_answer(edit self, ping: Size) {
  var peer = copy @peer, outbox = Outbox(), pongs = List<List<u8>>()
  _ = peer.receive(@now, @pair.far, @pings[ping].bytes, edit outbox)
  outbox.drain((_, bytes) => {
    if kind_of(bytes) is :pong { pongs.push(bytes) }
  })

  expect pongs.size == 1 and pongs[0].size <= @pings[ping].bytes.size
  @hand_over(@pair.near, pongs[0])
}

// A ping or a packet is picked by counting back from the latest.
type Step = wait(u8) | answer(u8) | replay(u8)

fn counted_back(count: Size, back: u8) -> Size { count - 1 - Int(back) % count }

fn Watched.take_step(edit self, step: Step) {
  match step {
    :wait(eighths) => @run_until(@now + 125ms * eighths)
    :answer(back) => @hear_answer(counted_back(@pings.size, back))
    :replay(back) => {
      (route, bytes) = copy @received[counted_back(@received.size, back)]
      @hand_over(route, bytes)
    }
  }
}

test "a pong counts just when it answers a ping since the last one that counted" (
  setting: Setting,
  steps: List<Step>,
) {
  var end = Watched(setting)
  pings = end.pings.map(ping => ping.at)
  var model = Model { options: setting.options(), pings, first_open: pings.size }
  for step in steps + [:wait(255), :replay(0), :wait(255)] {
    end.take_step(step)
    if step is :answer(back) { model.hear_answer(counted_back(model.pings.size, back)) }
    model.run_until(end.now)
    expect end.pings.map(ping => ping.at) == model.pings
    expect end.lost_at == model.lost_at
  }
}

test "no replay, at any time, changes when a path is reported lost" (
  setting: Setting,
  steps: List<(Step, u8)>,
) {
  var left_alone = Watched(setting), attacked = Watched(setting)
  for (step, back) in steps + List.filled(40, (Step.wait(8), u8(0))) {
    if step is not :replay(_) { left_alone.take_step(step) }
    attacked.take_step(step)
    attacked.take_step(:replay(back))
  }

  expect left_alone.lost_at is not none and attacked.lost_at == left_alone.lost_at
}

// Each ping has a delay of its own, so the answers may come in any order.
test "a path on which each ping is answered within peer_timeout is never lost" (
  setting: Setting,
  first_delay: u8,
  more_delays: List<u8>,
) {
  delays = [first_delay] + more_delays
  longest = setting.options().peer_timeout - 1us
  var end = Watched(setting)
  var due = List<(MonotonicTime, Size)>(), next_ping = end.pings.size
  finish = end.now + 2m
  while end.now < finish {
    end.run_until(min(end.session.wake_at(), due.first()?.0 else finish))
    expect end.lost_at is none
    for ping in next_ping..end.pings.size {
      due.push((end.now + longest - longest * delays[ping % delays.size] / 255, ping))
    }

    next_ping = end.pings.size
    due.sort()
    if due.first() is some((at, _)) and at <= end.now { end.hear_answer(due.remove(0).1) }
  }
}
