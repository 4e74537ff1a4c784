// Times a message that's sent again and again.

pub type Repeater { next: MonotonicTime? }

pub fn Repeater.stopped() -> Repeater { Repeater { next: none } }

pub fn Repeater.starting(first: MonotonicTime) -> Repeater { Repeater { next: first } }

// Returns whether it's time to send. If so, the next turn is `pause` from now, however late this
// is.
pub fn Repeater.take_turn(edit self, now: MonotonicTime, pause: Duration) -> Bool {
  next = @next else return false
  if now < next { return false }
  @next = now + pause
  true
}

pub fn Repeater.wake_at(self) -> MonotonicTime { @next else MonotonicTime.distant_future() }
