// Times a message that's sent again and again.

pub type Repeater { next: MonotonicTime }

pub fn Repeater.starting(first: MonotonicTime) -> Repeater { Repeater { next: first } }

// It has no turn before the clock's last moment.
pub fn Repeater.stopped() -> Repeater { Repeater { next: MonotonicTime.distant_future() } }

// Returns whether it's time to send. However late that is, the next turn is `pause` from now.
pub fn Repeater.take_turn(edit self, now: MonotonicTime, pause: Duration) -> Bool {
  if now < @next { return false }
  @next = now + pause
  true
}

pub fn Repeater.wake_at(self) -> MonotonicTime { @next }
