// When a live run stops waiting for an answer, and makes a timeout event itself.
import ./replay { Step }

const max_wait_ms = 60_000
pub const default_wait_ms = 1000

pub type WaitMs = Int where 1 <= it <= max_wait_ms

pub type Timer {
  pub readonly first_wait_ms: WaitMs,
  pub readonly wait_ms: WaitMs,
  pub readonly deadline: MonotonicTime? = none,  // while an answer is awaited
}

pub fn Timer.new(wait_ms: WaitMs) -> Timer { Timer { first_wait_ms: wait_ms, wait_ms } }

// `now` is when the step's frame was written, if it has one.
pub fn Timer.follow(edit self, step: Step, now: MonotonicTime) {
  spec is_put_back = step.event is :hello(_) or step.outcome is :acknowledged
  claim @first_wait_ms == old @first_wait_ms
  claim @wait_ms == if is_put_back { @first_wait_ms } else { old @wait_ms }

  // Only an update or its answer moves the deadline.
  claim match step.outcome {
    :sent(_) => @deadline == now + Duration.from_ms(@wait_ms)
    :acknowledged => @deadline is none
    else => @deadline == old @deadline
  }

  if step.event is :hello(_) or step.outcome is :acknowledged { @wait_ms = @first_wait_ms }
  match step.outcome {
    :sent(_) => @deadline = now + Duration.from_ms(@wait_ms)
    :acknowledged => @deadline = none
    :before_greeting | :no_such_page | :not_awaited => {}
  }
}

// Returns whether the clock has run out. If so, a slow display gets twice as long next time.
pub fn Timer.run_out(edit self, now: MonotonicTime) -> Bool {
  claim result == (@deadline is some(due) and due <= now)
  claim @wait_ms == if result { min(2 * old @wait_ms, 60_000) } else { old @wait_ms }
  claim @deadline == old @deadline and @first_wait_ms == old @first_wait_ms

  deadline = @deadline else return false
  if now < deadline { return false }
  @wait_ms = min(2 * @wait_ms, max_wait_ms)
  true
}

// How long to wait for input. It's never 0, since an answer may have come in time, and be unread
// only because the preview's reader was slow.
pub fn Timer.patience(self, now: MonotonicTime) -> Duration {
  deadline = @deadline else return forever
  max(deadline - now, 1ms)
}
