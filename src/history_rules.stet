// What the claims about a history mean. None of this runs, and it takes no numbers from the code.
part of history

// The state after the first `n` steps.
spec fn state_after(steps: [Step], n: Int) -> State {
  if 0 < n <= steps.size { steps[n - 1].state } else { :active }
}

spec fn is_within(earlier: Event, later: Event, window: Duration) -> Bool {
  0 <= later.attempt.at.micros() - earlier.attempt.at.micros() <= window.micros()
}

// Whether step `last` and the one before it are bounces that fit in the window.
spec fn is_second_bounce(steps: [Step], last: Int, window: Duration) -> Bool {
  0 < last < steps.size
    and steps[last - 1].event.attempt.outcome != :delivered
    and steps[last].event.attempt.outcome != :delivered
    and is_within(steps[last - 1].event, steps[last].event, window)
}

// Whether the `n` steps up to and including `last` are hard bounces that fit in the window.
spec fn is_hard_run(steps: [Step], last: Int, n: Int, window: Duration) -> Bool {
  0 <= n <= last + 1 <= steps.size and every i in last + 1 - n..last + 1 {
    steps[i].event.attempt.outcome == :hard and is_within(steps[i].event, steps[last].event, window)
  }
}

// Whether step `i` leads to just the state that README.md's table gives.
spec fn follows_ladder(steps: [Step], i: Int, window: Duration) -> Bool {
  if not 0 <= i < steps.size { return false }
  if steps[i].event.attempt.outcome == :delivered { return steps[i].state == :active }
  steps[i].state == match state_after(steps, i) {
    :active => State.retry
    :retry => if is_second_bounce(steps, i, window) { State.backoff } else { State.retry }
    :backoff => if is_hard_run(steps, i, 3, window) { State.suspended } else { State.backoff }
    :suspended => if is_hard_run(steps, i, 4, window) { State.quarantined } else { State.suspended }
    :quarantined => State.quarantined
  }
}

// Whether the steps end in a run of `count` hard bounces, and in no longer one.
spec fn is_count(steps: [Step], count: Int, window: Duration) -> Bool {
  is_hard_run(steps, steps.size - 1, count, window)
    and not is_hard_run(steps, steps.size - 1, count + 1, window)
}
