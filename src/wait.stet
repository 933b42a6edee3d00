// How long a recipient has to wait for the next post. This goes by what's recorded, and judges
// nothing again.
import ./history { History, Step }
import ./ladder { Window }

pub type Wait = until(Moment) | endless

pub fn Wait.is_over(self, at: Moment) -> Bool { self is :until(end) and end <= at }

// How many of the last steps in a row pass the test.
fn row_size(steps: [Step], is_in_row: fn(Step) -> Bool) -> Size {
  interruption = steps.find_last_where(step => not is_in_row(step)) else return steps.size
  steps.size - interruption - 1
}

table days_in_backoff(soft_bounces_in_a_row: Size) -> Int {
  0    => 2  // The latest bounce is hard.
  1    => 1
  2    => 2
  3    => 4
  else => 8
}

// The first of these steps is the one that suspended the address.
table days_suspended(steps_in_suspension: Size) -> Int {
  0..=1 => 10
  2     => 20
  3     => 40
  4     => 80
  else  => 160
}

// Whether the last `n` steps are soft bounces, all within the window of the latest.
spec fn ends_in_soft_row(steps: [Step], n: Int, window: Window) -> Bool {
  0 < n <= steps.size and every i in steps.size - n..steps.size {
    (attempt, latest) = (steps[i].event.attempt, steps[steps.size - 1].event.attempt)
    attempt.outcome == :soft and latest.at.micros() - attempt.at.micros() <= window.micros()
  }
}

// Whether there have been at least `n` bounces since the one that suspended the address.
spec fn has_bounced_in_suspension(steps: [Step], n: Int) -> Bool {
  0 <= n < steps.size and every i in steps.size - n - 1..steps.size { steps[i].state == :suspended }
}

// The waits in README.md. This takes no numbers from the code.
pub spec fn promised_wait(history: History, window: Window) -> Wait? {
  steps = history.steps
  if history.state() == :active { return none }
  if history.state() == :quarantined { return :endless }
  latest = steps[steps.size - 1].event.attempt
  if history.state() == :retry { return :until(latest.at + 12h) }
  if history.state() == :backoff {
    if latest.outcome == :hard { return :until(latest.at + 2 * 24h) }
    if ends_in_soft_row(steps, 4, window) { return :until(latest.at + 8 * 24h) }
    if ends_in_soft_row(steps, 3, window) { return :until(latest.at + 4 * 24h) }
    if ends_in_soft_row(steps, 2, window) { return :until(latest.at + 2 * 24h) }
    return :until(latest.at + 24h)
  }

  if has_bounced_in_suspension(steps, 4) { return :until(latest.at + 160 * 24h) }
  if has_bounced_in_suspension(steps, 3) { return :until(latest.at + 80 * 24h) }
  if has_bounced_in_suspension(steps, 2) { return :until(latest.at + 40 * 24h) }
  if has_bounced_in_suspension(steps, 1) { return :until(latest.at + 20 * 24h) }
  :until(latest.at + 10 * 24h)
}

// Returns none for a recipient who is always due.
pub fn Wait.of(history: History, window: Window) -> Wait? {
  claim result == promised_wait(history, window)

  latest = (try history.steps.last()).event.attempt.at
  match history.state() {
    :active => none
    :retry => :until(latest + 12h)
    :backoff => {
      soft_bounces = row_size(history.steps, step => {
        step.event.attempt.outcome == :soft and latest - step.event.attempt.at <= window
      })

      :until(latest + 24h * days_in_backoff(soft_bounces))
    }
    :suspended => {
      steps_in_suspension = row_size(history.steps, step => step.state == :suspended)
      :until(latest + 24h * days_suspended(steps_in_suspension))
    }
    :quarantined => :endless
  }
}
