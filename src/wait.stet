// How long a recipient has to wait for the next post. This goes by what's recorded, and judges
// nothing again.
import ./history { History, Step }
import ./ladder { Window }

pub type Wait = until(Moment) | endless

pub fn Wait.is_over(self, at: Moment) -> Bool { self is :until(end) and end <= at }

// How many of the last steps in a row pass the test.
fn row_size(steps: [Step], is_in_row: fn(Step) -> Bool) -> Size {
  interruption = steps.find_last_where(step => not is_in_row(step)) else return steps.size
  steps.size - interruption - 1
}

table days_in_backoff(soft_bounces_in_a_row: Size) -> Int {
  0    => 2  // The latest bounce is hard.
  1    => 1
  2    => 2
  3    => 4
  else => 8
}

// The first of these steps is the one that suspended the address.
table days_suspended(steps_in_suspension: Size) -> Int {
  0..=1 => 10
  2     => 20
  3     => 40
  4     => 80
  else  => 160
}

// Returns none for a recipient who is always due.
pub fn Wait.of(history: History, window: Window) -> Wait? {
  latest = (try history.steps.last()).event.attempt.at
  match history.state() {
    :active => none
    :retry => :until(latest + 12h)
    :backoff => {
      soft_bounces = row_size(history.steps, step => {
        step.event.attempt.outcome == :soft and latest - step.event.attempt.at <= window
      })

      :until(latest + 24h * days_in_backoff(soft_bounces))
    }
    :suspended => {
      steps_in_suspension = row_size(history.steps, step => step.state == :suspended)
      :until(latest + 24h * days_suspended(steps_in_suspension))
    }
    :quarantined => :endless
  }
}
