// The ladder itself: which state a recipient is in after one more delivery attempt.

// From the worst to the mildest.
pub type Outcome = hard | soft | delivered

// The rungs, from the bottom. To climb to one takes this many bounces in a row within the window.
pub table State | bounces: Size | hard_only: Bool {
  active        | 0             | false
  retry         | 1             | false
  backoff       | 2             | false
  suspended     | 3             | true
  quarantined   | 4             | true
}

pub type Window = Duration where it > 0s, "has to be longer than zero"

pub data Attempt { at: Moment, outcome: Outcome }

table rung_above(state: State) -> State? {
  :active      => :retry
  :retry       => :backoff
  :backoff     => :suspended
  :suspended   => :quarantined
  :quarantined => none
}

// Whether the last `n` attempts are all hard bounces, with at most `window` between any two.
pub spec fn ends_in_hard_run(attempts: [Attempt], n: Int, window: Duration) -> Bool {
  0 <= n <= attempts.size and every i in attempts.size - n..attempts.size {
    attempts[i].outcome == :hard and every j in attempts.size - n..attempts.size {
      attempts[j].at.micros() - attempts[i].at.micros() <= window.micros()
    }
  }
}

// Whether the last two attempts are both bounces, with at most `window` between them.
pub spec fn ends_in_two_bounces(attempts: [Attempt], window: Duration) -> Bool {
  if attempts.size < 2 { return false }
  (first, second) = (attempts[attempts.size - 2], attempts[attempts.size - 1])
  first.outcome != :delivered
    and second.outcome != :delivered
    and second.at.micros() - first.at.micros() <= window.micros()
}

pub spec fn in_time_order(attempts: [Attempt]) -> Bool {
  every i in 0..attempts.size {
    every j in i..attempts.size { attempts[i].at <= attempts[j].at }
  }
}

fn has_earned(rung: State, attempts: [Attempt], window: Window) -> Bool {
  if attempts.size < rung.bounces { return false }
  latest = attempts[attempts.size - 1]
  attempts[attempts.size - rung.bounces..].all(attempt => {
    counts = attempt.outcome == :hard or (attempt.outcome == :soft and not rung.hard_only)
    counts and latest.at - attempt.at <= window
  })
}

// Takes one step. `attempts` is oldest first, and ends with the one that's being judged. `state` is
// where the recipient stood before that one.
pub fn next_state(state: State, attempts: [Attempt], window: Window) -> State {
  require not attempts.is_empty()
  spec outcome = attempts[attempts.size - 1].outcome

  claim Int(result) <= Int(state) + 1
  claim if outcome == :delivered { result == :active } else { Int(result) >= Int(state) }
  claim if outcome == :soft { result == state or result is :retry | :backoff }

  // Any bounce leads to retry, and backoff takes two in a row within the window.
  claim if state == :active { (result == :retry) == (outcome != :delivered) }
  claim if state == :retry {
    (result == :backoff) == ends_in_two_bounces(attempts, window)
  }

  // Suspension and quarantine happen exactly when there's such a run of hard bounces.
  claim if in_time_order(attempts) and state == :backoff {
    (result == :suspended) == ends_in_hard_run(attempts, 3, window)
  }

  claim if in_time_order(attempts) and state == :suspended {
    (result == :quarantined) == ends_in_hard_run(attempts, 4, window)
  }

  if attempts[attempts.size - 1].outcome == :delivered { return :active }
  rung = rung_above(state) else return state
  if has_earned(rung, attempts, window) { rung } else { state }
}

// The number of consecutive hard bounces that `attempts` ends with, within the window of the last.
pub fn hard_count(attempts: [Attempt], window: Window) -> Size {
  claim if attempts.last() is some(last) { (result == 0) == (last.outcome != :hard) }
  claim if in_time_order(attempts) {
    ends_in_hard_run(attempts, result, window)
      and not ends_in_hard_run(attempts, result + 1, window)
  }

  latest = attempts.last() else return 0
  interruption = attempts.find_last_where(attempt => {
    attempt.outcome != :hard or latest.at - attempt.at > window
  })

  if interruption is some(index) { attempts.size - index - 1 } else { attempts.size }
}
