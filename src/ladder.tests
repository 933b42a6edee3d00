import ./days { start_of }

const week: Window = 7 * 24h

fn attempts_on(days: [(Int, Outcome)]) -> List<Attempt> {
  days.map(((day, outcome)) => Attempt { at: start_of(day), outcome })
}

// The name of the state after each attempt.
fn climb(days: [(Int, Outcome)]) -> Text {
  attempts = attempts_on(days)
  var state = State.active, names = List<Text>()
  for size in 1..=attempts.size {
    state = next_state(state, attempts[..size], week)
    names.push(state.name)
  }

  names.join(" ")
}

test "a dead address climbs one rung for each hard bounce" {
  expect climb([(0, :hard), (1, :hard), (2, :hard), (3, :hard), (4, :hard)])
    == "retry backoff suspended quarantined quarantined"
}

test "soft bounces stop at backoff, and don't shorten the way to suspension" {
  expect climb([(0, :soft), (1, :soft), (2, :soft), (3, :hard), (4, :hard), (5, :hard)])
    == "retry backoff backoff backoff backoff suspended"
}

test "a soft bounce interrupts the hard ones" {
  expect climb([(0, :hard), (1, :hard), (2, :soft), (3, :hard)]) == "retry backoff backoff backoff"
}

test "an address that fails now and then stays in retry" {
  outcome = each(Outcome.hard, Outcome.soft)
  expect climb([(0, outcome), (8, outcome), (16, outcome)]) == "retry retry retry"
}

test "the whole run has to fit in the window, which slides and includes its ends" {
  expect climb([(0, :hard), (4, :hard), (7, :hard)]) == "retry backoff suspended"
  expect climb([(0, :hard), (4, :hard), (8, :hard), (9, :hard)])
    == "retry backoff backoff suspended"
}

test "a delivery starts the ladder again, even from quarantine" {
  expect climb([(0, :hard), (1, :hard), (2, :hard), (3, :hard), (4, :delivered), (5, :hard)])
    == "retry backoff suspended quarantined active retry"
}

test "the count is of consecutive hard bounces within the window" {
  expect hard_count([], week) == 0
  expect hard_count(attempts_on([(0, :hard), (1, :hard), (8, :hard)]), week) == 2
  expect hard_count(attempts_on([(0, :hard), (1, :soft), (2, :hard)]), week) == 1
  expect hard_count(attempts_on([(0, :hard), (1, :delivered)]), week) == 0
}
