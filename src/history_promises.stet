// What an operator can rely on, in terms of the reports that were fed in and not of the steps.
part of history

// Nobody is held back if their latest report is a delivery, even if a bounce has the same time.
pub proof fn a_delivery_releases(
  before: History,
  events: [Event],
  window: Duration,
  after: History,
  delivery: Event,
) {
  require is_update(before, events, window, after)
  require events.has(delivery), delivery.attempt.outcome == :delivered
  require every event in events { event.attempt.at <= delivery.attempt.at }
  require every step in before.steps { step.event.attempt.at <= delivery.attempt.at }

  claim after.state() == :active, after.count == 0
}

// Feeding the same reports again changes nothing, even with another window.
pub proof fn nothing_counts_twice(
  before: History,
  events: [Event],
  window: Duration,
  after: History,
  new_window: Duration,
  again: History,
) {
  require is_update(before, events, window, after), is_update(after, events, new_window, again)

  claim again == after
}
