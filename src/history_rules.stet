// What the claims about a history mean. None of this runs, and it takes no numbers from the code.
part of history

// The state after the first `n` steps.
spec fn state_after(steps: [Step], n: Int) -> State {
  if 0 < n <= steps.size { steps[n - 1].state } else { :active }
}

spec fn is_within(earlier: Event, later: Event, window: Duration) -> Bool {
  0 <= later.attempt.at.micros() - earlier.attempt.at.micros() <= window.micros()
}

// Whether step `last` and the one before it are bounces that fit in the window.
spec fn is_second_bounce(steps: [Step], last: Int, window: Duration) -> Bool {
  0 < last < steps.size
    and steps[last - 1].event.attempt.outcome != :delivered
    and steps[last].event.attempt.outcome != :delivered
    and is_within(steps[last - 1].event, steps[last].event, window)
}

// Whether the `n` steps up to and including `last` are hard bounces that fit in the window.
spec fn is_hard_run(steps: [Step], last: Int, n: Int, window: Duration) -> Bool {
  0 <= n <= last + 1 <= steps.size and every i in last + 1 - n..last + 1 {
    steps[i].event.attempt.outcome == :hard and is_within(steps[i].event, steps[last].event, window)
  }
}

// Whether step `i` leads to just the state that README.md's table gives.
spec fn follows_ladder(steps: [Step], i: Int, window: Duration) -> Bool {
  if not 0 <= i < steps.size { return false }
  if steps[i].event.attempt.outcome == :delivered { return steps[i].state == :active }
  steps[i].state == match state_after(steps, i) {
    :active => State.retry
    :retry => if is_second_bounce(steps, i, window) { State.backoff } else { State.retry }
    :backoff => if is_hard_run(steps, i, 3, window) { State.suspended } else { State.backoff }
    :suspended => if is_hard_run(steps, i, 4, window) { State.quarantined } else { State.suspended }
    :quarantined => State.quarantined
  }
}

// Whether the steps end in a run of `count` hard bounces, and in no longer one.
spec fn is_count(steps: [Step], count: Int, window: Duration) -> Bool {
  is_hard_run(steps, steps.size - 1, count, window)
    and not is_hard_run(steps, steps.size - 1, count + 1, window)
}

spec fn is_in_order(events: [Event]) -> Bool {
  every i in 0..events.size {
    every j in i + 1..events.size { events[i].key() < events[j].key() }
  }
}

// Whether one of `events` is this report, or a copy of it.
spec fn has_same(events: [Event], event: Event) -> Bool {
  any other in events { other.key() == event.key() }
}

spec fn has_step(steps: [Step], event: Event) -> Bool {
  any step in steps { step.event == event }
}

// Whether this report or a copy is a step, or is older than the delivery that the steps begin with.
spec fn accounts_for(steps: [Step], event: Event) -> Bool {
  (any step in steps { step.event.key() == event.key() })
    or (steps.size > 0
      and steps[0].event.attempt.outcome == :delivered
      and event.key() < steps[0].event.key())
}

// Whether `path` is the steps `before`, with the new ones among `events` in their places.
spec fn is_replay(
  before: [Step],
  events: [Event],
  window: Duration,
  path: [Step],
  kept: Int,
) -> Bool {
  // No report is lost, made up, repeated or out of order.
  (every step in before { has_step(path, step.event) })
    and (every event in events { accounts_for(path, event) })
    and (every step in path { has_step(before, step.event) or events.has(step.event) })
    and (every i in 0..path.size {
      every j in i + 1..path.size { path[i].event.key() < path[j].event.key() }
    })
    // The steps before the first new report stay as they were, and the rest keep to this window.
    and 0 <= kept <= before.size
    and kept < path.size
    and not accounts_for(before, path[kept].event)
    and (every i in 0..kept { path[i] == before[i] })
    and (every i in kept..path.size { follows_ladder(path, i, window) })
}

// Whether `steps` is `path` from its last delivery on, or all of it if there's none.
spec fn is_what_remains(path: [Step], steps: [Step]) -> Bool {
  0 < steps.size <= path.size
    and (every i in 0..steps.size { steps[i] == path[path.size - steps.size + i] })
    and (steps.size == path.size or steps[0].event.attempt.outcome == :delivered)
    and (every i in 1..steps.size { steps[i].event.attempt.outcome != :delivered })
}

// All of a recipient's steps in one run, of which the first `kept` weren't taken again.
spec data Replay { path: List<Step>, kept: Int }

spec fn is_update_with(
  before: History,
  events: [Event],
  window: Duration,
  after: History,
  replay: Replay,
) -> Bool {
  is_replay(before.steps, events, window, replay.path, replay.kept)
    and is_what_remains(replay.path, after.steps)
    and is_count(after.steps, after.count, window)
}

// All that recording `events` does to a history.
pub spec fn is_update(before: History, events: [Event], window: Duration, after: History) -> Bool {
  if every event in events { accounts_for(before.steps, event) } { return after == before }
  any replay: Replay { is_update_with(before, events, window, after, replay) }
}

proof fn is_update_by(
  before: History,
  events: [Event],
  window: Duration,
  after: History,
  replay: Replay,
) {
  require is_update_with(before, events, window, after, replay)
  claim is_update(before, events, window, after)
}
