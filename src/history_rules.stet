// What the claims about a history mean. None of this runs, and it takes no numbers from the code.
part of history

// The state after the first `n` steps.
spec fn state_after(steps: [Step], n: Int) -> State {
  if 0 < n <= steps.size { steps[n - 1].state } else { :active }
}

spec fn is_within(earlier: Event, later: Event, window: Window) -> Bool {
  0 <= later.attempt.at.micros() - earlier.attempt.at.micros() <= window.micros()
}

// Whether step `last` and the one before it are bounces that fit in the window.
spec fn is_second_bounce(steps: [Step], last: Int, window: Window) -> Bool {
  0 < last < steps.size
    and steps[last - 1].event.attempt.outcome != :delivered
    and steps[last].event.attempt.outcome != :delivered
    and is_within(steps[last - 1].event, steps[last].event, window)
}

// Whether the `n` steps up to and including `last` are hard bounces that fit in the window.
spec fn is_hard_run(steps: [Step], last: Int, n: Int, window: Window) -> Bool {
  0 <= n <= last + 1 <= steps.size and every i in last + 1 - n..last + 1 {
    steps[i].event.attempt.outcome == :hard and is_within(steps[i].event, steps[last].event, window)
  }
}

// Whether step `i` leads to just the state that README.md's table gives.
spec fn follows_ladder(steps: [Step], i: Int, window: Window) -> Bool {
  if not 0 <= i < steps.size { return false }
  if steps[i].event.attempt.outcome == :delivered { return steps[i].state == :active }
  steps[i].state == match state_after(steps, i) {
    :active => State.retry
    :retry => if is_second_bounce(steps, i, window) { State.backoff } else { State.retry }
    :backoff => if is_hard_run(steps, i, 3, window) { State.suspended } else { State.backoff }
    :suspended => if is_hard_run(steps, i, 4, window) { State.quarantined } else { State.suspended }
    :quarantined => State.quarantined
  }
}

// Whether the steps end in a run of `count` hard bounces, and in no longer one.
spec fn is_count(steps: [Step], count: Int, window: Window) -> Bool {
  is_hard_run(steps, steps.size - 1, count, window)
    and not is_hard_run(steps, steps.size - 1, count + 1, window)
}

spec fn is_in_order(events: [Event]) -> Bool {
  every i in 0..events.size {
    every j in i + 1..events.size { events[i].key() < events[j].key() }
  }
}

spec fn steps_are_in_order(steps: [Step]) -> Bool {
  every i in 0..steps.size {
    every j in i + 1..steps.size { steps[i].event.key() < steps[j].event.key() }
  }
}

// Whether one of `events` is this report, or a copy of it.
spec fn has_same(events: [Event], event: Event) -> Bool {
  any other in events { other.key() == event.key() }
}

spec fn has_step(steps: [Step], event: Event) -> Bool {
  any step in steps { step.event == event }
}

// Whether this report or a copy is a step, or is older than the delivery that the steps begin with.
pub spec fn accounts_for(steps: [Step], event: Event) -> Bool {
  (any step in steps { step.event.key() == event.key() })
    or (steps.size > 0
      and steps[0].event.attempt.outcome == :delivered
      and event.key() < steps[0].event.key())
}

pub spec fn has_nothing_after(history: History, at: Moment) -> Bool {
  (every step in history.steps { step.event.attempt.at <= at })
    and not (history.released_at is some(earlier) and earlier > at)
}

pub spec fn is_just_released(history: History, at: Moment) -> Bool {
  history.released_at == at
    and history.steps.size == 0
    and history.state() == :active
    and history.count == 0
}

spec fn is_after_release(history: History, event: Event) -> Bool {
  match history.released_at {
    some(at) => event.attempt.at.micros() > at.micros()
    none => true
  }
}

spec fn since_release(history: History, events: [Event]) -> [Event] {
  claim every event in result { events.has(event) and is_after_release(history, event) }
  claim every event in events { not is_after_release(history, event) or result.has(event) }

  events.filter(event => is_after_release(history, event))
}

// Whether `path` is the steps `before`, with the new ones among `events` in their places.
spec fn is_replay(
  before: [Step],
  events: [Event],
  window: Window,
  path: [Step],
  kept: Int,
) -> Bool {
  // No report is lost, made up, repeated or out of order.
  (every step in before { has_step(path, step.event) })
    and (every event in events { accounts_for(path, event) })
    and (every step in path { has_step(before, step.event) or events.has(step.event) })
    and steps_are_in_order(path)
    // The steps before the first new report stay as they were, and the rest keep to this window.
    and 0 <= kept <= before.size
    and kept < path.size
    and not accounts_for(before, path[kept].event)
    and (every i in 0..kept { path[i] == before[i] })
    and (every i in kept..path.size { follows_ladder(path, i, window) })
}

// Whether `steps` is `path` from its last delivery on, or all of it if there's none.
spec fn is_what_remains(path: [Step], steps: [Step]) -> Bool {
  0 < steps.size <= path.size
    and (every i in 0..steps.size { steps[i] == path[path.size - steps.size + i] })
    and (steps.size == path.size or steps[0].event.attempt.outcome == :delivered)
    and (every i in 1..steps.size { steps[i].event.attempt.outcome != :delivered })
}

// All of a recipient's steps in one run, of which the first `kept` weren't taken again.
spec data Replay { path: List<Step>, kept: Int }

// The positions of the steps in `start..end` that changed the state.
spec fn turning_points(path: [Step], start: Int, end: Int) -> [Int] {
  range_list(start, end).filter(i => state_after(path, i) != state_after(path, i + 1))
}

// How many reports it takes to move to a state.
spec fn reports_needed(state: State) -> Int {
  match state {
    :active | :retry => 1
    :backoff => 2
    :suspended => 3
    :quarantined => 4
  }
}

// Whether `move` is step `i`, and cites the run of reports that the step ends.
spec fn tells_step(move: Move, path: [Step], i: Int) -> Bool {
  0 <= i < path.size
    and move.from == state_after(path, i)
    and move.to == path[i].state
    and move.causes.size == min(reports_needed(move.to), i + 1)
    and every k, cause in move.causes { cause == path[i + 1 - move.causes.size + k].event }
}

// Whether there's one move for each of those steps, in order, and no other.
spec fn tells_moves(moves: [Move], path: [Step], start: Int, end: Int) -> Bool {
  points = turning_points(path, start, end)
  moves.size == points.size and every k, move in moves { tells_step(move, path, points[k]) }
}

// Whether this report is new, and older than one that's already recorded.
spec fn is_late(steps: [Step], event: Event) -> Bool {
  steps.size > 0
    and event.key() < steps[steps.size - 1].event.key()
    and not accounts_for(steps, event)
}

spec fn lists_late(late: [Event], steps: [Step], events: [Event]) -> Bool {
  (every event in late { events.has(event) and is_late(steps, event) })
    and every event in events { not is_late(steps, event) or has_same(late, event) }
}

// Whether `change` says all that happened. It's none only if nothing moved.
spec fn is_told(
  change: Change?,
  before: History,
  events: [Event],
  after: History,
  replay: Replay,
) -> Bool {
  has_moved = after.state() != before.state()
    or turning_points(replay.path, replay.kept, replay.path.size).size > 0
  told = change else return not has_moved
  has_moved
    and told.before == before.state()
    and told.after == after.state()
    and told.count == after.count
    and lists_late(told.late, before.steps, events)
    and tells_moves(told.moves, replay.path, replay.kept, replay.path.size)
}

spec fn is_update_with(
  before: History,
  events: [Event],
  window: Window,
  after: History,
  change: Change?,
  replay: Replay,
) -> Bool {
  fresh = since_release(before, events)
  is_replay(before.steps, fresh, window, replay.path, replay.kept)
    and after.released_at == before.released_at
    and is_what_remains(replay.path, after.steps)
    and is_count(after.steps, after.count, window)
    and is_told(change, before, fresh, after, replay)
}

// All that recording `events` does to a history, and what it reports.
pub spec fn is_update(
  before: History,
  events: [Event],
  window: Window,
  after: History,
  change: Change?,
) -> Bool {
  opaque
  if every event in since_release(before, events) { accounts_for(before.steps, event) } {
    return after == before and change is none
  }

  any replay: Replay {
    is_update_with(before, events, window, after, change, replay)
  }
}

// Whether `history` is what all of `mail` comes to, if every run has used the same window.
pub spec fn is_history_of(history: History, mail: [Event], window: Window) -> Bool {
  steps = history.steps
  (every event in mail {
    not is_after_release(history, event) or accounts_for(steps, event)
  })
    and (every step in steps { mail.has(step.event) })
    and (every i in 0..steps.size { follows_ladder(steps, i, window) })
    and (every i in 1..steps.size { steps[i].event.attempt.outcome != :delivered })
    and is_count(steps, history.count, window)
}
