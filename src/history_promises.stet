// What an operator can rely on, in terms of the reports that were fed in and not of the steps.
part of history

// Nobody is held back if their latest report is a delivery, even if a bounce has the same time.
pub proof fn a_delivery_releases(
  before: History,
  events: [Event],
  window: Window,
  after: History,
  change: Change?,
  delivery: Event,
) {
  require is_update(before, events, window, after, change)
  require events.has(delivery), delivery.attempt.outcome == :delivered
  require every event in events { event.attempt.at <= delivery.attempt.at }
  require every step in before.steps { step.event.attempt.at <= delivery.attempt.at }

  claim after.state() == :active, after.count == 0
}

// Feeding the same reports again changes nothing and reports nothing, even with another window.
pub proof fn nothing_counts_twice(
  before: History,
  events: [Event],
  window: Window,
  after: History,
  change: Change?,
  new_window: Window,
  again: History,
  second_change: Change?,
) {
  require is_update(before, events, window, after, change),
    is_update(after, events, new_window, again, second_change)

  claim again == after, second_change is none
}

// Whether the reports that a move cites would be reason enough for it, with nothing else at hand.
spec fn is_justified(move: Move, window: Window) -> Bool {
  causes = move.causes
  if causes.size != reports_needed(move.to) { return false }
  if move.to == :active {
    return move.from != :active and causes[0].attempt.outcome == :delivered
  }

  Int(move.to) == Int(move.from) + 1 and is_in_order(causes) and every cause in causes {
    is_within(cause, causes[causes.size - 1], window)
      and (cause.attempt.outcome == :hard
        or (cause.attempt.outcome == :soft and move.to is :retry | :backoff))
  }
}

// Nobody is told of a move that its citations don't bear out, or of a message that wasn't fed in.
pub proof fn citations_are_true(
  before: History,
  events: [Event],
  window: Window,
  after: History,
  change: Change,
  move: Move,
) {
  require is_update(before, events, window, after, change), change.moves.has(move)

  claim is_justified(move, window)
  claim every cause in move.causes { events.has(cause) or has_step(before.steps, cause) }

  prove every replay: Replay {
    if is_update_with(before, events, window, after, change, replay) { is_justified(move, window) }
  } by {
    points = turning_points(replay.path, replay.kept, replay.path.size)
    if change.moves.find(move) is some(k) {
      a_step_justifies_its_move(replay.path, points[k], move, window)
    }
  }
}

// Nobody ends up in another state without a report of it, and some message is cited for that.
pub proof fn no_change_is_silent(
  before: History,
  events: [Event],
  window: Window,
  after: History,
  change: Change?,
) {
  require is_update(before, events, window, after, change), after.state() != before.state()

  claim change is some(told) and told.before == before.state() and told.after == after.state()
  claim change is some(told) and (told.moves.size > 0 or told.late.size > 0)

  prove every replay: Replay {
    if is_update_with(before, events, window, after, change, replay) {
      change is some(told) and (told.moves.size > 0 or told.late.size > 0)
    }
  } by {
    nothing_moves_between_turning_points(replay.path, replay.kept, replay.path.size)
    the_last_step_remains(replay.path, after.steps)
    if replay.kept < before.steps.size {
      a_late_report_comes_first(before.steps, events, window, replay.path, replay.kept)
    }
  }
}
