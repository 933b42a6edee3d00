// What an operator can rely on, in terms of the reports that were fed in and not of the steps.
part of history

// The code and the claims both order reports by their keys, so this says what a key has to do.
pub proof fn keys_tell_reports_apart(one: Event, other: Event) {
  claim (one.key() == other.key())
    == (one.attempt == other.attempt and one.message.id == other.message.id)
  claim if one.attempt.at < other.attempt.at { one.key() < other.key() }
  claim if one.attempt.at == other.attempt.at
      and (one.attempt.outcome, other.attempt.outcome) is (:hard, :soft | :delivered)
        | (:soft, :delivered) {
    one.key() < other.key()
  }
}

// Nobody is held back if their latest report is a delivery, even if a bounce has the same time.
pub proof fn a_delivery_returns_to_active(
  before: History,
  events: [Event],
  window: Window,
  after: History,
  change: Change?,
  delivery: Event,
) {
  require is_update(before, events, window, after, change)
  require events.has(delivery), delivery.attempt.outcome == :delivered
  require every event in events { event.attempt.at <= delivery.attempt.at }
  require every step in before.steps { step.event.attempt.at <= delivery.attempt.at }

  claim after.state() == :active, after.count == 0

  prove if is_after_release(before, delivery) {
    since_release(before, events).has(delivery)
  } else {
    before.steps.size == 0 and every event in events { not is_after_release(before, event) }
  }

  prove if accounts_for(before.steps, delivery) { before.state() == :active } by {
    the_latest_delivery_comes_last(before.steps, delivery)
  }

  prove every replay: Replay {
    if is_update_with(before, events, window, after, change, replay) {
      after.steps[after.steps.size - 1].event.attempt.outcome == :delivered
    }
  } by {
    prove every step in replay.path { step.event.attempt.at <= delivery.attempt.at }
  }
}

// Feeding the same reports again changes nothing and reports nothing, even with another window.
pub proof fn nothing_counts_twice(
  before: History,
  events: [Event],
  window: Window,
  after: History,
  change: Change?,
  new_window: Window,
  again: History,
  second_change: Change?,
) {
  require is_update(before, events, window, after, change),
    is_update(after, events, new_window, again, second_change)

  claim again == after, second_change is none
}

// No report that's dated up to a release ever counts, whenever it's fed and whatever comes with it.
// Only another release changes `released_at`, and never to an earlier time.
pub proof fn a_release_is_final(
  before: History,
  at: Moment,
  events: [Event],
  window: Window,
  after: History,
  change: Change?,
) {
  require before.released_at is some(latest) and at <= latest
  require is_update(before, events, window, after, change)

  claim after.released_at == before.released_at
  claim every step in after.steps { step.event.attempt.at > at }
  claim if every event in events { event.attempt.at <= at } { after == before and change is none }
}

// Whether the reports that a move cites would be reason enough for it, with nothing else at hand.
spec fn is_justified(move: Move, window: Window) -> Bool {
  causes = move.causes
  if causes.size != reports_needed(move.to) { return false }
  if move.to == :active {
    return move.from != :active and causes[0].attempt.outcome == :delivered
  }

  Int(move.to) == Int(move.from) + 1 and is_in_order(causes) and every cause in causes {
    is_within(cause, causes[causes.size - 1], window)
      and (cause.attempt.outcome == :hard
        or (cause.attempt.outcome == :soft and move.to is :retry | :backoff))
  }
}

// Nobody is told of a move that its citations don't bear out, or of a message that wasn't fed in.
pub proof fn citations_are_true(
  before: History,
  events: [Event],
  window: Window,
  after: History,
  change: Change,
  move: Move,
) {
  require is_update(before, events, window, after, change), change.moves.has(move)

  claim is_justified(move, window)
  claim every cause in move.causes { events.has(cause) or has_step(before.steps, cause) }

  prove every replay: Replay {
    if is_update_with(before, events, window, after, change, replay) { is_justified(move, window) }
  } by {
    points = turning_points(replay.path, replay.kept, replay.path.size)
    if change.moves.find(move) is some(k) {
      a_step_justifies_its_move(replay.path, points[k], move, window)
    }
  }
}

// Nobody ends up in another state without a report of it, and some message is cited for that.
pub proof fn no_change_is_silent(
  before: History,
  events: [Event],
  window: Window,
  after: History,
  change: Change?,
) {
  require is_update(before, events, window, after, change), after.state() != before.state()

  claim change is some(told) and told.before == before.state() and told.after == after.state()
  claim change is some(told) and (told.moves.size > 0 or told.late.size > 0)

  prove every replay: Replay {
    if is_update_with(before, events, window, after, change, replay) {
      change is some(told) and (told.moves.size > 0 or told.late.size > 0)
    }
  } by {
    nothing_moves_between_turning_points(replay.path, replay.kept, replay.path.size)
    if replay.kept < before.steps.size {
      a_late_report_comes_first(
        before.steps,
        since_release(before, events),
        window,
        replay.path,
        replay.kept,
      )
    }
  }
}

// These three show that `is_history_of` holds after any number of releases, and of runs with one
// window. The promises below them start from that.
pub proof fn a_new_history_has_no_mail(window: Window) {
  claim is_history_of(History.new(), [], window)
}

pub proof fn a_release_adds_no_mail(
  before: History,
  mail: [Event],
  window: Window,
  at: Moment,
  after: History,
) {
  require is_history_of(before, mail, window)
  require has_nothing_after(before, at), is_just_released(after, at)

  claim is_history_of(after, mail, window)
}

pub proof fn a_run_adds_its_mail(
  before: History,
  mail: [Event],
  events: [Event],
  window: Window,
  after: History,
  change: Change?,
) {
  require is_history_of(before, mail, window), is_update(before, events, window, after, change)

  claim is_history_of(after, mail + events, window)

  prove every replay: Replay {
    if is_update_with(before, events, window, after, change, replay) {
      is_history_of(after, mail + events, window)
    }
  } by {
    prove every i in 0..replay.kept { follows_ladder(replay.path, i, window) }

    prove every i in 0..after.steps.size { follows_ladder(after.steps, i, window) } by {
      a_remaining_step_follows_the_ladder(replay.path, after.steps, i, window)
    }

    prove every event in mail + events {
      not is_after_release(after, event) or accounts_for(after.steps, event)
    } by {
      a_replay_forgets_nothing(
        before.steps,
        since_release(before, events),
        window,
        replay.path,
        replay.kept,
        event,
      )
      what_remains_accounts_for(replay.path, after.steps, event)
    }

    prove every step in after.steps { (mail + events).has(step.event) }
  }
}

// The order of the mailboxes, how they're split into runs, and copies of messages make no
// difference.
pub proof fn order_makes_no_difference(
  one: History,
  mail: [Event],
  other: History,
  other_mail: [Event],
  window: Window,
) {
  require is_history_of(one, mail, window), is_history_of(other, other_mail, window)
  require every event in mail { has_same(other_mail, event) }
  require every event in other_mail { has_same(mail, event) }
  require one.released_at == other.released_at

  claim one.state() == other.state(), one.count == other.count

  the_same_reports_line_up(one.steps, other.steps, one.steps.size + other.steps.size)
  the_same_steps_lead_to_the_same_state(one.steps, other.steps, one.steps.size, window)
}

// Whether `run` is some of the mail, oldest first, that fits in the window, and nothing but hard
// bounces has come since it began.
spec fn is_unbroken_run(run: [Event], mail: [Event], window: Window) -> Bool {
  run.size > 0
    and is_in_order(run)
    and (every bounce in run {
      mail.has(bounce) and is_within(bounce, run[run.size - 1], window)
    })
    and every event in mail {
      event.attempt.at < run[0].attempt.at or event.attempt.outcome == :hard
    }
}

// An address that keeps bouncing does get suspended, and then quarantined, whatever came before.
pub proof fn a_dead_address_is_stopped(
  history: History,
  mail: [Event],
  run: [Event],
  window: Window,
) {
  require is_history_of(history, mail, window), is_unbroken_run(run, mail, window)
  require is_after_release(history, run[0])

  claim if run.size >= 3 { history.state() is :suspended | :quarantined }
  claim if run.size >= 4 { history.state() == :quarantined }

  steps = history.steps
  (first, last) = (place_of(steps, run[0]), place_of(steps, run[run.size - 1]))
  reports_take_up_room(steps, run, run.size - 1)
  prove every i in first..steps.size { steps[i].event.attempt.outcome == :hard }
  prove is_hard_run(steps, last, last + 1 - first, window)
  a_hard_run_climbs(steps, last, min(run.size, 4), window)
  bounces_never_lead_down(steps, last + 1, steps.size, window)
}

// Whether these are different hard bounces in the mail that fit in the window, with no other kind
// of report among them and no delivery since.
spec fn is_reason_to_stop(run: [Event], mail: [Event], window: Window) -> Bool {
  if run.size == 0 { return false }
  (first, last) = (run[0], run[run.size - 1])
  is_in_order(run)
    and (every bounce in run { mail.has(bounce) and bounce.attempt.outcome == :hard })
    and is_within(first, last, window)
    and every event in mail {
      match event.attempt.outcome {
        :hard => true
        :soft => not first.attempt.at <= event.attempt.at < last.attempt.at
        :delivered => event.attempt.at < first.attempt.at
      }
    }
}

// The reports of the run that led to the state that `steps` end in.
spec fn run_behind(steps: [Step]) -> [Event] {
  state = state_after(steps, steps.size)
  arrival = steps.find_where(step => step.state == state) else 0
  steps[max(arrival + 1 - reports_needed(state), 0)..min(arrival + 1, steps.size)].map(
    step => step.event
  )
}

// An address that only fails now and then is never suspended or quarantined.
pub proof fn a_live_address_is_not_stopped(history: History, mail: [Event], window: Window) {
  require is_history_of(history, mail, window), history.state() is :suspended | :quarantined

  claim is_reason_to_stop(run_behind(history.steps), mail, window)
  claim every bounce in run_behind(history.steps) { is_after_release(history, bounce) }
  claim run_behind(history.steps).size == if history.state() == :suspended { 3 } else { 4 }

  steps = history.steps
  arrival = steps.find_where(step => step.state == history.state()) else 0
  n = reports_needed(history.state())
  prove steps[arrival].state == history.state(), state_after(steps, arrival) != history.state()
  prove is_hard_run(steps, arrival, n, window)
  run = run_behind(steps)
  prove run.size == n
  prove every k in 0..n { run[k] == steps[arrival + 1 - n + k].event }
  prove is_in_order(run)
  prove every event in mail {
    if event.attempt.outcome == :delivered { event.attempt.at < run[0].attempt.at }
  } by {
    a_delivery_comes_before_every_bounce(steps, event, arrival + 1 - n)
  }

  prove every event in mail {
    if event.attempt.outcome == :soft {
      not run[0].attempt.at <= event.attempt.at < run[n - 1].attempt.at
    }
  } by {
    no_soft_bounce_is_inside_a_run(steps, event, arrival, n, window)
  }
}
