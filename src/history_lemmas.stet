// Steps of the proofs. Nothing here has to be read to know what's proved.
part of history

proof fn a_step_justifies_its_move(path: [Step], i: Int, move: Move, window: Window) {
  require steps_are_in_order(path), follows_ladder(path, i, window)
  require tells_step(move, path, i), move.from != move.to
  claim is_justified(move, window)
}

proof fn nothing_moves_between_turning_points(path: [Step], start: Int, end: Int) {
  require start <= end
  claim if turning_points(path, start, end).size == 0 {
    state_after(path, end) == state_after(path, start)
  }
}

proof fn a_late_report_comes_first(
  before: [Step],
  events: [Event],
  window: Window,
  path: [Step],
  kept: Int,
) {
  require is_replay(before, events, window, path, kept),
    steps_are_in_order(before),
    kept < before.size
  claim events.has(path[kept].event), is_late(before, path[kept].event)
}

proof fn a_remaining_step_follows_the_ladder(path: [Step], steps: [Step], i: Int, window: Window) {
  require is_what_remains(path, steps), 0 <= i < steps.size
  require follows_ladder(path, path.size - steps.size + i, window)
  claim follows_ladder(steps, i, window)
}

proof fn a_replay_forgets_nothing(
  before: [Step],
  events: [Event],
  window: Window,
  path: [Step],
  kept: Int,
  event: Event,
) {
  require is_replay(before, events, window, path, kept), steps_are_in_order(before)
  claim if accounts_for(before, event) { accounts_for(path, event) }
}

proof fn what_remains_accounts_for(path: [Step], steps: [Step], event: Event) {
  require is_what_remains(path, steps), steps_are_in_order(path)
  claim if accounts_for(path, event) { accounts_for(steps, event) }
}

proof fn the_latest_delivery_comes_last(steps: [Step], delivery: Event) {
  require steps_are_in_order(steps), accounts_for(steps, delivery)
  require delivery.attempt.outcome == :delivered
  require every step in steps { step.event.attempt.at <= delivery.attempt.at }
  claim steps.size > 0 and steps[steps.size - 1].event.attempt.outcome == :delivered
}

spec fn place_of(steps: [Step], event: Event) -> Int {
  steps.find_where(step => step.event.key() == event.key()) else -1
}

proof fn the_same_reports_line_up(one: [Step], other: [Step], n: Int) {
  require steps_are_in_order(one), steps_are_in_order(other)
  require every step in one { accounts_for(other, step.event) }
  require every step in other { accounts_for(one, step.event) }
  require every i in 1..one.size { one[i].event.attempt.outcome != :delivered }
  require every i in 1..other.size { other[i].event.attempt.outcome != :delivered }
  claim every i in 0..n {
    (i < one.size) == (i < other.size)
      and (i >= one.size or one[i].event.key() == other[i].event.key())
  }

  if n > 0 { the_same_reports_line_up(one, other, n - 1) }
}

proof fn the_same_steps_lead_to_the_same_state(one: [Step], other: [Step], n: Int, window: Window) {
  require 0 <= n <= one.size, one.size == other.size
  require every i in 0..one.size { one[i].event.attempt == other[i].event.attempt }
  require every i in 0..one.size {
    follows_ladder(one, i, window) and follows_ladder(other, i, window)
  }

  claim state_after(one, n) == state_after(other, n)

  if n > 0 {
    the_same_steps_lead_to_the_same_state(one, other, n - 1, window)
  }
}

proof fn reports_take_up_room(steps: [Step], run: [Event], k: Int) {
  require steps_are_in_order(steps), is_in_order(run), 0 <= k < run.size
  require every event in run {
    any step in steps { step.event.key() == event.key() }
  }

  claim place_of(steps, run[k]) >= place_of(steps, run[0]) + k

  if k > 0 { reports_take_up_room(steps, run, k - 1) }
}

proof fn a_hard_run_climbs(steps: [Step], last: Int, n: Int, window: Window) {
  require steps_are_in_order(steps), every i in 0..steps.size { follows_ladder(steps, i, window) }
  require is_hard_run(steps, last, n, window), 1 <= n <= 4
  claim Int(steps[last].state) >= n

  if n > 1 { a_hard_run_climbs(steps, last - 1, n - 1, window) }
}

proof fn bounces_never_lead_down(steps: [Step], start: Int, end: Int, window: Window) {
  require 0 <= start <= end <= steps.size
  require every i in start..end {
    follows_ladder(steps, i, window) and steps[i].event.attempt.outcome != :delivered
  }

  claim Int(state_after(steps, end)) >= Int(state_after(steps, start))

  if start < end { bounces_never_lead_down(steps, start, end - 1, window) }
}

proof fn a_delivery_comes_before_every_bounce(steps: [Step], delivery: Event, i: Int) {
  require steps_are_in_order(steps),
    accounts_for(steps, delivery),
    delivery.attempt.outcome == :delivered
  require every k in 1..steps.size { steps[k].event.attempt.outcome != :delivered }
  require 0 <= i < steps.size, steps[i].event.attempt.outcome == :hard
  claim delivery.attempt.at < steps[i].event.attempt.at
}

proof fn no_soft_bounce_is_inside_a_run(
  steps: [Step],
  soft: Event,
  last: Int,
  n: Int,
  window: Window,
) {
  require steps_are_in_order(steps), accounts_for(steps, soft), soft.attempt.outcome == :soft
  require is_hard_run(steps, last, n, window), n > 0
  claim not steps[last + 1 - n].event.attempt.at <= soft.attempt.at < steps[last].event.attempt.at
}
