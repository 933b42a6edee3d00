// Steps of the proofs. Nothing here has to be read to know what's proved.
part of history

proof fn is_update_by(
  before: History,
  events: [Event],
  window: Window,
  after: History,
  change: Change?,
  replay: Replay,
) {
  require is_update_with(before, events, window, after, change, replay)
  claim is_update(before, events, window, after, change)
}

proof fn a_step_justifies_its_move(path: [Step], i: Int, move: Move, window: Window) {
  require steps_are_in_order(path), follows_ladder(path, i, window)
  require tells_step(move, path, i), move.from != move.to
  claim is_justified(move, window)
}

proof fn nothing_moves_between_turning_points(path: [Step], start: Int, end: Int) {
  require start <= end
  claim if turning_points(path, start, end).size == 0 {
    state_after(path, end) == state_after(path, start)
  }
}

proof fn the_last_step_remains(path: [Step], steps: [Step]) {
  require is_what_remains(path, steps)
  claim steps[steps.size - 1] == path[path.size - 1]
}

proof fn a_late_report_comes_first(
  before: [Step],
  events: [Event],
  window: Window,
  path: [Step],
  kept: Int,
) {
  require is_replay(before, events, window, path, kept),
    steps_are_in_order(before),
    kept < before.size
  claim events.has(path[kept].event), is_late(before, path[kept].event)

  prove has_step(path, before[before.size - 1].event)
}
