// One recipient's way along the ladder. Reports may come in any order and any number of times, so
// the history keeps each one since the last delivery or release, with the state that it led to.
part history_rules, history_promises, history_lemmas

import json { Json }
import ./ladder { Attempt, Outcome, State, Window }

// Where to find a message. `id` is its Message-ID, or empty, and `number` counts from 1.
pub data Citation { id: Text, mailbox: Text, number: Int }

// What one message says about one recipient. `status` is a code such as 5.1.1, or empty.
pub data Event { attempt: Attempt, status: Text, message: Citation }

pub data Step { event: Event, state: State }

// Orders events, and says which are the same: a message can be copied to another mailbox, so where
// it was found is no part of this. At a tie, the milder outcome comes last and so prevails.
fn Event.key(self) -> (Moment, Int, Str) { (@attempt.at, Int(@attempt.outcome), @message.id[..]) }

fn state_before(steps: [Step], index: Size) -> State {
  if index == 0 { :active } else { steps[index - 1].state }
}

// What holds of a step, whatever the window was when it was taken.
fn is_legal(from: State, outcome: Outcome, to: State) -> Bool {
  match outcome {
    :delivered => to == :active
    :soft => to == from or (Int(to) == Int(from) + 1 and to is :retry | :backoff)
    :hard => to == from or Int(to) == Int(from) + 1
  }
}

fn is_legal_path(steps: [Step]) -> Bool {
  every i in 0..steps.size {
    is_legal(state_before(steps, i), steps[i].event.attempt.outcome, steps[i].state)
  }
}

pub type History {
  pub readonly steps: List<Step> = [],
  // The number of consecutive hard bounces, within the window of the latest.
  pub readonly count: Size = 0,
  // The time of the latest release by hand. The steps start afresh after it.
  pub readonly released_at: Moment? = none,
}
  claim is_legal_path(@steps)
  claim every i in 1..@steps.size { @steps[i - 1].event.key() < @steps[i].event.key() }
  claim if @steps.last() is some(last) { (@count == 0) == (last.event.attempt.outcome != :hard) }
  claim @count <= @steps.size
    and every i in @steps.size - @count..@steps.size { @steps[i].event.attempt.outcome == :hard }
  claim if @released_at is some(at) {
    every step in @steps { at < step.event.attempt.at }
  }

pub History is Json { released_at as "released_by_hand_at" }

pub fn History.new() -> History { History {} }

pub fn History.state(self) -> State { state_before(@steps, @steps.size) }

// The time of the latest report or release.
pub fn History.latest(self) -> Moment? {
  claim every at: Moment {
    has_nothing_after(self, at) == not (result is some(latest) and latest > at)
  }

  @steps.last()?.event.attempt.at else @released_at
}

// Returns the recipient to active, and sets aside every report that's dated up to `at`.
pub fn History.release(edit self, at: Moment) {
  proved require has_nothing_after(self, at)
  claim is_just_released(self, at)

  self = History { released_at: at }
}

fn History.is_forgiven(self, event: Event) -> Bool {
  @released_at is some(at) and event.attempt.at <= at
}

// A step that changed the state, and the events that it took to do so.
pub data Move { from: State, to: State, causes: List<Event> }

// What a batch of events did. `late` has those that were older than one already recorded. The steps
// after them were taken again, so `moves` may then start from an earlier state than `before`.
pub data Change { before: State, after: State, count: Size, late: List<Event>, moves: List<Move> }

// Adds a step for each of the events from `steps.size` on.
fn advance(edit steps: List<Step>, events: [Event], window: Window) {
  proved require steps.size <= events.size, is_legal_path(steps)
  proved require every i in 0..steps.size { steps[i].event == events[i] }
  proved require every i in 0..events.size {
    every j in i..events.size { events[i].attempt.at <= events[j].attempt.at }
  }

  claim steps.size == events.size, is_legal_path(steps)
  claim every i in 0..steps.size { steps[i].event == events[i] }
  claim every i in 0..(old steps).size { steps[i] == (old steps)[i] }
  claim every i in (old steps).size..steps.size { follows_ladder(steps, i, window) }

  attempts = events.map(event => event.attempt)
  for index in steps.size..events.size {
    state = ladder.next_state(state_before(steps, index), attempts[..index + 1], window)
    steps.push(Step { event: events[index], state })
  }
}

fn moves_from(steps: [Step], start: Size) -> List<Move> {
  proved require start <= steps.size
  claim tells_moves(result, steps, start, steps.size)

  var moves = List<Move>()
  for index in start..steps.size {
    from = state_before(steps, index)
    to = steps[index].state
    if from == to { continue }
    causes = steps[..index + 1].last_items(max(to.bounces, 1)).map(step => step.event)
    moves.push(Move { from, to, causes })
  }

  moves
}

// Of events that are the same, this keeps the first.
fn in_order_once_each(events: [Event]) -> List<Event> {
  claim is_in_order(result)
  claim every event in result { events.has(event) }
  claim every event in events { has_same(result, event) }
  claim result.is_empty() == events.is_empty()

  var ordered = events.sorted_by(event => event.key())
  ordered.dedup_by(event => event.key())
  ordered
}

// Returns the events that could still matter and aren't recorded yet, in order, once each.
fn History.unseen(self, events: [Event]) -> List<Event> {
  spec fresh = since_release(self, events)

  claim is_in_order(result)
  claim every event in result { fresh.has(event) and not accounts_for(@steps, event) }
  claim every event in fresh { accounts_for(@steps, event) or has_same(result, event) }

  in_order_once_each(events.filter(event => {
    if @is_forgiven(event) { return false }
    index = @steps.partition_point(step => step.event.key() < event.key())
    next = @steps.get(index) else return true
    is_superseded = index == 0 and next.event.attempt.outcome == :delivered
    not is_superseded and next.event.key() != event.key()
  }))
}

// Merges new events with the recorded ones. Also returns how many steps come before them all.
fn merge(steps: [Step], unseen: [Event]) -> (List<Event>, Size) {
  proved require not unseen.is_empty(), is_in_order(unseen)
  proved require steps_are_in_order(steps)
  proved require every event in unseen { not accounts_for(steps, event) }

  claim is_in_order(result.0), result.1 <= steps.size, result.1 < result.0.size
  claim every i in 0..result.1 { result.0[i] == steps[i].event }
  claim result.0[result.1] == unseen[0]
  claim every step in steps { result.0.has(step.event) }
  claim every event in unseen { result.0.has(event) }
  claim every event in result.0 { unseen.has(event) or has_step(steps, event) }

  recorded = steps.map(step => step.event)
  kept = recorded.find_where(event => event.key() >= unseen[0].key()) else recorded.size
  (recorded[..kept] + in_order_once_each(recorded[kept..] + unseen), kept)
}

// Records events that are in any order. Returns none if they moved nobody.
pub fn History.record(edit self, events: [Event], window: Window) -> Change? {
  claim is_update(old self, events, window, self, result)

  spec fresh = since_release(self, events)
  unseen = @unseen(events)
  if unseen.is_empty() { return none }
  before = @state()
  late = unseen.filter(event => @steps.last() is some(last) and event.key() < last.event.key())
  prove lists_late(late, (old self).steps, fresh)

  (timeline, kept) = merge(@steps, unseen)
  @steps.truncate(kept)
  advance(edit @steps, timeline, window)

  // This is the replay that `is_update` speaks of, before its older steps are dropped.
  spec path = @steps
  prove every step in (old self).steps { has_step(path, step.event) }
  prove every event in unseen { has_step(path, event) }
  prove every event in fresh { accounts_for(path, event) } by {
    // A report was either accounted for already, or is one of the unseen ones.
    cases accounts_for((old self).steps, event)
  }

  prove is_replay((old self).steps, fresh, window, path, kept)
  moves = moves_from(@steps, kept)
  @count = ladder.hard_count(timeline.map(event => event.attempt), window)

  // Nothing from before a delivery can affect the state again.
  if @steps.find_last_where(step => step.event.attempt.outcome == :delivered) is some(delivery) {
    @steps.remove_range(0, delivery)
  }

  prove is_what_remains(path, @steps)
  prove is_count(@steps, @count, window)
  if moves.is_empty() and @state() == before { return none }
  Change { before, after: @state(), count: @count, late, moves }
}
