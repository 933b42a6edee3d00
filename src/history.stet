// One recipient's way along the ladder. Reports may come in any order and any number of times, so
// the history keeps each one since the last delivery, with the state that it led to.
import json { Json }
import ./ladder { Attempt, State, Window }

// Where to find a message. `id` is its Message-ID, or empty, and `number` counts from 1.
pub data Citation { id: Text, mailbox: Text, number: Int }

// What one message says about one recipient. `status` is a code such as 5.1.1, or empty.
pub data Event { attempt: Attempt, status: Text, message: Citation }

pub data Step { event: Event, state: State }

// Orders events, and says which are the same: a message can be copied to another mailbox, so where
// it was found is no part of this. At a tie, the milder outcome comes last and so prevails.
fn Event.key(self) -> (Moment, Int, Str) { (@attempt.at, Int(@attempt.outcome), @message.id[..]) }

fn state_after(steps: [Step]) -> State { steps.last()?.state else :active }

pub type History { pub readonly steps: List<Step> = [], pub readonly count: Size = 0 }

pub History is Json

pub fn History.new() -> History { History {} }

pub fn History.state(self) -> State { state_after(@steps) }

// A step that changed the state, and the events that it took to do so.
pub data Move { from: State, to: State, causes: List<Event> }

// What a batch of events did. `late` has those that were older than one already recorded. The steps
// after them were taken again, so `moves` may then start from an earlier state than `before`.
pub data Change { before: State, after: State, count: Size, late: List<Event>, moves: List<Move> }

// Adds a step for each of the events from `steps.size` on.
fn advance(edit steps: List<Step>, events: [Event], window: Window) {
  attempts = events.map(event => event.attempt)
  for index in steps.size..events.size {
    state = ladder.next_state(state_after(steps), attempts[..index + 1], window)
    steps.push(Step { event: events[index], state })
  }
}

fn moves_from(steps: [Step], start: Size) -> List<Move> {
  var moves = List<Move>()
  for index in start..steps.size {
    from = state_after(steps[..index])
    to = steps[index].state
    if from == to { continue }
    causes = steps[..index + 1].last_items(max(to.bounces, 1)).map(step => step.event)
    moves.push(Move { from, to, causes })
  }

  moves
}

// Returns the events that could still matter and aren't recorded yet, in order, once each.
fn History.unseen(self, events: [Event]) -> List<Event> {
  var unseen = events.filter(event => {
    index = @steps.partition_point(step => step.event.key() < event.key())
    next = @steps.get(index) else return true
    is_superseded = index == 0 and next.event.attempt.outcome == :delivered
    not is_superseded and next.event.key() != event.key()
  })

  unseen.sort_by(event => event.key())
  unseen.dedup_by(event => event.key())
  unseen
}

// Records events that are in any order. Returns none if they moved nobody.
pub fn History.record(edit self, events: [Event], window: Window) -> Change? {
  unseen = @unseen(events)
  earliest = try unseen.first()
  before = @state()
  late = unseen.filter(event => @steps.last() is some(last) and event.key() < last.event.key())

  kept = @steps.partition_point(step => step.event.key() < earliest.key())
  timeline = (@steps.map(step => step.event) + unseen).sorted_by(event => event.key())
  @steps.truncate(kept)
  advance(edit @steps, timeline, window)
  moves = moves_from(@steps, kept)
  @count = ladder.hard_count(timeline.map(event => event.attempt), window)

  // Nothing from before a delivery can affect the state again.
  if @steps.find_last_where(step => step.event.attempt.outcome == :delivered) is some(delivery) {
    @steps.remove_range(0, delivery)
  }

  if moves.is_empty() and @state() == before { return none }
  Change { before, after: @state(), count: @count, late, moves }
}
