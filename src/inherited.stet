// What a recipient's history held when earlier versions last saved it. They read some reports
// differently, so the history itself can't tell that it has those already. This outlasts the
// history's steps, since a report may now have a later time than the step that a delivery dropped.
import json { Json }
import ./history { Event, History, accounts_for }
import ./ladder { Attempt }

// The attempts that earlier versions found in a report. `first` is for those that saved version 1
// of the states, and `later` for those that saved versions 2 to 4.
pub data Former { first: Attempt, later: Attempt }

// A report on a recipient as it's judged today, and as it was before.
pub data Reading { event: Event, former: Former }

// Whether this is a bounce today, and was one to the version that found `then` in it.
fn is_bounce(event: Event, then: Attempt) -> Bool {
  event.attempt.outcome != :delivered and then.outcome != :delivered
}

fn was_bounce_up_to(event: Event, then: Attempt, at: Moment) -> Bool {
  is_bounce(event, then) and then.at <= at
}

// Whether this is dated no later than `at`, or is a bounce that earlier versions dated so.
pub fn Reading.is_up_to(self, at: Moment) -> Bool {
  @event.attempt.at <= at
    or was_bounce_up_to(@event, @former.first, at)
    or was_bounce_up_to(@event, @former.later, at)
}

pub data Bounce { attempt: Attempt, id: Text }

// `reset_at` is the time of the delivery or release that the history began with.
pub data Counted { reset_at: Moment?, bounces: Set<Bounce> }

pub Counted is Json { reset_at as "delivered_at" }

// Whether this is a bounce that `history` accounts for or has set aside, when it's read as `then`.
pub spec fn was_counted(history: History, event: Event, then: Attempt) -> Bool {
  event.attempt.outcome != :delivered
    and then.outcome != :delivered
    and (accounts_for(history.steps, Event { ..event, attempt: then })
      or (history.released_at is some(at) and then.at <= at))
}

pub fn Counted.of(history: History) -> Counted {
  claim every event: Event, then: Attempt {
    result.has(event, then) == was_counted(history, event, then)
  }

  var counted = Counted { reset_at: history.released_at, bounces: Set() }
  for index, step in history.steps {
    invariant counted.reset_at
      == if index > 0 and history.steps[0].event.attempt.outcome == :delivered {
        history.steps[0].event.attempt.at
      } else {
        history.released_at
      }

    invariant every bounce in counted.bounces {
      any i in 0..index {
        history.steps[i].event.attempt == bounce.attempt
          and history.steps[i].event.message.id == bounce.id
      }
    }

    invariant every i in 0..index {
      history.steps[i].event.attempt.outcome == :delivered or counted.bounces.has(Bounce {
        attempt: history.steps[i].event.attempt,
        id: history.steps[i].event.message.id,
      })
    }

    attempt = step.event.attempt
    if index == 0 and attempt.outcome == :delivered {
      counted.reset_at = attempt.at
    } else {
      counted.bounces.add(Bounce { attempt, id: step.event.message.id })
    }
  }

  counted
}

// Whether the version that found `then` in this bounce would have found nothing new. A delivery is
// never passed over, since it has to reset the count, so that's left to the history.
pub fn Counted.has(self, event: Event, then: Attempt) -> Bool {
  if not is_bounce(event, then) { return false }
  (@reset_at is some(at) and then.at <= at)
    or @bounces.has(Bounce { attempt: then, id: event.message.id })
}

pub spec fn Counted.has_time(self, at: Moment) -> Bool {
  @reset_at == at or any bounce in @bounces { bounce.attempt.at == at }
}

fn Counted.latest(self) -> Moment? {
  claim every event: Event, then: Attempt {
    not @has(event, then) or (result is some(at) and was_bounce_up_to(event, then, at))
  }

  claim if result is some(at) { @has_time(at) }

  later_of(@reset_at, @bounces.map(bounce => bounce.attempt.at).max())
}

// What the versions of each of `Former`'s fields had counted, if they knew the recipient.
pub data Inherited { first: Counted?, later: Counted? }

pub Inherited is Json

// Whether earlier versions would have found nothing new in this bounce.
pub fn Inherited.has(self, reading: Reading) -> Bool {
  (@first is some(counted) and counted.has(reading.event, reading.former.first))
    or (@later is some(counted) and counted.has(reading.event, reading.former.later))
}

pub spec fn Inherited.has_time(self, at: Moment) -> Bool {
  (@first is some(counted) and counted.has_time(at))
    or (@later is some(counted) and counted.has_time(at))
}

// The time of the latest report or release that earlier versions recorded.
pub fn Inherited.latest(self) -> Moment? {
  claim every reading: Reading {
    not @has(reading) or (result is some(at) and reading.is_up_to(at))
  }

  claim if result is some(at) { @has_time(at) }

  later_of(@first?.latest(), @later?.latest())
}

pub fn later_of(one: Moment?, other: Moment?) -> Moment? {
  if one is some(first) and other is some(second) { max(first, second) } else { one else other }
}
