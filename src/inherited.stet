// What a recipient's history held when earlier versions last saved it. They judged some reports
// differently, so the history itself can't tell that it has those already. This outlasts the
// history's steps, since a report may now have a later time than the step that a delivery dropped.
import json { Json }
import ./history { Event, History, accounts_for }
import ./ladder { Attempt }

// A report on a recipient as it's judged today, and the attempt that earlier versions found in it.
pub data Reading { event: Event, former: Attempt }

// Whether today's version and the earlier ones both take this for a bounce.
fn Reading.is_bounce(self) -> Bool {
  @event.attempt.outcome != :delivered and @former.outcome != :delivered
}

// Whether this is dated no later than `at`, or is a bounce that earlier versions dated so.
pub fn Reading.is_up_to(self, at: Moment) -> Bool {
  @event.attempt.at <= at or (@is_bounce() and @former.at <= at)
}

pub data Bounce { attempt: Attempt, id: Text }

// `delivered_at` is the time of the delivery that the history began with.
pub data Inherited { delivered_at: Moment?, bounces: Set<Bounce> }

pub Inherited is Json

// Whether this is a bounce that `history` accounts for, as earlier versions judged it.
pub spec fn was_counted(history: History, reading: Reading) -> Bool {
  reading.event.attempt.outcome != :delivered
    and reading.former.outcome != :delivered
    and accounts_for(history.steps, Event { ..reading.event, attempt: reading.former })
}

pub fn Inherited.of(history: History) -> Inherited {
  claim every reading: Reading { result.has(reading) == was_counted(history, reading) }

  var inherited = Inherited { delivered_at: none, bounces: Set() }
  for index, step in history.steps {
    attempt = step.event.attempt
    if index == 0 and attempt.outcome == :delivered {
      inherited.delivered_at = attempt.at
    } else {
      inherited.bounces.add(Bounce { attempt, id: step.event.message.id })
    }
  }

  inherited
}

// Whether earlier versions would have found nothing new in this bounce. Deliveries are judged as
// they always were, so they're left to the history.
pub fn Inherited.has(self, reading: Reading) -> Bool {
  if not reading.is_bounce() { return false }
  (@delivered_at is some(at) and reading.former.at <= at)
    or @bounces.has(Bounce { attempt: reading.former, id: reading.event.message.id })
}

// The time of the latest report that earlier versions recorded.
pub fn Inherited.latest(self) -> Moment? {
  claim every reading: Reading {
    not @has(reading) or (result is some(at) and reading.is_up_to(at))
  }

  claim if result is some(at) {
    @delivered_at == at or any bounce in @bounces { bounce.attempt.at == at }
  }

  later_of(@delivered_at, @bounces.map(bounce => bounce.attempt.at).max())
}

pub fn later_of(one: Moment?, other: Moment?) -> Moment? {
  if one is some(first) and other is some(second) { max(first, second) } else { one else other }
}
