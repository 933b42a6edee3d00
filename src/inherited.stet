// What a recipient's history held when earlier versions last saved it. They judged some reports
// differently, so the history itself can't tell that it has those already. This outlasts the
// history's steps, since a report may now have a later time than the step that a delivery dropped.
import json { Json }
import ./history { Event, History, accounts_for }
import ./ladder { Attempt }

// A report on a recipient as it's judged today, and the attempt that earlier versions found in it.
pub data Reading { event: Event, former: Attempt }

pub data Bounce { attempt: Attempt, id: Text }

// `delivered_at` is the time of the delivery that the history began with.
pub data Inherited { delivered_at: Moment?, bounces: Set<Bounce> }

pub Inherited is Json

// Whether this is a bounce that `history` accounts for, as earlier versions judged it.
pub spec fn was_counted(history: History, reading: Reading) -> Bool {
  reading.event.attempt.outcome != :delivered
    and reading.former.outcome != :delivered
    and accounts_for(history.steps, Event { ..reading.event, attempt: reading.former })
}

pub fn Inherited.of(history: History) -> Inherited {
  claim every reading: Reading { result.has(reading) == was_counted(history, reading) }

  var inherited = Inherited { delivered_at: none, bounces: Set() }
  for index, step in history.steps {
    attempt = step.event.attempt
    if index == 0 and attempt.outcome == :delivered {
      inherited.delivered_at = attempt.at
    } else {
      inherited.bounces.add(Bounce { attempt, id: step.event.message.id })
    }
  }

  inherited
}

// Whether earlier versions would have found nothing new in this bounce. Deliveries are judged as
// they always were, so they're left to the history.
pub fn Inherited.has(self, reading: Reading) -> Bool {
  if reading.event.attempt.outcome == :delivered or reading.former.outcome == :delivered {
    return false
  }

  (@delivered_at is some(at) and reading.former.at <= at)
    or @bounces.has(Bounce { attempt: reading.former, id: reading.event.message.id })
}
