// What earlier versions had counted of a recipient's mail. A version is one of the file of states,
// which is now at 5. Version 1 read some reports differently from today, and so did versions 2 to 4
// (see old_rules.stet), so a history can't tell by itself that it has those already.
import json { Json }
import ./history { Event, History, accounts_for }
import ./ladder { Attempt }

// The attempt that version 1 found in a report, and the one that versions 2 to 4 found.
pub data AttemptsBeforeV5 { v1: Attempt, v2_to_v4: Attempt }

// A report on a recipient as it's judged today, and as it was before version 5.
pub data Reading { event: Event, before_v5: AttemptsBeforeV5 }

// Whether this is a bounce today, and was one to the version that found `old_attempt` in it.
fn is_bounce(event: Event, old_attempt: Attempt) -> Bool {
  event.attempt.outcome != :delivered and old_attempt.outcome != :delivered
}

fn was_bounce_up_to(event: Event, old_attempt: Attempt, at: Moment) -> Bool {
  is_bounce(event, old_attempt) and old_attempt.at <= at
}

// Whether this is dated no later than `at`, or is a bounce that earlier versions dated so.
pub fn Reading.is_up_to(self, at: Moment) -> Bool {
  @event.attempt.at <= at
    or was_bounce_up_to(@event, @before_v5.v1, at)
    or was_bounce_up_to(@event, @before_v5.v2_to_v4, at)
}

pub data Bounce { attempt: Attempt, id: Text }

// What a history held when one version last saved it. `reset_at` is the time of the delivery or
// release that it began with. This outlasts the history's steps, since a report may now have a
// later time than the step that a delivery dropped.
pub data CountedByOneVersion { reset_at: Moment?, bounces: Set<Bounce> }

pub CountedByOneVersion is Json { reset_at as "delivered_at" }

// Whether this is a bounce that `history` accounts for or has set aside, when it's read as
// `old_attempt`.
pub spec fn was_counted(history: History, event: Event, old_attempt: Attempt) -> Bool {
  event.attempt.outcome != :delivered
    and old_attempt.outcome != :delivered
    and (accounts_for(history.steps, Event { ..event, attempt: old_attempt })
      or (history.released_at is some(at) and old_attempt.at <= at))
}

pub fn CountedByOneVersion.of(history: History) -> CountedByOneVersion {
  claim every event: Event, old_attempt: Attempt {
    result.has(event, old_attempt) == was_counted(history, event, old_attempt)
  }

  var counted = CountedByOneVersion { reset_at: history.released_at, bounces: Set() }
  for index, step in history.steps {
    invariant counted.reset_at
      == if index > 0 and history.steps[0].event.attempt.outcome == :delivered {
        history.steps[0].event.attempt.at
      } else {
        history.released_at
      }

    invariant every bounce in counted.bounces {
      any i in 0..index {
        history.steps[i].event.attempt == bounce.attempt
          and history.steps[i].event.message.id == bounce.id
      }
    }

    invariant every i in 0..index {
      history.steps[i].event.attempt.outcome == :delivered or counted.bounces.has(Bounce {
        attempt: history.steps[i].event.attempt,
        id: history.steps[i].event.message.id,
      })
    }

    attempt = step.event.attempt
    if index == 0 and attempt.outcome == :delivered {
      counted.reset_at = attempt.at
    } else {
      counted.bounces.add(Bounce { attempt, id: step.event.message.id })
    }
  }

  counted
}

// Whether the version that found `old_attempt` in this bounce would have found nothing new. A
// delivery is never passed over, since it has to reset the count, so that's left to the history.
pub fn CountedByOneVersion.has(self, event: Event, old_attempt: Attempt) -> Bool {
  if not is_bounce(event, old_attempt) { return false }
  (@reset_at is some(at) and old_attempt.at <= at)
    or @bounces.has(Bounce { attempt: old_attempt, id: event.message.id })
}

pub spec fn CountedByOneVersion.has_time(self, at: Moment) -> Bool {
  @reset_at == at or any bounce in @bounces { bounce.attempt.at == at }
}

fn CountedByOneVersion.latest(self) -> Moment? {
  claim every event: Event, old_attempt: Attempt {
    not @has(event, old_attempt)
      or (result is some(at) and was_bounce_up_to(event, old_attempt, at))
  }

  claim if result is some(at) { @has_time(at) }

  later_time(@reset_at, @bounces.map(bounce => bounce.attempt.at).max())
}

// What version 1 had counted, and what versions 2 to 4 had. Each is none if the states didn't have
// the recipient when that version last saved them.
pub data CountedBeforeV5 { v1: CountedByOneVersion?, v2_to_v4: CountedByOneVersion? }

pub CountedBeforeV5 is Json {
  v1 as "first"
  v2_to_v4 as "later"
}

// Whether earlier versions would have found nothing new in this bounce.
pub fn CountedBeforeV5.has(self, reading: Reading) -> Bool {
  (@v1 is some(counted) and counted.has(reading.event, reading.before_v5.v1))
    or (@v2_to_v4 is some(counted) and counted.has(reading.event, reading.before_v5.v2_to_v4))
}

pub spec fn CountedBeforeV5.has_time(self, at: Moment) -> Bool {
  (@v1 is some(counted) and counted.has_time(at))
    or (@v2_to_v4 is some(counted) and counted.has_time(at))
}

// The time of the latest report or release that earlier versions recorded.
pub fn CountedBeforeV5.latest(self) -> Moment? {
  claim every reading: Reading {
    not @has(reading) or (result is some(at) and reading.is_up_to(at))
  }

  claim if result is some(at) { @has_time(at) }

  later_time(@v1?.latest(), @v2_to_v4?.latest())
}

pub fn later_time(one: Moment?, other: Moment?) -> Moment? {
  if one is some(a) and other is some(b) { max(a, b) } else { one else other }
}
