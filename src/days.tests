// Times and events for tests that count in whole days.
import ./history { Citation, Event }
import ./ladder { Attempt, Outcome }

pub fn start_of(day: Int) -> Moment { Moment.epoch() + 24h * day }

pub fn event_on(day: Int, outcome: Outcome, id: Str = "") -> Event {
  attempt = Attempt { at: start_of(day), outcome }
  Event { attempt, status: "", message: Citation { id, mailbox: "in", number: 1 } }
}
