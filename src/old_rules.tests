import ./dsn { now, read, report_of, summary }
import ./ladder { Outcome }

const full_mailbox = "failed\nStatus: 5.0.0\nDiagnostic-Code: smtp; 552 5.2.2"
const over_quota = "failed\nStatus: 5.0.0\nDiagnostic-Code: smtp; 452 4.2.2"
const blocked_or_unknown = "failed\nStatus: 5.7.1\nStatus: 5.1.1"
const full_twice = "failed\nStatus: 4.2.2\nStatus: 5.2.2"

// The outcome that a recipient's fields come to today, and came to in each earlier version.
table Saying   | fields: Str             | today: Outcome? | v2_to_v4: Outcome? | v1: Outcome? {
  unknown_user | "failed\nStatus: 5.1.1" | :hard           | :hard              | :hard
  timed_out    | "failed\nStatus: 4.4.7" | :soft           | :soft              | :soft
  blocked      | "failed\nStatus: 5.7.1" | :soft           | :soft              | :hard
  explained    | full_mailbox            | :soft           | :soft              | :hard
  temporary    | over_quota              | :soft           | :hard              | :hard
  delayed      | "delayed"               | none            | none               | :soft
  delivered    | "delivered"             | :delivered      | :delivered         | :delivered
  now_unclear  | blocked_or_unknown      | none            | none               | :hard
  now_clear    | full_twice              | :soft           | :soft              | none
}

fn report_saying(entries: [(Int, Saying)]) -> Text {
  report_of(entries.map(((day, saying)) => {
    "Final-Recipient: ann@x\nLast-Attempt-Date: {day} Mar 2026 09:00 GMT\nAction: {saying.fields}"
  }))
}

// The latest delivery, or else the first of the mildest bounces.
fn standing(outcomes: [(Int, Outcome?)]) -> Attempt? {
  for outcome in [Outcome.delivered, Outcome.soft, Outcome.hard] {
    days = outcomes.filter(entry => entry.1 == outcome).map(entry => entry.0)
    day = (if outcome == :delivered { days.max() } else { days.first() }) else continue
    return Attempt { at: now - 24h * (10 - day) + 9h, outcome }
  }

  none
}

test "a finding says what each earlier version found, whichever entries stood for the address" {
  entries = [(2, each(Saying.all)), (3, each(Saying.all)), (1, each(Saying.all))][..each(1..=3)]
  found = read(report_saying(entries), now).findings.first()
  attempt = standing(entries.map(((day, saying)) => (day, saying.today)))
  if entries.any(entry => entry.1 == :delayed) and attempt?.outcome != :delivered {
    expect found is none
  } else {
    v1 = standing(entries.map(((day, saying)) => (day, saying.v1)))
    v2_to_v4 = standing(entries.map(((day, saying)) => (day, saying.v2_to_v4)))
    expect found?.attempt == attempt
    expect found?.before_v5.v1 == attempt.map(today => v1 else today)
    expect found?.before_v5.v2_to_v4 == attempt.map(today => v2_to_v4 else today)
  }
}

test "a warning that stands for a soft bounce doesn't change whether its report is listed" {
  expect summary(report_saying([(2, :timed_out), (20, :delayed)])) == ""
  expect summary(report_saying([(20, :timed_out), (2, :delayed)])) == "in_the_future"
  expect summary(report_saying([(2, :blocked), (20, :delayed)])) == "in_the_future"
}
