import ./days { event_on, start_of }

const week: Window = 7 * 24h

fn history_of(events: [Event]) -> History {
  var history = History.new()
  _ = history.record(events, week)
  history
}

test "each move cites the messages that it took" {
  (first, second, third) = (event_on(0, :soft), event_on(1, :hard), event_on(2, :delivered))
  var history = History.new()
  change = history.record([third, first, second], week) else panic("no change")
  expect change.moves == [
    Move { from: :active, to: :retry, causes: [first] },
    Move { from: :retry, to: :backoff, causes: [first, second] },
    Move { from: :backoff, to: :active, causes: [third] },
  ]
  expect history.steps == [Step { event: third, state: :active }]
}

test "a message counts once, wherever it's found" {
  bounce = event_on(0, :hard, "a")
  copied = Event { ..bounce, message: Citation { id: "a", mailbox: "archive", number: 9 } }
  var history = history_of([bounce, copied])
  expect history.record([copied], week) is none
  expect history.steps == [Step { event: bounce, state: :retry }]
}

test "bounces from before a delivery don't come back" {
  events = [event_on(0, :hard), event_on(1, :hard), event_on(2, :delivered)]
  var history = history_of(events)
  expect history.record(events, week) is none
  expect history.state() == :active and history.count == 0
}

test "a delivery prevails over a bounce at the same moment" {
  expect history_of([event_on(0, :delivered, "a"), event_on(0, :hard, "b")]).state() == :active
}

test "a late report undoes a suspension that it interrupts" {
  (outcome, after) = each((Outcome.delivered, State.retry), (Outcome.soft, State.backoff))
  var history = history_of([event_on(0, :hard), event_on(1, :hard), event_on(3, :hard)])
  change = history.record([event_on(2, outcome)], week) else panic("no change")
  expect (change.before, change.after, change.count) == (State.suspended, after, 1)
  expect change.late == [event_on(2, outcome)]
}

test "a new window leaves the earlier steps alone" {
  var history = history_of([event_on(0, :hard), event_on(2, :hard), event_on(4, :hard)])
  expect history.record([event_on(6, :hard)], 24h) is none
  expect history.state() == :suspended and history.count == 1
}

test "a release starts afresh, and no report that's dated up to it counts" {
  bounces = [event_on(0, :hard), event_on(1, :hard), event_on(2, :hard), event_on(3, :hard)]
  var history = history_of(bounces[..each(0..=4)])
  history.release(start_of(5))
  expect history.state() == :active and history.count == 0
  expect history.record(
    bounces + [event_on(4, :soft), event_on(5, :hard), event_on(5, :soft, "a")],
    week,
  ) is none
  expect history.steps.is_empty()

  change = history.record([event_on(5, :hard), event_on(6, :hard)], week) else panic("no change")
  expect (change.after, change.count, change.late.size) == (State.retry, 1, 0)
}

// Few days and ids, so that ties, repeats and the window's edge come up often.
type Day = Int where 0 <= it <= 11
type Mail { day: Day, kind: Kind, has_id: Bool }

// Most are hard, so that the upper rungs are reached.
table Kind       | outcome: Outcome {
  unknown_user   | :hard
  unknown_domain | :hard
  bad_address    | :hard
  disabled       | :hard
  full           | :soft
  delivered      | :delivered
}

fn Mail.event(self) -> Event {
  event_on(@day, @kind.outcome, if @has_id { "a" } else { "" })
}

// The rung and the count, worked out from README.md and NOTES.md with all the mail at hand.
fn model(mails: [Mail]) -> (Int, Int) {
  var rung = 0, bounce_days = List<Int>(), hard_days = List<Int>()
  for day in 0..=11 {
    for outcome in [Outcome.hard, Outcome.soft, Outcome.delivered] {
      for has_id in [false, true] {
        if not mails.any(m => m.day == day and m.kind.outcome == outcome and m.has_id == has_id) {
          continue
        }

        if outcome == :hard { hard_days.push(day) } else { hard_days.clear() }
        if outcome == :delivered { bounce_days.clear() } else { bounce_days.push(day) }
        hard_days.retain(earlier => day - earlier <= 7)
        bounce_days.retain(earlier => day - earlier <= 7)
        run = if rung < 2 { bounce_days.size } else { hard_days.size }
        if outcome == :delivered { rung = 0 } else if run > rung and rung < 4 { rung += 1 }
      }
    }
  }

  (rung, hard_days.size)
}

test "mail in any order and any batches matches a simple model" (batches: List<List<Mail>>) {
  var history = History.new(), so_far = List<Mail>()
  for batch in batches {
    before = history.state()
    events = batch.map(mail => mail.event())
    change = history.record(events, week)
    so_far.extend(batch)
    expect (Int(history.state()), history.count) == model(so_far)
    if history.state() != before {
      told = change else panic("no change")
      expect (told.before, told.after) == (before, history.state())
      expect not told.moves.is_empty() or not told.late.is_empty()
    }

    expect history.record(events, week) is none
  }
}

type Batch { mail: List<Mail>, release_on: Day? }

test "in the simple model, a release is a delivery" (batches: List<Batch>) {
  var history = History.new(), so_far = List<Mail>()
  for batch in batches {
    _ = history.record(batch.mail.map(mail => mail.event()), week)
    so_far.extend(batch.mail)
    if batch.release_on is some(day) {
      delivery = Mail { day, kind: :delivered, has_id: false }
      at = delivery.event().attempt.at
      is_too_early = so_far.any(mail => mail.day > day)
      expect (history.latest() is some(latest) and latest > at) == is_too_early
      if not is_too_early {
        history.release(at)
        so_far.push(delivery)
      }
    }

    expect (Int(history.state()), history.count) == model(so_far)
  }
}
