import ./days { event_on, start_of }
import ./history { Event }
import ./ladder { Outcome }

const month: Window = 30 * 24h

// Each letter is a day, from day 0: h is a hard bounce, s a soft one, d a delivery and . nothing.
fn history_of(days: Str, window: Window = month) -> History {
  var events = List<Event>()
  for number, letter in days.bytes {
    outcome: Outcome = match letter {
      'h' => :hard
      's' => :soft
      'd' => :delivered
      else => continue
    }

    events.push(event_on(number, outcome))
  }

  var history = History.new()
  _ = history.record(events, window)
  history
}

fn wait_after(days: Str, window: Window = month) -> Wait? { Wait.of(history_of(days), window) }

test "an active address never waits, and a quarantined one always does" {
  expect wait_after(each("", "d", "hhhhd")) is none
  expect wait_after(each("hhhh", "hhhhs")) == :endless
  expect not Wait.endless.is_over(start_of(each(-100_000, 0, 100_000)))
}

test "a wait is over from the moment that it ends" {
  expect Wait.until(start_of(1)).is_over(start_of(1))
  expect not Wait.until(start_of(1)).is_over(start_of(1) - 1us)
}

test "retry waits 12 hours from the latest bounce" {
  expect wait_after(each("..h", "..s", "hdh")) == :until(start_of(2) + 12h)
  expect Wait.of(history_of("h.h", window: 24h), month) == :until(start_of(2) + 12h)
}

test "backoff waits 2 days after a hard bounce, and longer for each soft one in a row" {
  (days, wait) = each(
    ("hh", 2),
    ("ssssh", 2),
    ("hs", 1),
    ("ssshs", 1),
    ("ss", 2),
    ("ssdss", 2),
    ("hsss", 4),
    ("ssss", 8),
    ("sssssss", 8),
  )
  expect wait_after(days) == :until(start_of(days.size - 1 + wait))
}

test "the row of soft bounces has to be within the window of the latest, which includes its ends" {
  (window, wait) = each((72h, 8), (72h - 1us, 4), (24h, 2), (1s, 1))
  expect wait_after("ssss", window) == :until(start_of(3 + wait))
}

test "suspension waits 10 days, doubled for each later bounce up to 160, whatever the window" {
  (days, wait) = each(
    ("hhh", 10),
    ("sssshhh", 10),
    ("hhhs", 20),
    ("hhhsh", 40),
    ("hhhshh", 80),
    ("hhhshhs", 160),
    ("hhh" + "s".repeat(70), 160),
    ("hhh" + ".".repeat(40) + "h", 20),
    ("hhhssdhhh", 10),
  )
  expect wait_after(days, each(1s, month)) == :until(start_of(days.size - 1 + wait))
}
