import ./days { event_on, start_of }
import ./ladder { Outcome }
import ./old_counts { AttemptsBeforeV5 }
import ./report

// A report that every version reads the same.
fn on(day: Int, outcome: Outcome) -> Reading {
  event = event_on(day, outcome)
  Reading { event, before_v5: AttemptsBeforeV5 { v1: event.attempt, v2_to_v4: event.attempt } }
}

test "any roster that mail leads to is read back as it was saved" (
  runs: List<(List<(Text, Reading)>, Window)>,
) {
  var roster = Roster.new()
  for (mail, window) in runs {
    var readings = Map<Text, List<Reading>>()
    for (address, reading) in mail { readings.get_or_insert(address, []).push(reading) }
    _ = roster.record(readings, window)
    expect Roster.decode(roster.encode()) == roster
    upgraded = Roster.decode(json.encode(RosterV1 { recipients: roster.recipients }))
    expect upgraded.recipients == roster.recipients
    expect Roster.decode(upgraded.encode()) == upgraded
  }
}

test "a run leaves alone whoever its mail doesn't name" {
  var roster = Roster.new()
  _ = roster.record(Map.of_pairs([("cy", [on(0, :hard)]), ("bob", [on(0, :hard)])]), 48h)
  changes = roster.record(Map.of_pairs([("cy", [on(2, :hard)]), ("ann", [on(1, :soft)])]), 48h)
  expect changes.map(((address, _)) => address) == ["ann", "cy"]
  expect report.listing(roster) == "ann\tretry\t0\nbob\tretry\t1\ncy\tbackoff\t2\n"
}

test "states from before there were releases or prunes are read as they were saved" {
  version = each("2", "3")
  var history = History.new()
  _ = history.record([event_on(0, :hard)], 48h)
  recipients = json.encode(Map.of_pairs([("ann", history)]))
  counted = json.encode(CountedByOneVersion.of(history))
  fields = `"recipients":` + recipients + `,"inherited":{"ann":`
  both = `{"first":` + counted + `,"later":` + counted + "}"
  expect Roster.decode(`{"stet_version":` + version + "," + fields + counted + "}}\n").encode()
    == `{"stet_version":5,` + fields + both + `},"forgotten_up_to":{}}` + "\n"
}

fn Roster.feed(edit self, address: Text, readings: List<Reading>) {
  _ = @record(Map.of_pairs([(address, readings)]), 30 * 24h)
}

test "only a report that's later than all the forgotten ones brings an address back" {
  (reading, listing) = each(
    (on(1, :hard), ""),
    (on(2, :hard), ""),
    (on(3, :soft), ""),
    (on(3, :delivered), ""),
    (on(4, :hard), "ann\tretry\t1\n"),
    (on(4, :delivered), "ann\tactive\t0\n"),
  )
  var roster = Roster.new()
  roster.feed("ann", [on(1, :hard), on(3, :hard)])
  expect roster.prune(Set()) == [("ann", :backoff)]
  roster.feed("ann", [reading])
  roster.feed("ann", [on(1, :hard), on(3, :hard)])
  expect report.listing(roster) == listing
}

test "a release still holds once its address is forgotten" {
  var roster = Roster.new()
  roster.feed("ann", [on(1, :hard)])
  _ = roster.release(["ann"], start_of(5))
  expect roster.prune(Set()) == [("ann", :active)]
  roster.feed("ann", [on(1, :hard), on(4, :hard), on(5, :hard)])
  expect report.listing(roster) == ""
  roster.feed("ann", [on(5, :hard), on(6, :hard)])
  expect report.listing(roster) == "ann\tretry\t1\n"
}

test "a forgotten bounce doesn't count at a later time than version 1 gave it" {
  (outcome, listing) = each((Outcome.soft, ""), (Outcome.delivered, "ann\tactive\t0\n"))
  var earlier = Roster.new()
  earlier.feed("ann", [on(1, :hard)])
  var roster = Roster.decode(json.encode(RosterV1 { recipients: earlier.recipients }))
  _ = roster.prune(Set())
  expect roster.counted_before_v5.is_empty()
  roster.feed("ann", [Reading { ..on(2, outcome), before_v5: on(1, :hard).before_v5 }])
  expect report.listing(roster) == listing
}

type Person = ann | bob
type Day = Int where 0 <= it <= 9
type Action = feed(Person, Day, Outcome) | release(Person, Day) | prune(Person)

// The model never prunes. It builds each history anew, from what's dated after the time up to which
// its address was last forgotten.
test "after any prunes, everyone stands where their later reports alone would put them" (
  actions: List<Action>,
) {
  var roster = Roster.new(), fed = List<(Text, Reading)>()
  var latest = Map<Text, Int>(), released = Map<Text, Int>(), forgotten = Map<Text, Int>()
  for action in actions {
    match action {
      :feed(person, number, outcome) => {
        roster.feed(person.name, [on(number, outcome)])
        fed.push((person.name, on(number, outcome)))
        latest[person.name] = max(latest.get(person.name) else 0, number)
      }
      :release(person, number) => {
        _ = roster.release([person.name], start_of(number)) catch _ { continue }
        released[person.name] = number
        latest[person.name] = number
      }
      :prune(subscriber) => {
        _ = roster.prune(Set.of([copy subscriber.name]))
        for address, number in latest {
          if address != subscriber.name { forgotten[address] = number }
        }
      }
    }

    var model = Roster.new()
    for address, number in latest {
      if forgotten.get(address) == number { continue }
      start = max(forgotten.get(address) else -1, released.get(address) else -1)
      later =
        fed.filter(((to, reading)) => to == address and reading.event.attempt.at > start_of(start))
      model.recipients[address] = History.new()
      model.feed(address, later.map(((_, reading)) => reading))
    }

    expect report.listing(roster) == report.listing(model)
    expect Roster.decode(roster.encode()) == roster
  }
}
