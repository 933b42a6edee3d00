import ./history { Citation }
import ./ladder { Attempt, Outcome }

fn on(day: Int, outcome: Outcome) -> Reading {
  attempt = Attempt { at: Moment.epoch() + 24h * day, outcome }
  event = Event { attempt, status: "", message: Citation { id: "", mailbox: "in", number: 1 } }
  Reading { event, former: attempt }
}

test "any roster that mail leads to is read back as it was saved" (
  runs: List<(List<(Text, Reading)>, Window)>,
) {
  var roster = Roster.new()
  for (mail, window) in runs {
    var events = Map<Text, List<Reading>>()
    for (address, event) in mail { events.get_or_insert(address, []).push(event) }
    _ = roster.record(events, window)
    expect Roster.decode(roster.encode()) == roster
    upgraded = Roster.decode(json.encode(RosterV1 { recipients: roster.recipients }))
    expect upgraded.recipients == roster.recipients
    expect Roster.decode(upgraded.encode()) == upgraded
  }
}

test "a run leaves alone whoever its mail doesn't name" {
  var roster = Roster.new()
  _ = roster.record(Map.of_pairs([("cy", [on(0, :hard)]), ("bob", [on(0, :hard)])]), 48h)
  changes = roster.record(Map.of_pairs([("cy", [on(2, :hard)]), ("ann", [on(1, :soft)])]), 48h)
  expect changes.map(((address, _)) => address) == ["ann", "cy"]
  expect roster.listing() == "ann\tretry\t0\nbob\tretry\t1\ncy\tbackoff\t2\n"
}

test "states from before there were releases are read as they were saved" {
  var history = History.new()
  _ = history.record([on(0, :hard).event], 48h)
  recipients = json.encode(Map.of_pairs([("ann", history)]))
  inherited = json.encode(Map.of_pairs([("ann", Inherited.of(history))]))
  fields = `"recipients":` + recipients + `,"inherited":` + inherited + "}\n"
  expect Roster.decode(`{"stet_version":2,` + fields).encode() == `{"stet_version":3,` + fields
}
