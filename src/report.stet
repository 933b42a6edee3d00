// Words and prints what each command has to say.
import io
import printf
import time
import ./batch { Batch, Skipped }
import ./history { Change, Citation, Event, Move }
import ./ladder { Outcome, State }
import ./mailing { Hold }
import ./roster { Roster }
import ./subscribers { Subscriber }

table describe(outcome: Outcome) -> Str {
  :hard      => "hard bounce"
  :soft      => "soft bounce"
  :delivered => "delivery"
}

// A sender chooses the id, so it could hold an escape sequence.
fn cite(message: Citation) -> Text {
  id = if message.id.is_empty() { "" } else { " <{message.id}>" }
  printf.replace_control_chars("{message.mailbox} #{message.number}{id}")
}

fn event_line(event: Event) -> Text {
  status = if event.status.is_empty() { "" } else { " {event.status}" }
  at = time.Timestamp.of(event.attempt.at)
  "    {at} {describe(event.attempt.outcome)}{status}, {cite(event.message)}\n"
}

fn reason(move: Move) -> Text {
  if move.causes is [only] { return "a {describe(only.attempt.outcome)}" }
  kind = if move.to.hard_only { "hard bounces" } else { "bounces" }
  "{move.causes.size} {kind} in a row within the window"
}

fn paragraph(address: Str, change: Change) -> Text {
  var text = "{address}: {change.before.name} -> {change.after.name}, count {change.count}\n"
  if not change.late.is_empty() {
    text.add("  judged again in time order, as older reports have come in\n")
    for event in change.late { text.add(event_line(event)) }
  }

  for move in change.moves {
    text.add("  {move.from.name} -> {move.to.name}: {reason(move)}\n")
    for event in move.causes { text.add(event_line(event)) }
  }

  text + "\n"
}

fn skipped_line(skipped: Skipped) -> Text {
  "skipped {cite(skipped.message)}: {skipped.problem.message}\n"
}

fn print_entries(changes: [(Text, Change)], skipped: [Skipped]) {
  // No change and no skipped message is left out.
  claim if succeeds {
    io.printed()
      == changes.flat_map(entry => paragraph(entry.0, entry.1).bytes)
        + skipped.flat_map(entry => skipped_line(entry).bytes)
  }

  io.with_stdout(add => {
    for (address, change) in changes { add(paragraph(address, change)) }
    for entry in skipped { add(skipped_line(entry)) }
  })
}

pub fn print(changes: [(Text, Change)], mail: Batch) {
  claim if succeeds { io.with_stdout returned _ }
  claim if succeeds { print_entries returned _ and io.with_stdout never failed }

  print_entries(changes, mail.skipped)
  messages = mail.message_count.with_noun("message", "messages")
  recipients = changes.size.with_noun("recipient", "recipients")
  io.with_stdout(add => add("{messages} read, {recipients} moved\n"))
}

fn release_paragraph(address: Str, from: State, at: Moment) -> Text {
  "{address}: {from.name} -> active, count 0\n"
    + "  {from.name} -> active: released by hand at {time.Timestamp.of(at)}\n\n"
}

fn releases_total(count: Int) -> Text { "{count.with_noun("recipient", "recipients")} moved\n" }

pub fn print_releases(moved: [(Text, State)], at: Moment) {
  claim if succeeds {
    io.printed()
      == moved.flat_map(entry => release_paragraph(entry.0, entry.1, at).bytes)
        + releases_total(moved.size).bytes
  }

  io.with_stdout(add => {
    for (address, from) in moved { add(release_paragraph(address, from, at)) }
    add(releases_total(moved.size))
  })
}

fn forgotten_line(address: Str, state: State) -> Text { "{address}: forgotten, was {state.name}\n" }

fn forgotten_total(count: Int) -> Text {
  gap = if count == 0 { "" } else { "\n" }
  "{gap}{count.with_noun("recipient", "recipients")} forgotten\n"
}

pub fn print_forgotten(forgotten: [(Text, State)]) {
  claim if succeeds {
    io.printed()
      == forgotten.flat_map(entry => forgotten_line(entry.0, entry.1).bytes)
        + forgotten_total(forgotten.size).bytes
  }

  io.with_stdout(add => {
    for (address, state) in forgotten { add(forgotten_line(address, state)) }
    add(forgotten_total(forgotten.size))
  })
}

fn due_line(subscriber: Subscriber) -> List<u8> { concat([subscriber.line, "\n"]) }

pub fn print_due(due: [Subscriber]) {
  claim if succeeds {
    io.printed() == due.flat_map(subscriber => due_line(subscriber))
  }

  io.with_stdout(add => for subscriber in due { add(due_line(subscriber)) })
}

fn held_line(hold: Hold) -> Text {
  due_from = match hold.wait {
    :until(end) => "{time.Timestamp.of(end)}"
    :endless => "never"
  }

  "{hold.address}\t{hold.state.name}\t{due_from}\n"
}

pub fn print_held(held: [Hold]) {
  claim if succeeds { io.printed() == held.flat_map(hold => held_line(hold).bytes) }

  io.with_stdout(add => for hold in held { add(held_line(hold)) })
}

// A line for each recipient, in order of address: the address, the state and the count.
pub fn listing(roster: Roster) -> Text {
  var lines = roster.recipients.map((address, recipient) => {
    "{address}\t{recipient.state().name}\t{recipient.count}\n"
  })

  lines.sort()
  lines.join("")
}

pub fn print_list(roster: Roster) { io.with_stdout(add => add(listing(roster))) }
