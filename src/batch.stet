// Gathers all that one run's mailboxes say, by recipient.
import io
import system
import extra/mbox
import ./dsn
import ./history { Citation, Event }

pub data Skipped { message: Citation, problem: dsn.Problem }

pub data Batch {
  events: Map<Text, List<Event>> = Map(),
  skipped: List<Skipped> = [],
  message_count: Int = 0,
}

fn Batch.add(edit self, report: dsn.Report, mailbox: Str, number: Int) {
  message = Citation { id: report.message_id, mailbox, number }
  @message_count += 1
  for problem in report.problems { @skipped.push(Skipped { message, problem }) }
  for found in report.findings {
    event = Event { attempt: found.attempt, status: found.status, message }
    @events.get_or_insert(found.address, []).push(event)
  }
}

// `name` is how the report will refer to the mailbox.
pub fn Batch.read_mailbox(edit self, path: Path, name: Str, now: Moment) {
  var file = io.reader(path), messages = mbox.Reader.new(), number = 0
  messages.max_message_bytes = system.no_limit
  while messages.next(() => file.next()) is some(message) {
    if message.is_folder_data() { continue }
    number += 1
    @add(dsn.read(message.bytes, now), name, number)
  }
}

// Other mail, such as an automatic reply, is normal in a bounce mailbox, and doesn't count here.
pub fn Batch.has_unusable_report(self) -> Bool {
  @skipped.any(skipped => skipped.problem != :not_a_report)
}
