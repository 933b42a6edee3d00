// Gathers all that one run's mailboxes say, by recipient.
import io
import system
import extra/mbox
import ./dsn
import ./history { Citation, Event }
import ./old_counts { Reading }
import ./problems { Problem }

pub data Skipped { message: Citation, problem: Problem }

pub data Batch {
  readings: Map<Text, List<Reading>> = Map(),
  skipped: List<Skipped> = [],
  message_count: Int = 0,
}

spec fn Batch.readings_of(self, address: Text) -> [Reading] { @readings.get(address) else [] }

spec fn readings_in(findings: [dsn.Finding], address: Text, message: Citation) -> [Reading] {
  own = findings.filter(found => found.address == address)
  own.map(found => {
    event = Event { attempt: found.attempt, status: found.status, message }
    Reading { event, before_v5: found.before_v5 }
  })
}

fn Batch.add(edit self, report: dsn.Report, mailbox: Str, number: Int) {
  spec cited = Citation { id: report.message_id, mailbox, number }

  // Each finding is filed under its own address and cites this message, and no problem is dropped.
  claim every address: Text {
    @readings_of(address)
      == (old self).readings_of(address) + readings_in(report.findings, address, cited)
  }

  // A message that has only delay warnings has no findings, and so names nobody to the states.
  claim if report.findings.is_empty() { identical(@readings, old @readings) }

  claim @skipped
    == old @skipped + report.problems.map(problem => Skipped { message: cited, problem })

  message = Citation { id: report.message_id, mailbox, number }
  @message_count += 1
  for problem in report.problems { @skipped.push(Skipped { message, problem }) }
  for at, found in report.findings {
    invariant every address: Text {
      @readings_of(address)
        == (old self).readings_of(address) + readings_in(report.findings[..at], address, cited)
    }

    event = Event { attempt: found.attempt, status: found.status, message }
    @readings.get_or_insert(found.address, []).push(Reading { event, before_v5: found.before_v5 })
  }
}

// A mailbox's file, with the size and the last bytes of what has been read from it.
type Source { file: io.Reader, size: Int = 0, tail: List<u8> = [] }

fn Source.next(edit self) -> List<u8>? {
  chunk = try @file.next()
  @size += chunk.size
  @tail = copy (@tail + chunk.last_items(3)).last_items(3)
  chunk
}

// Whether the file stops at `offset`, without the empty line that closes an entry.
fn Source.breaks_off_at(self, offset: Size) -> Bool {
  offset == @size and not (@tail.ends_with("\n\n") or @tail.ends_with("\n\r\n"))
}

// `name` is how the report will refer to the mailbox.
pub fn Batch.read_mailbox(edit self, path: Path, name: Str, now: Moment) {
  var source = Source { file: io.reader(path) }, messages = mbox.Reader.new(), number = 0
  messages.max_message_bytes = system.no_limit
  messages.keeps_quoting = true  // So that a ">From " line isn't taken for a hidden separator.
  while messages.next(() => source.next()) is some(message) {
    is_unfinished = source.breaks_off_at(messages.offset())

    // A message may begin with a quoted separator of its own, which mime only skips if it's bare.
    start = if message.bytes.starts_with(">From ") { 1 } else { 0 }
    report = dsn.read(message.bytes[start..], now, is_unfinished)

    // A folder's own data is known by a field that a report may have too.
    if report.problems.has(:not_a_report) and message.is_folder_data() { continue }
    number += 1
    @add(report, name, number)
  }
}

// Other mail, such as an automatic reply, is normal in a bounce mailbox, and doesn't count here.
pub fn Batch.has_unusable_report(self) -> Bool {
  @skipped.any(skipped => skipped.problem != :not_a_report)
}
