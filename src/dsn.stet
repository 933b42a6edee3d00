// Reads a delivery status notification (RFC 3464, or RFC 6533 for international addresses).
import extra/mime
import ./ladder { Attempt }
import ./old_counts { AttemptsBeforeV5 }
import ./old_rules { OldFindings }
import ./outline { Outline, is_report }
import ./problems { Problem }
import ./recipient_fields { Entry, is_about_a_recipient, one_for_each_address, read_recipient }
import ./status_fields
import ./verdicts { is_about_the_post }

// `status` is a code such as 5.1.1, or empty if the report has none. `before_v5` has the attempts
// that earlier versions found for this address in the same report, or else `attempt`.
pub data Finding { address: Text, attempt: Attempt, status: Text, before_v5: AttemptsBeforeV5 }

// An id is kept for every recipient in its report, so it's limited to RFC 5322's longest line.
const max_id_bytes = 998

pub type MessageId = Text where it.size <= max_id_bytes

// `findings` has at most one for each address, and none for one that only has a delay warning.
pub data Report { message_id: MessageId, findings: List<Finding>, problems: List<Problem> }

// Allows for a server whose clock or time zone is wrong. With no limit, one delivery that's dated
// years ahead would hide every bounce until then.
pub const clock_slack = 24h

fn id_in(headers: mime.Headers) -> MessageId {
  field = headers.get("message-id") else []
  id = mime.parse_message_ids(field).first() else field.utf8_lossy()
  id.first_bytes(max_id_bytes)
}

// What's wrong with a report as a whole, whatever its recipients' own fields say.
fn problems_of(outline: Outline, names_anyone: Bool) -> List<Problem> {
  var problems = List<Problem>()
  if outline.may_hide_a_message { problems.push(:hidden_message) }
  if not names_anyone { return problems + [Problem.damaged] }
  if outline.has_several_parts { problems.push(:several_parts) }
  if status_fields.has_indented_recipient(outline.status_text) { problems.push(:damaged) }
  problems
}

fn read_entries(
  header: mime.Headers,
  groups: [mime.Headers],
  edit problems: List<Problem>,
) -> List<Entry> {
  claim every entry in result {
    not is_about_the_post(entry.status) or entry.verdict != :hard
  }

  report_time = recipient_fields.report_time_in(header, groups)
  var entries = List<Entry>()
  for fields in groups {
    if not is_about_a_recipient(fields) { continue }
    entries.push(read_recipient(fields, report_time)) catch problem {
      problems.push_unique(problem)
    }
  }

  entries
}

fn is_in_the_future(entry: Entry, old_findings: OldFindings, now: Moment) -> Bool {
  // A warning never counts, so its time only decides whether its report is listed. That goes by the
  // entry that stood for the address in version 1, so that the same reports are listed as then.
  at = if entry.verdict == :warning { old_findings.time_in_v1(entry.address) } else { none }
  (at else entry.at) > now + clock_slack
}

fn findings_in(
  take entries: List<Entry>,
  old_findings: OldFindings,
  now: Moment,
  edit problems: List<Problem>,
) -> List<Finding> {
  claim every found in result {
    any entry in old entries {
      entry.status == found.status and entry.attempt() == found.attempt
    }
  }

  var findings = List<Finding>()
  for entry in one_for_each_address(entries) {
    // This comes last, so that which entry stands for an address doesn't depend on when it's read.
    if is_in_the_future(entry, old_findings, now) {
      problems.push_unique(:in_the_future)
    } else if entry.attempt() is some(attempt) {
      before_v5 = old_findings.attempts_on(entry.address, today: attempt)
      findings.push(Finding { address: entry.address, attempt, status: entry.status, before_v5 })
    }
  }

  findings
}

// `is_unfinished` is whether the mailbox stops in the middle of this message's entry. That's the
// only sign of a missing end in a message that has no boundaries.
pub fn read(bytes: [u8], now: Moment, is_unfinished: Bool = false) -> Report {
  // Whatever the message, nobody gets a hard bounce that's cited as a refusal of the post.
  claim every found in result.findings {
    if is_about_the_post(found.status) { found.attempt.outcome != :hard }
  }

  (message, flaws) = mime.parse(bytes, mime.Limits {})
  if not is_report(message) {
    return Report { message_id: id_in(message.headers), findings: [], problems: [:not_a_report] }
  }

  outline = Outline.of(bytes, message, flaws, is_unfinished)
  message_id = id_in(outline.header())
  groups = status_fields.groups(outline.status_text)
  names_anyone = groups.any(is_about_a_recipient)
  var problems = problems_of(outline, names_anyone)
  if not names_anyone { return Report { message_id, findings: [], problems } }

  entries = read_entries(outline.header(), groups, edit problems)
  old_findings = OldFindings.of(outline, groups, entries)
  findings = findings_in(entries, old_findings, now, edit problems)
  Report { message_id, findings, problems }
}
