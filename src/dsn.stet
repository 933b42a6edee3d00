// Reads a delivery status notification (RFC 3464, or RFC 6533 for international addresses).
import extra/mime
import ./inherited { Former }
import ./ladder { Attempt }
import ./old_rules
import ./problems { Problem }
import ./recipient_fields { Entry, is_about_a_recipient, one_for_each_address, read_recipient }
import ./status_fields
import ./verdicts { is_about_the_post }

// `status` is a code such as 5.1.1, or empty if the report has none. `former` has the attempts
// that earlier versions found for this address in the same report, or else `attempt`.
pub data Finding { address: Text, attempt: Attempt, status: Text, former: Former }

// An id is kept for every recipient in its report, so it's limited to RFC 5322's longest line.
const max_id_bytes = 998

pub type MessageId = Text where it.size <= max_id_bytes

// `findings` has at most one for each address, and none for one that only has a delay warning.
pub data Report { message_id: MessageId, findings: List<Finding>, problems: List<Problem> }

// Allows for a server whose clock or time zone is wrong. With no limit, one delivery that's dated
// years ahead would hide every bounce until then.
pub const clock_slack = 24h

fn id_in(headers: mime.Headers) -> MessageId {
  field = headers.get("message-id") else []
  id = mime.parse_message_ids(field).first() else field.utf8_lossy()
  id.first_bytes(max_id_bytes)
}

// Attached messages aren't searched, since a report that's returned or forwarded is old news.
pub fn status_parts(part: mime.Part) -> List<mime.Part> {
  if part.headers.content_type() is "message/delivery-status" | "message/global-delivery-status" {
    return [part]
  }

  if part.is_multipart { part.parts.flat_map(inner => status_parts(inner)) } else { [] }
}

fn is_report(message: mime.Part) -> Bool {
  not status_parts(message).is_empty()
    or (message.headers.param_lossy("content-type", "report-type") else "").lower_ascii()
      .ends_with("delivery-status")
}

// A status part's text. `overrun` is the start of it, if mime took that for the part's header.
data StatusText { overrun: List<u8>, body: List<u8> }

fn status_text(
  bytes: [u8],
  message: mime.Part,
  parts: [mime.Part],
  is_cut_short: Bool,
) -> StatusText? {
  part = try parts.first()

  // A report that's still being written could read differently next time, and so count twice.
  if is_cut_short and part.end == message.end { return none }
  header = bytes[part.start..part.body_start]
  StatusText {
    overrun: status_fields.taken_for_header(header, is_whole_message: not message.is_multipart),
    body: part.decoded_body_strict() catch _ { return none },
  }
}

// A separator that the mailbox's reader passed over leaves the next message after this one's end.
fn may_hide_a_message(message: mime.Part) -> Bool {
  if not message.is_multipart { return false }
  end_of_parts = message.parts.last()?.end else message.body_start
  var is_closed = false
  for line in message.body[end_of_parts - message.body_start..].split('\n') {
    if is_closed and line.starts_with("From ") { return true }
    if line.starts_with("--") and line.trim_end().ends_with("--") { is_closed = true }
  }

  false
}

// `is_unfinished` is whether the mailbox stops in the middle of this message's entry. That's the
// only sign of a missing end in a message that has no boundaries.
pub fn read(bytes: [u8], now: Moment, is_unfinished: Bool = false) -> Report {
  // Whatever the message, nobody gets a hard bounce that's cited as a refusal of the post.
  claim every found in result.findings {
    if is_about_the_post(found.status) { found.attempt.outcome != :hard }
  }

  (whole, flaws) = mime.parse(bytes, mime.Limits {})
  if not is_report(whole) {
    return Report { message_id: id_in(whole.headers), findings: [], problems: [:not_a_report] }
  }

  // With no boundary to end it, a report ends at any line that could be a separator.
  end = if whole.parts.is_empty() { bytes.find_bytes("\nFrom ") } else { none }
  above = end.map(at => mime.parse(bytes[..at + 1], mime.Limits {}).0)
  message = above else whole
  is_cut_short = if message.is_multipart {
    flaws.has(:missing_final_boundary)
  } else {
    is_unfinished and end is none
  }

  message_id = id_in(message.headers)
  parts = status_parts(message)
  var entries = List<Entry>(), problems = List<Problem>()
  if end is not none or may_hide_a_message(message) { problems.push(:hidden_message) }
  text = status_text(bytes, message, parts, is_cut_short)
    else return Report { message_id, findings: [], problems: problems + [Problem.damaged] }

  whole_text = text.overrun + text.body
  groups = status_fields.groups(whole_text)
  if not groups.any(is_about_a_recipient) {
    return Report { message_id, findings: [], problems: problems + [Problem.damaged] }
  }

  report_time = recipient_fields.report_time_in(message, groups)
  if parts.size > 1 { problems.push(:several_parts) }
  if status_fields.has_indented_recipient(whole_text) { problems.push(:damaged) }
  for fields in groups {
    invariant every entry in entries {
      not is_about_the_post(entry.status) or entry.verdict != :hard
    }

    if not is_about_a_recipient(fields) { continue }
    entries.push(read_recipient(fields, report_time)) catch problem {
      problems.push_unique(problem)
    }
  }

  (first_attempts, later_attempts) = old_rules.former_attempts(
    whole,
    groups,
    entries,
    is_body: text.overrun.is_empty() and end is none,
  )
  var findings = List<Finding>()
  for entry in one_for_each_address(entries) {
    (first, later) = (first_attempts.get(entry.address), later_attempts.get(entry.address))

    // This comes last, so that which entry stands for an address doesn't depend on when it's read.
    // A warning's report is listed just when earlier versions listed it.
    at = if entry.verdict == :warning and first is some(listed) { listed.at } else { entry.at }
    if at > now + clock_slack {
      problems.push_unique(:in_the_future)
    } else if entry.attempt() is some(attempt) {
      findings.push(Finding {
        address: entry.address,
        attempt,
        status: entry.status,
        former: Former { first: first else attempt, later: later else attempt },
      })
    }
  }

  Report { message_id, findings, problems }
}
