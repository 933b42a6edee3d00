// Reads a delivery status notification (RFC 3464, or RFC 6533 for international addresses).
import zone
import extra/mime
import ./addresses
import ./comments { without_comments }
import ./inherited { Former }
import ./ladder { Attempt, Outcome }
import ./old_rules
import ./status_fields

// Why a message, or one recipient in it, can't be counted.
pub table Problem | message: Str {
  not_a_report    | "it isn't a delivery status report"
  damaged         | "the report is damaged or cut short"
  several_parts   | "only the first of its status parts was read"
  hidden_message  | "another message may be hidden after its end"
  no_address      | "a recipient has no usable address"
  no_outcome      | "a recipient's action or status is missing or makes no sense"
  no_time         | "a recipient's outcome has no readable date"
  in_the_future   | "a recipient's outcome is dated in the future"
}

// `status` is a code such as 5.1.1, or empty if the report has none. `former` has the attempts
// that earlier versions found for this address in the same report, or else `attempt`.
pub data Finding { address: Text, attempt: Attempt, status: Text, former: Former }

// An id is kept for every recipient in its report, so it's limited to RFC 5322's longest line.
const max_id_bytes = 998

pub type MessageId = Text where it.size <= max_id_bytes

// `findings` has at most one for each address, and none for one that only has a delay warning.
pub data Report { message_id: MessageId, findings: List<Finding>, problems: List<Problem> }

// Allows for a server whose clock or time zone is wrong. With no limit, one delivery that's dated
// years ahead would hide every bounce until then.
pub const clock_slack = 24h

// What a report can say of a recipient, from the worst to the mildest.
pub table Verdict | outcome: Outcome? {
  hard            | :hard
  soft            | :soft
  warning         | none
  delivered       | :delivered
}

// Whether this status is for a full mailbox, a message that's too large or a policy. Those refuse
// the post, and don't show that the address is dead.
pub fn is_refusal(status: Str) -> Bool {
  status is "5.2.2" | "5.2.3" | "5.3.4" or status.starts_with("5.7.")
}

// `class` is the first digit of the status.
pub table verdict_by_class(action: Str, class: u8?) -> Verdict? {
  "failed"                               | some('5')         => :hard
  "failed"                               | some('4')         => :soft
  "delayed"                              | _                 => :warning
  "delivered" or "relayed" or "expanded" | some('2') or none => :delivered
  _                                      | _                 => none
}

spec fn is_about_the_post(status: Str) -> Bool {
  status == "5.2.2" or status == "5.2.3" or status == "5.3.4" or status.starts_with("5.7.")
}

fn verdict_of(action: Str, status: Str) -> Verdict? {
  spec class = status.bytes.first()

  // Only a permanent failure of the address itself is ever held against it as a hard bounce.
  claim (result?.outcome == :hard)
    == (action == "failed" and class == '5' and not is_about_the_post(status))
  claim (result?.outcome == :soft)
    == (action == "failed" and (class == '4' or is_about_the_post(status)))

  // Only a success ever releases an address.
  claim if result?.outcome == :delivered {
    action is "delivered" | "relayed" | "expanded" and class is none | some('2')
  }

  // A delay is understood whatever its status, and gives the ladder nothing to act on.
  claim if action == "delayed" { result is some(verdict) and verdict.outcome is none }

  verdict = try verdict_by_class(action, status.bytes.first())
  if verdict == :hard and is_refusal(status) { :soft } else { verdict }
}

// A value's first word that isn't in a comment, in lower case.
fn first_word(value: [u8]) -> Text {
  (without_comments(value.utf8_lossy()).words().first() else "").lower_ascii()
}

fn is_code(word: Str) -> Bool {
  numbers = word.split('.').list()
  numbers.size == 3
    and numbers[0].size == 1
    and numbers.all(number => number.parse_digits(10) is not none)
}

fn status_in(fields: mime.Headers) -> Text {
  code = first_word(fields.get("status") else [])
  if is_code(code) { code } else { "" }
}

const in_a_word = ascii_set_where(c => c.is_digit() or c.is_letter() or c == '.')

// The code in a Diagnostic-Code that begins like "smtp; 550-5.7.1 Blocked", if it's a soft one.
pub fn diagnosed_soft_code(fields: mime.Headers) -> Text? {
  field =
    try fields.fields().first_where(field => field.name.equals_no_case_ascii("diagnostic-code"))
  value = field.value.trim().split('\n').map(line => line.trim()).join(" ")  // A fold is one space.
  (kind, some(rest)) = value.cut(';') else return none
  reply = rest.trim_start()
  if not kind.equals_no_case_ascii("smtp") or reply.size < 4 { return none }
  if reply[..3].parse_digits(10) is none or reply[3] is not ' ' | '-' { return none }
  code = (try reply[4..reply.skip(4, in_a_word)].utf8()).trim_suffix(".")
  if is_code(code) and (code.starts_with("4") or is_refusal(code)) { code } else { none }
}

// Some servers give 5.0.0 for every failure, and leave the reason to the Diagnostic-Code.
fn explained(status: Str, soft_code: Text?) -> Text {
  if status == "5.0.0" and soft_code is some(code) { code } else { status }
}

// What `judge` makes of the action and the status. A status that's garbled or repeated can't decide
// the outcome, but it can still contradict it.
pub fn agreed_verdict(fields: mime.Headers, judge: fn(Str, Str) -> Verdict?) -> Verdict? {
  action = first_word(fields.get("action") else [])
  verdict = try judge(action, status_in(fields))
  for value in fields.get_all("status") {
    status = first_word(value)
    class = status.bytes.first() else continue
    if class.is_digit() and judge(action, status) != verdict { return none }
  }

  verdict
}

pub fn verdict_in(fields: mime.Headers, soft_code: Text?) -> Verdict? {
  agreed_verdict(fields, (action, status) => verdict_of(action, explained(status, soft_code)))
}

// Decodes RFC 6533's escapes, as in zo\x{EB}, which are how an address is written in 7-bit mail.
fn unescaped(address: Str) -> Text? {
  var text = "", rest = address
  while rest.cut_text(`\x{`) is (before, some(escape)) {
    (digits, some(after)) = escape.cut('}') else return none
    text.add(before)
    text.push_char(try Char.of(try u32.of(try digits.parse_digits(16))))
    rest = after
  }

  text + rest
}

// Reads a field such as "rfc822; <Ann@example.com>".
fn address_in(fields: mime.Headers, name: Str) -> Text? {
  value = without_comments(try (try fields.get(name)).utf8())
  (before, after) = value.cut(';')
  written: Text = match (before.trim().lower_ascii()[..], after) {
    (_, none) => before
    ("rfc822", some(address)) => address
    ("utf-8", some(address)) => try unescaped(address)
    else => return none
  }

  addresses.parse(written)
}

// Whether `written` is `address` in SMTP's xtext (RFC 3461), which has +2B for a plus sign.
fn is_xtext_of(written: Str, address: Str) -> Bool {
  decoded = written.replace("%", "%25").replace("+", "%").percent_decode() else return false
  decoded.equals_no_case_ascii(address)
}

// The original recipient is the one on the list. The final one may be where it forwards to.
pub fn recipient_in(fields: mime.Headers) -> Text? {
  final = address_in(fields, "final-recipient")
  original = address_in(fields, "original-recipient") else return final
  if final is some(address) and is_xtext_of(original, address) { final } else { original }
}

fn time_in(fields: mime.Headers, name: Str) -> Moment? {
  var parsed = try zone.parse_email_date(try fields.get_text(name))
  parsed.offset = parsed.offset else 0  // RFC 5322 takes an unknown zone for UTC.
  parsed.moment()
}

fn id_in(headers: mime.Headers) -> MessageId {
  field = headers.get("message-id") else []
  id = mime.parse_message_ids(field).first() else field.utf8_lossy()
  id.first_bytes(max_id_bytes)
}

const once_for_each_recipient: List<Text> = ["final-recipient", "original-recipient", "action"]

// If recipients have run together, there's no telling whose outcome is whose.
pub fn has_run_together(fields: mime.Headers) -> Bool {
  once_for_each_recipient.any(name => fields.get_all(name).size > 1)
}

pub fn attempt_time_in(fields: mime.Headers, report_time: Moment?) -> Moment? {
  time_in(fields, "last-attempt-date") else report_time
}

// What one recipient's fields say. `is_explained` is whether the Diagnostic-Code gave the status.
pub data Entry {
  address: Text,
  at: Moment,
  verdict: Verdict,
  status: Text = "",
  is_explained: Bool = false,
}

fn read_recipient(fields: mime.Headers, report_time: Moment?) -> Entry {
  claim if succeeds and is_about_the_post(result.status) { result.verdict != :hard }

  if has_run_together(fields) { fail Problem.damaged }
  address = recipient_in(fields) else fail Problem.no_address
  soft_code = diagnosed_soft_code(fields)
  verdict = verdict_in(fields, soft_code) else fail Problem.no_outcome
  at = attempt_time_in(fields, report_time) else fail Problem.no_time
  stated = status_in(fields)
  status = explained(stated, soft_code)
  Entry { address, at, verdict, status, is_explained: status != stated }
}

pub fn Entry.attempt(self) -> Attempt? { Attempt { at: @at, outcome: try @verdict.outcome } }

fn is_about_a_recipient(fields: mime.Headers) -> Bool {
  once_for_each_recipient.any(name => fields.get(name) is not none)
}

// Attached messages aren't searched, since a report that's returned or forwarded is old news.
pub fn status_parts(part: mime.Part) -> List<mime.Part> {
  if part.headers.content_type() is "message/delivery-status" | "message/global-delivery-status" {
    return [part]
  }

  if part.is_multipart { part.parts.flat_map(inner => status_parts(inner)) } else { [] }
}

fn is_report(message: mime.Part) -> Bool {
  not status_parts(message).is_empty()
    or (message.headers.param_lossy("content-type", "report-type") else "").lower_ascii()
      .ends_with("delivery-status")
}

// A status part's text. `overrun` is the start of it, if mime took that for the part's header.
data StatusText { overrun: List<u8>, body: List<u8> }

fn status_text(
  bytes: [u8],
  message: mime.Part,
  parts: [mime.Part],
  is_cut_short: Bool,
) -> StatusText? {
  part = try parts.first()

  // A report that's still being written could read differently next time, and so count twice.
  if is_cut_short and part.end == message.end { return none }
  header = bytes[part.start..part.body_start]
  StatusText {
    overrun: status_fields.taken_for_header(header, is_whole_message: not message.is_multipart),
    body: part.decoded_body_strict() catch _ { return none },
  }
}

// An alias can put one address in a report several times. The mildest verdict stands for them all.
// Of deliveries that's the latest, since it resets the most. Of others it's the first listed.
pub fn one_for_each_address(take entries: List<Entry>) -> List<Entry> {
  claim every entry in result { (old entries).has(entry) }

  entries.sort_by(entry => {
    recency = if entry.verdict == :delivered { entry.at.micros() } else { 0 }
    (entry.address[..], -Int(entry.verdict), -recency)
  })

  entries.dedup_by(entry => entry.address[..])
  entries
}

pub fn report_time_in(message: mime.Part, groups: [mime.Headers]) -> Moment? {
  time_in(message.headers, "date") else time_in(try groups.first(), "arrival-date")
}

// A separator that the mailbox's reader passed over leaves the next message after this one's end.
fn may_hide_a_message(message: mime.Part) -> Bool {
  if not message.is_multipart { return false }
  end_of_parts = message.parts.last()?.end else message.body_start
  var is_closed = false
  for line in message.body[end_of_parts - message.body_start..].split('\n') {
    if is_closed and line.starts_with("From ") { return true }
    if line.starts_with("--") and line.trim_end().ends_with("--") { is_closed = true }
  }

  false
}

// `is_unfinished` is whether the mailbox stops in the middle of this message's entry. That's the
// only sign of a missing end in a message that has no boundaries.
pub fn read(bytes: [u8], now: Moment, is_unfinished: Bool = false) -> Report {
  // Whatever the message, nobody gets a hard bounce that's cited as a refusal of the post.
  claim every found in result.findings {
    if is_about_the_post(found.status) { found.attempt.outcome != :hard }
  }

  (whole, flaws) = mime.parse(bytes, mime.Limits {})
  if not is_report(whole) {
    return Report { message_id: id_in(whole.headers), findings: [], problems: [:not_a_report] }
  }

  // With no boundary to end it, a report ends at any line that could be a separator.
  end = if whole.parts.is_empty() { bytes.find_bytes("\nFrom ") } else { none }
  above = end.map(at => mime.parse(bytes[..at + 1], mime.Limits {}).0)
  message = above else whole
  is_cut_short = if message.is_multipart {
    flaws.has(:missing_final_boundary)
  } else {
    is_unfinished and end is none
  }

  message_id = id_in(message.headers)
  parts = status_parts(message)
  var entries = List<Entry>(), problems = List<Problem>()
  if end is not none or may_hide_a_message(message) { problems.push(:hidden_message) }
  text = status_text(bytes, message, parts, is_cut_short)
    else return Report { message_id, findings: [], problems: problems + [Problem.damaged] }

  whole_text = text.overrun + text.body
  groups = status_fields.groups(whole_text)
  if not groups.any(is_about_a_recipient) {
    return Report { message_id, findings: [], problems: problems + [Problem.damaged] }
  }

  report_time = report_time_in(message, groups)
  if parts.size > 1 { problems.push(:several_parts) }
  if status_fields.has_indented_recipient(whole_text) { problems.push(:damaged) }
  for fields in groups {
    invariant every entry in entries {
      not is_about_the_post(entry.status) or entry.verdict != :hard
    }

    if not is_about_a_recipient(fields) { continue }
    entries.push(read_recipient(fields, report_time)) catch problem {
      problems.push_unique(problem)
    }
  }

  (first_attempts, later_attempts) = old_rules.former_attempts(
    whole,
    groups,
    entries,
    is_body: text.overrun.is_empty() and end is none,
  )
  var findings = List<Finding>()
  for entry in one_for_each_address(entries) {
    (first, later) = (first_attempts.get(entry.address), later_attempts.get(entry.address))

    // This comes last, so that which entry stands for an address doesn't depend on when it's read.
    // A warning's report is listed just when earlier versions listed it.
    at = if entry.verdict == :warning and first is some(listed) { listed.at } else { entry.at }
    if at > now + clock_slack {
      problems.push_unique(:in_the_future)
    } else if entry.attempt() is some(attempt) {
      findings.push(Finding {
        address: entry.address,
        attempt,
        status: entry.status,
        former: Former { first: first else attempt, later: later else attempt },
      })
    }
  }

  Report { message_id, findings, problems }
}
