// Reads one recipient's fields in a report: whom they're about, what happened and when.
import zone
import extra/mime
import ./addresses
import ./comments { without_comments }
import ./ladder { Attempt }
import ./problems { Problem }
import ./verdicts { Verdict, is_about_the_post }

// Decodes RFC 6533's escapes, as in zo\x{EB}, which are how an address is written in 7-bit mail.
fn unescaped(address: Str) -> Text? {
  var text = "", rest = address
  while rest.cut_text(`\x{`) is (before, some(escape)) {
    (digits, some(after)) = escape.cut('}') else return none
    text.add(before)
    text.push_char(try Char.of(try u32.of(try digits.parse_digits(16))))
    rest = after
  }

  text + rest
}

// Reads a field such as "rfc822; <Ann@example.com>".
fn address_in(fields: mime.Headers, name: Str) -> Text? {
  value = without_comments(try (try fields.get(name)).utf8())
  (before, after) = value.cut(';')
  written: Text = match (before.trim().lower_ascii()[..], after) {
    (_, none) => before
    ("rfc822", some(address)) => address
    ("utf-8", some(address)) => try unescaped(address)
    else => return none
  }

  addresses.parse(written)
}

// Whether `written` is `address` in SMTP's xtext (RFC 3461), which has +2B for a plus sign.
fn is_xtext_of(written: Str, address: Str) -> Bool {
  decoded = written.replace("%", "%25").replace("+", "%").percent_decode() else return false
  decoded.equals_no_case_ascii(address)
}

// The original recipient is the one on the list. The final one may be where it forwards to.
pub fn recipient_in(fields: mime.Headers) -> Text? {
  final = address_in(fields, "final-recipient")
  original = address_in(fields, "original-recipient") else return final
  if final is some(address) and is_xtext_of(original, address) { final } else { original }
}

fn time_in(fields: mime.Headers, name: Str) -> Moment? {
  var parsed = try zone.parse_email_date(try fields.get_text(name))
  parsed.offset = parsed.offset else 0  // RFC 5322 takes an unknown zone for UTC.
  parsed.moment()
}

pub fn report_time_in(header: mime.Headers, groups: [mime.Headers]) -> Moment? {
  time_in(header, "date") else time_in(try groups.first(), "arrival-date")
}

pub fn attempt_time_in(fields: mime.Headers, report_time: Moment?) -> Moment? {
  time_in(fields, "last-attempt-date") else report_time
}

const once_for_each_recipient: List<Text> = ["final-recipient", "original-recipient", "action"]

pub fn is_about_a_recipient(fields: mime.Headers) -> Bool {
  once_for_each_recipient.any(name => fields.get(name) is not none)
}

// If recipients have run together, there's no telling whose outcome is whose.
pub fn has_run_together(fields: mime.Headers) -> Bool {
  once_for_each_recipient.any(name => fields.get_all(name).size > 1)
}

// What one recipient's fields say. `is_explained` is whether the Diagnostic-Code gave the status.
pub data Entry {
  address: Text,
  at: Moment,
  verdict: Verdict,
  status: Text = "",
  is_explained: Bool = false,
}

pub fn read_recipient(fields: mime.Headers, report_time: Moment?) -> Entry {
  claim if succeeds and is_about_the_post(result.status) { result.verdict != :hard }

  if has_run_together(fields) { fail Problem.damaged }
  address = recipient_in(fields) else fail Problem.no_address
  soft_code = verdicts.diagnosed_soft_code(fields)
  verdict = verdicts.verdict_in(fields, soft_code) else fail Problem.no_outcome
  at = attempt_time_in(fields, report_time) else fail Problem.no_time
  stated = verdicts.status_in(fields)
  status = verdicts.explained(stated, soft_code)
  Entry { address, at, verdict, status, is_explained: status != stated }
}

pub fn Entry.attempt(self) -> Attempt? { Attempt { at: @at, outcome: try @verdict.outcome } }

// An alias can put one address in a report several times. The mildest verdict stands for them all.
// Of deliveries that's the latest, since it resets the most. Of others it's the first listed.
pub fn one_for_each_address(take entries: List<Entry>) -> List<Entry> {
  claim every entry in result { (old entries).has(entry) }

  entries.sort_by(entry => {
    recency = if entry.verdict == :delivered { entry.at.micros() } else { 0 }
    (entry.address[..], -Int(entry.verdict), -recency)
  })

  entries.dedup_by(entry => entry.address[..])
  entries
}
