// Splits the status part of a report into its own fields and each recipient's. A Diagnostic-Code
// quotes another server's reply, often with blank or unindented lines, which mustn't hide a field.
import extra/mime { Headers }

const recipient_names: List<Text> = ["original-recipient", "final-recipient"]
const detail_names: List<Text> = ["action", "status", "diagnostic-code", "last-attempt-date"]
const never_in_a_header: List<Text> = ["arrival-date", "final-recipient", "action"]
const above_recipients: List<Text> = ["content-type", "reporting-mta"]

fn begins_a_field(line: [u8]) -> Bool {
  (before, some(_)) = line.cut(':') else return false
  name = before.trim_end()
  not name.is_empty() and name.all(byte => byte is '!'..='~')
}

// Whether this line begins a field of this name, or would if it weren't indented.
fn is_named(line: [u8], name: Str) -> Bool {
  start = line.find_where(byte => byte is '!'..='~') else return false
  rest = line.slice(start + name.size, line.size) else return false
  line[start..start + name.size].equals_no_case_ascii(name) and rest.trim_start().starts_with(":")
}

fn has_name_in(line: [u8], names: [Text]) -> Bool { names.any(name => is_named(line, name)) }

// Moves each Diagnostic-Code's blank lines to its end, so that none cuts off the rest of the reply.
fn with_whole_replies(lines: [[u8]]) -> List<[u8]> {
  var arranged = List<[u8]>(), blanks = List<[u8]>(), is_in_reply = false
  for line in lines {
    if begins_a_field(line) {
      arranged.extend(blanks)
      blanks.clear()
      is_in_reply = is_named(line, "diagnostic-code")
    }

    if is_in_reply and line.trim().is_empty() { blanks.push(line) } else { arranged.push(line) }
  }

  arranged
}

// A line that doesn't begin a field continues the one above it, or is dropped if there's none.
fn parse_paragraph(lines: [[u8]]) -> Headers {
  var folded = List<u8>()
  for line in lines {
    if not begins_a_field(line) {
      if folded.is_empty() { continue }
      folded.push(' ')
    }

    folded.extend(line)
    folded.push('\n')
  }

  Headers.parse(folded)
}

fn has(fields: Headers, name: Str) -> Bool { fields.get(name) is not none }

// Whether these are one recipient's, with a Diagnostic-Code's blank line or a fold between them.
fn carries_on(above: Headers, below: Headers, follows_a_fold: Bool) -> Bool {
  (follows_a_fold or has(above, "diagnostic-code"))
    and not recipient_names.any(name => has(below, name))
    and not detail_names.any(name => has(above, name) and has(below, name))
}

// The first group has the report's own fields. Others are left out if they have none that we read.
fn grouped(all_lines: [[u8]]) -> List<Headers> {
  var found = List<Headers>()
  for section in all_lines.split_where(line => line is [] | ['\r']) {
    // A line of spaces may be a fold, or may be meant as an empty line.
    for index, lines in section.split_where(line => line.trim().is_empty()) {
      fields = parse_paragraph(lines)
      if fields.raw.is_empty() { continue }
      is_used = recipient_names.any(name => has(fields, name))
        or detail_names.any(name => has(fields, name))
      if not (is_used or found.is_empty()) { continue }
      if edit found.last() is some(above) and carries_on(above, fields, index > 0) {
        above = Headers.parse(above.raw + fields.raw)
      } else {
        found.push(fields)
      }
    }
  }

  found
}

pub fn groups(body: [u8]) -> List<Headers> { grouped(with_whole_replies(body.split('\n').list())) }

// The groups that versions 1 to 4 found. To them, a blank line cut off the rest of a reply.
pub fn groups_before_v5(body: [u8]) -> List<Headers> { grouped(body.split('\n').list()) }

// The end of a status part's header, if that has run on into the report's fields for want of an
// empty line. A whole message's header may have a Status or an Original-Recipient of its own.
pub fn taken_for_header(header: [u8], is_whole_message: Bool) -> List<u8> {
  lines = header.split('\n').list()
  sign = lines.find_where(line => {
    has_name_in(line, never_in_a_header)
      or (is_named(line, "original-recipient") and not is_whole_message)
  }) else return []

  // A recipient's other fields may come before that line.
  top = lines[..sign].find_last_where(line => has_name_in(line, above_recipients)) else sign
  others = lines[top..sign].find_where(line => {
    has_name_in(line, recipient_names) or has_name_in(line, detail_names)
  })

  lines[if others is some(at) { top + at } else { sign }..].join("\n")
}

// Indented fields could be quoted text, so `groups` leaves them out. An address with no outcome
// that's folded into a Diagnostic-Code is only part of the reply.
pub fn has_indented_recipient(body: [u8]) -> Bool {
  var is_folded_reply = false, has_address = false, has_outcome = false
  for line in body.split('\n') {
    if begins_a_field(line) {
      (is_folded_reply, has_address, has_outcome) =
        (is_named(line, "diagnostic-code"), false, false)
    } else if line.trim().is_empty() {
      is_folded_reply = false
    } else if has_name_in(line, recipient_names) {
      if has_outcome or not is_folded_reply { return true }
      has_address = true
    } else if is_named(line, "action") or is_named(line, "status") {
      if has_address { return true }
      has_outcome = true
    }
  }

  false
}
