// Judges one recipient's Action, Status and Diagnostic-Code.
import extra/mime
import ./comments { without_comments }
import ./ladder { Outcome }

// What a report can say of a recipient, from the worst to the mildest.
pub table Verdict | outcome: Outcome? {
  hard            | :hard
  soft            | :soft
  warning         | none
  delivered       | :delivered
}

// Whether this status is for a full mailbox, a message that's too large or a policy. Those refuse
// the post, and don't show that the address is dead.
pub fn is_refusal(status: Str) -> Bool {
  status is "5.2.2" | "5.2.3" | "5.3.4" or status.starts_with("5.7.")
}

// `class` is the first digit of the status.
pub table verdict_by_class(action: Str, class: u8?) -> Verdict? {
  "failed"                               | some('5')         => :hard
  "failed"                               | some('4')         => :soft
  "delayed"                              | _                 => :warning
  "delivered" or "relayed" or "expanded" | some('2') or none => :delivered
  _                                      | _                 => none
}

pub spec fn is_about_the_post(status: Str) -> Bool {
  status == "5.2.2" or status == "5.2.3" or status == "5.3.4" or status.starts_with("5.7.")
}

fn verdict_of(action: Str, status: Str) -> Verdict? {
  spec class = status.bytes.first()

  // Only a permanent failure of the address itself is ever held against it as a hard bounce.
  claim (result?.outcome == :hard)
    == (action == "failed" and class == '5' and not is_about_the_post(status))
  claim (result?.outcome == :soft)
    == (action == "failed" and (class == '4' or is_about_the_post(status)))

  // Only a success is ever taken for a delivery.
  claim if result?.outcome == :delivered {
    action is "delivered" | "relayed" | "expanded" and class is none | some('2')
  }

  // A delay is understood whatever its status, and gives the ladder nothing to act on.
  claim if action == "delayed" { result is some(verdict) and verdict.outcome is none }

  verdict = try verdict_by_class(action, status.bytes.first())
  if verdict == :hard and is_refusal(status) { :soft } else { verdict }
}

// A value's first word that isn't in a comment, in lower case.
fn first_word(value: [u8]) -> Text {
  (without_comments(value.utf8_lossy()).words().first() else "").lower_ascii()
}

fn is_code(word: Str) -> Bool {
  numbers = word.split('.').list()
  numbers.size == 3
    and numbers[0].size == 1
    and numbers.all(number => number.parse_digits(10) is not none)
}

pub fn status_in(fields: mime.Headers) -> Text {
  code = first_word(fields.get("status") else [])
  if is_code(code) { code } else { "" }
}

const in_a_word = ascii_set_where(c => c.is_digit() or c.is_letter() or c == '.')

// The code in a Diagnostic-Code that begins like "smtp; 550-5.7.1 Blocked", if it's a soft one.
pub fn diagnosed_soft_code(fields: mime.Headers) -> Text? {
  field =
    try fields.fields().first_where(field => field.name.equals_no_case_ascii("diagnostic-code"))
  value = field.value.trim().split('\n').map(line => line.trim()).join(" ")  // A fold is one space.
  (kind, some(rest)) = value.cut(';') else return none
  reply = rest.trim_start()
  if not kind.equals_no_case_ascii("smtp") or reply.size < 4 { return none }
  if reply[..3].parse_digits(10) is none or reply[3] is not ' ' | '-' { return none }
  code = (try reply[4..reply.skip(4, in_a_word)].utf8()).trim_suffix(".")
  if is_code(code) and (code.starts_with("4") or is_refusal(code)) { code } else { none }
}

// Some servers give 5.0.0 for every failure, and leave the reason to the Diagnostic-Code.
pub fn explained(status: Str, soft_code: Text?) -> Text {
  if status == "5.0.0" and soft_code is some(code) { code } else { status }
}

// What `judge` makes of the action and the status. A status that's garbled or repeated can't decide
// the outcome, but it can still contradict it.
pub fn agreed_verdict(fields: mime.Headers, judge: fn(Str, Str) -> Verdict?) -> Verdict? {
  action = first_word(fields.get("action") else [])
  verdict = try judge(action, status_in(fields))
  for value in fields.get_all("status") {
    status = first_word(value)
    class = status.bytes.first() else continue
    if class.is_digit() and judge(action, status) != verdict { return none }
  }

  verdict
}

pub fn verdict_in(fields: mime.Headers, soft_code: Text?) -> Verdict? {
  agreed_verdict(fields, (action, status) => verdict_of(action, explained(status, soft_code)))
}
