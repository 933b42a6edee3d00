import codec
import time
import ./ladder { Outcome }

pub const now = time.parse("2026-03-10T00:00:00Z") else panic("a bad date")

const postfix_bounce = """
  Date: Mon,  2 Mar 2026 10:00:05 +0100 (CET)
  From: MAILER-DAEMON@lists.example (Mail Delivery System)
  Content-Type: multipart/report; report-type=delivery-status;
   boundary="B"
  Message-Id: <r1@lists.example>

  --B
  Content-Type: text/plain

  Your message could not be delivered.

  --B
  Content-Type: message/delivery-status

  Reporting-MTA: dns; lists.example
  Arrival-Date: Mon,  2 Mar 2026 08:00:00 +0000

  Final-Recipient: rfc822; ann@example.com
  Action: failed
  Status: 5.1.1
  Diagnostic-Code: smtp; 550 5.1.1 <ann@example.com>:
      User unknown

  --B
  Content-Type: message/rfc822

  Subject: March news

  Hello
  --B--

  """

// A line for each finding and each problem.
pub fn summary(message: Str) -> Text {
  report = read(message, now)
  lines = report.findings.map(found => {
    "{found.address} {found.attempt.outcome.name} {found.status} {time.Timestamp.of(found.attempt.at)}"
  })

  (lines + report.problems.map(problem => "{problem.name}")).join("\n")
}

fn edited(was: Str, becomes: Str) -> Text { summary(postfix_bounce.replace(was, becomes)) }

const ann_bounced = "ann@example.com hard 5.1.1 2026-03-02T09:00:05Z"

test "a bounce gives the recipient, the outcome and the time" {
  expect edited("\n", each("\n", "\r\n")) == ann_bounced
  expect read(postfix_bounce, now).message_id == "r1@lists.example"
}

test "the action and the status decide the outcome" {
  (fields, outcome) = each(
    ("Action: Failed (bad)\nStatus: 5.0.0(unknown)", "hard 5.0.0"),
    ("Action: failed\nStatus: 4.4.7", "soft 4.4.7"),
    ("Action: delivered\nStatus: 2.0.0", "delivered 2.0.0"),
    ("Action: relayed\nStatus: 2.0.0", "delivered 2.0.0"),
    ("Action: expanded", "delivered "),
  )
  expect edited("Action: failed\nStatus: 5.1.1", fields)
    == "ann@example.com {outcome} 2026-03-02T09:00:05Z"
}

test "an outcome is never guessed" {
  expect edited("Status: 5.1.1", each("Status: 2.0.0", "Status: 550", "X: y")) == "no_outcome"
  expect edited("Action: failed", each("Action: delivered", "Action: lost", "X: y")) == "no_outcome"
}

test "an address has one spelling, and is the one that the list used" {
  spelling = each(
    "RFC822;<Ann@Example.COM>",
    "ann@example.com (Ann)",
    "rfc822; home@else.example\nOriginal-Recipient: rfc822;ann@example.com",
    "rfc822; ann@example.com\nOriginal-Recipient: rfc822;ann",
  )
  expect edited("rfc822; ann@example.com", spelling) == ann_bounced
}

test "what isn't one printable address is refused" {
  spelling = each("x400; a@b", "rfc822;", "rfc822; @b", "rfc822; a@b, c@d", "rfc822; a\u{1b}@b")
  expect edited("rfc822; ann@example.com", spelling) == "no_address"
}

test "the time is the last attempt's, or else the report's, or else the arrival's" {
  expect edited("Action:", "Last-Attempt-Date: 1 Mar 2026 07:00 IST\nAction:")
    == "ann@example.com hard 5.1.1 2026-03-01T07:00:00Z"
  expect edited("10:00:05", "never") == "ann@example.com hard 5.1.1 2026-03-02T08:00:00Z"
  expect edited("Mar 2026", "never") == "no_time"
  expect edited("2026", "2099") == "in_the_future"
}

test "a bad recipient doesn't spoil the others, and each address counts once" {
  others = """
    Final-Recipient: rfc822; bob@example.com
    Action: failed
    Status: 5.1.1

    Action: failed

    Final-Recipient: rfc822; bob@example.com
    Action: delivered
    Status: 2.0.0

    Final-Recipient:
    """
  expect edited("Final-Recipient:", others)
    == "{ann_bounced}\nbob@example.com delivered 2.0.0 2026-03-02T09:00:05Z\nno_address"
}

test "an address isn't counted now if the same message would count for it again later" {
  later = "Final-Recipient: rfc822; ann@example.com\nAction: delayed\nLast-Attempt-Date: 1 Apr 2026"
  expect edited("Final-Recipient:", "{later}\n\nFinal-Recipient:") == "in_the_future"
}

test "missing blank lines are tolerated until they make recipients run together" {
  expect edited("\n\nFinal-Recipient", "\nFinal-Recipient") == ann_bounced
  expect edited("Action:", "Final-Recipient: rfc822; bob@example.com\nAction:") == "damaged"
}

test "an encoded international report is read" {
  fields = "Final-Recipient: utf-8; zoë@example.com\nAction: failed\nStatus: 5.1.1\n"
  header = "Date: 2 Mar 2026 09:00 GMT\nContent-Type: message/global-delivery-status\n"
  expect summary("{header}Content-Transfer-Encoding: base64\n\n{codec.base64(fields)}\n")
    == "zoë@example.com hard 5.1.1 2026-03-02T09:00:00Z"
}

test "other mail isn't a report, even if one is attached" {
  expect summary("Subject: Out of office\n\nAction: failed\n") == "not_a_report"
  forwarded = "Content-Type: multipart/mixed; boundary=F\n\n--F\nContent-Type: message/rfc822\n\n"
  expect summary("{forwarded}{postfix_bounce}--F--\n") == "not_a_report"
}

test "a report that's cut short says nothing, or all that the whole one does" {
  whole = read(postfix_bounce, now).findings
  for size in 0..postfix_bounce.size {
    report = read(postfix_bounce.bytes[..size], now)
    expect report.findings == if report.problems.is_empty() { whole } else { [] }
  }

  expect summary(postfix_bounce.cut_text("Diagnostic").0) == "damaged"
  expect summary(postfix_bounce.cut_text("Hello").0) == ann_bounced
}

test "a changed byte never stops the reading" (position: u16, byte: u8) {
  var bytes = copy postfix_bounce.bytes
  bytes[Int(position) % bytes.size] = byte
  report = read(bytes, now)
  expect report.findings.size + report.problems.size > 0
}

// Hand-written in the shapes that these servers use. Each has the returned message or its header.
const samples = embed "../samples/"

table sample_says(name: Str) -> Str {
  "postfix.eml"  => """
    ann@example.com hard 5.1.1 2026-03-02T09:00:05Z
    bob@example.com soft 4.4.1 2026-03-02T09:00:05Z
    """
  "sendmail.eml" => "di@example.org delivered 2.0.0 2026-03-03T09:00:12Z"
  "exim.eml"     => "ed@example.net hard 5.0.0 2026-03-04T09:00:00Z"
  "gmail.eml"    => "flo@webmail.example hard 5.1.3 2026-03-05T09:00:06Z"
  "exchange.eml" => "gus.long-surname@office.example hard 5.1.10 2026-03-06T09:00:03Z"
  else           => "a sample with no expected answer"
}

test "each server's report is read, and the returned message isn't" {
  (name, bytes) = samples[each(0..samples.size)]
  expect summary(bytes.utf8_lossy().replace("\n", each("\n", "\r\n"))) == sample_says(name)
}

test "no server's report says something else when it's cut short" {
  (_, bytes) = samples[each(0..samples.size)]
  whole = read(bytes, now)
  for size in 0..bytes.size {
    report = read(bytes[..size], now)
    expect report == whole or (report.findings.is_empty() and not report.problems.is_empty())
  }
}

// A report whose status part has these paragraphs of fields.
pub fn report_of(paragraphs: [Text]) -> Text {
  header = "Date: 2 Mar 2026 09:00 GMT\nContent-Type: message/delivery-status\n"
  "{header}\nReporting-MTA: dns; mx\n\n{paragraphs.join("\n\n")}\n"
}

const soft_bounce = "Action: failed\nStatus: 4.4.7"
const last_attempt = "Last-Attempt-Date: 1 Mar 2026 07:00 GMT"

test "a blank line in a Diagnostic-Code doesn't cut off the fields after it" {
  diagnostic = "Diagnostic-Code: smtp; 550 No\n{each("", "    ")}\n{each("", " such\n", "such\n")}"
  (address, outcome) = ("Final-Recipient: rfc822; ann@x\n", "Action: failed\nStatus: 5.1.1\n")
  fields = each(address + outcome + diagnostic, address + diagnostic + outcome)
  expect summary(report_of([fields + last_attempt])) == "ann@x hard 5.1.1 2026-03-01T07:00:00Z"
}

test "stray words before a recipient don't hide it" {
  (ann, bob) = ("Final-Recipient: ann@x\n{soft_bounce}", "Final-Recipient: bob@x\n{soft_bounce}")
  expect summary(report_of([ann, "and also\n{bob}"]))
    == "ann@x soft 4.4.7 2026-03-02T09:00:00Z\nbob@x soft 4.4.7 2026-03-02T09:00:00Z"
}

test "a recipient doesn't take the fields of one that has no address" {
  ann = "Final-Recipient: ann@x\n{soft_bounce}\nDiagnostic-Code: smtp; 451 Later"
  expect summary(report_of([ann, "Action: failed\nStatus: 5.1.1\n{last_attempt}"]))
    == "ann@x soft 4.4.7 2026-03-02T09:00:00Z\nno_address"
  expect summary(report_of(["Final-Recipient: ann@x", "Action: failed\nStatus: 5.1.1"]))
    == "no_outcome\nno_address"
}

table ReplyLine   | text: Str {
  folded          | "\t550-5.1.1 no such user"
  unindented      | "550 5.1.1 <bob@x>: no such user"
  words           | "Sorry"
  link            | "https://help.example/550"
  like_an_action  | " Action: delivered"
  like_an_address | " Final-Recipient: rfc822; cy@x"
  spaces          | "    "
  empty           | ""
}

test "no Diagnostic-Code changes what's read" (reply: List<ReplyLine>, place: u8, has_cr: Bool) {
  var fields: List<Text> = [
    "Final-Recipient: rfc822; ann@x",
    "Action: failed",
    "Status: 5.1.1",
    last_attempt,
  ]
  lines = reply.map(line => "\n{line.text}").join("")
  fields.insert(1 + Int(place) % 4, "Diagnostic-Code: smtp; 550{lines}")
  message = report_of([fields.join("\n"), "{soft_bounce}\nFinal-Recipient: rfc822; bob@x"])

  // An indented address could be a recipient, if it has an action or isn't in the reply's fold.
  after_fold = reply[reply.find_where(line => line is :spaces | :empty | :link) else reply.size..]
  before_link = reply[..reply.find(:link) else reply.size]
  may_hide = after_fold.has(:like_an_address)
    or (before_link.has(:like_an_address) and before_link.has(:like_an_action))
  expect summary(message.replace("\n", if has_cr { "\r\n" } else { "\n" }))
    == "ann@x hard 5.1.1 2026-03-01T07:00:00Z\nbob@x soft 4.4.7 2026-03-02T09:00:00Z"
      + if may_hide { "\ndamaged" } else { "" }
}

table Gap        | text: Str {
  nothing        | ""
  space          | " "
  fold           | "\n\t"
  comment        | " (failed 4.0.0) "
  nested_comment | "(a (b) \\) c)"
  folded_comment | "\n (a\n b)\n "
}

test "folds and comments between a field's words change nothing" (gaps: [Gap; 12]) {
  g = gaps.map(gap => gap.text)
  fields = """
    Final-Recipient:{g[0]}rfc822{g[1]};{g[2]}ann@x{g[3]}
    Action:{g[4]}failed{g[5]}
    Status:{g[6]}5.1.1{g[7]}
    Last-Attempt-Date:{g[8]}Sun, {g[9]}1 Mar 2026 08:00:00 {g[10]}+0100{g[11]}
    """
  expect summary(report_of([fields])) == "ann@x hard 5.1.1 2026-03-01T07:00:00Z"
}

test "a comment after a date doesn't outweigh its offset" {
  comment = each("(EST)", "(GMT+05:00)", "(W. Europe (Standard) Time)", "\n (CET)", "(CET", "(été)")
  expect edited("+0100 (CET)", "+0100 {comment}") == ann_bounced
}

test "a comment doesn't hide a status that contradicts the action" {
  expect edited("failed\nStatus: 5.1.1", "delivered\nStatus: (x) 5.1.1") == "no_outcome"
}

test "a line of spaces is a fold, unless another recipient follows it" {
  ann = "Final-Recipient: ann@x\n\t\nAction: failed\nStatus: 5.1.1\n\t\n{last_attempt}"
  expect summary(report_of(["{ann}\n \nFinal-Recipient: bob@x\n{soft_bounce}"]))
    == "ann@x hard 5.1.1 2026-03-01T07:00:00Z\nbob@x soft 4.4.7 2026-03-02T09:00:00Z"
}

test "one recipient never gets the outcome of another that it has run together with" {
  first = each("Final-Recipient: ann@x", "Original-Recipient: ann@x")
  second = "Original-Recipient: bob@x\nAction: delivered\nStatus: 2.0.0"
  expect summary(report_of(["{first}\nAction: failed\nStatus: 5.1.1\n{second}"])) == "damaged"
}

test "an international address is the same with or without escapes" {
  spelling = each("zoë+1@例.example", `zo\x{EB}\x{2B}1@\x{4F8B}.example`, `Zo\x{eb}+1@例.example`)
  expect edited("rfc822; ann@example.com", "utf-8; {spelling}")
    == "zoë+1@例.example hard 5.1.1 2026-03-02T09:00:05Z"
}

test "a bad escape or words after the domain don't make a new recipient" {
  spelling =
    each(`a\x{EB@b`, `a\x{}@b`, `a\x{D800}@b`, `a\x{100000041}@b`, `a\x{1B}@b`, "a@b is gone")
  expect edited("rfc822; ann@example.com", "utf-8; {spelling}") == "no_address"
}

test "an outcome may be up to 24 hours ahead of the clock" {
  date = "2 Mar 2026 10:00:05 +0100"
  expect edited(date, "11 Mar 2026 00:00:00 +0000")
    == "ann@example.com hard 5.1.1 2026-03-11T00:00:00Z"
  expect edited(date, "11 Mar 2026 00:00:01 +0000") == "in_the_future"
}

test "a status part that can't be decoded or names nobody is damaged" {
  content_type = "Content-Type: message/delivery-status"
  expect edited(content_type, "{content_type}\nContent-Transfer-Encoding: rot13") == "damaged"
  expect summary(report_of([])) == "damaged"
}

test "a garbled or second status can still contradict the outcome" {
  fields = each(
    "Action: delivered\nStatus: 5.1.1;",
    "Action: relayed\nStatus: 550",
    "Diagnostic-Code: smtp; 452 The store said\nStatus: 5.0.0\nAction: failed\nStatus: 4.2.2",
  )
  expect edited("Action: failed\nStatus: 5.1.1", fields) == "no_outcome"
}

test "a hard bounce or a delivery is only found if every status says so" {
  action = each("failed", "delivered", "relayed", "expanded")
  classes = [each("2", "4", "5"), each("2", "4", "5")][..each(1, 2)]
  ending = each(".1.1", ".1", "50", ".1.1;")
  statuses = classes.map(class => "\nStatus: {class}{ending}").join("")
  found = read(report_of(["Final-Recipient: ann@x\nAction: {action}{statuses}"]), now).findings
  outcome = found.first()?.attempt.outcome
  expect (outcome == :delivered) == (action != "failed" and classes.all(class => class == "2"))
  expect (outcome == :hard)
    == (action == "failed" and classes.all(class => class == "5") and ending == ".1.1")
}

// What's read if ann's mail was forwarded, and this is the Original-Recipient.
fn forwarded_from(original: Str) -> Text {
  edited("rfc822; ann@example.com", "rfc822; home@else.example\nOriginal-Recipient: {original}")
}

test "a semicolon in a comment doesn't put a bounce on the forwarding address" {
  expect forwarded_from("rfc822 (see; also); ann@example.com") == ann_bounced
}

const comment_chars = "a;:@<>,.\"()\\[] "

test "nothing in a comment changes an address" (picks: List<u8>, place: u8) {
  inside = picks.map(pick => {
    c = Char(comment_chars[Int(pick) % comment_chars.size])
    if c is '(' | ')' | '\\' { "\\{c}" } else { "{c}" }
  })

  var words: List<Text> = ["rfc822", ";", "ann", "@", "example.com"]
  words.insert(Int(place) % 6, "({inside.join("")})")
  expect forwarded_from(words.join("")) == ann_bounced
}

test "parentheses in a quoted name aren't a comment" {
  user = each(`"a(b)c"`, `"a(b"`, `"a\"(b;"`)
  expect forwarded_from("rfc822; {user}@x (y)") == "{user}@x hard 5.1.1 2026-03-02T09:00:05Z"
}

test "a stray line that names someone else doesn't give them the bounce" {
  expect edited("rfc822; ann@example.com", "rfc822; ann@example.com\n<bob@x> is unknown")
    == "no_address"
}

test "a field that writes two addresses is only used if they're the same" {
  other = each("ann@x", "bob@x")
  first = each("ann@x", "<ann@x>", `"Ann@x"`)
  between = each("", " ", "\n", " or ")
  field = "rfc822; {first}{between}<{other}>{each("", " is unknown")}"
  expect edited("rfc822; ann@example.com", field)
    == if other == "ann@x" { "ann@x hard 5.1.1 2026-03-02T09:00:05Z" } else { "no_address" }
}

test "a name, a route or words around one address leave it usable" {
  spelling =
    each("Ann Lee <ann@example.com>", "<@a,@b:ann@example.com>", "<ann@example.com>... Unknown")
  expect forwarded_from("rfc822; {spelling}") == ann_bounced
}

const user_chars = "a2b+=%-"

test "an Original-Recipient is read as xtext just when that gives the final one" (picks: List<u8>) {
  chars = picks.map(pick => user_chars[Int(pick) % user_chars.size])
  plain = "u{chars.map(c => "{Char(c)}").join("")}@x"
  xtext = plain.replace("+", "+2B").replace("=", "+3D")
  for (original, final) in [(xtext, plain), (plain, plain), (plain, "home@else.example")] {
    fields = "Original-Recipient: rfc822; {original}\nFinal-Recipient: rfc822; {final}"
    expect summary(report_of(["{fields}\n{soft_bounce}"]))
      == "{plain} soft 4.4.7 2026-03-02T09:00:00Z"
  }
}

type Day = Int where 1 <= it <= 4

test "an address's latest delivery stands for all that a report says of it" (
  entries: List<(Day, Outcome)>,
) {
  paragraphs = entries.map(((day, outcome)) => {
    fields = match outcome {
      :hard => "Action: failed\nStatus: 5.1.1"
      :soft => soft_bounce
      :delivered => "Action: delivered"
    }

    "Final-Recipient: ann@x\n{fields}\nLast-Attempt-Date: {day} Mar 2026 09:00 GMT"
  })

  if entries.filter(entry => entry.1 == :delivered).map(entry => entry.0).max() is some(day) {
    expect summary(report_of(paragraphs)) == "ann@x delivered  2026-03-0{day}T09:00:00Z"
  }
}

type Depth = Int where 0 <= it <= 2

test "no status part is passed over in silence, wherever it is" (depths: List<Depth>) {
  var message = "Date: 2 Mar 2026 09:00 GMT\nContent-Type: multipart/report; boundary=B\n"
  for index, depth in depths {
    var part =
      "Content-Type: message/delivery-status\n\nFinal-Recipient: u{index}@x\n{soft_bounce}\n"
    for level in 0..depth {
      part =
        "Content-Type: multipart/mixed; boundary=N{level}\n\n--N{level}\n{part}\n--N{level}--\n"
    }

    message.add("\n--B\n{part}")
  }

  report = read("{message}\n--B--\n", now)
  expect report.findings.map(found => found.address)
    == if depths.is_empty() { [] } else { ["u0@x"] }
  expect report.problems.is_empty() == (depths.size == 1)
}

test "any report can hide a message after its end, but other mail gets no notice" {
  hiding = "{postfix_bounce}\nFrom nobody\n"
  expect summary(hiding) == "{ann_bounced}\nhidden_message"
  expect summary(hiding.replace("message/delivery-status", "text/plain"))
    == "hidden_message\ndamaged"
  expect summary(hiding.replace("--B\n", "")) == "hidden_message\ndamaged"
  expect summary(hiding.replace("delivery-status", "other")) == "not_a_report"
  expect summary(hiding.replace("--B--", "")) == ann_bounced
}

test "a delay warning gives no finding, whatever its status" {
  status = each("\nStatus: 4.2.2", "\nStatus: 5.2.2", "\nStatus: 5.1.1", "\nStatus: 2.0.0", "")
  expect edited("failed\nStatus: 5.1.1", "Delayed{status}") == ""
}

test "a delay warning is skipped for the same faults as a bounce" {
  warning = postfix_bounce.replace("Action: failed", "Action: delayed")
  expect summary(warning.replace("ann@example.com", "ann")) == "no_address"
  expect summary(warning.replace("Mar 2026", "never")) == "no_time"
  expect summary(warning.replace("2026", "2099")) == "in_the_future"
  expect summary("{warning}From nobody\n") == "hidden_message"
}

test "a warning is milder than any bounce, and a delivery is milder still" {
  (other, found) = each(
    ("Action: failed\nStatus: 5.1.1", ""),
    (soft_bounce, ""),
    ("Action: delivered", "ann@x delivered  2026-03-02T09:00:00Z"),
  )
  (first, second) = each((other, "Action: delayed"), ("Action: delayed", other))
  paragraphs = [first, second].map(fields => "Final-Recipient: ann@x\n{fields}")
  expect summary(report_of(paragraphs)) == found
}

test "a permanent failure is soft just if the post was refused" {
  (subject, detail) = (each(0..=8), each(0, 1, 2, 3, 4, 10, 20, 26, 606))
  status = "5.{subject}.{detail}"
  kind = if subject == 7 or (subject, detail) is (2, 2) | (2, 3) | (3, 4) { "soft" } else { "hard" }
  expect edited("Status: 5.1.1", "Status: {status}")
    == "ann@example.com {kind} {status} 2026-03-02T09:00:05Z"
}

test "a code that only looks like a refusal's is hard, or makes no sense" {
  status = each("5.70.1", "5.17.1", "5.22.2")
  expect edited("Status: 5.1.1", "Status: {status}") == ann_bounced.replace("5.1.1", status)
  expect edited("Status: 5.1.1", "Status: {each("5.7", "5.7.", "5.7.x", "5.7.1.1")}")
    == "no_outcome"
  expect edited("failed\nStatus: 5.1.1", "delivered\nStatus: 5.7.1") == "no_outcome"
}

test "a refusal contradicts a hard status, but not a soft one" {
  expect edited(
    "Status: 5.1.1",
    each("Status: 5.7.1\nStatus: 5.1.1", "Status: 5.1.1\nStatus: 5.7.1"),
  ) == "no_outcome"
  expect edited("Status: 5.1.1", "Status: 5.2.2\nStatus: 4.2.2")
    == "ann@example.com soft 5.2.2 2026-03-02T09:00:05Z"
}

fn diagnosed(status: Str, diagnostic: Str) -> Text {
  fields = "Action: failed\nStatus: {status}\nDiagnostic-Code: {diagnostic}"
  summary(report_of(["Final-Recipient: ann@x\n{fields}"])).trim_suffix(" 2026-03-02T09:00:00Z")
}

test "5.0.0 is soft if the Diagnostic-Code begins with a refusal, and is cited with its code" {
  start = each("smtp; 550-", "smtp; 552 ", "SMTP;550 ", "smtp;\n\t550\n ", "\n smtp; 550\n\t")
  code = each("5.2.2", "5.2.3", "5.3.4", "5.7.1", "5.7.26")
  end = each("", " Blocked", ": Blocked", ". Sorry", "\n550 5.1.1 Bye")
  expect diagnosed("5.0.0 (permanent failure)", "{start}{code}{end}") == "ann@x soft {code}"
}

test "5.0.0 is hard with any other Diagnostic-Code" {
  diagnostic = each(
    "smtp; 550 5.1.1 No such user, see section 5.7.1",
    "smtp; 550 Blocked 5.7.1",
    "smtp; 452 Over quota",
    "smtp; 552 Mailbox full",
    "smtp; 552 5.2.20",
    "smtp; 550 5.7.1.9 is listed",
    "smtp; 550 5.7.1x",
    "smtp; 550 5.7.",
    "smtp; 5.7.1",
    "smtp; 55 5.7.1",
    "smtp; 5500 5.7.1",
    "smtp; 55x 5.7.1",
    "smtp; 550:5.7.1",
    "smtp; 550  5.7.1",
    "smtp; 550 ",
    "smtp; 55é",
    "smtp;",
    "x-local; 550 5.7.1",
    "550 5.7.1",
    "",
  )
  expect diagnosed("5.0.0", diagnostic) == "ann@x hard 5.0.0"
}

test "the Diagnostic-Code matters for no other status" {
  expect diagnosed("5.1.1", "smtp; 550 5.7.1 Blocked") == "ann@x hard 5.1.1"
  expect diagnosed("5.1.1", "smtp; 452 4.2.2 Over quota") == "ann@x hard 5.1.1"
  expect diagnosed("5.0.1", "smtp; 550 5.7.1 Blocked") == "ann@x hard 5.0.1"
  expect diagnosed("4.0.0", "smtp; 550 5.7.1 Blocked") == "ann@x soft 4.0.0"
  expect diagnosed("5.7.1", "smtp; 550 5.1.1 No such user") == "ann@x soft 5.7.1"
  expect diagnosed("550", "smtp; 550 5.7.1 Blocked") == "no_outcome"
}

test "a repeated 5.0.0 doesn't contradict its own Diagnostic-Code" {
  expect diagnosed("5.0.0\nStatus: 5.0.0", "smtp; 550 5.7.1 Blocked") == "ann@x soft 5.7.1"
}

// What may stand for a space in a Diagnostic-Code.
table Break     | text: Str {
  space         | " "
  fold          | "\n\t"
  unindented    | "\n"
  empty_line    | "\n\n "
  spaces        | "\n \n "
  several_lines | " \n\t\n\n\n"
}

table ReplyCode | text: Str | finding: Str {
  over_quota    | "4.2.2"   | "soft 4.2.2"
  temporary     | "4.0.0"   | "soft 4.0.0"
  rate_limited  | "4.7.28"  | "soft 4.7.28"
  full          | "5.2.2"   | "soft 5.2.2"
  blocked       | "5.7.1"   | "soft 5.7.1"
  unknown_user  | "5.1.1"   | "hard 5.0.0"
  success       | "2.0.0"   | "hard 5.0.0"
  garbled       | "4.2"     | "hard 5.0.0"
  too_long      | "44.2.2"  | "hard 5.0.0"
  missing       | "Mailbox" | "hard 5.0.0"
}

test "5.0.0 is judged by its reply's code, wherever that is and however its lines are broken" (
  breaks: [Break; 4],
  code: ReplyCode,
  place: u8,
  has_cr: Bool,
) {
  b = breaks.map(gap => gap.text)
  var fields: List<Text> = [
    "Final-Recipient: ann@x",
    "Action: failed",
    "Status: 5.0.0",
    last_attempt,
  ]
  diagnostic = "Diagnostic-Code:{b[0]}smtp;{b[1]}550{b[2]}{code.text}{b[3]}full, see 4.2.2"
  fields.insert(1 + Int(place) % 4, diagnostic)
  message = report_of([fields.join("\n"), "Final-Recipient: bob@x\nAction: failed\nStatus: 5.0.0"])
  expect summary(message.replace("\n", if has_cr { "\r\n" } else { "\n" }))
    == "ann@x {code.finding} 2026-03-01T07:00:00Z\nbob@x hard 5.0.0 2026-03-02T09:00:00Z"
}

// What comes between two paragraphs of a status part.
table Divider | text: Str {
  empty_line  | "\n"
  spaces      | " \n"
  nothing     | ""
}

table Indent | text: Str {
  flush      | ""
  space      | " "
  tab        | "\t"
  hard_space | "\u{a0}"
}

type Named { above: Divider, indent: Indent, is_original: Bool, has_reply: Bool }
type AllNamed = List<Named> where 1 <= it.size <= 4

fn Named.fields(self, address: Str) -> Text {
  name = if @is_original {
    "Original-Recipient: {address}\nFinal-Recipient: home@x"
  } else {
    "Final-Recipient: {address}"
  }

  reply = if @has_reply { "\nDiagnostic-Code: smtp; 451 Later" } else { "" }
  @above.text
    + "{name}\n{soft_bounce}{reply}".lines().map(line => "{@indent.text}{line}\n").join("")
}

test "each recipient is read or else the report is listed, however its status part is laid out" (
  below_type: Divider,
  everyone: AllNamed,
  has_boundaries: Bool,
  has_cr: Bool,
) {
  var part = "Content-Type: message/delivery-status\n{below_type.text}"
    + "Reporting-MTA: dns; mx\nArrival-Date: 2 Mar 2026 09:00 GMT\n"
  var flush = List<Text>()
  for index, named in everyone {
    part.add(named.fields("u{index}@x"))
    if named.indent == :flush { flush.push("u{index}@x") }
  }

  // A mail program or a delivery agent may add these to the message's own header.
  header = "Original-Recipient: rfc822; list@x\nStatus: RO\n"
  message = header
    + if has_boundaries {
      "Content-Type: multipart/report; boundary=B\n\n--B\n{part}\n--B--\n"
    } else {
      part
    }

  report = read(message.replace("\n", if has_cr { "\r\n" } else { "\n" }), now)
  found = report.findings.map(finding => finding.address)
  expect found.all(address => flush.has(address))
  expect report.problems.is_empty() == (found.size == everyone.size)

  // Only those who are indented or run together are left out, unless the only date is garbled.
  if everyone[0].above == :nothing and everyone[0].indent != :flush {
    expect found.is_empty()
  } else if everyone[1..].all(named => named.above != :nothing) {
    expect found == flush
    expect report.problems == if flush.size == everyone.size { [] } else { [:damaged] }
  }
}

test "a sound report's own header names no recipient" {
  fields = "Original-Recipient: rfc822; list@x\nStatus: RO\n"
  report = report_of(["Final-Recipient: ann@x\n{soft_bounce}"])
  expect summary(each(fields + report, report.replace("status\n", "status\n{fields}")))
    == "ann@x soft 4.4.7 2026-03-02T09:00:00Z"
}

test "a report with no boundaries ends at a line that begins with From, and at no other" {
  (ann, bob) = ("Final-Recipient: ann@x\n{soft_bounce}", "Final-Recipient: bob@x\n{soft_bounce}")
  found = "ann@x soft 4.4.7 2026-03-02T09:00:00Z"
  hiding = report_of(["{ann}\n{each("", "\n")}From nobody\n{last_attempt}", bob])
  expect summary(hiding) == "{found}\nhidden_message"
  expect read(hiding, now, is_unfinished: true) == read(hiding, now)
  expect summary(report_of(["From nobody", ann])) == "hidden_message\ndamaged"
  expect summary(hiding.replace("message/delivery-status", "text/plain")) == "not_a_report"
  unparted = "multipart/report; report-type=delivery-status{each("", "; boundary=B")}"
  expect summary(hiding.replace("message/delivery-status", unparted)) == "hidden_message\ndamaged"
  expect summary(report_of([ann, each(">From us", " From us", "From: us"), bob]))
    == "{found}\nbob@x soft 4.4.7 2026-03-02T09:00:00Z"
}
