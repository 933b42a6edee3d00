// The mail, and the other files, that scenes share.

// The first is the only one that ends the message before it.
pub table Separator | line: Str {
  dated             | "From MAILER-DAEMON Thu Mar  1 00:00:00 2001"
  undated           | "From MAILER-DAEMON"
  with_no_year      | "From MAILER-DAEMON Thu Mar  1 00:00"
}

// One mbox entry, dated on a day of March 2001.
pub fn mail(id: Str, day: Int, address: Str, status: Str) -> Text {
  action = if status.starts_with("2") { "delivered" } else { "failed" }
  """
    From MAILER-DAEMON Thu Mar  1 00:00:00 2001
    Date: {day} Mar 2001 09:00:00 +0000
    Message-ID: <{id}@mx>
    Content-Type: multipart/report; report-type=delivery-status; boundary=B

    --B
    Content-Type: message/delivery-status

    Reporting-MTA: dns; mx

    Final-Recipient: rfc822; {address}
    Action: {action}
    Status: {status}

    --B--


    """
}

pub fn warning(id: Str, day: Int, address: Str) -> Text {
  mail(id, day, address, "4.4.1").replace("failed", "delayed")
}

// Adds another recipient's fields to a report.
pub fn also(entry: Str, address: Str, action: Str, status: Str) -> Text {
  fields = "Final-Recipient: rfc822; {address}\nAction: {action}\nStatus: {status}\n"
  entry.replace("--B--", "{fields}\n--B--")
}

// One report, on a day of March 2001. Each recipient is written as a name and a status.
pub fn report_on(id: Str, day: Int, recipients: Str) -> Text {
  var entry = ""
  for recipient in recipients.split(',') {
    (name, some(status)) = recipient.cut(' ') else panic("no status")
    entry = if entry.is_empty() {
      mail(id, day, "{name}@x", status)
    } else {
      also(entry, "{name}@x", "failed", status)
    }
  }

  entry
}

pub const explained_status = "5.0.0\nDiagnostic-Code: smtp; 550 5.7.1 Blocked"

pub const over_quota = "5.0.0\nDiagnostic-Code: smtp; 452-4.2.2 Over quota"

pub type Person = ann | bob
pub type Day = Int where 1 <= it <= 9

// Each has a name and its text.
pub type Files = List<(Text, Text)>

pub const two_mailboxes: Files = [
  (
    "bounces",
    mail("b1", 1, "bob@x", "4.2.2")
      + mail("a1", 1, "ann@x", "5.1.1")
      + mail("a2", 8, "Ann@X", "5.1.1")
      + mail("a3", 15, "ann@x", "5.1.1"),
  ),
  ("successes", mail("b2", 8, "bob@x", "2.0.0") + mail("c1", 8, "cy@x", "2.0.0")),
]

pub const first_report = """
  ann@x: active -> suspended, count 3
    active -> retry: a hard bounce
      2001-03-01T09:00:00Z hard bounce 5.1.1, bounces #2 <a1@mx>
    retry -> backoff: 2 bounces in a row within the window
      2001-03-01T09:00:00Z hard bounce 5.1.1, bounces #2 <a1@mx>
      2001-03-08T09:00:00Z hard bounce 5.1.1, bounces #3 <a2@mx>
    backoff -> suspended: 3 hard bounces in a row within the window
      2001-03-01T09:00:00Z hard bounce 5.1.1, bounces #2 <a1@mx>
      2001-03-08T09:00:00Z hard bounce 5.1.1, bounces #3 <a2@mx>
      2001-03-15T09:00:00Z hard bounce 5.1.1, bounces #4 <a3@mx>

  bob@x: active -> active, count 0
    active -> retry: a soft bounce
      2001-03-01T09:00:00Z soft bounce 4.2.2, bounces #1 <b1@mx>
    retry -> active: a delivery
      2001-03-08T09:00:00Z delivery 2.0.0, successes #1 <b2@mx>

  6 messages read, 2 recipients moved

  """

pub const readers =
  "# readers\nZoe@x\nGus Grey <GUS@x>\n\n  ANN@X  \r\nhal@x\nBob Brown <bob@x>\ncat@x\n"
    + "dan@x\neve@x\nfay@x\nAnn Again <ann@x>\n"

// Mail that gives someone each kind of wait.
pub const every_wait: Files = [
  (
    "in",
    report_on("m1", 2, "ann 5.1.1,dan 5.2.2,eve 5.1.1,fay 5.1.1,gus 5.1.1,hal 5.2.2")
      + report_on("m2", 3, "ann 2.0.0,dan 5.2.2,eve 5.1.1,fay 5.1.1,gus 5.1.1,hal 5.2.2")
      + report_on("m3", 4, "cat 5.1.1,eve 5.1.1,fay 5.1.1,gus 5.1.1,hal 5.2.2")
      + report_on("m4", 5, "cat 5.1.1,dan 5.2.2,fay 5.2.2,gus 5.1.1,hal 5.2.2")
      + report_on("m5", 6, "bob 5.1.1,hal 5.2.2"),
  ),
  ("readers", readers),
]

pub const on_the_12th = "--at 2001-03-12T09:00:00Z"
