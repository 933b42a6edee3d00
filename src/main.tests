// These tests run the real main on a simulated machine.
import server/scenarios { CommandResult, run_command, write_file }

// One mbox entry, dated on a day of March 2001.
fn mail(id: Str, day: Int, address: Str, status: Str) -> Text {
  action = if status.starts_with("2") { "delivered" } else { "failed" }
  """
    From MAILER-DAEMON Thu Mar  1 00:00:00 2001
    Date: {day} Mar 2001 09:00:00 +0000
    Message-ID: <{id}@mx>
    Content-Type: multipart/report; report-type=delivery-status; boundary=B

    --B
    Content-Type: message/delivery-status

    Reporting-MTA: dns; mx

    Final-Recipient: rfc822; {address}
    Action: {action}
    Status: {status}

    --B--


    """
}

fn with_tool(scene: fn()) {
  bounces = mail("b1", 1, "bob@x", "4.2.2")
    + mail("a1", 1, "ann@x", "5.1.1")
    + mail("a2", 8, "Ann@X", "5.1.1")
    + mail("a3", 15, "ann@x", "5.1.1")
  successes = mail("b2", 8, "bob@x", "2.0.0") + mail("c1", 8, "cy@x", "2.0.0")
  files = [("bounces", bounces.bytes), ("successes", successes.bytes)]
  scenarios.run(main, autostart: false, files: files, scene)
}

const first_report = """
  ann@x: active -> suspended, count 3
    active -> retry: a hard bounce
      2001-03-01T09:00:00Z hard bounce 5.1.1, bounces #2 <a1@mx>
    retry -> backoff: 2 bounces in a row within the window
      2001-03-01T09:00:00Z hard bounce 5.1.1, bounces #2 <a1@mx>
      2001-03-08T09:00:00Z hard bounce 5.1.1, bounces #3 <a2@mx>
    backoff -> suspended: 3 hard bounces in a row within the window
      2001-03-01T09:00:00Z hard bounce 5.1.1, bounces #2 <a1@mx>
      2001-03-08T09:00:00Z hard bounce 5.1.1, bounces #3 <a2@mx>
      2001-03-15T09:00:00Z hard bounce 5.1.1, bounces #4 <a3@mx>

  bob@x: active -> active, count 0
    active -> retry: a soft bounce
      2001-03-01T09:00:00Z soft bounce 4.2.2, bounces #1 <b1@mx>
    retry -> active: a delivery
      2001-03-08T09:00:00Z delivery 2.0.0, successes #1 <b2@mx>

  6 messages read, 2 recipients moved

  """

test "the report says who moved and why, in whichever order the mailboxes come" with scenarios {
  mailboxes = each("bounces successes", "successes bounces")
  with_tool(() => {
    expect run_command("update {mailboxes}") == CommandResult { stdout: first_report }
  })
}

test "the window can be set" with scenarios {
  (window, state) =
    each(("14d", "suspended, count 3"), ("335h", "backoff, count 2"), ("6d", "retry, count 1"))
  with_tool(() => {
    report_text = run_command("update bounces --window {window}").stdout
    expect report_text.starts_with("ann@x: active -> {state}\n")
  })
}

test "other mail is listed, and only an unusable report changes the exit code" with scenarios {
  with_tool(() => {
    write_file("reply", "From a@x Thu Mar  1 00:00:00 2001\nMessage-ID: <\u{1b}[2J>\n\nAway\n")
    expect run_command("update reply") == CommandResult {
      stdout: "skipped reply #1 <\u{fffd}[2J>: it isn't a delivery status report\n"
        + "1 message read, 0 recipients moved\n",
    }

    write_file("odd", mail("o1", 1, "nobody", "5.1.1"))
    expect run_command("update odd") == CommandResult {
      exit_code: 1,
      stdout: "skipped odd #1 <o1@mx>: a recipient has no usable address\n"
        + "1 message read, 0 recipients moved\n",
      stderr: "bounce-ladder: some reports were skipped\n",
    }
  })
}

test "an empty mailbox is fine, but a missing one or another kind of file isn't" with scenarios {
  with_tool(() => {
    write_file("empty", "")
    write_file("text", "hello\n")
    expect run_command("update empty").stdout == "0 messages read, 0 recipients moved\n"
    expect run_command("update bounces gone")
      == CommandResult { exit_code: 2, stderr: "bounce-ladder: gone: no such file or folder\n" }
    expect run_command("update bounces text") == CommandResult {
      exit_code: 2,
      stderr: "bounce-ladder: text: the file isn't an mbox, because it doesn't begin with a From "
        + "line that ends in LF or CR LF\n",
    }
  })
}

test "a wrong command line is refused" with scenarios {
  arguments = each("", "update", "update bounces --window 0d", "update bounces --window soon")
  with_tool(() => { expect run_command(arguments).exit_code == 2 })
}
