// Finding the reports in a mailbox, and listing what can't be used.
import codec
import server/scenarios { CommandResult, read_file, run_command, write_file }
import ../main { with_tool }
import ./mail { Separator, also, mail, two_mailboxes }

test "an empty mailbox is fine, but a missing one or another kind of file isn't" with scenarios {
  with_tool(two_mailboxes, () => {
    write_file("empty", "")
    write_file("text", "hello\n")
    expect run_command("update states empty").stdout == "0 messages read, 0 recipients moved\n"
    expect run_command("update states bounces gone")
      == CommandResult { exit_code: 2, stderr: "bounce-ladder: gone: no such file or folder\n" }
    expect run_command("update states bounces text") == CommandResult {
      exit_code: 2,
      stderr: "bounce-ladder: text: the file isn't an mbox, because it doesn't begin with a From "
        + "line that ends in LF or CR LF\n",
    }
  })
}

test "other mail is listed, and only an unusable report changes the exit code" with scenarios {
  with_tool(() => {
    write_file("reply", "From a@x Thu Mar  1 00:00:00 2001\nMessage-ID: <\u{1b}[2J>\n\nAway\n")
    expect run_command("update states reply") == CommandResult {
      stdout: "skipped reply #1 <\u{fffd}[2J>: it isn't a delivery status report\n"
        + "1 message read, 0 recipients moved\n",
    }

    write_file("odd", mail("o1", 1, "nobody", "5.1.1"))
    expect run_command("update states odd") == CommandResult {
      exit_code: 1,
      stdout: "skipped odd #1 <o1@mx>: a recipient has no usable address\n"
        + "1 message read, 0 recipients moved\n",
      stderr: "bounce-ladder: some reports were skipped\n",
    }
  })
}

test "each report that can't be used is listed with its reason" with scenarios {
  second_part = "--B\nContent-Type: message/delivery-status\n\n--B--"
  mailbox = mail("m1", 2, "ann", "5.1.1")
    + mail("m2", 3, "bob@x", "5.1.1").replace("failed", "delivered")
    + mail("m3", 4, "cy@x", "5.1.1").replace("4 Mar 2001 09:00:00 +0000", "never")
    + mail("m4", 5, "di@x", "5.1.1").replace("Mar 2001", "Mar 2999")
    + also(mail("m5", 6, "ed@x", "5.1.1").replace("--B--", second_part), "fay@x", "failed", "5.1.1")
  with_tool(() => {
    write_file("in", mailbox)
    expect run_command("update states in") == CommandResult {
      exit_code: 1,
      stdout: """
        ed@x: active -> retry, count 1
          active -> retry: a hard bounce
            2001-03-06T09:00:00Z hard bounce 5.1.1, in #5 <m5@mx>

        skipped in #1 <m1@mx>: a recipient has no usable address
        skipped in #2 <m2@mx>: a recipient's action or status is missing or makes no sense
        skipped in #3 <m3@mx>: a recipient's outcome has no readable date
        skipped in #4 <m4@mx>: a recipient's outcome is dated in the future
        skipped in #5 <m5@mx>: only the first of its status parts was read
        5 messages read, 1 recipient moved

        """,
      stderr: "bounce-ladder: some reports were skipped\n",
    }
  })
}

const samples = embed "../../samples/"

test "a mailbox of several servers' reports cites each by its own id" with scenarios {
  line_end = each("\n", "\r\n")
  with_tool(() => {
    entries = samples.map(((_, bytes)) => {
      "From MAILER-DAEMON Mon Mar  9 00:00:00 2026\n{bytes.utf8_lossy()}\n"
    })

    write_file("real", entries.join("").replace("\n", line_end))
    run = run_command("update states real")
    expect run.exit_code == 0
    expect run.stdout.lines().filter_map(line => line.cut_text(", real ").1) == [
      "#4 <20260302090005.4B7Qx21ZtRz9sWC@lists.example>",
      "#4 <20260302090005.4B7Qx21ZtRz9sWC@lists.example>",
      "#2 <E1vxi7Q-000000004Xy-2abc@mx.example.net>",
      "#3 <69a94610.050a0220.1f2e3d.4c5b.GMR@mx.webmail.example>",
      "#1 <3f9a6c1e-8b2d-4e7f-a5c0-1d2e3f4a5b6c@EX01.office.example>",
    ]
    expect run_command("list states").stdout == """
      ann@example.com\tretry\t1
      bob@example.com\tretry\t0
      di@example.org\tactive\t0
      ed@example.net\tretry\t1
      flo@webmail.example\tretry\t1
      gus.long-surname@office.example\tretry\t1

      """
  })
}

test "each way of giving a recipient and a time is read, in a mailbox with CR LF" with scenarios {
  forwarded = mail("m1", 2, "home@x\nOriginal-Recipient: rfc822; Ann@X", "5.1.1")
  attempted = mail(
    "m2",
    3,
    "bob+news@x\nOriginal-Recipient: rfc822; bob+2Bnews@x",
    "5.1.1\nLast-Attempt-Date: 3 Mar 2001 08:30:00 +0100",
  )
  undated = mail("m3", 4, "cy@x", "5.1.1")
    .replace("Date: 4 Mar 2001 09:00:00 +0000\n", "")
    .replace("dns; mx\n", "dns; mx\nArrival-Date: 4 Mar 2001 07:00:00 +0000\n")
  encoded = """
    {Separator.dated.line}
    Date: 5 Mar 2001 09:00:00 +0000
    Message-ID: <m4@mx>
    Content-Type: message/global-delivery-status
    Content-Transfer-Encoding: base64

    {codec.base64("Final-Recipient: utf-8; Zo\\x\{EB}@x\nAction: failed\nStatus: 4.4.7\n")}


    """
  passed_on = also(
    mail("m5", 6, "di@x", "2.0.0").replace("delivered", "relayed"),
    "ed@x",
    "expanded",
    "2.0.0",
  )
  reply = "{Separator.dated.line}\nMessage-ID: <m6@mx>\nSubject: Out of office\n\nAway\n\n"
  mailbox = forwarded + attempted + undated + encoded + passed_on + reply
  with_tool(() => {
    write_file("in", mailbox.replace("\n", "\r\n"))
    expect run_command("update states in") == CommandResult {
      stdout: """
        ann@x: active -> retry, count 1
          active -> retry: a hard bounce
            2001-03-02T09:00:00Z hard bounce 5.1.1, in #1 <m1@mx>

        bob+news@x: active -> retry, count 1
          active -> retry: a hard bounce
            2001-03-03T07:30:00Z hard bounce 5.1.1, in #2 <m2@mx>

        cy@x: active -> retry, count 1
          active -> retry: a hard bounce
            2001-03-04T07:00:00Z hard bounce 5.1.1, in #3 <m3@mx>

        zoë@x: active -> retry, count 0
          active -> retry: a soft bounce
            2001-03-05T09:00:00Z soft bounce 4.4.7, in #4 <m4@mx>

        skipped in #6 <m6@mx>: it isn't a delivery status report
        6 messages read, 4 recipients moved

        """,
    }

    expect run_command("list states").stdout
      == "ann@x\tretry\t1\nbob+news@x\tretry\t1\ncy@x\tretry\t1\n"
        + "di@x\tactive\t0\ned@x\tactive\t0\nzoë@x\tretry\t0\n"
  })
}

test "a long Message-ID isn't saved in full for each recipient" with scenarios {
  others =
    List.filled_by(49, i => "\nFinal-Recipient: u{i}@x\nAction: failed\nStatus: 4.4.7\n").join("")
  entry = mail("a".repeat(20_000), 1, "ann@x", "5.1.1").replace("5.1.1\n", "5.1.1\n{others}")
  with_tool(() => {
    write_file("long", entry)
    expect run_command("update states long").stdout.ends_with("50 recipients moved\n")
    expect (read_file("states") else panic("not saved")).size < 100_000
  })
}

test "a second status part isn't dropped without a word" with scenarios {
  second = """
    --B
    Content-Type: message/delivery-status

    Final-Recipient: rfc822; bob@x
    Action: failed
    Status: 4.4.7

    --B--
    """
  with_tool(() => {
    write_file("two", mail("a1", 1, "ann@x", "5.1.1").replace("--B--", second))
    run = run_command("update states two")
    expect run.exit_code == 1
    expect run.stdout.contains(
      "skipped two #1 <a1@mx>: only the first of its status parts was read\n"
    )
    expect run_command("list states").stdout == "ann@x\tretry\t1\n"
  })
}

// Ann's two hard bounces, this entry, and another hard bounce.
fn around_bounces(entry: Str) -> Text {
  mail("m1", 2, "ann@x", "5.1.1")
    + mail("m2", 3, "ann@x", "5.1.1")
    + entry
    + mail("m4", 5, "ann@x", "5.1.1")
}

test "a delivery counts though no empty line comes before its first recipient" with scenarios {
  gap = each("\n", "\n \n")
  delivery = also(mail("m3", 4, "ann@x", "2.0.0"), "bob@x", "delivered", "2.0.0")
    .replace("\n\nReporting-MTA: dns; mx\n\n", "{gap}Reporting-MTA: dns; mx{gap}")
  with_tool(() => {
    write_file("in", around_bounces(delivery))
    expect run_command("update states in").exit_code == 0
    expect run_command("list states").stdout == "ann@x\tretry\t1\nbob@x\tactive\t0\n"
  })
}

test "a recipient whose lines are all indented isn't lost without a word" with scenarios {
  indented = " Final-Recipient: rfc822; ann@x\n Action: delivered\n Status: 2.0.0\n"
  delivery = mail("m3", 4, "bob@x", "2.0.0").replace("--B--", "{indented}\n--B--")
  with_tool(() => {
    write_file("in", around_bounces(delivery))
    run = run_command("update states in")
    expect run.stdout.contains("skipped in #3 <m3@mx>: the report is damaged or cut short\n")
    expect run.exit_code == 1
    expect run_command("list states").stdout == "ann@x\tsuspended\t3\nbob@x\tactive\t0\n"
  })
}

test "only the last entry of a mailbox has to end in an empty line" with scenarios {
  entry = """
    From MAILER-DAEMON Thu Mar  1 00:00:00 2001
    Date: 2 Mar 2001 09:00:00 +0000
    Content-Type: message/delivery-status

    Final-Recipient: rfc822; ann@x
    Action: failed
    Status: 4.4.7

    """
  with_tool(() => {
    write_file("open", entry + entry.replace("ann", "bob"))
    run = run_command("update states open")
    expect run.exit_code == 1
    expect run.stdout.contains("skipped open #2: the report is damaged or cut short\n")
    expect run_command("list states").stdout == "ann@x\tretry\t0\n"
  })
}

test "a report with no boundary counts once, even if it's first read half written" with scenarios {
  start = """
    From MAILER-DAEMON Thu Mar  1 00:00:00 2001
    Date: 2 Mar 2001 09:00:00 +0000
    Message-ID: <a1@mx>
    Content-Type: message/delivery-status

    Final-Recipient: rfc822; ann@x
    Action: failed
    Status: 5.1.1

    """
  with_tool(() => {
    write_file("growing", start)
    _ = run_command("update states growing")
    write_file("growing", "{start}Last-Attempt-Date: 2 Mar 2001 08:59:00 +0000\n\n")
    _ = run_command("update states growing")
    expect run_command("list states").stdout == "ann@x\tretry\t1\n"
  })
}

test "reading a mailbox at every byte of its growth is like reading it once" with scenarios {
  (address, outcome) =
    ("Final-Recipient: rfc822; ann@x.example\n", "Action: failed\nStatus: 5.1.1\n")
  dated = "Last-Attempt-Date: 1 Mar 2001 08:59:00 +0100\n"
  fields = each(address + outcome + dated, dated + outcome + address)
  var body = "Content-Type: message/delivery-status\n\n{fields}\n{fields.replace("ann", "bob")}"
  for depth in 0..each(0..3) {
    body = "Content-Type: multipart/mixed; boundary=B{depth}\n\n--B{depth}\n{body}\n--B{depth}--\n"
  }

  line_end = each("\n", "\r\n")
  separator = "From MAILER-DAEMON Thu Mar  1 00:00:00 2001{line_end}"
  whole = separator + "Date: 2 Mar 2001 09:00 GMT\n{body}\n".replace("\n", line_end)
  with_tool(() => {
    var names = ""
    for size in separator.size..=whole.size {
      write_file("m{size}", whole[..size])
      names.add(" m{size}")
    }

    _ = run_command("update states{names}")
    expect run_command("list states").stdout == "ann@x.example\tretry\t1\nbob@x.example\tretry\t1\n"
  })
}

test "a message with no id is cited by its position, which leaves out a folder's own data"
    with scenarios {
  folder_data = """
    From MAILER-DAEMON Thu Mar  1 00:00:00 2001
    Subject: DON'T DELETE THIS MESSAGE -- FOLDER INTERNAL DATA
    X-IMAP: 0983404800 0000000002
    Status: RO

    This text is part of the internal format of your mail folder.


    """
  bounce = mail("a1", 1, "ann@x", "4.4.7")
  delivery = mail("a2", 2, "ann@x", "").replace("failed", "delivered")
  bare = (bounce + delivery).replace("Message-ID", "X-Id")
  with_tool(() => {
    write_file("folder", folder_data + bare)
    expect run_command("update states folder").stdout == """
      ann@x: active -> active, count 0
        active -> retry: a soft bounce
          2001-03-01T09:00:00Z soft bounce 4.4.7, folder #1
        retry -> active: a delivery
          2001-03-02T09:00:00Z delivery, folder #2

      2 messages read, 1 recipient moved

      """
  })
}

test "a report counts though its header has a field of a folder's own data" with scenarios {
  delivery =
    mail("m3", 4, "ann@x", "2.0.0").replace("\nDate:", "\nX-IMAP: 1772442000 0000000003\nDate:")
  with_tool(() => {
    write_file("in", around_bounces(delivery))
    run = run_command("update states in")
    expect run.stdout.ends_with("\n\n4 messages read, 1 recipient moved\n")
    expect run.exit_code == 0
    expect run_command("list states").stdout == "ann@x\tretry\t1\n"
  })
}

// Fields in which mail programs keep their own books.
table Bookkeeping | field: Str {
  imap            | "X-IMAP: 1772442000 0000000003"
  odd_imap        | "x-imap: yes"
  imap_base       | "X-IMAPbase: 1772442000 0000000003"
  uid             | "X-UID: 7"
  seen            | "Status: RO"
  deleted         | "X-Status: D"
  subject         | "Subject: DON'T DELETE THIS MESSAGE -- FOLDER INTERNAL DATA"
}

type Stored = report(List<Bookkeeping>) | damaged(List<Bookkeeping>) | folder_data
type Folder = List<Stored> where it.size <= 6

test "each report is numbered, and counts or is listed, whatever a mail program has added" (
  folder: Folder,
) with scenarios {
  var mailbox = "", moves = "", notices = "", number = 0, moved = 0
  for stored in folder {
    (:report(added) | :damaged(added)) = stored else {
      mailbox.add("{Separator.dated.line}\n{Bookkeeping.imap.field}\n\nThis is internal.\n\n")
      continue
    }

    number += 1
    fields = added.map(kept => "{kept.field}\n").join("")
    entry = mail("m", 1, "u{number}@x", "5.1.1").replace("\nDate:", "\n{fields}Date:")
    if stored is :damaged(_) {
      mailbox.add(entry.replace("message/delivery-status", "text/plain"))
      notices.add("skipped in #{number} <m@mx>: the report is damaged or cut short\n")
    } else {
      mailbox.add(entry)
      moves.add("u{number}@x: active -> retry, count 1\n  active -> retry: a hard bounce\n")
      moves.add("    2001-03-01T09:00:00Z hard bounce 5.1.1, in #{number} <m@mx>\n\n")
      moved += 1
    }
  }

  totals = "{number.with_noun("message", "messages")} read, "
    + "{moved.with_noun("recipient", "recipients")} moved\n"
  with_tool([("in", mailbox)], () => {
    run = run_command("update states in")
    expect run.stdout == moves + notices + totals
    expect run.exit_code == if notices.is_empty() { 0 } else { 1 }
  })
}
