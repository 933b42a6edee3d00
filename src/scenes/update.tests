// Where `update` moves each recipient, and how it reports that.
import server/scenarios { CommandResult, read_file, run_command, write_file }
import ../main { with_tool }
import ./mail {
  Day, Person, also, explained_status, first_report, mail, report_on, two_mailboxes, warning,
}

test "the report says who moved and why, in whichever order the mailboxes come" with scenarios {
  mailboxes = each("bounces successes", "successes bounces")
  with_tool(two_mailboxes, () => {
    expect run_command("update states {mailboxes}") == CommandResult { stdout: first_report }
  })
}

test "the states are saved, and feeding the same mail again changes nothing" with scenarios {
  with_tool(two_mailboxes, () => {
    _ = run_command("update states bounces successes")
    saved = read_file("states")
    expect run_command("list states")
      == CommandResult { stdout: "ann@x\tsuspended\t3\nbob@x\tactive\t0\ncy@x\tactive\t0\n" }
    expect run_command("update states successes bounces bounces").stdout
      == "10 messages read, 0 recipients moved\n"
    expect read_file("states") == saved
  })
}

test "a later run carries on, and cites messages from earlier runs" with scenarios {
  with_tool(two_mailboxes, () => {
    _ = run_command("update states bounces")
    write_file("new", mail("a4", 22, "ann@x", "5.1.2"))
    expect run_command("update states new").stdout == """
      ann@x: suspended -> quarantined, count 4
        suspended -> quarantined: 4 hard bounces in a row within the window
          2001-03-01T09:00:00Z hard bounce 5.1.1, bounces #2 <a1@mx>
          2001-03-08T09:00:00Z hard bounce 5.1.1, bounces #3 <a2@mx>
          2001-03-15T09:00:00Z hard bounce 5.1.1, bounces #4 <a3@mx>
          2001-03-22T09:00:00Z hard bounce 5.1.2, new #1 <a4@mx>

      1 message read, 1 recipient moved

      """
  })
}

test "a report that comes late is cited for what it undoes" with scenarios {
  with_tool(two_mailboxes, () => {
    _ = run_command("update states bounces")
    write_file("late", mail("a0", 10, "ann@x", "4.4.7"))
    expect run_command("update states late").stdout == """
      ann@x: suspended -> backoff, count 1
        judged again in time order, as older reports have come in
          2001-03-10T09:00:00Z soft bounce 4.4.7, late #1 <a0@mx>

      1 message read, 1 recipient moved

      """
  })
}

test "the window can be set" with scenarios {
  (window, state) =
    each(("14d", "suspended, count 3"), ("335h", "backoff, count 2"), ("6d", "retry, count 1"))
  with_tool(two_mailboxes, () => {
    report_text = run_command("update states bounces --window {window}").stdout
    expect report_text.starts_with("ann@x: active -> {state}\n")
  })
}

test "the window is 30 days unless it's set" with scenarios {
  (time_of_day, standing) = each(("09:00:00", "backoff\t2"), ("09:00:01", "retry\t1"))
  with_tool(() => {
    second = mail("a2", 31, "ann@x", "5.1.1").replace("09:00:00", time_of_day)
    write_file("month", mail("a1", 1, "ann@x", "5.1.1") + second)
    _ = run_command("update states month")
    expect run_command("list states").stdout == "ann@x\t{standing}\n"
  })
}

test "a window that's set includes its end, and not a second more" with scenarios {
  mailbox = report_on("m1", 2, "ann 5.1.1,bob 5.1.1")
    + mail("m2", 9, "ann@x", "5.1.1")
    + mail("m3", 9, "bob@x", "5.1.1").replace("09:00:00", "09:00:01")
  with_tool(() => {
    write_file("in", mailbox)
    expect run_command("update states in --window 7d").exit_code == 0
    expect run_command("list states").stdout == "ann@x\tbackoff\t2\nbob@x\tretry\t1\n"
  })
}

test "a delivery resets an address whose bounce was reported in xtext" with scenarios {
  bounce = mail("a1", 1, "ann+news@x\nOriginal-Recipient: rfc822; ann+2Bnews@x", "5.1.1")
  with_tool(() => {
    write_file("plus", bounce + mail("a2", 2, "ann+news@x", "2.0.0"))
    _ = run_command("update states plus")
    expect run_command("list states").stdout == "ann+news@x\tactive\t0\n"
  })
}

test "a delivery resets the count, though its report lists an earlier one first" with scenarios {
  statuses = """
    2.0.0
    Last-Attempt-Date: 1 Mar 2001 09:00 GMT

    Final-Recipient: rfc822; ann@x
    Action: delivered
    """
  with_tool(() => {
    write_file("twice", mail("a1", 2, "ann@x", "5.1.1") + mail("a2", 3, "ann@x", statuses))
    _ = run_command("update states twice")
    expect run_command("list states").stdout == "ann@x\tactive\t0\n"
  })
}

test "four refusals of the post stop at backoff, even behind 5.0.0" with scenarios {
  behind = "5.0.0\nDiagnostic-Code: smtp;"
  (status, code) = each(
    ("5.7.1", "5.7.1"),
    ("5.7.26", "5.7.26"),
    ("5.2.2", "5.2.2"),
    ("5.2.3", "5.2.3"),
    ("5.3.4", "5.3.4"),
    ("{behind} 452-4.2.2 Over quota", "4.2.2"),
    ("{behind}\n\n 552 5.2.2 Full", "5.2.2"),
    ("{behind}\n \n 552 5.2.2 Full", "5.2.2"),
    ("{behind} 550\n\n 5.7.1 Blocked", "5.7.1"),
    ("{behind} 550\n \n 5.7.1 Blocked", "5.7.1"),
  )
  with_tool(() => {
    write_file("in", List.filled_by(4, i => mail("m{i + 1}", i + 2, "ann@x", status)).join(""))
    expect run_command("update states in") == CommandResult {
      stdout: """
        ann@x: active -> backoff, count 0
          active -> retry: a soft bounce
            2001-03-02T09:00:00Z soft bounce {code}, in #1 <m1@mx>
          retry -> backoff: 2 bounces in a row within the window
            2001-03-02T09:00:00Z soft bounce {code}, in #1 <m1@mx>
            2001-03-03T09:00:00Z soft bounce {code}, in #2 <m2@mx>

        4 messages read, 1 recipient moved

        """,
    }
  })
}

test "each recipient of a report is judged by their own status and Diagnostic-Code" with scenarios {
  cases: List<(Text, Text, Text)> = [
    ("b", "5.2.3", "soft bounce 5.2.3"),
    ("c", "5.3.4", "soft bounce 5.3.4"),
    ("d", "5.7.26", "soft bounce 5.7.26"),
    ("e", "5.2.1", "hard bounce 5.2.1"),
    ("f", "5.2.20", "hard bounce 5.2.20"),
    ("g", "5.0.0\nDiagnostic-Code: smtp; 550-5.7.1 Blocked", "soft bounce 5.7.1"),
    ("h", "5.0.0\nDiagnostic-Code: smtp; 552 5.2.2 Over quota", "soft bounce 5.2.2"),
    ("i", "5.0.0\nDiagnostic-Code: smtp; 550 5.1.1 No such user, see 5.7.1", "hard bounce 5.0.0"),
    ("j", "5.1.1\nDiagnostic-Code: smtp; 550 5.7.1 Blocked", "hard bounce 5.1.1"),
  ]
  var entry = mail("m1", 2, "a@x", "5.2.2")
  for (name, status, _) in cases { entry = also(entry, "{name}@x", "failed", status) }
  with_tool(() => {
    write_file("in", entry)
    lines = run_command("update states in").stdout.lines().filter_map(line => line.cut_text("Z ").1)
    expect lines.join("\n")
      == "soft bounce 5.2.2, in #1 <m1@mx>"
        + cases.map(((_, _, cited)) => "\n{cited}, in #1 <m1@mx>").join("")
  })
}

test "a new refusal isn't taken for a new hard bounce with the same time and id" with scenarios {
  (first, second) = each(("hard", "soft"), ("soft", "hard"))
  with_tool(() => {
    write_file("hard", mail("m1", 2, "ann@x", "5.0.0"))
    write_file("soft", mail("m1", 2, "ann@x", explained_status))
    for name in [first, second, first] { _ = run_command("update states {name}") }
    expect run_command("list states").stdout == "ann@x\tbackoff\t0\n"
  })
}

test "warnings don't keep a dead address in backoff, or put a live one there" with scenarios {
  var last = warning("m5", 16, "ann@x")
  last = also(also(last, "cy@x", "failed", "5.1.1"), "cy@x", "delayed", "4.4.1")
  last = also(also(last, "di@x", "delayed", "4.4.1"), "di@x", "delivered", "2.0.0")
  mailbox = also(warning("m1", 2, "ann@x"), "bob@x", "delayed", "4.4.1")
    + mail("m2", 4, "ann@x", "5.1.1")
    + also(warning("m3", 9, "ann@x"), "bob@x", "delayed", "4.4.1")
    + mail("m4", 11, "ann@x", "5.1.1")
    + last
    + mail("m6", 18, "ann@x", "5.1.1")
  with_tool(() => {
    write_file("in", mailbox)
    run = run_command("update states in")
    expect run.exit_code == 0
    expect run.stdout.ends_with("""
        backoff -> suspended: 3 hard bounces in a row within the window
          2001-03-04T09:00:00Z hard bounce 5.1.1, in #2 <m2@mx>
          2001-03-11T09:00:00Z hard bounce 5.1.1, in #4 <m4@mx>
          2001-03-18T09:00:00Z hard bounce 5.1.1, in #6 <m6@mx>

      6 messages read, 1 recipient moved

      """)
    expect run_command("list states").stdout == "ann@x\tsuspended\t3\ndi@x\tactive\t0\n"
  })
}

type Letter { to: Person, day: Day, kind: Kind, is_in_second_box: Bool }
type Letters = List<Letter> where it.size <= 24

// Most are hard, so that the upper rungs are reached. The model passes over a delay warning.
table Kind       | status: Str | words: Str {
  unknown_user   | "5.1.1"     | "hard bounce"
  unknown_domain | "5.1.2"     | "hard bounce"
  bad_address    | "5.1.3"     | "hard bounce"
  disabled       | "5.2.1"     | "hard bounce"
  full           | "4.2.2"     | "soft bounce"
  blocked        | "5.7.1"     | "soft bounce"
  delivered      | "2.0.0"     | "delivery"
  delayed        | "4.4.1"     | "warning"
}

fn Letter.entry(self, id: Str) -> Text {
  address = "{@to.name}@x"
  if @kind == :delayed { warning(id, @day, address) } else { mail(id, @day, address, @kind.status) }
}

// What the report says of one person, with a window of 3 days, worked out from README.md.
fn model_paragraph(person: Person, letters: [Letter]) -> Text {
  names: List<Text> = ["active", "retry", "backoff", "suspended", "quarantined"]
  var rung = 0, moves = "", bounces = List<(Int, Text)>(), hard = List<(Int, Text)>()
  for day in 1..=9 {
    for words in ["hard bounce", "soft bounce", "delivery"] {
      for index, letter in letters {
        status = letter.kind.status
        if letter.to != person or letter.day != day or letter.kind.words != words { continue }
        number =
          letters[..index + 1].count(other => other.is_in_second_box == letter.is_in_second_box)
        place = "{if letter.is_in_second_box { "two" } else { "one" }} #{number}"
        line = "    2001-03-0{day}T09:00:00Z {words} {status}, {place} <{index.zero_pad(2)}@mx>\n"
        if words == "hard bounce" { hard.push((day, line)) } else { hard.clear() }
        if words == "delivery" { bounces.clear() } else { bounces.push((day, line)) }
        hard.retain(((earlier, _)) => day - earlier <= 3)
        bounces.retain(((earlier, _)) => day - earlier <= 3)
        run = if rung < 2 { bounces } else { hard }
        if words == "delivery" and rung > 0 {
          moves.add("  {names[rung]} -> active: a delivery\n{line}")
          rung = 0
        } else if run.size > rung and rung < 4 {
          kind = if rung < 2 { "bounces" } else { "hard bounces" }
          why = if rung == 0 { "a {words}" } else { "{rung + 1} {kind} in a row within the window" }
          moves.add("  {names[rung]} -> {names[rung + 1]}: {why}\n")
          for (_, cited) in run.last_items(rung + 1) { moves.add(cited) }
          rung += 1
        }
      }
    }
  }

  if moves.is_empty() { return "" }
  "{person.name}@x: active -> {names[rung]}, count {hard.size}\n{moves}\n"
}

test "the whole report matches a simple model, and separate runs end the same" (letters: Letters)
    with scenarios {
  var boxes: List<Text> = ["", ""]
  for index, letter in letters {
    boxes[if letter.is_in_second_box { 1 } else { 0 }].add(letter.entry(index.zero_pad(2)))
  }

  paragraphs = Person.all.map(person => model_paragraph(person, letters))
  moved =
    paragraphs.count(paragraph => not paragraph.is_empty()).with_noun("recipient", "recipients")
  totals = "{letters.size.with_noun("message", "messages")} read, {moved} moved\n"
  with_tool([("one", boxes[0]), ("two", boxes[1])], () => {
    expect run_command("update together one two --window 3d")
      == CommandResult { stdout: paragraphs.join("") + totals }
    for name in ["two", "one"] {
      expect run_command("update apart {name} --window 3d").exit_code == 0
    }

    expect run_command("list apart") == run_command("list together")
  })
}

test "a run of only warnings leaves the states as they were, even with another window" (
  letters: Letters,
  warned: Letters,
) with scenarios {
  var earlier = "", warnings = ""
  for index, letter in letters { earlier.add(letter.entry("{index}")) }
  for index, letter in warned {
    warnings.add(warning("{index}", letter.day, "{letter.to.name}@x"))
  }

  with_tool([("earlier", earlier), ("warnings", warnings)], () => {
    _ = run_command("update states earlier --window 2d")
    saved = read_file("states")
    expect run_command("update states warnings") == CommandResult {
      stdout: "{warned.size.with_noun("message", "messages")} read, 0 recipients moved\n",
    }

    expect read_file("states") == saved
  })
}
