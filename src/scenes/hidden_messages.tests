// Messages that a mailbox's reader takes for part of the report before them.
import codec
import server/scenarios { run_command, write_file }
import ../main { with_tool }
import ./mail { Person, Separator, mail }

test "a delivery that's hidden after a report isn't lost without a word" with scenarios {
  (bounce, delivery) = (mail("a2", 3, "ann@x", "5.1.1"), mail("a3", 4, "ann@x", "2.0.0"))
  (header, some(body)) = bounce.cut_text("\n\n") else panic("no body")
  undated = bounce + delivery.replace(" Thu Mar  1 00:00:00 2001", "")
  spanned = "{header}\nContent-Length: {body.size + delivery.size - 1}\n\n{body}{delivery}"
  (first, last) = (mail("a1", 2, "ann@x", "5.1.1"), mail("a4", 5, "ann@x", "5.1.1"))
  hidden = each(undated, spanned)
  with_tool(() => {
    write_file("in", first + hidden + last)
    run = run_command("update states in")
    expect run.stdout.starts_with("ann@x: active -> suspended, count 3\n")
    expect run.stdout.ends_with("""
      in #3 <a4@mx>

      skipped in #2 <a2@mx>: another message may be hidden after its end
      3 messages read, 1 recipient moved

      """)
    expect run.exit_code == 1

    // Once the mailbox is mended, the delivery takes its place.
    write_file("in", first + bounce + delivery + last)
    expect run_command("update states in").exit_code == 0
    expect run_command("list states").stdout == "ann@x\tretry\t1\n"
  })
}

// Text that looks like a separator or a boundary, and hides nothing.
table Decoy | was: Str  | becomes: Str {
  nothing   | "--B--\n" | "--B--\n"
  padding   | "--B--\n" | "--B-- \t\n"
  footer    | "--B--\n" | "--B--\nFrom: us\n From us\n"
  quoted    | "--B--\n" | "--B--\n>From us\n"
  preamble  | "=B\n\n"  | "=B\n\n--C--\nFrom us\n"
  last_part | "--B--\n" | "--B\n\n--B--x\nFrom us\n--B--\n"
  inner_end | "--B--\n" | "--B\nContent-Type: multipart/mixed; boundary=C\n\n--C\n\n--C--\nFrom us\n--B--\n"
  envelope  | "\nDate:" | "\n>From mx Thu Mar  1 00:00:00 2001\nDate:"
}

// A report, and the separators of the messages that its entry takes in.
type Entry { decoy: Decoy, inside: List<Separator> } where inside.size <= 3
type Entries = List<Entry> where it.size <= 6

test "each message counts, or else the report that hides it is listed once" (
  entries: Entries,
  has_cr: Bool,
) with scenarios {
  line_end = if has_cr { "\r\n" } else { "\n" }
  var mailbox = "", listing = "", notices = List<Text>()
  for index, entry in entries {
    var text =
      mail("{index}", 1, "u{index}@x", "5.1.1").replace(entry.decoy.was, entry.decoy.becomes)
    for separator in entry.inside {
      text.add(mail("h", 1, "hidden@x", "2.0.0").replace(Separator.dated.line, separator.line))
    }

    if entry.inside.has(:dated) {
      (header, some(body)) = text.cut_text("\n\n") else panic("no body")
      size = body.replace("\n", line_end).size - line_end.size
      text = "{header}\nContent-Length: {size}\n\n{body}"
    }

    mailbox.add(text.replace("\n", line_end))
    listing.add("u{index}@x\tretry\t1\n")
    if not entry.inside.is_empty() {
      notices.push(
        "skipped in #{index + 1} <{index}@mx>: another message may be hidden after its end"
      )
    }
  }

  with_tool([("in", mailbox)], () => {
    run = run_command("update states in")
    skipped = run.stdout.lines().filter(line => line.starts_with("skipped"))
    expect skipped.join("\n") == notices.join("\n")
    expect run.exit_code == if notices.is_empty() { 0 } else { 1 }
    expect run_command("list states").stdout == listing
  })
}

// A hard bounce whose own Content-Type is that of a status part.
fn without_boundaries(id: Str, day: Int, address: Str) -> Text {
  mail(id, day, address, "5.1.1")
    .replace("Content-Type: multipart/report; report-type=delivery-status; boundary=B\n\n--B\n", "")
    .replace("--B--\n\n", "")
}

test "a bounce that's hidden in a report with no boundaries counts once it's mended"
    with scenarios {
  (first, second) = (without_boundaries("m1", 1, "bob@x"), without_boundaries("m2", 9, "ann@x"))
  third = without_boundaries("m3", 10, "ann@x")
  with_tool(() => {
    write_file("in", first + second.replace(Separator.dated.line, Separator.undated.line) + third)
    run = run_command("update states in")
    expect run_command("list states").stdout == "ann@x\tretry\t1\nbob@x\tretry\t1\n"
    expect run.stdout.ends_with("""

      skipped in #1 <m1@mx>: another message may be hidden after its end
      2 messages read, 2 recipients moved

      """)
    expect run.exit_code == 1

    write_file("in", first + second + third)
    expect run_command("update states in").exit_code == 0
    expect run_command("list states").stdout == "ann@x\tbackoff\t2\nbob@x\tretry\t1\n"
  })
}

type Shape = multipart | plain | no_empty_line | base64

// A bounce on a day of its own. `separator` comes before it.
type Posted { to: Person, shape: Shape, separator: Separator, ends_in_empty_line: Bool }
type AllPosted = List<Posted> where 1 <= it.size <= 5

fn Posted.entry(self, index: Int) -> Text {
  plain = without_boundaries("m{index}", index + 1, "{@to.name}@x")
  (header, some(body)) = plain.cut_text("\n\n") else panic("no body")
  entry = match @shape {
    :multipart => mail("m{index}", index + 1, "{@to.name}@x", "5.1.1")
    :plain => plain
    :no_empty_line => "{header}\n{body.replace("mx\n\n", "mx\n")}"
    :base64 => "{header}\nContent-Transfer-Encoding: base64\n\n{codec.base64(body)}\n\n"
  }

  if @ends_in_empty_line { entry } else { entry.trim_suffix("\n") }
}

test "a report of any shape counts as itself, and mending what it hides loses or repeats nothing" (
  posts: AllPosted,
  has_cr: Bool,
) with scenarios {
  var broken = "", mended = "", visible = "", notices = List<Text>(), number = 0, host = 0
  for index, post in posts {
    entry = post.entry(index)
    mended.add(entry)
    if index == 0 or post.separator == :dated {
      (number, host) = (number + 1, index)
      broken.add(entry)
      visible.add(entry)
    } else {
      broken.add(entry.replace(Separator.dated.line, post.separator.line))
      notices.push_unique(
        "skipped in #{number} <m{host}@mx>: another message may be hidden after its end"
      )
    }
  }

  line_end = if has_cr { "\r\n" } else { "\n" }
  with_tool(() => {
    // Only the last entry of a mailbox has to end in an empty line.
    for (mailbox, sound, listed) in [(broken, visible, notices), (mended, mended, List<Text>())] {
      write_file("in", "{mailbox}\n".replace("\n", line_end))
      run = run_command("update states in")
      expect run.stdout.lines().filter(line => line.starts_with("skipped")).join("\n")
        == listed.join("\n")
      expect run.exit_code == if listed.is_empty() { 0 } else { 1 }

      write_file("sound", "{sound}\n")
      _ = run_command("update model{sound.size} sound")
      expect run_command("list states") == run_command("list model{sound.size}")
    }
  })
}
