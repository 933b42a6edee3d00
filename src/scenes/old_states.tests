// States that earlier versions saved.
import server/scenarios { CommandResult, read_file, run_command, write_file }
import ../main { with_tool }
import ./mail { Day, Separator, also, explained_status, mail, over_quota }

// A step as earlier versions saved it, on a day of March 2001.
fn old_step(id: Str, day: Int, outcome: Str, status: Str, state: Str) -> Text {
  attempt = `{"at":"2001-03-` + day.zero_pad(2) + `T09:00:00.000Z","outcome":"` + outcome + `"}`
  message = `{"id":"` + id + `@mx","mailbox":"in","number":1}`
  event = `{"attempt":` + attempt + `,"status":"` + status + `","message":` + message + "}"
  `{"event":` + event + `,"state":"` + state + `"}`
}

// The field that every version's states have. Each recipient has an address, steps and a count.
fn recipients_field(recipients: [(Text, List<Text>, Int)]) -> Text {
  entries = recipients.map(((address, steps, count)) => {
    "\"{address}\":\{\"steps\":[{steps.join(",")}],\"count\":{count}}"
  })

  `"recipients":{` + entries.join(",") + "}"
}

fn states_of_version_1(recipients: [(Text, List<Text>, Int)]) -> Text {
  `{` + recipients_field(recipients) + "}\n"
}

fn states_of_version_4(recipients: [(Text, List<Text>, Int)]) -> Text {
  `{"stet_version":4,`
    + recipients_field(recipients)
    + `,"inherited":{},"forgotten_up_to":{}}`
    + "\n"
}

// What an earlier version had counted, as the states keep it: one hard bounce.
fn counted_bounce(id: Str, day: Int) -> Text {
  attempt = `{"at":"2001-03-` + day.zero_pad(2) + `T09:00:00.000Z","outcome":"hard"}`
  `{"bounces":[{"attempt":` + attempt + `,"id":"` + id + `@mx"}]}`
}

test "old states stay as they were recorded, until a new file has their mail judged anew"
    with scenarios {
  states = states_of_version_1([
    ("ann@x", [old_step("m1", 2, "hard", "5.7.1", "retry")], 1),
    ("bob@x", [old_step("m1", 2, "soft", "4.4.1", "retry")], 0),
    (
      "cy@x",
      [
        old_step("m1", 2, "hard", "5.2.2", "retry"),
        old_step("m2", 3, "hard", "5.2.2", "backoff"),
        old_step("m3", 4, "hard", "5.2.2", "suspended"),
      ],
      3,
    ),
    ("di@x", [old_step("m1", 2, "hard", "5.0.0", "retry")], 1),
  ])
  var first = also(mail("m1", 2, "ann@x", "5.7.1"), "bob@x", "delayed", "4.4.1")
  first = also(also(first, "cy@x", "failed", "5.2.2"), "di@x", "failed", explained_status)
  with_tool(() => {
    write_file("states", states)
    write_file("in", first + mail("m2", 3, "cy@x", "5.2.2") + mail("m3", 4, "cy@x", "5.2.2"))
    for _ in 0..2 {
      expect run_command("update states in")
        == CommandResult { stdout: "3 messages read, 0 recipients moved\n" }
      expect run_command("list states").stdout
        == "ann@x\tretry\t1\nbob@x\tretry\t0\ncy@x\tsuspended\t3\ndi@x\tretry\t1\n"
    }

    write_file("more", mail("m4", 5, "ann@x", "5.7.1") + mail("m5", 5, "cy@x", "5.2.2"))
    _ = run_command("update states more in")
    expect run_command("list states").stdout
      == "ann@x\tbackoff\t0\nbob@x\tretry\t0\ncy@x\tsuspended\t0\ndi@x\tretry\t1\n"

    _ = run_command("update anew in")
    expect run_command("list anew").stdout == "ann@x\tretry\t0\ncy@x\tbackoff\t0\ndi@x\tretry\t0\n"
  })
}

test "an old report doesn't count again at another of its times, even after a delivery"
    with scenarios {
  entry =
    also(mail("m1", 2, "ann@x", "5.1.1"), "ann@x", "failed", "5.7.1\nLast-Attempt-Date: 4 Mar 2001")
  (step, count, newer, standing) = each(
    (old_step("m1", 2, "hard", "5.1.1", "retry"), 1, "", "retry\t1"),
    (old_step("m1", 2, "hard", "5.1.1", "retry"), 1, mail("m2", 3, "ann@x", "2.0.0"), "active\t0"),
    (old_step("m2", 3, "delivered", "2.0.0", "active"), 0, "", "active\t0"),
  )
  with_tool(() => {
    write_file("states", states_of_version_1([("ann@x", [step], count)]))
    write_file("newer", newer)
    write_file("in", entry)
    _ = run_command("update states newer")
    expect run_command("update states in").stdout == "1 message read, 0 recipients moved\n"
    expect run_command("list states").stdout == "ann@x\t{standing}\n"
  })
}

test "old states give the waits of their bounces as those were recorded" with scenarios {
  refusals = [
    old_step("m1", 2, "hard", "5.7.1", "retry"),
    old_step("m2", 3, "hard", "5.7.1", "backoff"),
  ]
  warnings = [
    old_step("m1", 2, "hard", "5.1.1", "retry"),
    old_step("m2", 3, "soft", "4.4.1", "backoff"),
  ]
  states = states_of_version_1([("ann@x", refusals, 2), ("bob@x", warnings, 0)])
  with_tool(() => {
    write_file("states", states)
    expect run_command(
      "due states - --held --at 2001-03-03T09:00:00Z",
      input: "ann@x\nbob@x",
    ).stdout == "ann@x\tbackoff\t2001-03-05T09:00:00Z\nbob@x\tbackoff\t2001-03-04T09:00:00Z\n"
    expect read_file("states") == states
  })
}

test "an address in old states can be released, and its old reports stay uncounted" with scenarios {
  // The old version recorded this report on the 2nd. Today it would be dated after the release.
  entry =
    also(mail("m1", 2, "ann@x", "5.1.1"), "ann@x", "failed", "5.7.1\nLast-Attempt-Date: 4 Mar 2001")
  with_tool(() => {
    write_file("states", states_of_version_1([
      ("ann@x", [old_step("m1", 2, "hard", "5.1.1", "retry")], 1),
    ]))
    write_file("in", entry + mail("m2", 3, "ann@x", "5.1.1"))
    expect run_command("release states ann@x --at 2001-03-03T09:00:00Z").exit_code == 0
    expect run_command("update states in").stdout == "2 messages read, 0 recipients moved\n"
    expect run_command("list states").stdout == "ann@x\tactive\t0\n"
  })
}

test "old states can be pruned, and nobody's old reports count again" with scenarios {
  // The old version recorded each of these on the 2nd. Today they would be dated the 4th.
  entry =
    also(mail("m1", 2, "ann@x", "5.1.1"), "ann@x", "failed", "5.7.1\nLast-Attempt-Date: 4 Mar 2001")
  states = states_of_version_1([
    ("ann@x", [old_step("m1", 2, "hard", "5.1.1", "retry")], 1),
    ("bob@x", [old_step("m2", 2, "hard", "5.1.1", "retry")], 1),
  ])
  with_tool(() => {
    write_file("states", states)
    write_file("in", entry + entry.replace("ann@", "bob@").replace("m1@", "m2@"))
    expect run_command("prune states -", input: "bob@x\n")
      == CommandResult { stdout: "ann@x: forgotten, was retry\n\n1 recipient forgotten\n" }
    expect not (read_file("states") else panic("not saved")).contains("m1@mx")
    expect run_command("update states in").stdout == "2 messages read, 0 recipients moved\n"
    expect run_command("list states").stdout == "bob@x\tretry\t1\n"
  })
}

test "states of version 3 keep their releases, and what version 1 counted" with scenarios {
  ann = `"ann@x":{"steps":[` + old_step("m1", 2, "hard", "5.7.1", "retry") + `],"count":1}`
  bob = `"bob@x":{"steps":[],"count":0,"released_by_hand_at":"2001-03-03T09:00:00.000Z"}`
  states = `{"stet_version":3,"recipients":{`
    + ann
    + ","
    + bob
    + "},"
    + `"inherited":{"ann@x":`
    + counted_bounce("m1", 2)
    + "}}\n"
  mailbox = mail("m1", 2, "ann@x", "5.7.1")
    + mail("m2", 3, "bob@x", "5.1.1")
    + mail("m3", 4, "bob@x", "5.1.1")
  with_tool(() => {
    write_file("states", states)
    write_file("in", mailbox)
    expect run_command("update states in") == CommandResult {
      stdout: """
        bob@x: active -> retry, count 1
          active -> retry: a hard bounce
            2001-03-04T09:00:00Z hard bounce 5.1.1, in #3 <m3@mx>

        3 messages read, 1 recipient moved

        """,
    }
  })
}

test "a full mailbox that was recorded as a hard bounce doesn't count again as a soft one"
    with scenarios {
  status = each(over_quota, "5.0.0\nDiagnostic-Code: smtp;\n{each("", " ")}\n 552 5.2.2 Full")
  steps = [
    old_step("m1", 2, "hard", "5.0.0", "retry"),
    old_step("m2", 3, "hard", "5.0.0", "backoff"),
  ]
  with_tool(() => {
    write_file("states", states_of_version_4([("ann@x", steps, 2)]))
    write_file("in", mail("m1", 2, "ann@x", status) + mail("m2", 3, "ann@x", status))
    for _ in 0..2 {
      expect run_command("update states in")
        == CommandResult { stdout: "2 messages read, 0 recipients moved\n" }
      expect run_command("list states").stdout == "ann@x\tbackoff\t2\n"
    }

    // One that was never recorded does count, though it comes late.
    write_file("late", mail("m0", 2, "ann@x", status))
    _ = run_command("update states late")
    expect run_command("list states").stdout == "ann@x\tbackoff\t1\n"
  })
}

// A failure's status, and a plain one that says what version 4 of the states took it for.
table Failing  | status: Str                                   | in_v4: Str {
  unknown_user | "5.1.1"                                       | "5.1.1"
  blocked      | "5.7.1"                                       | "5.7.1"
  full         | "5.0.0\nDiagnostic-Code: smtp; 552 5.2.2"     | "5.2.2"
  over_quota   | "5.0.0\nDiagnostic-Code: smtp; 452 4.2.2"     | "5.0.0"
  broken_reply | "5.0.0\nDiagnostic-Code: smtp; 550\n\n 5.7.1" | "5.0.0"
  unclear      | "5.0.0\nStatus: 5.1.1\nDiagnostic-Code: smtp; 452 4.2.2" | "5.0.0"
}

// A report that names ann more than once, so that another of her failures may now stand for her.
type OldReport { first: (Day, Failing), second: (Day, Failing), has_id: Bool, flaw: Flaw }
type Flaw = sound | first_in_header | second_hidden

fn failure_of_ann(day: Int, status: Str) -> Text {
  "Final-Recipient: ann@x\nLast-Attempt-Date: {day} Mar 2001\nAction: failed\nStatus: {status}\n"
}

// With `is_as_in_v4`, it's spelled so that today's version finds what version 4 found.
fn OldReport.entry(self, id: Int, is_as_in_v4: Bool) -> Text {
  [first, second] = [@first, @second].map(((day, failing)) => {
    failure_of_ann(day, if is_as_in_v4 { failing.in_v4 } else { failing.status })
  }) else panic("two were given")

  id_field = if @has_id { "Message-ID: <{id}@mx>\n" } else { "" }
  header = "{Separator.dated.line}\n{id_field}Content-Type: message/delivery-status\n"
  match @flaw {
    :sound => "{header}\n{first}\n{second}\n"
    :first_in_header => "{header}{if is_as_in_v4 { "" } else { first }}\n{second}\n"
    :second_hidden => "{header}\n{first}\n{if is_as_in_v4 { "" } else { "From x y\n" }}\n{second}\n"
  }
}

type OldReports = List<OldReport> where it.size <= 3
type Sequel = nothing | delivery(Day) | release(Day) | prune

fn Sequel.run(self) {
  match self {
    :nothing => {}
    :delivery(day) => {
      write_file("delivery", mail("d", day, "ann@x", "2.0.0"))
      _ = run_command("update states delivery")
    }
    :release(day) => _ = run_command("release states ann@x --at 2001-03-0{day}T09:00:00Z")
    :prune => _ = run_command("prune states -", input: "zoe@x")
  }
}

test "no bounce that version 4 of the states has counts again, whatever has happened since" (
  reports: OldReports,
  before_upgrade: Sequel,
  after_upgrade: Sequel,
) with scenarios {
  var as_in_v4 = "", mailbox = ""
  for id, report in reports {
    as_in_v4.add(report.entry(id, is_as_in_v4: true))
    mailbox.add(report.entry(id, is_as_in_v4: false))
  }

  with_tool([("as_in_v4", as_in_v4), ("in", mailbox), ("empty", "")], () => {
    _ = run_command("update states as_in_v4")
    before_upgrade.run()
    (_, some(fields)) = (read_file("states") else panic("not saved")).cut(',') else panic("empty")
    write_file("states", `{"stet_version":4,` + fields)
    listing = run_command("list states").stdout
    expect run_command("update states empty").exit_code == 0
    expect run_command("list states").stdout == listing

    after_upgrade.run()
    saved = read_file("states")
    expect run_command("update states in").stdout.ends_with(" 0 recipients moved\n")
    expect read_file("states") == saved
  })
}

test "states of version 5 keep what each earlier one counted, under the names that they have on disk"
    with scenarios {
  ann = `"ann@x":{"steps":[` + old_step("m1", 2, "hard", "5.7.1", "retry") + `],"count":1}`
  bob = `"bob@x":{"steps":[` + old_step("m2", 3, "hard", "5.0.0", "retry") + `],"count":1}`
  (first, second) = (counted_bounce("m1", 2), counted_bounce("m2", 3))
  states = `{"stet_version":5,"recipients":{`
    + ann
    + ","
    + bob
    + "},"
    + `"inherited":{"ann@x":{"first":`
    + first
    + `,"later":`
    + first
    + "},"
    + `"bob@x":{"later":`
    + second
    + "}},"
    + `"forgotten_up_to":{"cy@x":"2001-03-04T09:00:00.000Z"}}`
    + "\n"
  counted = mail("m1", 2, "ann@x", "5.7.1")
    + mail("m2", 3, "bob@x", over_quota)
    + mail("m3", 4, "cy@x", "5.1.1")
  with_tool(() => {
    write_file("states", states)
    write_file("in", counted)
    expect run_command("update states in").stdout == "3 messages read, 0 recipients moved\n"
    expect read_file("states") == states

    write_file("in", counted + mail("m4", 5, "cy@x", "5.1.1"))
    expect run_command("update states in") == CommandResult {
      stdout: """
        cy@x: active -> retry, count 1
          active -> retry: a hard bounce
            2001-03-05T09:00:00Z hard bounce 5.1.1, in #4 <m4@mx>

        4 messages read, 1 recipient moved

        """,
    }
  })
}
