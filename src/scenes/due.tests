// Who is due, and who is held.
import tasks
import zone
import server/scenarios { CommandResult, read_file, run_command, write_file }
import ../main { with_states, with_tool }
import ./mail { every_wait, mail, on_the_12th, readers }

test "those who are due are printed as they were written, and the states stay the same"
    with scenarios {
  with_states(every_wait, () => {
    saved = read_file("states")
    expect run_command("due states readers --at 2001-03-07T09:00:00Z")
      == CommandResult { stdout: "Zoe@x\nANN@X\nBob Brown <bob@x>\ncat@x\n" }
    expect run_command("due states -", input: "gus@x\n") == CommandResult {}
    expect read_file("states") == saved
  })
}

test "those who are held are printed with the time from which they're due" with scenarios {
  with_states(every_wait, () => {
    expect run_command("due states - --held --at 2001-03-06T20:59:59Z", input: readers)
      == CommandResult {
        stdout: """
          gus@x\tquarantined\tnever
          hal@x\tbackoff\t2001-03-14T09:00:00Z
          bob@x\tretry\t2001-03-06T21:00:00Z
          cat@x\tbackoff\t2001-03-07T09:00:00Z
          dan@x\tbackoff\t2001-03-09T09:00:00Z
          eve@x\tsuspended\t2001-03-14T09:00:00Z
          fay@x\tsuspended\t2001-03-25T09:00:00Z

          """,
      }
  })
}

test "an early time or a short window has nobody judged again" with scenarios {
  with_states(every_wait, () => {
    arguments = "due states - --held --window 2d --at 2001-03-01T00:00:00Z"
    expect run_command(arguments, input: "ann@x\ngus@x\nhal@x\nfay@x\n").stdout == """
      gus@x\tquarantined\tnever
      hal@x\tbackoff\t2001-03-10T09:00:00Z
      fay@x\tsuspended\t2001-03-25T09:00:00Z

      """
  })
}

test "a row of soft bounces may span 30 days unless the window is set" with scenarios {
  (time_of_day, due_from) = each(("09:00:00", "04T09:00:00Z"), ("09:00:01", "02T09:00:01Z"))
  last = mail("a3", 31, "ann@x", "4.4.7").replace("09:00:00", time_of_day)
  with_tool(() => {
    write_file("month", mail("a1", 1, "ann@x", "4.4.7") + mail("a2", 2, "ann@x", "4.4.7") + last)
    _ = run_command("update states month")
    expect run_command("due states - --held {on_the_12th}", input: "ann@x").stdout
      == "ann@x\tbackoff\t2001-04-{due_from}\n"
  })
}

test "with no time, it's the present that decides who is due" with scenarios {
  with_tool(() => {
    date = zone.format("%d %b %Y %H:%M:%S +0000", Clock.now())
    write_file("now", mail("a1", 1, "ann@x", "5.1.1").replace("1 Mar 2001 09:00:00 +0000", date))
    _ = run_command("update states now")
    _ = tasks.sleep(11h)
    expect run_command("due states -", input: "ann@x\n") == CommandResult {}
    _ = tasks.sleep(1h)
    expect run_command("due states -", input: "ann@x\n") == CommandResult { stdout: "ann@x\n" }
  })
}

test "nobody is due if the states or the subscribers can't be read" with scenarios {
  (arguments, message) = each(
    ("states -", "standard input: line 3 isn't one address, or Name <address>"),
    ("states bad", "bad: line 3 isn't one address, or Name <address>"),
    ("states gone", "gone: no such file or folder"),
    ("typo readers", "typo: no such file or folder"),
  )
  bad = "zoe@x\n\ngus@x,Gus Grey\n"
  with_states(every_wait, () => {
    write_file("bad", bad)
    expect run_command("due {arguments}", input: bad)
      == CommandResult { exit_code: 2, stderr: "bounce-ladder: {message}\n" }
    expect read_file("typo") is none
  })
}

test "a quarantined subscriber isn't mailed or forgotten for a stray character" with scenarios {
  line = each("gus@x.", "“gus@x”", "gus@x\u{200b}", "\u{200b}gus@x")
  command = each("due", "prune")
  with_states(every_wait, () => {
    saved = read_file("states")
    expect run_command("{command} states -", input: "\u{feff}ann@x\n{line}\n") == CommandResult {
      exit_code: 2,
      stderr: "bounce-ladder: standard input: line 2 isn't one address, or Name <address>\n",
    }

    expect read_file("states") == saved
  })
}

test "an unclosed parenthesis in a name doesn't stop the mailing" with scenarios {
  with_states(every_wait, () => {
    lines = "Gus :( <gus@x>\n“Zoe”\u{200b} :( Jr. <zoe@x>\n"
    expect run_command("due states -", input: lines)
      == CommandResult { stdout: "“Zoe”\u{200b} :( Jr. <zoe@x>\n" }
    expect run_command("due states - --held", input: lines).stdout == "gus@x\tquarantined\tnever\n"
  })
}

test "a subscriber is found among parentheses that are open, closed or quoted" with scenarios {
  lines = """
    gus@x (Ann <ann@x>
    "Bob :(" <bob@x>
    Cat (HR) :( <cat@x> (work
    Dan (was ann@x) <dan@x>
    ann@x
    """
  with_states(every_wait, () => {
    expect run_command("due states - --held --at 2001-03-02T09:00:00Z", input: lines).stdout == """
      gus@x\tquarantined\tnever
      bob@x\tretry\t2001-03-06T21:00:00Z
      cat@x\tbackoff\t2001-03-07T09:00:00Z
      dan@x\tbackoff\t2001-03-09T09:00:00Z

      """
  })
}
