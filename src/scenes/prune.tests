// Forgetting addresses that have left the list.
import server/scenarios {
  CommandResult, check_all_or_nothing, check_concurrent, main_host, read_file, run_command,
  start_command, write_file,
}
import ../main { with_states }
import ./mail { Files, report_on }

const remaining = "# readers\nzoe@x\nEve Evans <EVE@X>\n\n  bob@x\r\n"

// Ann, cat and gus have mail, and are no longer subscribers.
const three_leavers: Files = [
  (
    "in",
    report_on("m1", 2, "gus 5.1.1,eve 5.1.1,cat 5.2.2")
      + report_on("m2", 3, "gus 5.1.1,eve 5.1.1,cat 5.2.2")
      + report_on("m3", 4, "ann 2.0.0,gus 5.1.1,eve 5.1.1")
      + report_on("m4", 5, "gus 5.1.1,bob 5.1.1"),
  ),
  ("more", report_on("m5", 16, "gus 5.1.1,eve 5.1.1")),
  ("readers", remaining),
]

const leavers_forgotten = """
  ann@x: forgotten, was active
  cat@x: forgotten, was backoff
  gus@x: forgotten, was quarantined

  3 recipients forgotten

  """

test "those who aren't subscribers are printed once, and their reports are gone" with scenarios {
  source = each("readers", "-")
  with_states(three_leavers, () => {
    expect run_command("prune states {source}", input: remaining)
      == CommandResult { stdout: leavers_forgotten }
    expect run_command("list states").stdout == "bob@x\tretry\t1\neve@x\tsuspended\t3\n"
    expect run_command("prune states readers")
      == CommandResult { stdout: "0 recipients forgotten\n" }
    expect run_command("prune states -", input: "bob@x")
      == CommandResult { stdout: "eve@x: forgotten, was suspended\n\n1 recipient forgotten\n" }
    saved = read_file("states") else panic("not saved")
    expect ["m1@mx", "m2@mx", "m3@mx", "m4@mx"].filter(id => saved.contains(id)) == ["m4@mx"]
  })
}

test "a forgotten address is unknown until a new report, even if its old ones are fed again"
    with scenarios {
  (mailboxes, total) = each(("more", "1 message"), ("in more", "5 messages"))
  with_states(three_leavers, () => {
    _ = run_command("prune states readers")
    saved = read_file("states")
    expect run_command("update states in").stdout == "4 messages read, 0 recipients moved\n"
    expect read_file("states") == saved
    expect run_command("release states gus@x --at 2001-03-06T09:00:00Z") == CommandResult {
      exit_code: 2,
      stderr: "bounce-ladder: nobody was released: gus@x isn't in the states\n",
    }

    rejoined = "Gus Grey <gus@x>\neve@x\nbob@x\ncat@x\n"
    expect run_command("due states - --at 2001-03-05T10:00:00Z", input: rejoined)
      == CommandResult { stdout: "Gus Grey <gus@x>\ncat@x\n" }
    expect run_command("update states {mailboxes}").stdout == """
      eve@x: suspended -> quarantined, count 4
        suspended -> quarantined: 4 hard bounces in a row within the window
          2001-03-02T09:00:00Z hard bounce 5.1.1, in #1 <m1@mx>
          2001-03-03T09:00:00Z hard bounce 5.1.1, in #2 <m2@mx>
          2001-03-04T09:00:00Z hard bounce 5.1.1, in #3 <m3@mx>
          2001-03-16T09:00:00Z hard bounce 5.1.1, more #1 <m5@mx>

      gus@x: active -> retry, count 1
        active -> retry: a hard bounce
          2001-03-16T09:00:00Z hard bounce 5.1.1, more #1 <m5@mx>

      {total} read, 2 recipients moved

      """
  })
}

test "nobody is forgotten if the states or the subscribers can't be read, or there are none"
    with scenarios {
  bad = "gus@x\neve@x,Eve Evans\nbob@x\n"
  (arguments, input, message) = each(
    ("states -", bad, "standard input: line 2 isn't one address, or Name <address>"),
    ("states -", "# readers\n\n", "standard input has no subscribers, so nobody was forgotten"),
    ("states empty", "", "empty has no subscribers, so nobody was forgotten"),
    ("states gone", "", "gone: no such file or folder"),
    ("typo readers", "", "typo: no such file or folder"),
  )
  with_states(three_leavers, () => {
    write_file("empty", "")
    saved = read_file("states")
    expect run_command("prune {arguments}", input: input)
      == CommandResult { exit_code: 2, stderr: "bounce-ladder: {message}\n" }
    expect (read_file("states"), read_file("typo")) == (saved, none)
  })
}

test "a prune never overwrites a file that doesn't hold states" with scenarios {
  with_states(three_leavers, () => {
    refusal = run_command("prune readers readers")
    expect (refusal.exit_code, refusal.stdout) == (2, "")
    expect read_file("readers") == remaining
  })
}

test "a prune isn't saved unless it's reported, and is reported again after a full disk"
    with scenarios {
  command = "prune states readers"
  with_states(three_leavers, () => {
    process = start_command(command)
    process.close_output()
    expect process.wait_for_exit(1m) == 141
    main_host().edit_disk((edit disk) => disk.free_bytes = 0)
    failed_run = run_command(command)
    expect (failed_run.exit_code, failed_run.stdout) == (3, leavers_forgotten)
    main_host().edit_disk((edit disk) => disk.free_bytes = 1 << 20)
    expect run_command(command) == CommandResult { stdout: leavers_forgotten }
  })
}

test "whatever fails, all who have left are forgotten or nobody is" with scenarios {
  with_states(three_leavers, () => check_all_or_nothing("prune states readers", reads: [
    "list states",
  ]))
}

test "a prune and another run at once act as if one ran after the other" with scenarios {
  pruning = "prune states readers"
  other = each("update states more", "release states eve@x --at 2001-03-12T09:00:00Z", pruning)
  (first, second) = each((pruning, other), (other, pruning))
  with_states(three_leavers, () => check_concurrent(first, second, reads: ["list states"], busy: [
    "another run",
  ]))
}
