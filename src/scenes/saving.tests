// The file of states: what's refused, and what a failed or simultaneous update leaves in it.
import server/scenarios {
  CommandResult, check_all_or_nothing, check_concurrent, main_host, read_file, run_command,
  start_command, write_file,
}
import ../main { with_states, with_tool }
import ./mail { every_wait, first_report, mail, two_mailboxes }

test "listing states that were never saved is an error" with scenarios {
  with_tool(() => {
    expect run_command("list states")
      == CommandResult { exit_code: 2, stderr: "bounce-ladder: states: no such file or folder\n" }
  })
}

test "a file that doesn't hold states is never overwritten" with scenarios {
  contents = each("", `{}`, `{"recipients":{`, mail("a1", 1, "ann@x", "5.1.1"))
  with_tool(two_mailboxes, () => {
    write_file("states", contents)
    refusal = run_command("update states bounces")
    expect (refusal.exit_code, refusal.stdout) == (2, "")
    expect refusal.stderr.starts_with("bounce-ladder: states is damaged")
    expect read_file("states") == contents
  })
}

test "saved states that break the ladder's rules are refused" with scenarios {
  with_tool(two_mailboxes, () => {
    _ = run_command("update states bounces")
    write_file(
      "states",
      (read_file("states") else panic("not saved")).replace("retry", "quarantined"),
    )
    expect run_command("list states").exit_code == 2
  })
}

test "saved states that are out of order or miscounted are refused" with scenarios {
  (was, becomes) = each(("2001-03-08", "2001-03-16"), (`"count":3`, `"count":0`))
  with_tool(two_mailboxes, () => {
    _ = run_command("update states bounces")
    write_file("states", (read_file("states") else panic("not saved")).replace(was, becomes))
    expect run_command("list states").exit_code == 2
  })
}

test "a saved count with no bounces behind it is refused" with scenarios {
  with_tool(two_mailboxes, () => {
    write_file("states", `{"recipients":{"ann@x":{"steps":[],"count":7}}}`)
    expect run_command("list states").exit_code == 2
    _ = run_command("update sound bounces")
    saved = read_file("sound") else panic("not saved")
    write_file("states", saved.replace(`"count":3`, `"count":4`))
    expect run_command("list states").exit_code == 2
  })
}

test "saved states with a step that's no later than their release are refused" with scenarios {
  (day, exit_code) = each(("05", 0), ("06", 2))
  released = `"released_by_hand_at":"2001-03-` + day + `T09:00:00Z",`
  with_states(every_wait, () => {
    saved = read_file("states") else panic("not saved")
    write_file("states", saved.replace(`"bob@x":{`, `"bob@x":{` + released))
    expect run_command("list states").exit_code == exit_code
  })
}

test "nothing is saved if nobody reads the report" with scenarios {
  with_tool(two_mailboxes, () => {
    process = start_command("update states bounces")
    process.close_output()
    expect process.wait_for_exit(1m) == 141
    expect read_file("states") is none
  })
}

test "after a full disk, the next run reports the same changes" with scenarios {
  with_tool(two_mailboxes, () => {
    main_host().edit_disk((edit disk) => disk.free_bytes = 0)
    failed_run = run_command("update states bounces successes")
    expect (failed_run.exit_code, failed_run.stdout) == (3, first_report)
    main_host().edit_disk((edit disk) => disk.free_bytes = 1 << 20)
    expect run_command("update states bounces successes") == CommandResult { stdout: first_report }
  })
}

test "a first run that fails leaves no states, or all of them" with scenarios {
  with_tool(two_mailboxes, () => check_all_or_nothing("update states bounces", reads: [
    "list states",
  ]))
}

test "whatever fails, the states are the old ones or the new ones" with scenarios {
  with_tool(two_mailboxes, () => {
    _ = run_command("update states bounces")
    check_all_or_nothing("update states successes", reads: ["list states"])
  })
}

test "two runs at once act as if one ran after the other" with scenarios {
  second = each("update states successes", "update states bounces", "list states")
  with_tool(two_mailboxes, () => {
    check_concurrent("update states bounces", second, reads: ["list states"], busy: ["another run"])
  })
}
