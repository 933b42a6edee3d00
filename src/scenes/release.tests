// Releasing addresses by hand.
import tasks
import time
import server/scenarios {
  CommandResult, check_all_or_nothing, check_concurrent, main_host, read_file, run_command,
  start_command, write_file,
}
import ../main { with_states }
import ./mail { every_wait, on_the_12th, report_on }

const gus_released = """
  gus@x: quarantined -> active, count 0
    quarantined -> active: released by hand at 2001-03-12T09:00:00Z

  1 recipient moved

  """

test "a release is reported once for each who moves, and only later bounces count" with scenarios {
  more = report_on("m6", 11, "gus 5.1.1,ann 5.1.1")
    + report_on("m7", 12, "eve 5.1.1")
    + report_on("m8", 13, "gus 5.1.1")
  with_states(every_wait, () => {
    expect run_command("release states GUS@x ann@x eve@x gus@x {on_the_12th}") == CommandResult {
      stdout: """
        eve@x: suspended -> active, count 0
          suspended -> active: released by hand at 2001-03-12T09:00:00Z

        gus@x: quarantined -> active, count 0
          quarantined -> active: released by hand at 2001-03-12T09:00:00Z

        2 recipients moved

        """,
    }

    write_file("more", more)
    expect run_command("update states in more") == CommandResult {
      stdout: """
        gus@x: active -> retry, count 1
          active -> retry: a hard bounce
            2001-03-13T09:00:00Z hard bounce 5.1.1, more #3 <m8@mx>

        8 messages read, 1 recipient moved

        """,
    }

    expect run_command("due states readers --held --window 2d --at 2001-03-09T09:00:00Z").stdout
      == """
        gus@x\tretry\t2001-03-13T21:00:00Z
        hal@x\tbackoff\t2001-03-10T09:00:00Z
        fay@x\tsuspended\t2001-03-25T09:00:00Z

        """
  })
}

test "a release is saved as made by hand, and making it again changes nothing" with scenarios {
  with_states(every_wait, () => {
    expect run_command("release states 'Gus Grey <gus@x>' {on_the_12th}").stdout == gus_released
    saved = read_file("states") else panic("not saved")
    expect saved.contains(
      `"gus@x":{"steps":[],"count":0,"released_by_hand_at":"2001-03-12T09:00:00.000Z"}`
    )
    expect run_command("release states gus@x {on_the_12th}")
      == CommandResult { stdout: "0 recipients moved\n" }
    expect read_file("states") == saved
  })
}

test "nobody is released if anyone can't be" with scenarios {
  (arguments, reason) = each(
    (
      "eve@x gus@x --at 2001-03-04T12:00:00Z",
      "gus@x has a later report or release, at 2001-03-05T09:00:00Z",
    ),
    (
      "gus@x ann@x --at 2001-03-12T08:59:59Z",
      "ann@x has a later report or release, at 2001-03-12T09:00:00Z",
    ),
    ("zoe@x gus@x gus {on_the_12th}", "gus isn't in the states; zoe@x isn't in the states"),
    ("gus@x --at 9999-01-01T00:00:00Z", "9999-01-01T00:00:00Z is over 24 hours ahead of the clock"),
  )
  with_states(every_wait, () => {
    _ = run_command("release states ann@x {on_the_12th}")
    saved = read_file("states")
    expect run_command("release states {arguments}")
      == CommandResult { exit_code: 2, stderr: "bounce-ladder: nobody was released: {reason}\n" }
    expect read_file("states") == saved
  })
}

test "a release is at the present second, or at a time up to 24 hours ahead" with scenarios {
  with_states(every_wait, () => {
    second = Clock.now().round_up(1s)
    _ = tasks.sleep(second + 500ms - Clock.now())
    expect run_command("release states gus@x").stdout.contains("at {time.Timestamp.of(second)}\n")
    expect run_command("release states eve@x --at {Clock.now() + 24h + 1s}").exit_code == 2
    expect run_command("release states eve@x --at {Clock.now() + 24h}").exit_code == 0
    expect run_command("due states -", input: "eve@x\n").stdout == "eve@x\n"
  })
}

test "a release needs states, an address and a time that makes sense" with scenarios {
  with_states(every_wait, () => {
    expect run_command("release typo gus@x")
      == CommandResult { exit_code: 2, stderr: "bounce-ladder: typo: no such file or folder\n" }
    expect read_file("typo") is none
    for arguments in ["release states", "release readers gus@x", "release states gus@x --at soon"] {
      expect run_command(arguments).exit_code == 2
    }
  })
}

test "a release isn't saved unless it's reported, and is reported again after a full disk"
    with scenarios {
  command = "release states gus@x {on_the_12th}"
  with_states(every_wait, () => {
    process = start_command(command)
    process.close_output()
    expect process.wait_for_exit(1m) == 141
    main_host().edit_disk((edit disk) => disk.free_bytes = 0)
    failed_run = run_command(command)
    expect (failed_run.exit_code, failed_run.stdout) == (3, gus_released)
    main_host().edit_disk((edit disk) => disk.free_bytes = 1 << 20)
    expect run_command(command) == CommandResult { stdout: gus_released }
  })
}

test "whatever fails, everyone is released or nobody is" with scenarios {
  with_states(every_wait, () => {
    check_all_or_nothing("release states eve@x gus@x {on_the_12th}", reads: ["list states"])
  })
}

test "a release and another run at once act as if one ran after the other" with scenarios {
  gus = "release states gus@x --at 2001-03-12T09:00:00Z"
  other = each(
    "update states more",
    "release states eve@x gus@x --at 2001-03-12T09:00:00Z",
    "due states readers --at 2001-03-12T09:00:00Z",
  )
  (first, second) = each((gus, other), (other, gus))
  with_states(every_wait, () => {
    write_file("more", report_on("m6", 11, "gus 5.1.1,ann 5.1.1"))
    check_concurrent(first, second, reads: ["list states"], busy: ["another run"])
  })
}
