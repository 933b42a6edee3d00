// Runs the real main on a simulated machine. The tests in scenes/ use these helpers.
import server/scenarios { run_command }
import ./scenes/mail { two_mailboxes }

// Runs a scene on a machine that has the tool and these files.
pub fn with_tool(files: [(Text, Text)] = [], scene: fn()) {
  on_disk = files.map(((name, text)) => (name[..], text.bytes))
  scenarios.run(main, autostart: false, files: on_disk, scene)
}

// The same, once the mailbox "in" among the files has been fed to "states".
pub fn with_states(files: [(Text, Text)], scene: fn()) {
  with_tool(files, () => {
    expect run_command("update states in").exit_code == 0
    scene()
  })
}

test "a wrong command line is refused" with scenarios {
  arguments = each(
    "",
    "update states",
    "update states bounces --window 0d",
    "update states bounces --window soon",
  )
  with_tool(two_mailboxes, () => { expect run_command(arguments).exit_code == 2 })
}
