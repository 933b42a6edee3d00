// The command line, the files and the exit codes.
import cli
import io
import system
import ./batch { Batch }
import ./ladder { Window }
import ./report
import ./roster { Roster }

// Moves a mailing list's recipients along the bounce ladder.
type Command =
  | update(mailboxes: Mailboxes, Settings)  // read mbox files, and report who moved and why

type Mailboxes = List<cli.File> where it.size > 0

data Settings {
  window: Window = 30 * 24h,  // the longest time that a run of bounces may span, such as 14d or 36h
}

Command is cli.Cli

type Failure = read_failed(Text) | write_failed(Text)

fn read_mailboxes(mailboxes: [cli.File]) -> Batch {
  now = Clock.now()
  var mail = Batch {}
  for mailbox in mailboxes {
    mail.read_mailbox(mailbox.path(), mailbox.text(), now) catch e {
      fail Failure.read_failed(match e {
        io.Error(reason) => "{reason.unquoted()}"
        else => "{mailbox.text()}: {e}"
      })
    }
  }

  mail
}

fn update(mailboxes: [cli.File], window: Window) -> u8 {
  mail = read_mailboxes(mailboxes)
  var recipients = Roster.new()
  changes = recipients.record(mail.events, window)
  io.with_stdout(add => report.write(changes, mail, add)) catch e {
    fail Failure.write_failed("the report is incomplete: {e.unquoted()}")
  }

  if mail.has_unusable_report() { report_error(1, "some reports were skipped") } else { 0 }
}

fn run(command: Command) -> u8 {
  match command {
    :update(mailboxes, settings) => update(mailboxes, settings.window)
  }
}

fn report_error(exit_code: u8, message: Str) -> u8 {
  io.report(exit_code, "bounce-ladder: {system.unquoted_line(message)}")
}

fn main() -> u8 {
  command = cli.read<Command>("bounce-ladder") catch e { return cli.report(e) }
  run(command) catch failure {
    match failure {
      :read_failed(message) => report_error(2, message)
      :write_failed(message) => report_error(3, message)
    }
  }
}
