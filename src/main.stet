// The command line, the files and the exit codes.
import cli
import file_changes
import io
import system
import time
import ./batch { Batch }
import ./dsn
import ./ladder { Window }
import ./mailing
import ./report
import ./roster { Obstacle, Roster }
import ./subscribers { Subscriber }

// No change is saved until it has been reported, what's saved is what that change led to, and
// there's no other way to write a file.
claim before save_states(_, _, saved) {
  (last Roster.record(updated, _, _) returned _
      and report.print returned _
      and identical(saved, updated))
    or (last Roster.release(released, _, _) returned _
      and report.print_releases returned _
      and identical(saved, released))
    or (last Roster.prune(pruned, _) returned _
      and report.print_forgotten returned _
      and identical(saved, pruned))
}

claim never uses files except [files.read, save_states]

// The run is on the mail that was read, with the window that was asked for.
claim before Roster.record(_, readings, window) {
  last read_mailboxes returned mail
    and identical(readings, mail.readings)
    and last cli.read<Command>(_, _, _, _, _) returned :update(_, _, settings)
    and window == settings.window
}

// It starts from the states that were read, or from none if there's no such file.
claim before Roster.record(recipients, _, _) {
  last file_changes.snapshot returned as_read and match as_read.bytes {
    some(saved) => last Roster.decode(source) returned decoded
      and source == saved
      and identical(recipients, decoded)
    none => identical(recipients, Roster.new())
  }
}

// What's reported is that run's result.
claim before report.print_entries(printed, skipped) {
  last Roster.record returned changes
    and printed == changes
    and last read_mailboxes returned mail
    and skipped == mail.skipped
}

// A release starts from the states that were read, and is at the time that was asked for. That's
// never over 24 hours ahead of the clock.
claim before Roster.release(recipients, _, at) {
  last file_changes.snapshot returned as_read
    and last Roster.decode(source) returned decoded
    and as_read.bytes is some(saved)
    and source == saved
    and identical(recipients, decoded)
    and last cli.read<Command>(_, _, _, _, _) returned :release(_, _, settings)
    and last Clock.now returned now
    and at == (settings.at else now.round_down(1s))
    and at <= now + 24h
}

claim before report.print_releases(printed, printed_time) {
  last Roster.release(_, _, at) returned moved and printed == moved and printed_time == at
}

// A prune starts from the states that were read, and keeps just the subscribers that were read.
// There's at least one of those.
claim before Roster.prune(recipients, subscribed) {
  last file_changes.snapshot returned as_read
    and last Roster.decode(source) returned decoded
    and as_read.bytes is some(saved)
    and source == saved
    and identical(recipients, decoded)
    and last subscribers.parse returned parsed
    and not parsed.is_empty()
    and (every subscriber in parsed { subscribed.has(subscriber.address) })
    and (every address in subscribed { parsed.any(subscriber => subscriber.address == address) })
}

claim before report.print_forgotten(printed) {
  last Roster.prune returned forgotten and printed == forgotten
}

// Who is due is decided on the subscribers and states that were read, as it was asked.
claim before mailing.plan(everyone, recipients, at, window) {
  last subscribers.parse returned parsed
    and everyone == parsed
    and last Roster.decode returned decoded
    and identical(recipients, decoded)
    and last cli.read<Command>(_, _, _, _, _) returned :due(_, _, settings)
    and window == settings.window
    and (settings.at is none or settings.at == at)
}

// Moves a mailing list's recipients along the bounce ladder.
type Command =
  // read mbox files, report who moved and why, and save the new states
  | update(states: cli.File, mailboxes: Mailboxes, Settings)
  // print each recipient's address, state and count
  | list(states: cli.File)
  // print the lines of the subscribers who are due a post
  | due(states: cli.File, subscribers: cli.FileOrDash, DueSettings)
  // return addresses to active by hand, report who moved, and save the new states
  | release(states: cli.File, addresses: Addresses, ReleaseSettings)
  // forget the addresses that aren't subscribers, print them, and save the new states
  | prune(states: cli.File, subscribers: cli.FileOrDash)

type Mailboxes = List<cli.File> where it.size > 0
type Addresses = List<Text> where it.size > 0

const default_window: Window = 30 * 24h

data Settings {
  // the longest time that a run of bounces may span, such as 14d or 36h
  window: Window = default_window,
}

data DueSettings {
  held: Bool,                       // print the others instead, and the time from which each is due
  window: Window = default_window,  // the longest time that a row of soft bounces may span
  at: Moment?,                      // a time such as 2026-03-02T09:00:00Z, in place of the present
}

data ReleaseSettings {
  at: Moment?,  // a time such as 2026-03-02T09:00:00Z, in place of the present
}

Command is cli.Cli

// Each holds its whole message.
type Failure = read_failed(Text) | refused(Text) | write_failed(Text)

fn unreadable(error: io.Error) -> Failure { :read_failed("{error.unquoted()}") }

fn report_lost(error: io.Error) -> Failure {
  :write_failed("the report is incomplete, so nothing was saved: {error.unquoted()}")
}

fn list_lost(error: io.Error) -> Failure {
  :write_failed("the list is incomplete: {error.unquoted()}")
}

fn nobody_released(reason: Str) -> Failure { :refused("nobody was released: {reason}") }

fn read_mailboxes(mailboxes: [cli.File]) -> Batch {
  now = Clock.now()
  var mail = Batch {}
  for mailbox in mailboxes {
    mail.read_mailbox(mailbox.path(), mailbox.text(), now) catch e {
      fail Failure.read_failed(match e {
        io.Error(reason) => "{reason.unquoted()}"
        else => "{mailbox.text()}: {e}"
      })
    }
  }

  mail
}

// What a command wants the states for. Only `update` can do without a file of them.
type Purpose = reading | changing | changing_or_starting

// Also returns the file as it was read, so that a save can tell if another run has got in first.
fn load_states(file: cli.File, purpose: Purpose) -> (Roster, file_changes.Snapshot) {
  as_read = file_changes.snapshot(file.path()) catch e { fail unreadable(e) }
  recipients = match (as_read.bytes, purpose) {
    (some(saved), _) => Roster.decode(saved) catch e {
      fail Failure.read_failed("{file.text()} is damaged, or isn't a file of states: {e}")
    }
    (none, :changing_or_starting) => Roster.new()
    // These two differ only in how they escape a control character in the file's name.
    (none, :changing) => fail Failure.read_failed("{file.text()}: no such file or folder")
    (none, :reading) => fail unreadable(io.error(file.path(), :missing))
  }

  (recipients, as_read)
}

fn name_of(file: cli.FileOrDash) -> Text { file.file()?.text() else "standard input" }

fn read_subscribers(file: cli.FileOrDash) -> List<Subscriber> {
  contents = io.reader_or_stdin(file.path()).read_all() catch e { fail unreadable(e) }

  subscribers.parse(contents) catch bad_line {
    name = name_of(file)
    fail Failure.read_failed("{name}: line {bad_line.number} isn't one address, or Name <address>")
  }
}

fn save_states(file: cli.File, as_read: file_changes.Snapshot, recipients: Roster) {
  claim never uses files except [file_changes.Snapshot.replace_if_unchanged]
  claim if succeeds { file_changes.Snapshot.replace_if_unchanged returned _ }
  claim before file_changes.Snapshot.replace_if_unchanged(_, _, bytes, _) {
    bytes == recipients.encode()
  }

  as_read.replace_if_unchanged(file.path(), recipients.encode()) catch e {
    reason = if e.reason == :changed { "another run changed them" } else { "{e.unquoted()}" }
    fail Failure.write_failed("the states couldn't be saved, so run this again: {reason}")
  }
}

fn update(states: cli.File, mailboxes: [cli.File], window: Window) -> u8 {
  claim if succeeds { save_states returned _ }

  mail = read_mailboxes(mailboxes)
  var (recipients, as_read) = load_states(states, :changing_or_starting)
  changes = recipients.record(mail.readings, window)

  // The report goes first. Once a change is saved, no later run would mention it.
  report.print(changes, mail) catch e { fail report_lost(e) }
  save_states(states, as_read, recipients)
  if mail.has_unusable_report() { report_error(1, "some reports were skipped") } else { 0 }
}

fn list(states: cli.File) -> u8 {
  (recipients, _) = load_states(states, :reading)
  report.print_list(recipients) catch e { fail list_lost(e) }
  0
}

fn due(states: cli.File, file: cli.FileOrDash, settings: DueSettings) -> u8 {
  claim never uses files except [files.read]
  claim if succeeds { report.print_due returned _ or report.print_held returned _ }
  claim before report.print_due(printed) {
    not settings.held and last mailing.plan returned planned and printed == planned.due
  }

  claim before report.print_held(printed) {
    settings.held and last mailing.plan returned planned and printed == planned.held
  }

  // The states are read last, since the subscribers may be slow to come down a pipe.
  everyone = read_subscribers(file)
  (recipients, _) = load_states(states, :reading)
  plan = mailing.plan(everyone, recipients, settings.at else Clock.now(), settings.window)
  (if settings.held { report.print_held(plan.held) } else { report.print_due(plan.due) }) catch e {
    fail list_lost(e)
  }

  0
}

fn explain(address: Str, obstacle: Obstacle) -> Text {
  match obstacle {
    :unknown => "{address} isn't in the states"
    :recorded_later(at) => "{address} has a later report or release, at {time.Timestamp.of(at)}"
  }
}

fn release(states: cli.File, names: [Text], asked_time: Moment?) -> u8 {
  claim if succeeds { save_states returned _ }

  var (recipients, as_read) = load_states(states, :changing)

  // The clock is read after the states, so that it's not behind a release that has just been saved.
  now = Clock.now()
  at = asked_time else now.round_down(1s)
  if at > now + dsn.clock_slack {
    fail nobody_released("{time.Timestamp.of(at)} is over 24 hours ahead of the clock")
  }

  moved = recipients.release(names.map(name => subscribers.address_named(name)), at) catch e {
    reasons = e.obstacles.map(((address, obstacle)) => explain(address, obstacle))
    fail nobody_released(reasons.join("; "))
  }

  report.print_releases(moved, at) catch e { fail report_lost(e) }
  save_states(states, as_read, recipients)
  0
}

fn prune(states: cli.File, file: cli.FileOrDash) -> u8 {
  claim if succeeds { save_states returned _ }

  // The states are read last, since the subscribers may be slow to come down a pipe.
  everyone = read_subscribers(file)
  if everyone.is_empty() {
    fail Failure.refused("{name_of(file)} has no subscribers, so nobody was forgotten")
  }

  var (recipients, as_read) = load_states(states, :changing)
  forgotten = recipients.prune(Set.of(everyone.map(subscriber => subscriber.address)))
  report.print_forgotten(forgotten) catch e { fail report_lost(e) }
  save_states(states, as_read, recipients)
  0
}

fn run(command: Command) -> u8 {
  match command {
    :update(states, mailboxes, settings) => update(states, mailboxes, settings.window)
    :list(states) => list(states)
    :due(states, file, settings) => due(states, file, settings)
    :release(states, names, settings) => release(states, names, settings.at)
    :prune(states, file) => prune(states, file)
  }
}

fn report_error(exit_code: u8, message: Str) -> u8 {
  io.report(exit_code, "bounce-ladder: {system.unquoted_line(message)}")
}

fn main() -> u8 {
  command = cli.read<Command>("bounce-ladder") catch e { return cli.report(e) }
  run(command) catch failure {
    match failure {
      :read_failed(message) | :refused(message) => report_error(2, message)
      :write_failed(message) => report_error(3, message)
    }
  }
}
