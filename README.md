# bounce-ladder

This command stops a mailing list from sending to dead addresses, without punishing ones that fail
now and then. It reads the delivery status reports (RFC 3464) in your mbox files and remembers how
each address is doing. Before a mailing, it tells you whom to send to.

## Before each mailing
Build the program once with `stet build`, which writes it to tmp/main. The examples on this page run
in order from this folder.

**First run `update`** on the mailboxes where bounces and delivery successes arrive. It reports who
moved and because of which messages, and saves everyone's state in the file that you name first.

    $ tmp/main update tmp/states.json examples/bounces.mbox examples/successes.mbox
    ann@example.com: active -> suspended, count 3
      active -> retry: a hard bounce
        2026-03-02T09:00:00Z hard bounce 5.1.1, examples/bounces.mbox #1 <b1@lists.example>
      retry -> backoff: 2 bounces in a row within the window
        2026-03-02T09:00:00Z hard bounce 5.1.1, examples/bounces.mbox #1 <b1@lists.example>
        2026-03-09T09:00:00Z hard bounce 5.1.1, examples/bounces.mbox #2 <b2@lists.example>
      backoff -> suspended: 3 hard bounces in a row within the window
        2026-03-02T09:00:00Z hard bounce 5.1.1, examples/bounces.mbox #1 <b1@lists.example>
        2026-03-09T09:00:00Z hard bounce 5.1.1, examples/bounces.mbox #2 <b2@lists.example>
        2026-03-16T09:00:00Z hard bounce 5.1.1, examples/bounces.mbox #3 <b3@lists.example>

    bob@example.com: active -> active, count 0
      active -> retry: a soft bounce
        2026-03-02T09:00:00Z soft bounce 4.2.2, examples/bounces.mbox #1 <b1@lists.example>
      retry -> active: a delivery
        2026-03-09T09:00:00Z delivery 2.0.0, examples/successes.mbox #1 <s1@lists.example>

    4 messages read, 2 recipients moved

**Then run `due`** on your subscribers, and send the post to the lines that it prints. Ann is a
subscriber too, but she's left out because she's suspended.

    $ tmp/main due tmp/states.json examples/subscribers.txt --at 2026-03-23T09:00:00Z
    bob@example.com
    Zoe Park <zoe@example.com>

In real use, leave out `--at`, and `due` goes by the present time. `update` creates the file of
states if it's missing, and never changes a mailbox. You can name the mailboxes in any order, and
feed the same ones again as they grow.

Every command ends with one of these exit codes.

| Exit code | Meaning |
|-|-|
| 0 | It's done. Mail that isn't a delivery report is listed as skipped. |
| 1 | It's done and saved, but some reports couldn't be used, or may hide a message. They're listed as skipped. |
| 2 | The command line is wrong, a mailbox, the subscribers or the states can't be read, or a release or a prune is refused. Nothing was saved. |
| 3 | The output or the states couldn't be written, or another run saved first. Run it again. |
| 141 | The output's reader went away, as after `\| head`. Nothing was saved. |

## How an address moves
Everyone starts as active, and each bounce can take them one step up this ladder. A delivery returns
them to active from any state, with a count of zero. The count is the number of hard bounces in a
row, within the window of the latest.

| State | It's reached from the one before by | The wait before the next post |
|-|-|-|
| active | | None, and the same goes for an address that isn't in the states |
| retry | a bounce, hard or soft | 12 hours |
| backoff | 2 bounces in a row within the window, hard or soft | 2 days after a hard bounce. After a soft one it's 1, 2, 4 or 8 days, for 1, 2, 3 or more soft bounces in a row within the window of it |
| suspended | 3 hard bounces in a row within the window | 10 days, doubled for each bounce since the one that suspended them, up to 160 days |
| quarantined | 4 hard bounces in a row within the window | They're never due |

The window is 30 days. To set another, give `update` and `due` an option such as `--window 21d` on
every run, since it isn't saved.

A wait runs from the latest recorded bounce, and a subscriber is due from the moment that it ends.
The next post then probes the address. Without success reports, an address that has recovered keeps
its state, but stays due, since no new bounce starts another wait.

A bounce is soft if it failed with a 4.x.x status, or if the post was refused: 5.2.2 (mailbox full),
5.2.3 or 5.3.4 (message too large), or any 5.7.x (policy). It's hard with any other 5.x.x. If the
status is just 5.0.0 and the Diagnostic-Code begins with any of those soft codes, as in
`smtp; 550-5.7.1 Blocked` or `smtp; 452 4.2.2 Over quota`, the bounce is soft and is cited with that
code. The actions "delivered", "relayed" and "expanded" are all deliveries. A delay warning isn't a
bounce, and changes nothing.

## The file of subscribers
The subscribers are a file, or `-` for standard input. Each line has one address, bare or as
`Name <address>`. Blank lines, lines that begin with `#`, surrounding spaces, CRs and a byte-order
mark are ignored, and a repeated address keeps its first line.

Any other line is an error, and then nobody is printed. So is one whose address ends in a full stop,
or holds a curly quote (U+2018 to U+201F) or an invisible character (Unicode's category Cf). A name
may have any of those, or an unclosed parenthesis.

## Other jobs

### Seeing where everyone stands
`list` prints each address, with its ASCII letters in lower case, and its state and count.
`due --held` prints the subscribers who aren't due, each with their state and the time from which
they're due, or `never`. Both put tabs between the columns.

    $ tmp/main list tmp/states.json
    ann@example.com	suspended	3
    bob@example.com	active	0

    $ tmp/main due tmp/states.json examples/subscribers.txt --held --at 2026-03-23T09:00:00Z
    ann@example.com	suspended	2026-03-26T09:00:00Z

`due` never changes the states, and exits with 0 even if it prints nobody. If the states are
missing, it prints nobody and exits with 2.

### Releasing an address
Use `release` when you know that an address works again.

    $ tmp/main release tmp/states.json ann@example.com --at 2026-03-24T09:00:00Z
    ann@example.com: suspended -> active, count 0
      suspended -> active: released by hand at 2026-03-24T09:00:00Z

    1 recipient moved

This returns each address that you name to active with a count of zero, from any state, as a
delivery would. No report that's dated up to the release counts against it again, and later bounces
count afresh. One that's already active is released too, but isn't reported. The time is the present
unless you set it, and the states keep it as `released_by_hand_at`.

Nobody is released if the time is over 24 hours ahead of the clock, or if any of the addresses isn't
in the states, or has a report or release recorded later than that time.

### Forgetting addresses that have left
Give `prune` all of your subscribers. Here Ann is the only one left.

    $ echo ann@example.com | tmp/main prune tmp/states.json -
    bob@example.com: forgotten, was active

    1 recipient forgotten

This forgets every address in the states that isn't a subscriber, whatever its state, and removes
its reports from them. The subscribers are a file or `-`, and are read just as `due` reads them.
Nobody is forgotten if the states are missing, if a line is bad, or if there are no subscribers.

A forgotten address is unknown again, so `list` leaves it out, `due` prints it if it subscribes
again, and `release` refuses it. A new report brings it back, starting from active with a count of
zero. You can go on feeding the same mailboxes: the states keep the address and the time of its
latest report or release, under `forgotten_up_to`, and only a report that's dated after that is new.

### If a message may be hidden
`update` may print a line like this one, and exit with 1.

    skipped bounces.mbox #2 <b2@lists.example>: another message may be hidden after its end

That report has counted, but a line after its closing MIME boundary begins with `From `, and nothing
from there to the next message was read. A report with no boundaries ends at its first such line. To
mend the mailbox, find that line and:
- If it's a separator with no date, give it one, as in
  `From MAILER-DAEMON Mon Mar  2 09:00:00 2026`.
- If the report has a Content-Length field, which may span the next message, delete that field.
- If the line is only text, put `>` before it. In a report with no boundaries, also delete what's
  below it about any recipient who is named above it, since they've counted without that.

Then run `update` again. The message takes its place in time order, and nothing counts twice.

Earlier versions read a message that was hidden in a report with no boundaries as part of that
report. If one of them recorded a bounce that way, it stays, and mending counts it a second time.
Release that address, or feed the mended mailboxes to a new file of states.

### States from an earlier version
States from any earlier version work with every command, but once this version has saved them,
earlier ones refuse them.

The first versions took a delay warning for a soft bounce, and every 5.x.x for a hard one. Later
ones still took 5.0.0 for hard if its Diagnostic-Code had a 4.x.x code, or a blank line before the
code. What they recorded stays as it was recorded, and feeding the same mailboxes again counts none
of it twice, apart from a few odd reports (see Limits). A report or a recipient that an earlier
version missed counts when it's fed again.

So a full mailbox that's recorded as hard can still be part of a run that suspends an address.
Release that address, or have every message judged anew by feeding the mailboxes to a new file of
states.

## Limits

### Who ends up where
- Reports aren't authenticated, so anyone who can put mail in these mailboxes can move a recipient.
- The default window suspends nobody on a monthly list, and a suspended address is only quarantined
  if it's still sent mail.
- A probe only quarantines if it makes 4 hard bounces within the window. On a weekly list with the
  default window, the first one does. If it comes too late for that, the waits soon outgrow the
  window, and a dead address stays suspended and is probed every 160 days.
- The window isn't saved, and mending a wrong one (`1m` is a minute) takes a new file of states. One
  late report that's fed with another window can move an address a long way, up or down.
- Soft bounces alone can put a live address in backoff, and one between hard bounces keeps a dead
  address there.
- A full mailbox or a policy is only known by its code, and can be quarantined without one. A reply
  like `552 Mailbox full` stays hard, and the Diagnostic-Code matters only with the status 5.0.0.
- "relayed" and "expanded" are deliveries, since many live addresses get no other. So a dead address
  behind a relay that accepts its mail and bounces it later never passes retry.
- Each report counts by itself, so one mailing can suspend an alias with three dead members.
- An Original-Recipient that's the list's alias, or is oddly spelled, takes the subscriber's
  bounces.
- Only ASCII case is ignored. Other letters' case, or a domain in Punycode, makes another recipient.
- Old dates are believed, so a server that dates every attempt 1970 puts them all within the window.

### Mail that's missed
- Bounces in free text never count. They're listed as other mail.
- A report that begins with `>>From `, or has a header of over about 1 MB, is listed as other mail
  too. With such a header and an X-IMAP field, it isn't listed at all.
- A message can be lost with no notice if it has no sound separator, is hidden in other mail, or
  comes after a report that's cut off or lacks its closing boundary.
- A status part after 10,000 parts, or a recipient whose lines end in CR alone, can be missed with
  no notice.
- Recipients are only looked for in a report's status parts, and not in its other parts or after its
  closing boundary. One whose lines are indented isn't counted, and the report is listed as damaged.
- A line of spaces between a recipient's Action and their address loses the bounce. The report is
  listed, and the exit code is 1.

### Mail that counts when it shouldn't
- A status part that's forwarded inline counts as a new report.
- A report that you've deleted in a mail program counts until the mailbox is compacted.
- A report needs no MIME boundaries. If one without them is read while it's written just up to an
  empty line inside it, it can count twice.
- A few odd reports that the first version recorded count again, such as one whose Message-ID is
  over 998 bytes.
- Mending a mailbox may count once more a hidden bounce that an earlier version recorded.
- A new file of states has none of your releases or prunes, so old bounces count there again.

### Subscribers
- `due` doesn't know what you've sent, so a subscriber stays due until `update` records a bounce.
- `#1 Fan <ann@x>` is a comment, so `due` leaves her out and `prune` forgets her.
- `prune` doesn't erase an address from the file, only its reports. It can't tell an export that's
  cut short from a whole one, and feeding the mailboxes again doesn't undo it.

### Size
A run holds all the states in memory. 1.2 million reports on 200,000 recipients took 12 s and 1 GB.
On those states, `due`, `release` and `prune` each took about 2 s. A forgotten address takes about
50 bytes in the file. States from an earlier version grow once, by about half, to remember what it
counted. Those from the first versions about double.

## What's proved, and what's only tested
What the program decides is proved. How it finds the reports and the addresses in your files, and
how it words its output, are only tested. The proofs don't rule out a crash, or an error on good
input. `stet prove --list-claims` prints the exact claims, and the main ones are in
src/history_promises.stet.

These are proved:
- **Addresses climb as the table says.** Each step goes at most one state up, and a soft bounce
  never leads past backoff. If the run reads a delivery that's an address's latest report, the
  address ends up active with a count of zero.
- **Dead addresses are stopped, and live ones aren't.** Three hard bounces within the window, with
  only hard ones since the first and no release, leave an address at least suspended, and four leave
  it quarantined. Nobody gets there without such a row of bounces. Given the same releases, the
  order of the reports and how they're split into runs make no difference. All this is only proved
  for states that began empty, have always had the same window and have never been pruned.
- **A report counts once, and for its own recipient.** Feeding it again changes nothing. Every new
  report is recorded, unless a delivery, a release or a prune has set it aside.
- **A refused post is never a hard bounce.** Once a recipient's action and status have been found, a
  failure is hard or soft just as described above, and a delay warning is neither.
- **Every change is printed before it's saved.** Each move in a run of `update` cites the messages
  that caused it, and what's saved is just what the run led to.
- **`due` keeps to the waits in the table.** Every subscriber is either due or held, never both, and
  no file is written.
- **`release` frees everyone who is named, or nobody.** No one else changes, and no report that's
  dated up to the release counts afterwards.
- **`prune` leaves the subscribers as they were.** It forgets and prints everyone else, and their
  old reports don't count again.
- **States from an earlier version keep everyone's state and count.** A bounce that it counted is
  passed over. Working out how that version read the message is only tested.

Each time that the states are read, they're also checked for steps that are out of order or that the
ladder never allows, and for a count with too few bounces behind it. Such a file is refused.

These are only tested:
- Splitting a mailbox into messages, telling reports from other mail, and finding each recipient's
  address, action, status, Diagnostic-Code and time. The reports in samples/ are hand-written in the
  shapes that five servers use, and weren't captured from real ones.
- That each message and each recipient is read or else listed, and that a hidden message is noticed.
- Finding the address in a subscriber's line, or in an argument of `release`.
- That a run reads back just the states that the one before saved. Every promise about a later run
  relies on this.
- That crashes, disk failures and simultaneous runs leave either the old states or the new ones.
- The command line, the default window, the exit codes, the wording of the output, and all of
  `list`.

## Working on it
NOTES.md has the rules that must always hold, and the finer ones that this page leaves out. Run
`stet prove --thorough` and `stet test --thorough --scripts` to check a change.

A run starts in src/main.stet. batch.stet reads the mailboxes, dsn.stet reads each report in them,
and roster.stet records the results in each recipient's history. mailing.stet decides who is due,
and report.stet prints. What earlier versions did is in old_rules.stet, old_counts.stet and
roster_versions.stet. The tests in src/scenes/ run the whole command, with a file for each subject.
