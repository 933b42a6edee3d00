# bounce-ladder

Stops a mailing list from sending to dead addresses, without punishing ones that fail now and then.
It reads delivery status reports (RFC 3464) from mbox files, moves each recipient along this ladder,
saves the new states, and reports who moved and because of which messages. Before a mailing, it
tells you whom to send to.

| State | Reached from the one before it by |
|-|-|
| active | (where everyone starts, and where a delivery or a release returns them with a count of zero) |
| retry | a bounce, hard or soft |
| backoff | 2 bounces in a row within the window, hard or soft |
| suspended | 3 hard bounces in a row within the window |
| quarantined | 4 hard bounces in a row within the window |

A bounce is soft if it failed with a 4.x.x status, or if the post was refused: 5.2.2 (mailbox full),
5.2.3 or 5.3.4 (message too large), or any 5.7.x (policy). It's hard with any other 5.x.x. If
the status is just 5.0.0 and the Diagnostic-Code begins with any of those soft codes, as in
`smtp; 550-5.7.1 Blocked` or `smtp; 452 4.2.2 Over quota`, the bounce is soft and is cited with that
code.

A delay warning isn't a bounce, and changes nothing. The count is the number of hard bounces in a
row, within the window of the latest.

## Running it
`stet build` writes the program to tmp/main.

    $ tmp/main update tmp/states.json examples/bounces.mbox examples/successes.mbox --window 21d
    ann@example.com: active -> suspended, count 3
      active -> retry: a hard bounce
        2026-03-02T09:00:00Z hard bounce 5.1.1, examples/bounces.mbox #1 <b1@lists.example>
      retry -> backoff: 2 bounces in a row within the window
        2026-03-02T09:00:00Z hard bounce 5.1.1, examples/bounces.mbox #1 <b1@lists.example>
        2026-03-09T09:00:00Z hard bounce 5.1.1, examples/bounces.mbox #2 <b2@lists.example>
      backoff -> suspended: 3 hard bounces in a row within the window
        2026-03-02T09:00:00Z hard bounce 5.1.1, examples/bounces.mbox #1 <b1@lists.example>
        2026-03-09T09:00:00Z hard bounce 5.1.1, examples/bounces.mbox #2 <b2@lists.example>
        2026-03-16T09:00:00Z hard bounce 5.1.1, examples/bounces.mbox #3 <b3@lists.example>

    bob@example.com: active -> active, count 0
      active -> retry: a soft bounce
        2026-03-02T09:00:00Z soft bounce 4.2.2, examples/bounces.mbox #1 <b1@lists.example>
      retry -> active: a delivery
        2026-03-09T09:00:00Z delivery 2.0.0, examples/successes.mbox #1 <s1@lists.example>

    4 messages read, 2 recipients moved

    $ tmp/main list tmp/states.json
    ann@example.com	suspended	3
    bob@example.com	active	0

`update` creates the file of states if it's missing, and never changes a mailbox. The window is 30
days unless you set it. Name the mailboxes in any order, and feed the same ones again as they grow.
`list` prints each address, state and count, with tabs between them.

| Exit code | Meaning |
|-|-|
| 0 | Done. Mail that isn't a delivery report is listed as skipped. |
| 1 | Done and saved, but some reports couldn't be used, or may hide a message. They're listed as skipped. |
| 2 | The command line is wrong, a mailbox, the subscribers or the states can't be read, or a release or a prune is refused. Nothing was saved. |
| 3 | The output or the states couldn't be written, or another run saved first. Run it again. |
| 141 | The output's reader went away, as after `\| head`. Nothing was saved. |

### Before a mailing
Run `update`, so that the states have the latest reports. Then run `due`, and send to the lines that
it prints.

    $ tmp/main update tmp/states.json examples/bounces.mbox examples/successes.mbox --window 21d
    ...
    $ tmp/main due tmp/states.json examples/subscribers.txt --window 21d --at 2026-03-23T09:00:00Z
    bob@example.com
    Zoe Park <zoe@example.com>

    $ tmp/main due tmp/states.json examples/subscribers.txt --held --at 2026-03-23T09:00:00Z
    ann@example.com	suspended	2026-03-26T09:00:00Z

Leave out `--at` to use the present. `--held` prints the others: each address, its state, and the
time from which it's due or `never`, with tabs between them. `due` never changes the states, and
exits with 0 even if it prints nobody. If the states are missing, it prints nobody and exits with 2.

The subscribers are a file, or `-` for standard input. Each line has one address, bare or as
`Name <address>`. Blank lines, lines that begin with `#`, surrounding spaces, CRs and a byte-order
mark are ignored, and a repeated address keeps its first line. Any other line is an error, and then
nobody is printed. So is one whose address ends in a full stop, or holds a curly quote (U+2018 to
U+201F) or an invisible character (Unicode's category Cf). A name may have any of those, or an
unclosed parenthesis.

A subscriber is due from the moment that their wait ends. It runs from their latest recorded bounce.

| State | Wait |
|-|-|
| active, or not in the states | None. They're always due. |
| retry | 12 hours |
| backoff, if that bounce is hard | 2 days |
| backoff, if it's soft | 1, 2, 4 or 8 days, for 1, 2, 3 or more soft bounces in a row within the window of it |
| suspended | 10 days, doubled for each bounce since the one that suspended them, up to 160 days |
| quarantined | They're never due. |

The next post after a wait probes the address. Without success reports, an address that has
recovered keeps its state, but stays due, since no new bounce starts another wait.

### Releasing an address
    $ tmp/main release tmp/states.json ann@example.com --at 2026-03-24T09:00:00Z
    ann@example.com: suspended -> active, count 0
      suspended -> active: released by hand at 2026-03-24T09:00:00Z

    1 recipient moved

This returns each address that you name to active with a count of zero, from any state, as a
delivery would. No report that's dated up to the release counts against it again, and later bounces
count afresh. One that's already active is released too, but isn't reported. The time is the present
unless you set it, and the states keep it as `released_by_hand_at`.

Nobody is released if the time is over 24 hours ahead of the clock, or if any of the addresses isn't
in the states, or has a report or release recorded later than that time.

### Forgetting addresses that have left
    $ echo ann@example.com | tmp/main prune tmp/states.json -
    bob@example.com: forgotten, was active

    1 recipient forgotten

This forgets every address in the states that isn't a subscriber, whatever its state, and removes
its reports from them. The subscribers are a file or `-`, and are read just as `due` reads them.
Nobody is forgotten if the states are missing, if a line is bad, or if there are no subscribers.

A forgotten address is unknown again, so `list` leaves it out, `due` prints it if it subscribes
again, and `release` refuses it. A new report brings it back, starting from active with a count of
zero. You can go on feeding the same mailboxes: the states keep the address and the time of its
latest report or release, under `forgotten_up_to`, and only a report that's dated after that is new.

### If a message may be hidden
    skipped bounces.mbox #2 <b2@lists.example>: another message may be hidden after its end

That report has counted, but a line after its closing MIME boundary begins with `From `, and nothing
from there to the next message was read. A report with no boundaries ends at its first such line. To
mend the mailbox, find that line and:
- If it's a separator with no date, give it one, as in
  `From MAILER-DAEMON Mon Mar  2 09:00:00 2026`.
- If the report has a Content-Length field, which may span the next message, delete that field.
- If the line is only text, put `>` before it. In a report with no boundaries, also delete what's
  below it about any recipient who is named above it, since they've counted without that.

Then run `update` again. The message takes its place in time order, and nothing counts twice. A
message that's hidden in other mail gets no such notice, and nor does one that's hidden in a report
whose closing boundary is missing.

Earlier versions read a message that was hidden in a report with no boundaries as part of that
report. If one of them recorded a bounce that way, it stays, and mending counts it a second time.
Release that address, or feed the mended mailboxes to a new file of states.

### States from an earlier version
States from any earlier version work with every command, but once this version has saved them,
earlier ones refuse them.

The first versions took a delay warning for a soft bounce, and every 5.x.x for a hard one. Later
ones still took 5.0.0 for hard if its Diagnostic-Code had a 4.x.x code, or a blank line before the
code. What they recorded stays as it was recorded, and feeding the same mailboxes again counts none
of it twice. So a full mailbox that's recorded as hard can still be part of a run that suspends an
address. Release that address, or have every message judged anew by feeding the mailboxes to a new
file of states. A report or a recipient that an earlier version missed counts when it's fed again.

## Limits

### Who ends up where
- Reports aren't authenticated, so anyone who can put mail in these mailboxes can move a recipient.
- The default window suspends nobody on a monthly list, and a suspended address is only quarantined
  if it's still sent mail.
- A probe only quarantines if it makes 4 hard bounces within the window. On a weekly list with the
  default window, the first one does. If it comes too late for that, the waits soon outgrow the
  window, and a dead address stays suspended and is probed every 160 days.
- The window isn't saved, and mending a wrong one (`1m` is a minute) takes a new file of states. One
  late report that's fed with another window can move an address a long way, up or down.
- Soft bounces alone can put a live address in backoff, and one between hard bounces keeps a dead
  address there.
- A full mailbox or a policy is only known by its code, and can be quarantined without one. A reply
  like `552 Mailbox full` stays hard, and the Diagnostic-Code matters only with the status 5.0.0.
- "relayed" and "expanded" are deliveries, since many live addresses get no other. So a dead address
  behind a relay that accepts its mail and bounces it later never passes retry.
- Each report counts by itself, so one mailing can suspend an alias with three dead members.
- An Original-Recipient that's the list's alias, or is oddly spelled, takes the subscriber's
  bounces.
- Only ASCII case is ignored. Other letters' case, or a domain in Punycode, makes another recipient.
- Old dates are believed, so a server that dates every attempt 1970 puts them all within the window.

### Mail that's missed
- Bounces in free text never count. They're listed as other mail.
- A report that begins with `>>From `, or has a header of over about 1 MB, is listed as other mail
  too. With such a header and an X-IMAP field, it isn't listed at all.
- A message can be lost with no notice if it comes after a report that's cut off, has no sound
  separator, or is hidden in other mail.
- A status part after 10,000 parts, or a recipient whose lines end in CR alone, can be missed with
  no notice.
- Recipients are only looked for in a report's status parts, and not in its other parts or after its
  closing boundary. One whose lines are indented isn't counted, and the report is listed as damaged.
- A line of spaces between a recipient's Action and their address loses the bounce. The report is
  listed, and the exit code is 1.

### Mail that counts when it shouldn't
- A status part that's forwarded inline counts as a new report.
- A report that you've deleted in a mail program counts until the mailbox is compacted.
- A report needs no MIME boundaries. If one without them is read while it's written just up to an
  empty line inside it, it can count twice.
- A few odd reports that the first version recorded count again, such as one whose Message-ID is
  over 998 bytes.
- Mending a mailbox may count once more a hidden bounce that an earlier version recorded.
- A new file of states has none of your releases or prunes, so old bounces count there again.

### Subscribers
- `due` doesn't know what you've sent, so a subscriber stays due until `update` records a bounce.
- `#1 Fan <ann@x>` is a comment, so `due` leaves her out and `prune` forgets her.
- `prune` doesn't erase an address from the file, only its reports. It can't tell an export that's
  cut short from a whole one, and feeding the mailboxes again doesn't undo it.

## What's proved, and what's tested
The proofs cover what's decided, once the reports and the subscribers' addresses have been read.
src/history_promises.stet states the main ones. They all have these gaps:
- Finding the reports and addresses in the input, and wording the output, are only tested.
- That a run reads back just the states that the one before saved is only tested. Every promise
  about a later run relies on it, including that a release lasts and that forgotten reports don't
  count again.
- They're about runs that succeed, so they don't rule out a panic, or an error on good input.

Below, a *step* is one recorded report on one recipient, with the state that it led to. A *move* is
a step that changed the state.

**Proved of each run of `update`,** whatever windows the earlier runs used:
- The run is on the mail and the states that were read, with the window that was asked for. Each
  recipient gets their own reports, and nobody else changes or is reported.
- A report is passed over if an earlier version counted it, or if it's dated no later than the
  address's release or the time that a prune kept for it. Such a report adds no address.
- Every other report becomes a step, unless it's a copy of one or is older than the latest delivery.
  No step is made up, and none is dropped unless it's older than that delivery. Steps are in time
  order, and feeding the same reports again changes nothing.
- The steps before a recipient's first new report stay as they were. Each step from there on leads
  to just the state that the table above gives, for this run's window. So it goes at most one state
  up, a bounce never goes down, and a soft bounce never takes anyone past backoff.
- If a recipient has a new report, their count is then the one described above.
- If a recipient's latest report is a delivery in this run's mail, they end up active with a count
  of zero.
- Every move from a recipient's first new report on is reported, in order, and no other is. A move
  cites just the bounces, or the delivery, that caused it. Anyone who ends up in another state is
  reported, with a move or with the reports that came late.
- Every reported recipient is printed, and so is every message that was marked as skipped. That each
  message in a mailbox is either used or marked isn't proved.
- The states are only saved once the printing has succeeded, they're the ones that the run led to,
  and only that save writes a file.

**Proved of any number of runs** that start with no states and all use the same window, with any
releases between them but no prune:
- The order of the reports, how they're split into runs, and copies of them make no difference to
  anyone's state or count, given the same latest release.
- An address with 3 hard bounces within the window, and no release and nothing but hard bounces
  since the first of them, is suspended or quarantined. With 4, it's quarantined.
- Nobody is suspended without 3 different hard bounces within the window, with no soft bounce among
  them and no delivery or release since the first. Quarantine takes 4.

**Proved of `due`:**
- It goes by the states and subscribers that were read, and by the window and any time that were
  asked for. It writes no file.
- Every subscriber is either due or held, never both, and both lists are in the subscribers' order.
  A quarantined one is never due, and an active or unknown one always is.
- Anyone else is due just from the end of the wait that the table above gives, which is at most 160
  days after their latest bounce.
- It prints a line for each of those who are due, or with `--held` for each of the others.

**Proved of `release`,** once the addresses have been read from the command line:
- It starts from the states that were read. Its time is the one that was asked for, or else the
  clock's, and is never over 24 hours ahead of the clock.
- If the time is accepted, it releases everyone who is named if they're all in the states and have
  nothing recorded later, and otherwise nobody. They end up active with a count of zero, and nobody
  else changes.
- The report has each of them who wasn't active, once, in order of address. It's printed before the
  states are saved, and those are the ones that the release led to.
- From then on, no report that's dated up to the release is a step, and feeding only such reports
  changes nothing. A run never changes the time of a release, and a release never moves it back.

**Proved of `prune`:**
- It starts from the states and subscribers that were read, and never runs with no subscribers.
- A subscriber's steps, state, count and wait stay as they were. Nobody is added.
- Only subscribers are left with a state or any reports. A forgotten address keeps one time.
- It prints a line for each address that's lost, once, in order and with the state that it had, and
  for no other. That's before the states are saved, and those are the ones that the prune led to.
- No report on a forgotten address counts later if it had already counted, even for an earlier
  version, or if a delivery, a release or an earlier prune had set it aside.
- The time that's kept for a forgotten address is that of one of its reports or releases. Only
  another prune changes it.

**Proved of reading a report:**
- "failed" is soft just with a status of class 4 or a refusal's code, and hard just with any other
  of class 5. "delayed" gives no outcome. Only "delivered", "relayed" or "expanded", with class 2 or
  none, gives a delivery. Finding the action and status to look up is only tested, and so is finding
  a code in the Diagnostic-Code.
- No new bounce that's cited with 5.2.2, 5.2.3, 5.3.4 or 5.7.x is hard.
- Each outcome that's found in a message goes to the address that it was found for. A message with
  no outcomes adds no address. That a message of warnings has no outcomes is only tested.

**Proved of states from an earlier version:** upgrading them leaves everyone's steps, state and
count as they were, and the times that prunes kept. A report is taken as counted by an earlier
version just if it's a bounce that it had recorded, or one that's no later than the delivery or
release that it had. That goes by how it read the message, and working that out is only tested.

**Checked each time the states are read:** steps are in order and none is repeated, a delivery leads
to active, a bounce goes at most one state up and a soft one not past backoff. The count is at most
the number of hard bounces that the steps end with, and isn't zero if there's one. Every step is
later than the release. A file that breaks these is refused. Windows aren't saved, so they aren't
checked.

**Only tested:**
- Splitting a mailbox into messages, numbering them, telling reports from other mail, noticing a
  message that's hidden after a report, and finding the recipient, action, status, time and
  Message-ID in each. That includes folded fields, comments, a Diagnostic-Code of several lines, an
  attached returned message and reports that are cut short. The reports in samples/ are hand-written
  in the shapes that five servers use, and weren't captured from real ones.
- That each recipient is read or else their report is listed, with empty lines missing, lines of
  spaces, indented fields or a mail program's own fields.
- Finding the address in a line of subscribers or an argument of `release`, refusing other lines,
  and keeping the first line of a repeated address.
- The wording of `update`'s report, which is compared in full with a simple model's, and of what the
  other commands print. Nothing is proved of `list`.
- The command line, the default window and the exit codes. That includes reading every mailbox
  that's named, saving the states to the file that they were read from, refusing missing states,
  that `due` goes by the clock if it's given no time, and that `release` accepts any time up to 24
  hours ahead.
- That crashes, disk failures and simultaneous runs leave the old states or the new ones.

A run holds all the states in memory. 1.2 million reports on 200,000 recipients took 12 s and 1 GB.
On those states, `due` took 2 s for 800,000 lines, and `release` took 2 s for 20,000 addresses.
`prune` took 2 s to forget half of them. A forgotten address takes about 50 bytes in the file.
States from an earlier version grow once, by about half, to remember what it counted. Those from
the first versions about double.
