# Notes
"Limits" means that section of README.md.

## Rules that must always hold
1. Nobody is suspended or quarantined except by consecutive hard bounces that all fall within the
   window, and an address that keeps bouncing like that does get there. See Limits for bounces and
   deliveries that are missed, or are put on another address.
2. A soft bounce never takes anyone past backoff. Nor does a new bounce for a full mailbox, a
   message that's too large or a policy, if its Status says so, or its Diagnostic-Code's code does
   behind 5.0.0. See Limits for a late report that's fed with another window.
3. A successful delivery returns a recipient to active, with a count of zero.
4. A single step never moves anyone more than one state up.
5. No message counts twice, and the order in which I feed the mailboxes doesn't change where anyone
   ends up. What an earlier version recorded stays as recorded, and doesn't count again either. See
   Limits for the first version's odd reports, a mended mailbox, a report that's half written or
   forwarded inline, and a change of window.
6. Every change is reported, with the messages, the release or the prune that caused it.
7. A failed or interrupted run never damages or loses the saved states.
8. New messages that hold only delay warnings never change where anyone ends up.
9. Every subscriber is either due or held, never both. A quarantined one is never due, and an
   active or unknown one always is. See Limits for a name that begins with `#`.
10. Once I've released an address, no report dated up to that release ever counts against it,
    whenever I feed it. See Limits for a report that's forwarded inline, and so gets a new date.
11. Pruning never changes a subscriber's state, count or wait. Right after a prune, `list` shows
    only subscribers, and every address that it lost has been printed.
12. Each recipient in a report is read, or else the report is listed as skipped. See Limits for
    messages and recipients that can be lost with no notice.

## Other rules

### Steps
- A step is one message's outcome for one recipient. Steps are taken in time order. At the same
  time, hard comes before soft and soft before a delivery, so the mildest has the last word.
- Two reports on a recipient are the same if they have the same time, outcome and Message-ID (or
  none), whichever mailbox they're in. Only the first 998 bytes of an id are kept and compared.
- A report that's older than ones already recorded takes its place among them, and the later steps
  are taken again, with this run's window. That can undo a suspension, or complete a run and so show
  two steps up (see Limits). One that's older than the latest delivery changes nothing.
- Otherwise a new window applies only to new steps. The window includes both ends.
- Time alone moves nobody down.
- A bounce is passed over if an earlier version would have found it in its states, or no later than
  their delivery or release, reading it as it did then. A delivery is never passed over that way.

### A recipient's outcome, address and time
- The action "delayed" is a warning, whatever its status. Its message counts as read, and is skipped
  for the same faults as any other.
- A Diagnostic-Code has a code if it begins with `smtp;`, a three-digit reply, a space or hyphen and
  that code. `smtp;` may be in any case, with or without spaces after it. A fold is one space, and
  empty lines and lines of spaces change nothing.
- A recipient is skipped if any Status that begins with a digit, even a garbled or a second one,
  would give another outcome.
- A message that names an address twice counts once, as its mildest outcome: the latest delivery, or
  else a warning, or else the first soft bounce, or else the first hard one.
- The recipient is the Original-Recipient if that's usable, and otherwise the Final-Recipient. A
  field that names different addresses isn't usable. See Limits for aliases and odd spellings.
- A utf-8 address's escapes, such as `\x{EB}`, are decoded. An Original-Recipient in xtext, such as
  ann+2Bnews@x, is decoded if that gives the Final-Recipient, and is otherwise taken as written.
- The time is the Last-Attempt-Date, or else the report's Date, or else the Arrival-Date. An unknown
  zone is UTC. An outcome with no time, or one that's over 24 hours ahead of the clock, is skipped.

### The layout of a report
- Read receipts and reports inside an attached message are skipped. See Limits for a status part
  that's forwarded inline, and for reports that are taken for other mail.
- A message with an X-IMAP field is a folder's own data, wherever it is, unless it's a report, even
  a damaged one. It's neither numbered nor listed. See Limits for a header of over about 1 MB.
- Only a message's first status part counts. If it has more, it's listed as skipped too. See Limits
  for one that comes after 10,000 parts.
- A status part's fields are read even if no empty line parts them from its Content-Type. An
  Original-Recipient in the header of a report with no boundaries isn't a recipient by itself.
- A Diagnostic-Code may have blank or unindented lines, and any field may have a line of spaces. The
  fields after those are still that recipient's, unless they repeat a field or have an address, even
  the same one. See Limits for the bounce that this can lose.
- Recipients with no blank line between them are skipped as damaged, since either could own an
  outcome.
- An indented recipient doesn't keep the others from counting. Its report isn't listed if its line
  is folded straight into a Diagnostic-Code, with no blank line above it there and no indented
  Action or Status.
- A report that may hide a message is listed once, even if it's damaged too. Only its outermost
  closing boundary matters, and `>From ` hides nothing. See Limits for what gets no such notice.
- With no boundaries, a `From ` line ends a report even in its header, and what's above counts even
  if the mailbox breaks off further down. If neither that nor an empty line ends such a report, it's
  skipped as cut short while it's the last in its mailbox.

### Output and the file of states
- A message is cited by its mailbox, its position there when it was first read, and its Message-ID.
- A recipient who moves and comes back within one run is reported too. Skipped messages are listed
  every time that they're read.
- The report is printed before the states are saved, so after a failure it may be printed again.
- A new file of states can be read only by its owner.

### Subscribers and waits
- A subscriber's address is read as an rfc822 recipient is, so comments in parentheses are ignored
  and `\x{EB}` isn't decoded. A name needn't be UTF-8, and a byte-order mark may begin any line.
- A line of subscribers is an error if anything but a name or a comment is beside the address, as in
  `Gus gus@x`, `gus@x,` or `"gus@x"`, or if its name holds another address. The first one is given.
- An unclosed parenthesis after a subscriber's address begins a comment, so `ann@x (Gus <gus@x>` is
  Ann's line.
- A wait runs from the latest recorded bounce even if that's later than the time that `due` is
  given, or is a warning that an earlier version recorded as a soft bounce.
- Hard and soft bounces both double a suspended address's wait, however far apart they are.

### Releases and prunes
- `release` takes an address as a line of subscribers has it or as `list` prints it, in any ASCII
  case, and names every one that it refuses. With no `--at`, the time is the present whole second.
- A release may have the same time as the latest report or release. One that's dated ahead takes
  effect at once, and no bounce counts until after its time.
- The time that's kept for a forgotten address outlasts its return, and never moves back. A bounce
  is also passed over if an earlier version would have dated it no later than that time.
- An address in the states that no line of subscribers could spell is forgotten like any other.
