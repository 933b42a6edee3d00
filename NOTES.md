# Notes

## Open question
- What should mending do where an earlier version has already counted the hidden message? It
  recorded that bounce under the date and Message-ID of the report that hid it, and that stays as
  recorded. The same mailbox counts nothing twice. But nothing in a mended one says where the
  message was hidden, so it then counts under its own date too, against rule 5. Guessing from its
  neighbours could drop real bounces, so README.md says to release the address or start new states.

## Rules that must always hold
1. Nobody is suspended or quarantined except by consecutive hard bounces that all fall within the
   window, and an address that keeps bouncing like that does get there.
2. A soft bounce never takes anyone past backoff.
3. A successful delivery returns a recipient to active, with a count of zero.
4. A single step never moves anyone more than one state up.
5. No message counts twice, even one that an earlier version recorded, and the order in which I feed
   the mailboxes doesn't change where anyone ends up.
6. Every change is reported, with the messages, the release or the prune that caused it.
7. A failed or interrupted run never damages or loses the saved states.
8. New messages that hold only delay warnings never change where anyone ends up.
9. A new bounce for a full mailbox, a message that's too large or a policy never takes anyone past
   backoff, if its Status says so, or its Diagnostic-Code's code does behind 5.0.0.
10. Every subscriber is either due or held, never both. A quarantined one is never due, and an
    active or unknown one always is.
11. Once I've released an address, no report dated up to that release ever counts against it,
    whenever I feed it.
12. Pruning never changes a subscriber's state, count or wait.
13. Right after a prune, `list` shows only subscribers, and every address that it lost has been
    printed.
14. Each recipient in a report is read, or else the report is listed as skipped.
15. What an earlier version recorded stays as recorded, and feeding the same mailbox again counts
    none of it twice.

## Other rules
- Any bounce can lead to retry or backoff. A soft one interrupts a run of hard ones.
- The action "delayed" is a warning, whatever its status. It moves nobody, interrupts no run and
  adds no address. Its message counts as read, and is skipped for the same faults as any other.
- "failed" is soft with 4.x.x, 5.2.2, 5.2.3, 5.3.4 or 5.7.x, and hard with any other 5.x.x.
- With the Status 5.0.0 alone, a Diagnostic-Code that begins with `smtp;`, a three-digit reply, a
  space or hyphen and one of those soft codes makes the bounce soft, and it's cited with that code.
  `smtp;` may be in any case, with or without spaces after it. A fold is one space, and empty lines
  and lines of spaces change nothing.
- What an earlier version recorded stays as it was recorded, even a warning, a hard 5.7.1 or a full
  mailbox behind a hard 5.0.0. A bounce is passed over if that version would have found it in its
  states, or no later than their delivery or release, reading it as it did then. A recipient or a
  report that it missed counts when it's fed again, and a delivery is never passed over.
- Each rung takes one more bounce, and the window is 30 days unless it's set.
- Each report counts by itself, even if several are about one mailing.
- A step is one message's outcome for one recipient. Steps are taken in time order. At the same
  time, hard comes before soft and soft before a delivery, so the mildest has the last word.
- A report that's older than ones already recorded takes its place among them, and the later steps
  are taken again, with this run's window. That can undo a suspension, or complete a run and so show
  two steps up. One that's older than the latest delivery, or no later than a release, changes
  nothing.
- Otherwise a new window applies only to new steps. The window isn't saved, and includes both ends.
- Time alone moves nobody down. A delivery or a release frees even a quarantined recipient.
- The actions "delivered", "relayed" and "expanded" are all deliveries. Read receipts, bounces in
  free text and reports inside an attached message are skipped.
- A recipient is skipped if any Status that begins with a digit, even a garbled or a second one,
  would give another outcome.
- The recipient is the Original-Recipient if that's usable, and otherwise the Final-Recipient. ASCII
  letters are put in lower case, and a utf-8 address's escapes, such as `\x{EB}`, are decoded. Any
  other difference in spelling makes another recipient.
- A message that names an address twice counts once, as its mildest outcome: the latest delivery, or
  else a warning, or else the first soft bounce, or else the first hard one.
- A field that names different addresses isn't usable. An Original-Recipient in xtext, such as
  ann+2Bnews@x, is decoded if that gives the Final-Recipient, and is otherwise taken as written.
- A Diagnostic-Code may have blank or unindented lines, and any field may have a line of spaces. The
  fields after those are still that recipient's, unless they name another or repeat a field.
- Recipients with no blank line between them are skipped as damaged, since either could own an
  outcome.
- A status part's fields are read even if no empty line parts them from its Content-Type. An
  Original-Recipient in the header of a report with no boundaries isn't a recipient by itself.
- An indented line that names a recipient isn't counted, and its report is listed as damaged. The
  other recipients count. It isn't listed if that line is folded straight into a Diagnostic-Code,
  with no blank line above it there and no indented Action or Status.
- A report is listed as skipped, once, if a line after its outermost closing boundary begins with
  `From ` in the mailbox, so `>From ` doesn't count. That holds for a damaged report too. The report
  counts as it would have, and what follows it isn't read.
- A report with no boundaries ends at its first line that begins with `From `, even in its header,
  and is listed in the same way. What's above counts, even if the mailbox breaks off further down.
- Only a message's first status part counts. If it has more, it's listed as skipped too.
- A report needs no MIME boundaries. One that has none is skipped as cut short while it's the last
  in its mailbox and neither an empty line nor a `From ` line ends it.
- A Content-Length is trusted, and a separator with no date doesn't end the message before it.
- The time is the Last-Attempt-Date, or else the report's Date, or else the Arrival-Date. An unknown
  zone is UTC. An outcome with no time, or one that's over 24 hours ahead of the clock, is skipped.
  A date in the past is believed, however old.
- Two reports on a recipient are the same if they have the same time, outcome and Message-ID (or
  none), whichever mailbox they're in.
- A message with an X-IMAP field is a folder's own data, wherever it is, unless it's a report, even
  a damaged one. It's neither numbered nor listed.
- A message is cited by its mailbox, its position there when it was first read, and its Message-ID.
  Only the first 998 bytes of an id are kept and compared.
- A recipient who moves and comes back within one run is reported too. Skipped messages are listed
  every time that they're read.
- The report is printed before the states are saved, so after a failure it may be printed again.
- A new file of states can be read only by its owner.
- A wait runs from the latest recorded bounce, even if that's later than the TIME that `due` is
  given. `due` takes states and bounces as they were recorded, so an old version's warning is a soft
  bounce.
- Hard and soft bounces both double a suspended address's wait, however far apart they are.
- A subscriber's address is read as an rfc822 recipient is, so comments in parentheses are ignored
  and `\x{EB}` isn't decoded. A name needn't be UTF-8, and a byte-order mark may begin any line.
- A line of subscribers is an error if anything but a name or a comment is beside the address, as in
  `Gus gus@x`, `gus@x,` or `"gus@x"`, or if its name holds another address. The first one is given.
- An unclosed parenthesis after a subscriber's address begins a comment, so `ann@x (Gus <gus@x>` is
  Ann's line.
- `release` takes an address as a line of subscribers has it or as `list` prints it, in any ASCII
  case, and names every one that it refuses. With no `--at`, the time is the present whole second.
- A release may have the same time as the latest report or release. One that's dated ahead takes
  effect at once, and no bounce counts until after its time.
- The states keep a forgotten address and the time of its latest report or release. A report that
  comes late and is dated no later is passed over, as it would have been forgotten had it come in
  order.
- A bounce on a forgotten address is also passed over if an earlier version would have dated it no
  later than the time that's kept. That time outlasts the address's return, and never moves back.
- An address in the states that no line of subscribers could spell is forgotten like any other.
