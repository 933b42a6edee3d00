# Notes

## Open questions
1. **Does a soft bounce move anyone at all?** SPEC.md says that only consecutive hard bounces
   escalate, and also that a soft bounce never escalates anyone *past backoff*. We read the first as
   being about suspension and quarantine, so any bounce can lead to retry or backoff. If soft
   bounces should move nobody, set `hard_only` in every row of `State` in src/ladder.stet.
2. **Does a soft bounce interrupt hard ones?** We take "consecutive" at its word: after a soft
   bounce, the count of hard bounces starts again. So an address that gets a delay warning before
   each hard bounce never passes backoff. Warnings could be ignored instead.
3. **Is every permanent failure hard?** We go by the status's first digit, so a full mailbox (5.2.2)
   or a refusal of the sender (5.7.1) is hard, though the address may be alive. If the list's own
   server is blocked for four mailings, it quarantines everyone who refused it. 5.2.2 and 5.7.x
   could be soft instead.
4. **How many bounces, and how long a window?** SPEC.md gives no numbers. We chose one bounce for
   each rung, and 30 days unless the operator says otherwise. On a monthly list, that suspends
   nobody, and a suspended address is only quarantined if it's still sent mail.
5. **Should the window be saved with the states?** It isn't, so a run that forgets `--window` uses
   30 days. Nor can a wrong one (`1m` is a minute) be mended by feeding the same mail again: that
   takes a new file of states.
6. **Is "relayed" or "expanded" a successful delivery?** We say yes, since it's the only success
   that some servers report. But a dead address behind a relay that accepts mail and bounces it
   later is reset by every mailing, and never passes retry. They could be ignored instead.
7. **Should one mailing count more than once?** Each report is a step, so an alias with three dead
   members can be suspended by one mailing. And a status part that's forwarded by itself, outside
   its message, counts again. We could count once for each returned Message-ID, where there is one.
8. **Should a date far in the past be believed?** It is, so a server that dates every attempt 1970
   puts bounces that are years apart within the window. We could take the report's Date instead.
9. **Which spellings are one recipient?** Only ASCII case is ignored. Other letters' case, a domain
   in Punycode and a malformed address such as `ann@x.` each make a recipient of their own.
10. **Should the mailboxes be read more strictly?** These are all accepted today:
    - A Content-Length is trusted, as Dovecot and mutt need. If the mail server keeps a sender's
      own, one that spans the next message exactly hides it, with no notice.
    - A separator with no date, such as `From MAILER-DAEMON`, is taken for part of the message
      before it, so its own message is lost with no notice.
    - A report may have no MIME boundaries, though RFC 3464 requires them. If it's read while
      written just up to an empty line inside it, it can count twice. Refusing these would rule that
      out.

## Rules that must always hold
1. Nobody is suspended or quarantined except by consecutive hard bounces that all fall within the
   window, and an address that keeps bouncing like that does get there.
2. A soft bounce never takes anyone past backoff.
3. A successful delivery returns a recipient to active, with a count of zero.
4. A single step never moves anyone more than one state up.
5. No message counts twice, and the order in which I feed the mailboxes doesn't change where anyone
   ends up.
6. Every change is reported, with the messages that caused it.
7. A failed or interrupted run never damages or loses the saved states.

## Other rules
- A step is one message's outcome for one recipient. Steps are taken in time order. At the same
  time, hard comes before soft and soft before a delivery, so the mildest has the last word.
- A report that's older than ones already recorded takes its place among them, and the later steps
  are taken again, with this run's window. That can undo a suspension, or complete a run and so show
  two steps up. One that's older than the latest delivery changes nothing.
- Otherwise a new window applies only to new steps. The window isn't saved, and includes both ends.
- Time alone moves nobody down. A delivery releases even a quarantined recipient.
- The actions "delivered", "relayed" and "expanded" are all deliveries. Read receipts, bounces in
  free text and reports inside an attached message are skipped.
- A recipient is skipped if any Status that begins with a digit, even a garbled or a second one,
  would give another outcome.
- The recipient is the Original-Recipient if that's usable, and otherwise the Final-Recipient. ASCII
  letters are put in lower case, and a utf-8 address's escapes, such as `\x{EB}`, are decoded. A
  message that names an address twice counts once, as its mildest outcome: the latest delivery, or
  else the first bounce of that kind.
- A field that names different addresses isn't usable. An Original-Recipient in xtext, such as
  ann+2Bnews@x, is decoded if that gives the Final-Recipient, and is otherwise taken as written.
- A Diagnostic-Code may have blank or unindented lines, and any field may have a line of spaces. The
  fields after those are still that recipient's, unless they name another or repeat a field.
- Recipients with no blank line between them are skipped as damaged, since either could own an
  outcome.
- A report is listed as skipped, once, if a line after its outermost closing boundary begins with
  `From ` in the mailbox, so `>From ` doesn't count. That holds for a damaged report too. The report
  counts as it would have, and what follows it isn't read.
- Only a message's first status part counts. If it has more, it's listed as skipped too.
- A report with no MIME boundaries is skipped as cut short while it's the last in its mailbox and no
  empty line follows it.
- The time is the Last-Attempt-Date, or else the report's Date, or else the Arrival-Date. An unknown
  zone is UTC. An outcome with no time, or one that's over 24 hours ahead of the clock, is skipped.
- Two reports on a recipient are the same if they have the same time, outcome and Message-ID (or
  none), whichever mailbox they're in.
- A message is cited by its mailbox, its position there when it was first read, and its Message-ID.
  Only the first 998 bytes of an id are kept and compared.
- A recipient who moves and comes back within one run is reported too. Skipped messages are listed
  every time that they're read.
- The report is printed before the states are saved, so after a failure it may be printed again.
- A new file of states can be read only by its owner.
