# Reviews

## 2027-01-07, at 0fd0102
Three bugs, all in reading mail, and all on uncommon input. None was found in the ladder, `due`,
`release`, `prune` or the saving of states.

### What was tried
All of it was on the built program.
- 400 random sequences of 14 updates, releases and prunes, with late, tied and repeated reports.
  `list`, `due` and `prune` agreed with a separate model after each.
- 400 files of states from two earlier builds, pruned and fed again. Nothing counted twice.
- 150,000 garbled copies of samples/, each fed twice, and each sample fed at every byte of its
  growth. Nothing panicked or counted twice.
- Odd dates, addresses and subscribers' lines, CRLF, base64, reports inside reports, and messages
  that are cut short with another after them.
- States behind a link, cut short or edited, swapped arguments, the program's output piped into
  itself, a closed or full output, 20 updates at once, and a prune killed part way.
- 2.4 million reports on 600,000 recipients, which made 428 MB of states. `update` took 10 s, `due`
  2 s and `prune` 3 s.

### Bugs
Each input is an ordinary multipart/report, like those in examples/, fed by `update` to new states.

**1. A report with an `X-IMAP` field in its header vanishes without a word.**
- Input: four reports on ann@x, a day apart: 5.1.1, 5.1.1, a delivery, 5.1.1. The delivery's header
  also has `X-IMAP: 1772442000 0000000003`. (`X-IMAP: yes` does the same.)
- Right: `active -> retry, count 1` and `4 messages read`, as without that field, since a delivery
  resets the count (SPEC.md, and rules 1 and 3). A folder's own data comes first in its file and
  isn't a report, and this message is neither. At the least, it should be listed, with exit code 1.
- Got: `ann@x: active -> suspended, count 3`, `3 messages read`, nothing skipped, and exit code 0.

**2. A report with a header of over about 1 MB is called other mail, and the run exits with 0.**
- Input: one bounce for subscriber0@example.com to subscriber34999@example.com, all 5.1.1. As in
  samples/exim.eml, the header begins by listing them in `X-Failed-Recipients`, here 50 to a field
  and one to a line (1.09 MB).
- Right: 35,000 recipients move to retry, as 30,000 do from the same shape of report. If there has
  to be a limit, README.md promises exit code 1 when a report couldn't be used.
- Got: `skipped m #1: it isn't a delivery status report`, `0 recipients moved`, and exit code 0.

**3. A line of spaces before a recipient's address splits their fields, and the bounce is lost.**
- Input: `Action: failed`, a line with one space, `Final-Recipient: rfc822; ann@x`, `Status: 5.1.1`.
  That's the order of samples/exim.eml.
- Right: ann@x moves to retry, with exit code 0. NOTES.md says that "any field may have a line of
  spaces", and that the fields after it are still that recipient's unless they name another or
  repeat a field. These do neither. With that line before the Status instead, it works.
- Got: nobody moves, the report is skipped for both its address and its status, and exit code 1.
- Likewise, with that line between an Original-Recipient and a Final-Recipient that are both ann@x,
  the bounce counts, but the report is listed as skipped on every run, with exit code 1.

### For the owner to decide
These were all seen, and do what README.md or NOTES.md says, but could hurt.
1. **A wrong export is pruned for good.** With ann@example.com quarantined, an export that stops at
   `ann@example.co` forgets her, with exit code 0. Feeding the mailbox again restores nothing, and
   she's due. There's no dry run, and no copy is kept.
2. **A subscriber whose line is spelled a little differently is mailed and forgotten.** With a@x
   quarantined, `“a@x”` in curly quotes, `a@x.`, or `a@x` with a zero-width space after it is accepted
   as another address. `due` prints that line, and `prune` forgets a@x. So it goes for a domain that
   the reports have in Punycode and the export in Unicode. You've settled how lines are read, but
   this is what it now costs in a prune.
3. **A forgotten address stays in the file, and hides reports that were never fed** (the open
   question in NOTES.md). After a prune of bounces up to March 9, new ones dated March 5 and March 9
   gave `0 recipients moved`, and weren't listed.
4. **A full mailbox can still be quarantined.** Four reports with `Status: 5.0.0` and
   `Diagnostic-Code: smtp; 452-4.2.2 … over quota` do it, since a 4.x.x there isn't one of the codes
   that you listed. So do 5.0.0 with `552 Mailbox full`, and 5.5.0 with `550 5.7.1 Blocked`. Rule 9
   in NOTES.md reads as if they couldn't.
5. **A message after a report with no closing boundary is lost with no notice.** If a report is cut
   off in the middle of a line of its returned post, or its closing boundary lacks a newline, and a
   delivery is appended, the run says `1 message read` and exits with 0.
6. **A list that's an alias takes its members' bounces.** If the reports' Original-Recipient is the
   list's own address, four mailings quarantine that address, and no member moves.
7. **Bounces in free text, such as qmail's, never count.** They're listed as other mail, with exit
   code 0, so those dead addresses stay due.

The limits that you've already settled, on "relayed", aliases, monthly lists, soft bounces between
hard ones, dates in 1970, a wrong window and reports with no boundaries, are as README.md says.

## 2027-01-07, a second look, at 420db62
Five more bugs, all in reading mail, and all on uncommon input. The code hasn't changed since the
review above, so its three stand too.

### What was tried
All of it was on the built program, and mostly where the review above didn't look.
- Status parts with missing, indented or space-filled lines, odd separators, quoted separators,
  and signed, forwarded and deleted reports.
- Builds of all five earlier versions. 300 random growing mailboxes went through each in turn and
  then today's, and nothing counted twice. Then 19 sample and odd reports were tried on each.
- The forms of `--window` and `--at`, dates from year 0 to 9999, names that aren't UTF-8, closed
  input, and 50 more subscribers' lines.
- A mailbox that came a byte at a time, or was replaced or emptied while it was read. A release in
  the middle of an update, a limit on file size, a dangling link, and the states' mode and owner.
- 27 shapes that might be slow, such as 100,000 reports on one address, 300,000 recipients in one
  report and a 300 MB returned post, and also 20,000 mailboxes. None took over 3 s.

### Bugs
Unless it says otherwise, each input is a multipart/report like those in examples/, fed by `update`
to new states. Every run below exits with 0.

**1. A report's first recipient can vanish without a word.**
- Input: four reports on ann@x, a day apart: 5.1.1, 5.1.1, a delivery, 5.1.1. The third's status
  part has no empty line before its first recipient:

      Content-Type: message/delivery-status
      Reporting-MTA: dns; lists.example
      Final-Recipient: rfc822; ann@x
      Action: delivered
      Status: 2.0.0

      Final-Recipient: rfc822; bob@x
      Action: delivered
      Status: 2.0.0

- Right: `active -> retry, count 1` (rules 1 and 3), as when just one of the two empty lines is
  missing. Or else the report is listed as damaged, with exit code 1, as it is without bob@x.
- Got: `ann@x: active -> suspended, count 3`, `4 messages read`, and nothing skipped.
- Likewise if both lines are there but each holds a space, or if ann@x comes second in a sound
  report and all her lines are indented.

**2. A full mailbox or a policy quarantines if its Diagnostic-Code has a line of spaces.**
- Input: four reports on ann@x, a day apart, with `Status: 5.0.0` and these three lines:
  `Diagnostic-Code: smtp;`, a line with one space, and ` 552 5.2.2 Full`.
- Right: `active -> backoff, count 0`, as without the middle line. That's rule 9, and NOTES.md says
  that a Diagnostic-Code may have blank lines and lines of spaces, and that a fold is one space.
- Got: `ann@x: active -> quarantined, count 4`.
- Likewise with an empty line there, or with the line of spaces between `550` and `5.7.1 Blocked`.

**3. A message that's hidden in a report with no boundaries counts as part of it, and then twice.**
- Input: three 5.1.1 reports whose own Content-Type is message/delivery-status: bob@x on March 1,
  ann@x on March 9 and ann@x on March 10. The second's separator is `From MAILER-DAEMON`, with no
  date. Run `update`, give that separator a date as README.md says, and run it again.
- Right: ann@x ends in backoff with a count of 2, as she does if the mended mailbox is fed to new
  states. README.md says that such a message gets no notice, but also that after mending "nothing
  counts twice" (and rules 1 and 5).
- Got: the first run gives ann@x a bounce on March 1, citing bob's report. The second counts it again
  on March 9: `ann@x: backoff -> suspended, count 3`, from two bounces.

**4. Some reports that the first version recorded count again.**
- Input: two 5.1.1 reports on ann@x, a week apart. Each has an empty line inside its Diagnostic-Code,
  and after that a Last-Attempt-Date that's two seconds before its Date. Feed them to a build of
  30c27d7, which gives backoff with a count of 2. Then feed the same mailbox to today's.
- Right: `0 recipients moved`. Rule 5 covers messages "that an earlier version recorded", and
  README.md says that feeding them again changes nothing.
- Got: `ann@x: backoff -> quarantined, count 4`, citing each message twice.
- Likewise with a line of spaces there. A report whose Message-ID is over 998 bytes also counts
  again, in states from 30c27d7 or f31c598.

**5. A report that begins with a twice-quoted separator is called other mail.**
- Input: the four reports of bug 1, all sound, but the delivery's first line after its separator is
  `>>From MAILER-DAEMON Mon Mar  2 09:00:00 2026`. That's how an mboxrd file stores a message that
  begins with `>From `.
- Right: `active -> retry, count 1`, as with one `>`. At the least, exit code 1, since a report
  couldn't be used.
- Got: `ann@x: active -> suspended, count 3`, and `skipped m #3: it isn't a delivery status report`.

### For the owner to decide
These were all seen, with exit code 0. README.md and NOTES.md allow them, but they could hurt.
1. **Forwarding an old bounce can count it anew, even after a release.** A colleague's
   multipart/mixed mail that carries the status part itself, and not an attached message, is taken
   for a report with the forward's Date. A March 2 bounce that was forwarded on March 11 moved an
   address that was released on March 10. Refusing such mail would lose any real report of that type.
2. **A dead address can stay due for good while a misspelling of it is quarantined.** That happens if
   ann+news@x forwards elsewhere and the Original-Recipient is `ann+2Bnews@x`. It also happens if
   that field is `"ann@x"` or `Ann ann@x`, though the Final-Recipient is a sound ann@x.
3. **With another window, one late report can move an address a long way.** Four hard bounces 8 days
   apart, fed with `--window 7d`, leave it in retry. One older *full mailbox* report, fed without the
   flag, then quarantines it, though rules 2 and 9 read as if it couldn't. With the windows swapped,
   one older *hard* bounce takes it from quarantined to backoff.
4. **A message after a report's end gets no notice unless a line begins with `From `.** A delivery
   with NUL bytes before its separator, as a crash can leave, or with no separator, was lost, and the
   address was suspended.
5. **Reports that you've deleted in a mail program count until the mailbox is compacted.** Four with
   Thunderbird's `X-Mozilla-Status: 0009` quarantined an address in new states.
6. **A `#` can hide subscribers.** `#1 Fan <ann@x>` is a comment, so `due` leaves her out and `prune`
   forgets her. If an export's lines end in CR alone and the first is a comment, `due` prints nobody.
