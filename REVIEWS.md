# Reviews

## 2027-01-07, at 0fd0102
Three bugs, all in reading mail, and all on uncommon input. None was found in the ladder, `due`,
`release`, `prune` or the saving of states.

### What was tried
All of it was on the built program.
- 400 random sequences of 14 updates, releases and prunes, with late, tied and repeated reports.
  `list`, `due` and `prune` agreed with a separate model after each.
- 400 files of states from two earlier builds, pruned and fed again. Nothing counted twice.
- 150,000 garbled copies of samples/, each fed twice, and each sample fed at every byte of its
  growth. Nothing panicked or counted twice.
- Odd dates, addresses and subscribers' lines, CRLF, base64, reports inside reports, and messages
  that are cut short with another after them.
- States behind a link, cut short or edited, swapped arguments, the program's output piped into
  itself, a closed or full output, 20 updates at once, and a prune killed part way.
- 2.4 million reports on 600,000 recipients, which made 428 MB of states. `update` took 10 s, `due`
  2 s and `prune` 3 s.

### Bugs
Each input is an ordinary multipart/report, like those in examples/, fed by `update` to new states.

**1. A report with an `X-IMAP` field in its header vanishes without a word.**
- Input: four reports on ann@x, a day apart: 5.1.1, 5.1.1, a delivery, 5.1.1. The delivery's header
  also has `X-IMAP: 1772442000 0000000003`. (`X-IMAP: yes` does the same.)
- Right: `active -> retry, count 1` and `4 messages read`, as without that field, since a delivery
  resets the count (SPEC.md, and rules 1 and 3). A folder's own data comes first in its file and
  isn't a report, and this message is neither. At the least, it should be listed, with exit code 1.
- Got: `ann@x: active -> suspended, count 3`, `3 messages read`, nothing skipped, and exit code 0.

**2. A report with a header of over about 1 MB is called other mail, and the run exits with 0.**
- Input: one bounce for subscriber0@example.com to subscriber34999@example.com, all 5.1.1. As in
  samples/exim.eml, the header begins by listing them in `X-Failed-Recipients`, here 50 to a field
  and one to a line (1.09 MB).
- Right: 35,000 recipients move to retry, as 30,000 do from the same shape of report. If there has
  to be a limit, README.md promises exit code 1 when a report couldn't be used.
- Got: `skipped m #1: it isn't a delivery status report`, `0 recipients moved`, and exit code 0.

**3. A line of spaces before a recipient's address splits their fields, and the bounce is lost.**
- Input: `Action: failed`, a line with one space, `Final-Recipient: rfc822; ann@x`, `Status: 5.1.1`.
  That's the order of samples/exim.eml.
- Right: ann@x moves to retry, with exit code 0. NOTES.md says that "any field may have a line of
  spaces", and that the fields after it are still that recipient's unless they name another or
  repeat a field. These do neither. With that line before the Status instead, it works.
- Got: nobody moves, the report is skipped for both its address and its status, and exit code 1.
- Likewise, with that line between an Original-Recipient and a Final-Recipient that are both ann@x,
  the bounce counts, but the report is listed as skipped on every run, with exit code 1.

### For the owner to decide
These were all seen, and do what README.md or NOTES.md says, but could hurt.
1. **A wrong export is pruned for good.** With ann@example.com quarantined, an export that stops at
   `ann@example.co` forgets her, with exit code 0. Feeding the mailbox again restores nothing, and
   she's due. There's no dry run, and no copy is kept.
2. **A subscriber whose line is spelled a little differently is mailed and forgotten.** With a@x
   quarantined, `“a@x”` in curly quotes, `a@x.`, or `a@x` with a zero-width space after it is accepted
   as another address. `due` prints that line, and `prune` forgets a@x. So it goes for a domain that
   the reports have in Punycode and the export in Unicode. You've settled how lines are read, but
   this is what it now costs in a prune.
3. **A forgotten address stays in the file, and hides reports that were never fed** (the open
   question in NOTES.md). After a prune of bounces up to March 9, new ones dated March 5 and March 9
   gave `0 recipients moved`, and weren't listed.
4. **A full mailbox can still be quarantined.** Four reports with `Status: 5.0.0` and
   `Diagnostic-Code: smtp; 452-4.2.2 … over quota` do it, since a 4.x.x there isn't one of the codes
   that you listed. So do 5.0.0 with `552 Mailbox full`, and 5.5.0 with `550 5.7.1 Blocked`. Rule 9
   in NOTES.md reads as if they couldn't.
5. **A message after a report with no closing boundary is lost with no notice.** If a report is cut
   off in the middle of a line of its returned post, or its closing boundary lacks a newline, and a
   delivery is appended, the run says `1 message read` and exits with 0.
6. **A list that's an alias takes its members' bounces.** If the reports' Original-Recipient is the
   list's own address, four mailings quarantine that address, and no member moves.
7. **Bounces in free text, such as qmail's, never count.** They're listed as other mail, with exit
   code 0, so those dead addresses stay due.

The limits that you've already settled, on "relayed", aliases, monthly lists, soft bounces between
hard ones, dates in 1970, a wrong window and reports with no boundaries, are as README.md says.
