# bounce-ladder

Stops a mailing list from sending to dead addresses, without punishing ones that fail now and then.
It reads delivery status reports (RFC 3464) from mbox files, moves each recipient along this ladder,
saves the new states, and reports who moved and because of which messages.

| State | Reached from the one before it by |
|-|-|
| active | (where everyone starts, and where a delivery returns them with a count of zero) |
| retry | a bounce, hard or soft |
| backoff | 2 bounces in a row within the window, hard or soft |
| suspended | 3 hard bounces in a row within the window |
| quarantined | 4 hard bounces in a row within the window |

A bounce is hard if it failed with a 5.x.x status, and soft if it failed with 4.x.x or is delayed.
The count is the number of hard bounces in a row, within the window of the latest.

## Running it
`stet build` writes the program to tmp/main.

    $ tmp/main update tmp/states.json examples/bounces.mbox examples/successes.mbox --window 21d
    ann@example.com: active -> suspended, count 3
      active -> retry: a hard bounce
        2026-03-02T09:00:00Z hard bounce 5.1.1, examples/bounces.mbox #1 <b1@lists.example>
      retry -> backoff: 2 bounces in a row within the window
        2026-03-02T09:00:00Z hard bounce 5.1.1, examples/bounces.mbox #1 <b1@lists.example>
        2026-03-09T09:00:00Z hard bounce 5.1.1, examples/bounces.mbox #2 <b2@lists.example>
      backoff -> suspended: 3 hard bounces in a row within the window
        2026-03-02T09:00:00Z hard bounce 5.1.1, examples/bounces.mbox #1 <b1@lists.example>
        2026-03-09T09:00:00Z hard bounce 5.1.1, examples/bounces.mbox #2 <b2@lists.example>
        2026-03-16T09:00:00Z hard bounce 5.1.1, examples/bounces.mbox #3 <b3@lists.example>

    bob@example.com: active -> active, count 0
      active -> retry: a soft bounce
        2026-03-02T09:00:00Z soft bounce 4.2.2, examples/bounces.mbox #1 <b1@lists.example>
      retry -> active: a delivery
        2026-03-09T09:00:00Z delivery 2.0.0, examples/successes.mbox #1 <s1@lists.example>

    4 messages read, 2 recipients moved

    $ tmp/main list tmp/states.json
    ann@example.com	suspended	3
    bob@example.com	active	0

`update` creates the file of states if it's missing, and never changes a mailbox. The window is 30
days unless you set it. Name the mailboxes in any order, and feed the same ones again as they grow.
`list` prints each address, state and count, with tabs between them.

| Exit code | Meaning |
|-|-|
| 0 | Done. Mail that isn't a delivery report is listed as skipped. |
| 1 | Done and saved, but some reports couldn't be used. They're listed as skipped. |
| 2 | The command line is wrong, or a mailbox or the states can't be read. Nothing was saved. |
| 3 | The output or the states couldn't be written, or another run saved first. Run it again. |

Reports aren't authenticated, so anyone who can put mail in these mailboxes can move a recipient.

## What's proved, and what's tested
Proved, of every step in a recipient's history:
- It goes at most one state up, and a bounce never goes down.
- A soft bounce never takes anyone past backoff.
- A delivery leads to active, and the count is zero while it's the latest step.
- It leads from backoff to suspended exactly when it ends 3 hard bounces in a row within the window
  of the run that took it, and from there to quarantined exactly when it ends 4.
- Steps are in time order, and no two have the same time, outcome and Message-ID.

It's also proved that only the action "failed" with a status of class 5 is taken for a hard bounce,
and that the states are only saved after the report has been printed without an error.

Checked each time the states are read: the rules above for steps, apart from the one on runs of hard
bounces. A file that breaks them is refused.

Only tested: finding the recipient, action, status and time in a message; that every report gets
into the right history, with the same result in any order or batches (against a simple model); when
retry and backoff are reached; the count's value after a hard bounce; what the report and the list
say; and that crashes, disk failures and simultaneous runs leave the old states or the new ones.

A run holds all the states in memory. 1.2 million reports on 200,000 recipients took 16 s and 1 GB.
