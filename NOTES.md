# Notes

## Open questions
1. **Does a soft bounce move anyone at all?** SPEC.md says that only consecutive hard bounces
   escalate, and also that a soft bounce never escalates anyone *past backoff*. We read the first as
   being about suspension and quarantine, so any bounce can lead to retry or backoff. If soft
   bounces should move nobody, set `hard_only` in every row of `State` in src/ladder.stet.
2. **Does a soft bounce interrupt hard ones?** We take "consecutive" at its word: after a soft
   bounce, the count of hard bounces starts again.
3. **Is every permanent failure hard?** We go by the status's first digit, so a full mailbox (5.2.2)
   or a refusal of the sender (5.7.1) is hard, though the address may be alive.
4. **How many bounces, and how long a window?** SPEC.md gives no numbers. We chose one bounce for
   each rung, and 30 days unless the operator says otherwise.

## Rules that must always hold
1. Nobody is suspended or quarantined except by consecutive hard bounces that all fall within the
   window, and an address that keeps bouncing like that does get there.
2. A soft bounce never takes anyone past backoff.
3. A successful delivery returns a recipient to active, with a count of zero.
4. One message never moves anyone more than one state up.
5. No message counts twice, and the order in which I feed the mailboxes doesn't change where anyone
   ends up.
6. Every change is reported, with the messages that caused it.
7. A failed or interrupted run never damages or loses the saved states.
