# Notes

## Open questions
1. **What if a trigger names a claim that will never be listed, as with a mistyped id?** A trigger can't be withdrawn, so it stays pending, and fails in every `run_pending`. Listing that id with no valuations clears it, but sends a revision with that trigger's date and rating. The alternative is to let staff withdraw a trigger that has no revision.

## Rules that must always hold
1. An employer's losses are the sum, in cents, of each claim's latest incurred amount minus its recoveries. A claim never counts for less than zero, so a large recovery on one can't cancel another.
2. A revision is retroactive exactly when its trigger's date is within the window. It then applies from the rating's effective date, and otherwise from its own date, which is its trigger's and not the day that its handler runs.
3. No revision applies before its rating's effective date. If a trigger is outside the window and earlier than that, its revision applies from the effective date, and isn't marked retroactive.
4. A trigger produces at most one revision, however often its handler is retried, even after a crash or by several workers at once.
5. Lower losses never give a higher modifier.
6. A recorded trigger is never lost. It stays pending until the policy systems have accepted its revision.
7. A revision made from older valuations never replaces one made from newer ones.
8. Every revision's modifier follows from its losses and rating, and no two of an employer's revisions share a number. That includes those that are read back from the store.
9. An outage or a partial answer is never taken for an empty ledger, or for the whole list of pending triggers.
10. No new revision is ever made from claims that lack its trigger's claim.
11. A trigger that's waiting for its claim is never lost, and gets just one revision once the claim is listed.

## Other rules
- Of two valuations of a claim on one day, the later in the list counts.
- A claim with no valuations counts as zero. A recovery can't be negative, so the claim system leaves out one that was reversed.
- A trigger's id is unique among its employer's triggers. An event that affects several ratings needs a trigger for each, with different ids.
- A trigger keeps the rating that it was recorded with, and can't be changed or withdrawn. To correct one, record another.
- A revision that's already stored is sent and returned whatever the claim system now lists, even one that was made without its trigger's claim.
- A stored revision is checked against the modifier's formula as it's read. So if the formula changes, the old one has to be kept for the revisions that were made with it.
- A revision is sent even if the modifier is unchanged, since its date may differ from the last one's.
- While one of an employer's revisions is unsent, no newer one is made. The next handler that has work to do for that employer sends it first. Other employers aren't held up.
- A trigger whose losses or modifier are too large to hold fails with `too_large`, and stays pending. If its claim is missing too, it fails with `claim_missing`.
