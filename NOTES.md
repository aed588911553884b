# Notes

## Open questions
None.

## Rules that must always hold
1. An employer's losses are the sum, in cents, of each claim's latest incurred amount minus its recoveries. A claim never counts for less than zero, so a large recovery on one can't cancel another.
2. A revision is retroactive exactly when its trigger's date is within the window. It then applies from the rating's effective date. Otherwise it applies from its trigger's date, and not from the day that its handler runs, but never from before the effective date.
3. A trigger produces at most one revision, however often its handler is retried, even after a crash or by several workers at once.
4. A recorded trigger is never lost, even while it waits for its claim. It stays pending until the policy systems have accepted its revision, or staff withdraw it. The ledger keeps it either way.
5. No new revision is made from claims that lack its trigger's claim. A trigger that waits for its claim gets its revision once the claim is listed.
6. A revision made from older valuations never replaces one made from newer ones.
7. Of two triggers for one rating, with different rating details, the one that was recorded earlier never gets the later revision. The exception is a pair that was stored before such clashes were refused.
8. Every revision's modifier follows from its rating and its losses, and no two of an employer's revisions share a number, even in a ledger that's read back from the store. Without a split plan, the whole losses count, whatever marks the claims have. Under one, the primary and excess losses do.
9. With all else equal, a lower valuation or a further recovery on a claim never raises the modifier. Without a plan, lower losses never do.
10. A revision has primary, excess and left-out losses exactly when its rating has a plan. They're never negative, and add up to its losses.
11. Under a plan, no claim counts for more than the claim limit. No accident counts for more than twice that, or has more than twice the split point as primary.
12. A trigger is never both withdrawn and revised, even in a ledger that's read back from the store. Once a withdrawal has succeeded, the trigger is never pending again, and nothing is sent for it. Once its revision is made, it can't be withdrawn, since the policy systems may have even an unsent one.
13. A withdrawal touches only the trigger that it names, and one that's refused changes nothing.
14. An outage or a partial answer is never taken for an empty ledger, or for the whole list of pending triggers.
15. A call waits no longer on the claim and policy systems for a rating's many stuck triggers than for a few.

## Other rules
**Claims**
- Of two valuations of a claim on one day, the later in the list counts.
- A recovery can't be negative, so the claim system leaves out one that was reversed.
- A claim that's an accident by itself stays so, even if another claim's accident id is the same as its claim id.

**Triggers**
- A trigger's id is unique among its employer's triggers. An event that affects several ratings needs a trigger for each, with different ids.
- A trigger keeps the rating and the plan that it was recorded with.
- If a new trigger clashes with several, the problem names the first that the ledger lists.
- A withdrawn trigger uses up no revision number.
- If a withdrawal races with a run, the first to save wins. Either the run fails as withdrawn, or the withdrawal is refused.

**Runs**
- A revision is sent even if the modifier is unchanged, since its date may differ from the last one's.
- While one of an employer's revisions is unsent, no newer one is made, and the next run that has work to do for that employer sends it first. Withdrawing a trigger, or running a withdrawn one, neither sends it nor waits for it.
- A revision that's already stored is sent and returned whatever the claim system now lists, even one that was made without its trigger's claim.
- Once a rating's fetch has failed in a call, that outage is the problem even for a later trigger that an earlier answer showed to be waiting for its claim.
- A trigger whose losses or modifier are too large to hold fails with `too_large`, and stays pending. If its claim is missing too, it fails with `claim_missing`. A plan's maximum stands in for a modifier that's too large, but its limits don't help losses that are.
- A stored revision is checked against the modifier's formula as it's read. So if the formula changes, the old one has to be kept for the revisions that were made with it.
