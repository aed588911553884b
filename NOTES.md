# Notes

## Open questions
None.

## Rules that must always hold
1. An employer's losses are the sum, in cents, of each claim's latest incurred amount minus its recoveries. A claim never counts for less than zero, so a large recovery on one can't cancel another.
2. A revision is retroactive exactly when its trigger's date is within the window. It then applies from the rating's effective date, and otherwise from its own date, which is its trigger's and not the day that its handler runs.
3. No revision applies before its rating's effective date. If a trigger is outside the window and earlier than that, its revision applies from the effective date, and isn't marked retroactive.
4. A trigger produces at most one revision, however often its handler is retried, even after a crash or by several workers at once.
5. Without a split plan, lower losses never give a higher modifier. With or without one, and with all else equal, a lower valuation or a further recovery on a claim never raises the modifier.
6. A recorded trigger is never lost. It stays pending until the policy systems have accepted its revision, or staff withdraw it. The ledger keeps it either way.
7. A revision made from older valuations never replaces one made from newer ones.
8. Every revision's modifier follows from its rating and its losses, or under a plan from its primary and excess losses, and no two of an employer's revisions share a number. That includes those that are read back from the store.
9. An outage or a partial answer is never taken for an empty ledger, or for the whole list of pending triggers.
10. No new revision is ever made from claims that lack its trigger's claim.
11. A trigger that's waiting for its claim is never lost, and gets just one revision once the claim is listed, unless staff withdraw it first.
12. Under a plan, primary, excess and left out are never negative and add up to the losses. A revision has those figures exactly when its rating has a plan.
13. Under a plan, no claim counts for more than the claim limit. No accident counts for more than twice that, or has more than twice the split point as primary.
14. A rating with no plan is rated on its whole losses, whatever marks its claims have.
15. Once a withdrawal has succeeded, that trigger is never pending again, and nothing is sent for it. So a trigger is never both withdrawn and revised, even in a ledger that's read back from the store.
16. A withdrawal touches only the trigger that it names, and one that's refused changes nothing.
17. Of two triggers for one rating, with different rating details, the one that was recorded earlier never gets the later revision. The exception is a pair that was stored before such clashes were refused.
18. A call waits no longer on the claim and policy systems for a rating's many stuck triggers than for a few.
19. A trigger whose revision is made can't be withdrawn, even if it's unsent. The policy systems may have it already, so a withdrawal couldn't keep rules 8 and 15.

## Other rules
- Of two valuations of a claim on one day, the later in the list counts.
- A claim with no valuations counts as zero. A recovery can't be negative, so the claim system leaves out one that was reversed.
- A trigger's id is unique among its employer's triggers. An event that affects several ratings needs a trigger for each, with different ids.
- A trigger keeps the rating that it was recorded with, and can't be changed. Its rating's plan is one of its details.
- If a new trigger clashes with several, the problem names the first that the ledger lists.
- Nothing is withdrawn by itself. A trigger whose claim is never listed stays pending until staff withdraw it.
- A withdrawn trigger uses up no revision number. Recording other details under its id fails as a reused id.
- Withdrawing a trigger, or running a withdrawn one, neither sends another trigger's unsent revision nor waits for it.
- If a withdrawal races with a run, the first to save wins. Either the run fails as withdrawn, or the withdrawal is refused.
- A revision that's already stored is sent and returned whatever the claim system now lists, even one that was made without its trigger's claim.
- A stored revision is checked against the modifier's formula as it's read. So if the formula changes, the old one has to be kept for the revisions that were made with it.
- After an upgrade, it's enough that an older program builds with the small changes that README.md gives.
- A revision is sent even if the modifier is unchanged, since its date may differ from the last one's.
- While one of an employer's revisions is unsent, no newer one is made. The next handler that has work to do for that employer sends it first. Other employers are held up by one wait at most in each call.
- Once a rating's fetch has failed in a call, its later triggers with no revision fail with that outage, even one that an earlier answer showed to be waiting for its claim.
- A trigger whose losses or modifier are too large to hold fails with `too_large`, and stays pending. If its claim is missing too, it fails with `claim_missing`. A plan's maximum stands in for a modifier that's too large, but its limits don't help losses that are.
- Under a plan, a claim is cut to the claim limit, then split at the split point, then reduced if it's medical-only, and last limited with the rest of its accident.
- Primary losses that are over an accident's limit become excess. Excess never becomes primary.
- A claim with no accident id, or an empty one, is an accident by itself, even if another claim's accident id is the same as its claim id.
- The maximum is compared with the rounded modifier, so one that rounds to the maximum isn't marked as lowered.
