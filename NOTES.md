# Notes

## Open questions
1. **What is a revision's "own date"?** It's taken to be its trigger's date, and not the day that the handler happens to run. That's the one reading on which "the revision came within the window" and "its trigger date falls within the window" agree, and a slow retry then costs the employer nothing.
2. **How long is the window?** SPEC.md doesn't say, so the caller gives its first and last day with each rating. Both days count as inside it.
3. **What if a trigger is outside the window, and dated before the rating takes effect?** Applying it "from its own date" would reach into the term before. It applies from the rating's effective date, and isn't marked retroactive.
4. **Which formula gives the modifier?** SPEC.md gives none. It's the plain credibility formula, `(Z × losses + (1 − Z) × expected) / expected`, rounded half up to two places. There's no split into primary and excess losses, and no cap. A stored revision is checked against this formula as it's read, so if the formula changes once ledgers exist, the old one has to be kept for their revisions.
5. **Should a retroactive revision leave out what happened after the window closed?** SPEC.md says to use the current valuations, so it doesn't. If a handler for a trigger inside the window runs late, later changes to the claims are applied back with it. The alternative is to count only what was known by the window's last day, which needs a date on each recovery.
6. **Should a valuation that's dated in the future count?** It does, as the claim's latest. So one with 2062 typed for 2026 outranks every later correction, until the claim system removes it. The alternative is to refuse to rerate while there's one.
7. **Should a rerate go ahead if its trigger's claim isn't among those fetched?** It does, since the claim may have been struck from the experience. So an empty answer from the claim system gives the lowest modifier, and that trigger isn't rerated again. The alternative is to leave it pending.
8. **What if the policy systems refuse a revision for good?** It's sent again each time, and holds up all of that employer's later revisions. The alternative is to let staff withdraw it.
9. **What if a trigger is dated after its rating's term has ended?** A rating has no last day, so the revision is sent, and applies from a day outside the term. The alternative is to give ratings a last day, and refuse such a trigger.

## Rules that must always hold
1. An employer's losses are the sum, in cents, of each claim's latest incurred amount minus its recoveries. A claim never counts for less than zero, so a large recovery on one can't cancel another.
2. A revision is retroactive exactly when its trigger's date is within the window. It then applies from the rating's effective date, and otherwise from its own date.
3. No revision applies before its rating's effective date.
4. A trigger produces at most one revision, however often its handler is retried, even after a crash or by several workers at once.
5. Lower losses never give a higher modifier.
6. A recorded trigger is never lost. It stays pending until the policy systems have accepted its revision.
7. A revision made from older valuations never replaces one made from newer ones.
8. Every revision's modifier follows from its losses and rating, and no two of an employer's revisions share a number. That includes those that are read back from the store.
9. An outage or a partial answer is never taken for an empty ledger, or for the whole list of pending triggers.

## Other rules
- Of two valuations of a claim on one day, the later in the list counts. A valuation counts whatever its date, even one after the trigger or in the future.
- A claim with no valuations counts as zero. A recovery can't be negative, so the claim system leaves out one that was reversed.
- A trigger's id is unique among its employer's triggers. An event that affects several ratings needs a trigger for each, with different ids.
- A trigger keeps the rating that it was recorded with, and can't be changed or withdrawn. To correct one, record another.
- A trigger's event is only for the record. Its claim needn't be among those that are fetched, since it may have been struck from the experience.
- A revision is sent even if the modifier is unchanged, since its date may differ from the last one's.
- While one of an employer's revisions is unsent, no newer one is made. The next handler that has work to do for that employer sends it first. Other employers aren't held up.
- A trigger whose losses or modifier are too large to hold fails with `too_large`, and stays pending.
