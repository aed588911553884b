// Keeps a call from asking the claim and policy systems what they've already answered.

part of rerate

// What they've answered about one employer. This lasts for one call, so the next tries afresh.
type Answers {
  accepted: Revision? = none,
  failed_sends: Map<Revision, Problem> = Map(),
  ratings: Map<Date, RatingAnswers> = Map(),  // A rating is known by its effective date.
}

// What the claim system has answered about one rating.
type RatingAnswers {
  outage: Problem? = none,

  // Its latest claims, which are only kept once its claims have stopped a trigger.
  stuck_on: Map<ClaimId, Claim>? = none,

  // The claims of a revision that was made, but isn't known to have been saved.
  unsaved: Fetch? = none,
}

// A rating's claims, and how many revisions its employer had just before they were fetched.
type Fetch { rating: Rating, claims: Map<ClaimId, Claim>, revision_count: Size }

// Sends the revision, unless that has already succeeded or failed.
fn Answers.send_once(edit self, revision: Revision) {
  if @accepted == revision { return }
  if @failed_sends.get(revision) is some(problem) { fail problem }

  send(revision) catch problem {
    @failed_sends[revision] = problem
    fail problem
  }

  @accepted = revision
}

// Adds the trigger's revision to the ledger.
fn Answers.make_revision(edit self, edit ledger: Ledger, id: TriggerId) {
  proved require ledger.awaits_revision(id) and ledger.unsent is none

  trigger = ledger.triggers[id]
  edit known = @ratings.get_or_insert(trigger.rating.effective_date, RatingAnswers {})
  known.fail_if_stuck(trigger)

  fetch = known.fetch_once(ledger, trigger.rating)
  assessment = assess_for(trigger, fetch.claims) catch problem {
    known.stuck_on = fetch.claims
    fail problem
  }

  add_revision(edit ledger, id, fetch.claims, assessment)
  known.keep_until_saved(fetch)
}

// Once a save has gone through, no revision can be made from these, and they only take up memory.
fn Answers.forget_unsaved(edit self) {
  claim every _, known in @ratings { known.unsaved is none }
  claim @accepted == old @accepted
  claim if (old self).have_no_setbacks() { @have_no_setbacks() }

  for _, edit known in @ratings { known.unsaved = none }
}

// Claims that stopped an earlier trigger can show that this one is stuck too. If they don't,
// they're of no more use to it, since they may no longer be current.
fn RatingAnswers.fail_if_stuck(self, trigger: Trigger) {
  if @outage is some(problem) { fail problem }
  if @stuck_on is some(claims) { _ = assess_for(trigger, claims) }
}

// Fetches the rating's claims, unless they're still here from a revision that wasn't saved.
fn RatingAnswers.fetch_once(edit self, ledger: Ledger, rating: Rating) -> Fetch {
  // If there's been a revision since, it may be from newer valuations, which these mustn't replace.
  if @unsaved.take() is some(earlier)
      and earlier.rating == rating
      and earlier.revision_count == ledger.revisions.size {
    return earlier
  }

  fetch_after(ledger, rating) catch problem {
    @outage = problem
    fail problem
  }
}

fn RatingAnswers.keep_until_saved(edit self, take fetch: Fetch) {
  if @stuck_on is not none { @stuck_on = fetch.claims }
  @unsaved = fetch
}

// Every Fetch is made here. It's a function of its own so that a run's claims can name the call,
// and so tie the claim system's answer to the ledger that was loaded before it.
fn fetch_after(loaded: Ledger, rating: Rating) -> Fetch {
  claim if succeeds {
    result.rating == rating
      and result.revision_count == loaded.revisions.size
      and result.is_latest_for(rating.effective_date)
  }

  Fetch { rating, claims: fetch_claims(rating), revision_count: loaded.revisions.size }
}

// Fails if these claims can't give the trigger a revision.
fn assess_for(trigger: Trigger, claims: Map<ClaimId, Claim>) -> Assessment {
  claim_id = trigger.event.claim_id()
  if not claims.has(claim_id) { fail Problem.claim_missing(claim_id) }
  assess(trigger.rating, claims) else fail Problem.too_large
}
