// Keeps a call from asking the claim and policy systems what they've already answered.

part of rerate

// What they've answered about one employer. This lasts for one call, so the next tries afresh. A
// rating is known by its effective date.
type Answers {
  accepted: Revision? = none,
  failed_sends: Map<Revision, Problem> = Map(),
  failed_fetches: Map<Date, Problem> = Map(),

  // The latest claims of each rating whose claims have stopped a trigger.
  stuck_on: Map<Date, Map<ClaimId, Claim>> = Map(),

  // The claims that last gave each rating a revision, in case that wasn't saved.
  revised_from: Map<Date, Fetch> = Map(),
}

// A rating's claims, and how many revisions its employer had just before they were fetched.
type Fetch { rating: Rating, claims: Map<ClaimId, Claim>, revision_count: Size }

// Sends the revision, unless that has already succeeded or failed.
fn Answers.send_once(edit self, revision: Revision) {
  if @accepted == revision { return }
  if @failed_sends.get(revision) is some(problem) { fail problem }

  send(revision) catch problem {
    @failed_sends[revision] = problem
    fail problem
  }

  @accepted = revision
}

// Adds the trigger's revision to the ledger. Claims that stopped an earlier trigger can show that
// this one is stuck too, but no revision is made from those, since they may no longer be current.
fn Answers.make_revision(edit self, edit ledger: Ledger, id: TriggerId) {
  proved require ledger.awaits_revision(id) and ledger.unsent is none

  trigger = ledger.triggers[id]
  date = trigger.rating.effective_date
  if @failed_fetches.get(date) is some(problem) { fail problem }
  if @stuck_on.get(date) is some(latest) { _ = assess_for(trigger, latest) }

  fetch = @fetch_once(ledger, trigger.rating)
  assessment = assess_for(trigger, fetch.claims) catch problem {
    @stuck_on[date] = fetch.claims
    fail problem
  }

  add_revision(edit ledger, id, fetch.claims, assessment)
  if @stuck_on.has(date) { @stuck_on[date] = fetch.claims }
  @revised_from[date] = fetch
}

// Fetches the rating's claims, unless they're still here from a revision that wasn't saved.
fn Answers.fetch_once(edit self, ledger: Ledger, rating: Rating) -> Fetch {
  date = rating.effective_date

  // If there's been a revision since, it may be from newer valuations, which these mustn't replace.
  if @revised_from.swap_remove(date) is some(earlier)
      and earlier.rating == rating
      and earlier.revision_count == ledger.revisions.size {
    return earlier
  }

  fetch_after(ledger, rating) catch problem {
    @failed_fetches[date] = problem
    fail problem
  }
}

fn fetch_after(loaded: Ledger, rating: Rating) -> Fetch {
  claim if succeeds {
    result.rating == rating
      and result.revision_count == loaded.revisions.size
      and result.is_latest_for(rating.effective_date)
  }

  Fetch { rating, claims: fetch_claims(rating), revision_count: loaded.revisions.size }
}

// Fails if these claims can't give the trigger a revision.
fn assess_for(trigger: Trigger, claims: Map<ClaimId, Claim>) -> Assessment {
  claim_id = trigger.event.claim_id()
  if not claims.has(claim_id) { fail Problem.claim_missing(claim_id) }
  assess(trigger.rating, claims) else fail Problem.too_large
}
