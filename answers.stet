// Keeps a call from asking the claim and policy systems what they've already answered.

part of rerate

// What they've answered about one employer. This lasts for one call, so the next tries afresh. A
// rating is known by its effective date.
type Answers {
  failed_sends: Map<Revision, Problem> = Map(),
  failed_fetches: Map<Date, Problem> = Map(),

  // The latest claims of each rating whose claims have stopped a trigger.
  stuck_on: Map<Date, Map<ClaimId, Claim>> = Map(),
}

// Sends the revision, unless that has already failed.
fn Answers.send_once(edit self, revision: Revision) {
  if @failed_sends.get(revision) is some(problem) { fail problem }

  send(revision) catch problem {
    @failed_sends[revision] = problem
    fail problem
  }
}

// Adds the trigger's revision to the ledger. An earlier trigger's fetch can show that this one is
// stuck too, but if it isn't, the claims are fetched again so that they're current.
fn Answers.make_revision(edit self, edit ledger: Ledger, id: TriggerId) {
  trigger = ledger.triggers[id]
  date = trigger.rating.effective_date
  claim_id = trigger.event.claim_id()
  if @failed_fetches.get(date) is some(problem) { fail problem }
  if @stuck_on.get(date) is some(latest)
      and not (latest.has(claim_id) and revise(trigger, latest, 1) is not none) {
    fail why_unusable(latest, claim_id)
  }

  claims = fetch_claims(trigger.rating) catch problem {
    @failed_fetches[date] = problem
    fail problem
  }

  is_revised = claims.has(claim_id) and add_revision(edit ledger, id, claims)
  if not is_revised or @stuck_on.has(date) { @stuck_on[date] = claims }
  if not is_revised { fail why_unusable(claims, claim_id) }
}

// Why these claims gave no revision for a trigger that names this one.
fn why_unusable(claims: Map<ClaimId, Claim>, claim_id: ClaimId) -> Problem {
  if claims.has(claim_id) { :too_large } else { :claim_missing(claim_id) }
}
