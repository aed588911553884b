// Keeps a call from asking the claim and policy systems what they've already answered.

part of rerate

// What they've answered about one employer. This lasts for one call, so the next tries afresh. A
// rating is known by its effective date.
type Answers {
  failed_sends: Map<Revision, Problem> = Map(),
  failed_fetches: Map<Date, Problem> = Map(),
}

// Sends the revision, unless that has already failed.
fn Answers.send_once(edit self, revision: Revision) {
  if @failed_sends.get(revision) is some(problem) { fail problem }

  send(revision) catch problem {
    @failed_sends[revision] = problem
    fail problem
  }
}

// Fetches the claims of the trigger's rating, unless that has already failed.
fn Answers.claims_for(edit self, trigger: Trigger) -> Map<ClaimId, Claim> {
  date = trigger.rating.effective_date
  if @failed_fetches.get(date) is some(problem) { fail problem }

  fetch_claims(trigger.rating) catch problem {
    @failed_fetches[date] = problem
    fail problem
  }
}
