// Values that the tests of several modules use.

import time { Date }
import ./losses { Cents, Claim, ClaimId, Valuation }
import ./rerate { Outcome }
import ./revision { EmployerId, Rating, Revision, Trigger, TriggerId, Window, assess, revise }
import ./split_plan { SplitPlan }

pub fn day(text: Str) -> Date { Date.parse(text) else panic("a test's date is valid") }

pub fn valued(date: Str, incurred: Cents) -> Valuation { Valuation { date: day(date), incurred } }

pub fn claim_of(incurred: Cents, recoveries: [Cents] = []) -> Claim {
  Claim { valuations: [valued("2026-01-31", incurred)], recoveries }
}

pub fn one_claim(incurred: Cents) -> Map<ClaimId, Claim> {
  Map.of_pairs([("C-1", claim_of(incurred))])
}

// Lists the claims as C-1, C-2 and so on.
pub fn listed(claims: [Claim]) -> Map<ClaimId, Claim> {
  Map.of_pairs(List.filled_by(claims.size, at => ("C-{at + 1}", claims[at])))
}

pub fn medical(incurred: Cents) -> Claim { Claim { ..claim_of(incurred), is_medical_only: true } }

pub fn from_accident(id: Str, incurred: Cents) -> Claim {
  Claim { ..claim_of(incurred), accident_id: id }
}

pub const acme_plan = SplitPlan {
  split_point: 15_000_00,
  claim_limit: 200_000_00,
  expected_primary: 20_000_00,
  excess_credibility: 0.1,
}

// The README's rating, whose window is the second half of 2026. Each $12,500 of losses adds 0.10 to
// a modifier of 0.60.
pub fn usual_rating(employer: EmployerId = "acme") -> Rating {
  Rating {
    employer,
    effective_date: day("2026-07-01"),
    window: Window { first_day: day("2026-07-01"), last_day: day("2026-12-31") },
    expected_losses: 50_000_00,
    credibility: 0.4,
  }
}

// These come to $120,000. That gives the usual rating 1.56, or 1.20 under `acme_plan`.
pub fn usual_claims() -> Map<ClaimId, Claim> {
  listed([claim_of(35_000_00, [10_000_00]), claim_of(95_000_00)])
}

// The trigger for a claim that has closed.
pub fn closing(
  id: TriggerId,
  rating: Rating = usual_rating(),
  claim_id: ClaimId = "C-1",
  date: Str = "2026-09-15",
) -> Trigger {
  Trigger { id, rating, event: :claim_closed(claim_id), date: day(date) }
}

// The trigger's revision from these claims, or none if the amounts are too large.
pub fn revision_from(trigger: Trigger, claims: Map<ClaimId, Claim>, number: Int = 1) -> Revision? {
  revise(trigger, claims, try assess(trigger.rating, claims), number)
}

// A trigger's outcome in words, such as "acme T-1: #1, 1.56".
pub fn in_words(outcome: Outcome) -> Text {
  match outcome {
    :revised(made) =>
      "{made.trigger.rating.employer} {made.trigger.id}: #{made.number}, {made.modifier}"
    :failed(trigger, problem) => "{trigger.rating.employer} {trigger.id}: {problem}"
  }
}

// A revision with its losses and timing, such as "T-1 #1: 0 cents, 0.60, back to 2026-07-01".
pub fn in_detail(revision: Revision) -> Text {
  reach = if revision.is_retroactive { "back to" } else { "forward from" }
  amounts = "{revision.losses} cents, {revision.modifier}"
  "{revision.trigger.id} #{revision.number}: {amounts}, {reach} {revision.applies_from}"
}
