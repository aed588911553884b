// Values that the tests of several modules use.

import time { Date }
import ./losses { Cents, Claim, ClaimId, Valuation }
import ./revision { EmployerId, Rating, Trigger, TriggerId, Window }
import ./split_plan { SplitPlan }

pub fn day(text: Str) -> Date { Date.parse(text) else panic("a test's date is valid") }

pub fn valued(date: Str, incurred: Cents) -> Valuation { Valuation { date: day(date), incurred } }

pub fn claim_of(incurred: Cents, recoveries: [Cents] = []) -> Claim {
  Claim { valuations: [valued("2026-01-31", incurred)], recoveries }
}

pub fn one_claim(incurred: Cents) -> Map<ClaimId, Claim> {
  Map.of_pairs([("C-1", claim_of(incurred))])
}

// Lists the claims as C-1, C-2 and so on.
pub fn listed(claims: [Claim]) -> Map<ClaimId, Claim> {
  Map.of_pairs(List.filled_by(claims.size, at => ("C-{at + 1}", claims[at])))
}

pub fn medical(incurred: Cents) -> Claim { Claim { ..claim_of(incurred), is_medical_only: true } }

pub fn from_accident(id: Str, incurred: Cents) -> Claim {
  Claim { ..claim_of(incurred), accident_id: id }
}

// The window is the second half of 2026. Each $1,000 of losses adds 0.05 to a modifier of 0.50.
pub fn rating_of(employer: EmployerId) -> Rating {
  Rating {
    employer,
    effective_date: day("2026-07-01"),
    window: Window { first_day: day("2026-07-01"), last_day: day("2026-12-31") },
    expected_losses: 10_000_00,
    credibility: 0.5,
  }
}

pub fn closing(id: TriggerId, date: Str = "2026-09-15", employer: EmployerId = "acme") -> Trigger {
  Trigger { id, rating: rating_of(employer), event: :claim_closed("C-1"), date: day(date) }
}

pub const acme_plan = SplitPlan {
  split_point: 15_000_00,
  claim_limit: 200_000_00,
  expected_primary: 20_000_00,
  excess_credibility: 0.1,
}
