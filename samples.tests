// Values that the tests of several modules use.

import time { Date }
import ./losses { Cents, Claim, ClaimId, Valuation }
import ./revision { EmployerId, Rating, Trigger, TriggerId, Window }

pub fn day(text: Str) -> Date { Date.parse(text) else panic("a test's date is valid") }

pub fn valued(date: Str, incurred: Cents) -> Valuation { Valuation { date: day(date), incurred } }

pub fn claim_of(incurred: Cents, recoveries: [Cents] = []) -> Claim {
  Claim { valuations: [valued("2026-01-31", incurred)], recoveries }
}

pub fn one_claim(incurred: Cents) -> Map<ClaimId, Claim> {
  Map.of_pairs([("C-1", claim_of(incurred))])
}

// The window is the second half of 2026. Each $1,000 of losses adds 0.05 to a modifier of 0.50.
pub fn rating_of(employer: EmployerId) -> Rating {
  Rating {
    employer,
    effective_date: day("2026-07-01"),
    window: Window { first_day: day("2026-07-01"), last_day: day("2026-12-31") },
    expected_losses: 10_000_00,
    credibility: 0.5,
  }
}

pub fn closing(id: TriggerId, date: Str = "2026-09-15", employer: EmployerId = "acme") -> Trigger {
  Trigger { id, rating: rating_of(employer), event: :claim_closed("C-1"), date: day(date) }
}
