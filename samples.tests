// Values that the tests of several modules use.

import time { Date }
import ./losses { Cents, Claim, Valuation }

pub fn day(text: Str) -> Date { Date.parse(text) else panic("a test's date is valid") }

pub fn valued(date: Str, incurred: Cents) -> Valuation { Valuation { date: day(date), incurred } }

pub fn claim_of(incurred: Cents, recoveries: [Cents] = []) -> Claim {
  Claim { valuations: [valued("2026-01-31", incurred)], recoveries }
}
