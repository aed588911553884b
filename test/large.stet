// Runs a large book of small employers, and then very large employers, through the package.

import json
import rerate { Claim, ClaimId, Ledger, Rating, Revision, SplitPlan, Trigger, Valuation, Window }
import rerate { ClaimSystem, LedgerStore, MemoryStore, PolicySystems }
import time { Date }

shared type SameClaims { claims: Map<ClaimId, Claim> }
type AcceptAll {}

SameClaims is ClaimSystem {
  fn current_claims(self, _rating: Rating) -> ClaimSystem.current_claims { :found(@claims) }
}

AcceptAll is PolicySystems {
  fn send(self, _revision: Revision) -> PolicySystems.send { :accepted }
}

// Each claim nets $900, which is just what's expected, so every modifier should be 1.00. Under the
// plan, an accident's five claims count for $200 of primary and $800 of excess, also as expected.
fn check_book(employers: Size, triggers_each: Size, claims_each: Size, has_plan: Bool) {
  date = Date { year: 2026, month: 7, day: 1 }
  one = Claim { valuations: [Valuation { date, incurred: 1_000_00 }], recoveries: [100_00] }
  claims = Map.of_pairs(
    List.filled_by(claims_each, n => ("C-{n}", Claim { ..one, accident_id: "A-{n / 5}" }))
  )
  plan = SplitPlan {
    split_point: 100_00,
    claim_limit: 500_00,
    expected_primary: 40_00 * claims_each,
    excess_credibility: 1,
  }

  started = Clock.monotonic()

  with LedgerStore = MemoryStore.new(),
      ClaimSystem = SameClaims { claims },
      PolicySystems = AcceptAll {} {
    for employer in 0..employers {
      rating = Rating {
        employer: "E-{employer}",
        effective_date: date,
        window: Window { first_day: date, last_day: date },
        expected_losses: (if has_plan { 200_00 } else { 900_00 }) * claims_each,
        credibility: 1,
        plan: if has_plan { plan } else { none },
      }

      for n in 0..triggers_each {
        rerate.record(Trigger { id: "T-{n}", rating, event: :claim_closed("C-{n}"), date })
      }
    }

    // At first the claim system lists nothing, so every trigger has to wait.
    early = with ClaimSystem = SameClaims { claims: Map() } { rerate.run_pending() }
    waiting = early.count(outcome => outcome is :failed(_, :claim_missing(_)))
    if waiting != employers * triggers_each { panic("only {waiting} triggers waited") }

    right = rerate.run_pending().count(outcome => outcome is :revised(made) and made.modifier == 1)
    if right != employers * triggers_each { panic("only {right} revisions were right") }
    if not rerate.run_pending().is_empty() { panic("a trigger is still pending") }

    ledger = rerate.ledger_of("E-0")
    if json.try_decode<Ledger>(json.encode(ledger)) != ledger { panic("its JSON didn't read back") }
  }

  book = "{employers} × {triggers_each} triggers, {claims_each} claims, plan {has_plan}"
  Console.print("{book}: took {Clock.monotonic() - started}")
}

// Withdraws every second trigger, so that just the others are rerated.
fn check_withdrawals(employers: Size, pairs_each: Size) {
  date = Date { year: 2026, month: 7, day: 1 }
  claims: Map<ClaimId, Claim> = Map.of_pairs([("C-1", Claim { valuations: [] })])
  started = Clock.monotonic()

  with LedgerStore = MemoryStore.new(),
      ClaimSystem = SameClaims { claims },
      PolicySystems = AcceptAll {} {
    for employer in 0..employers {
      rating = Rating {
        employer: "E-{employer}",
        effective_date: date,
        window: Window { first_day: date, last_day: date },
        expected_losses: 900_00,
        credibility: 1,
      }

      for n in 0..pairs_each {
        rerate.record(Trigger { id: "W-{n}", rating, event: :claim_closed("C-11"), date })
        rerate.record(Trigger { id: "T-{n}", rating, event: :claim_closed("C-1"), date })
        rerate.withdraw(rating.employer, "W-{n}")
      }
    }

    outcomes = rerate.run_pending()
    if outcomes.any(outcome => outcome is :failed(_, _)) { panic("a withdrawn trigger was run") }
    if outcomes.size != employers * pairs_each { panic("{outcomes.size} triggers were rerated") }

    ledger = rerate.ledger_of("E-0")
    if ledger.withdrawn.size != pairs_each { panic("a withdrawal wasn't kept") }
    if json.try_decode<Ledger>(json.encode(ledger)) != ledger { panic("its JSON didn't read back") }
  }

  Console.print("{employers} × {pairs_each} withdrawals: took {Clock.monotonic() - started}")
}

fn main() {
  for has_plan in [false, true] {
    check_book(employers: 50_000, triggers_each: 3, claims_each: 10, has_plan: has_plan)
    check_book(employers: 1, triggers_each: 1_000, claims_each: 5_000, has_plan: has_plan)
    check_book(employers: 1, triggers_each: 1, claims_each: 1_000_000, has_plan: has_plan)
  }

  check_withdrawals(employers: 50_000, pairs_each: 1)
  check_withdrawals(employers: 1, pairs_each: 500)
}
