// A program that uses the package. One of an employer's claims closes inside the window, and a
// recovery on another arrives after it. The policy systems are down at the first try.

import rerate { Claim, ClaimId, Rating, Revision, Trigger, Valuation, Window }
import rerate { ClaimSystem, LedgerStore, MemoryStore, PolicySystems }
import time { Date }

fn day(text: Str) -> Date { Date.parse(text) else panic("the demo's dates are valid") }

// These two stand in for the insurer's real systems.
shared type ClaimFile { claims: Map<ClaimId, Claim> = Map() }
shared type PolicyDesk { tries: Int = 0 }

ClaimFile is ClaimSystem {
  fn current_claims(self, _rating: Rating) -> ClaimSystem.current_claims { :found(@claims) }
}

PolicyDesk is PolicySystems {
  fn send(edit self, _revision: Revision) -> PolicySystems.send {
    @tries += 1
    if @tries == 1 { :down("closed for maintenance") } else { :accepted }
  }
}

fn run_handlers() {
  for outcome in rerate.run_pending() {
    match outcome {
      :revised(revision) => Console.print(describe(revision))
      :failed(trigger, problem) => Console.print("{trigger.id}: still pending, as {problem}")
    }
  }
}

fn describe(revision: Revision) -> Text {
  reach = if revision.is_retroactive { "back to" } else { "forward from" }
  "{revision.trigger.id}: mod {revision.modifier}, {reach} {revision.applies_from}"
}

fn main() {
  rating = Rating {
    employer: "acme",
    effective_date: day("2026-07-01"),
    window: Window { first_day: day("2026-07-01"), last_day: day("2026-12-31") },
    expected_losses: 50_000_00,
    credibility: 0.4,
  }

  reserved = Valuation { date: day("2026-01-01"), incurred: 60_000_00 }
  closed = Valuation { date: day("2026-09-15"), incurred: 35_000_00 }
  var file = ClaimFile {}, store = MemoryStore.new(), desk = PolicyDesk {}
  file.claims["C-1"] = Claim { valuations: [reserved, closed] }
  file.claims["C-2"] = Claim { valuations: [Valuation { ..reserved, incurred: 20_000_00 }] }

  with LedgerStore = edit store, ClaimSystem = edit file, PolicySystems = edit desk {
    rerate.record(Trigger { id: "T-1", rating, event: :claim_closed("C-1"), date: closed.date })
    run_handlers()
    run_handlers()
  }

  file.claims["C-2"].recoveries.push(15_000_00)

  with LedgerStore = edit store, ClaimSystem = edit file, PolicySystems = edit desk {
    date = day("2027-02-10")
    rerate.record(Trigger { id: "T-2", rating, event: :recovery_received("C-2"), date })
    run_handlers()
  }
}
