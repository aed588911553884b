// What the programs here share with the README's: one trigger, which is recorded and run.

import time { Date }
import insurer/rerate { Claim, Rating, Trigger, Valuation, Window }

const start = Date { year: 2026, month: 7, day: 1 }
const closed_on = Date { year: 2026, month: 9, day: 15 }

// These give a modifier of 1.56.
pub fn claims() -> Map<Text, Claim> {
  closed = Valuation { date: closed_on, incurred: 35_000_00 }
  Map.of_pairs([
    ("C-1", Claim { valuations: [closed], recoveries: [10_000_00] }),
    ("C-2", Claim { valuations: [Valuation { ..closed, incurred: 95_000_00 }] }),
  ])
}

pub fn record_and_run() {
  rating = Rating {
    employer: "acme",
    effective_date: start,
    window: Window { first_day: start, last_day: Date { year: 2026, month: 12, day: 31 } },
    expected_losses: 50_000_00,
    credibility: 0.4,
  }

  rerate.record(Trigger { id: "T-1", rating, event: :claim_closed("C-1"), date: closed_on })
  for outcome in rerate.run_pending() {
    match outcome {
      :revised(revision) => Console.print("{revision.modifier} from {revision.applies_from}")
      :failed(trigger, problem) => Log.line("{trigger.id} failed: {problem}")
    }
  }
}
