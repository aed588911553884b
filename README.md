# rerate
A Stet package that revises an employer's experience modifier when a workers' compensation claim closes or a recovery arrives. Staff record a trigger for the event. Later, its handler fetches the current claims, recomputes the modifier and sends the revision to the policy systems. The revision goes back to the rating's effective date if the trigger's date is within the rating's window, and otherwise applies from that date forward.

## Using it
Add the package with `stet add PATH_TO_THIS_FOLDER insurer/rerate`. This is a whole program:

```stet
import insurer/rerate { Claim, Rating, Revision, Trigger, Valuation, Window }
import insurer/rerate { ClaimSystem, LedgerStore, MemoryStore, PolicySystems }
import time { Date }

type Insurer {}  // This stands in for your own systems.

Insurer is ClaimSystem {
  fn current_claims(self, _rating: Rating) -> ClaimSystem.current_claims {
    closed = Valuation { date: Date { year: 2026, month: 9, day: 15 }, incurred: 35_000_00 }
    :found(Map.of_pairs([("C-1", Claim { valuations: [closed], recoveries: [10_000_00] })]))
  }
}

Insurer is PolicySystems {
  fn send(self, _revision: Revision) -> PolicySystems.send { :accepted }
}

fn main() {
  start = Date { year: 2026, month: 7, day: 1 }
  rating = Rating {
    employer: "acme",
    effective_date: start,
    window: Window { first_day: start, last_day: Date { year: 2026, month: 12, day: 31 } },
    expected_losses: 50_000_00,  // All amounts are in cents.
    credibility: 0.4,
  }

  // MemoryStore forgets everything at exit. In production, provide a store that lasts.
  with LedgerStore = MemoryStore.new(), ClaimSystem = Insurer {}, PolicySystems = Insurer {} {
    date = Date { year: 2026, month: 9, day: 15 }
    rerate.record(Trigger { id: "T-1", rating, event: :claim_closed("C-1"), date })

    for outcome in rerate.run_pending() {
      match outcome {
        :revised(revision) => Console.print("{revision.modifier} from {revision.applies_from}")
        :failed(trigger, problem) => Log.line("{trigger.id} is still pending: {problem}")
      }
    }
  }
}
```

It prints `0.80 from 2026-07-01`. demo/main.stet adds a retry and a trigger that's too late for the window.

| Call | What it does |
|-|-|
| `record(trigger)` | Saves a trigger. A repeat does nothing, and the same id with other details fails. It needs only the store. |
| `run_pending()` | Runs each pending trigger's handler once, and returns the outcomes. Call it again to retry those that failed. |
| `pending_handlers()` | Returns those handlers, so that you choose when to call each one's `run()`. Use them inside `runs.keeping(() => …)`, with the providers around that. |
| `run(employer, id)` | Runs one trigger, as from a job queue of your own, and returns its revision. |
| `ledger_of(employer)` | Returns the employer's triggers and revisions. |

Each fails with a `Problem`, and is safe to repeat, even from several workers at once.

The modifier is `(Z × losses + (1 − Z) × expected) / expected`, rounded half up to two places, where Z is the rating's credibility. Both ends of the window count as inside it. No revision applies before its rating's effective date.

### Outside input
Building a value that's out of range or blank panics. So pass outside input through these, which return none instead.

| For | Call | It accepts |
|-|-|-|
| An amount | `Cents.of(n)` | 0 or more |
| Expected losses | `ExpectedLosses.of(n)` | 1 or more |
| A credibility | `Credibility.read("0.4")` or `Credibility.of_units(4000)` | 0 to 1, with up to four places |
| A window | `Window.of(first_day, last_day)` | A last day that isn't before the first |
| An id | `EmployerId.of(text)` or `TriggerId.of(text)` | Any text that isn't empty |

## What you provide
The three ports are in ports.stet. Each call has 30 seconds to answer.
- **`LedgerStore`** keeps one `Ledger` for each employer, which you can write with `json.encode`. `save` has to compare the stored version and write in one atomic step, as `UPDATE … WHERE employer = $1 AND version = $2` does, and store `ledger.version()` as the new one. memory_store.stet is a short example.
- **`ClaimSystem`** returns all the claims in a rating's experience period. Record a trigger only after its event shows there, since a trigger is rerated just once.
- **`PolicySystems`** receives the revisions, which are numbered from 1 for each employer. If an answer is lost, the very same revision is sent again, and a repeat may arrive late. So **accept and ignore a revision whose number isn't above the last that you applied for that employer.**

## What's proved
- The losses are the sum of each claim's latest incurred amount minus its recoveries, and never less than zero for a claim. They're refused only if they don't fit in 64 bits.
- The modifier follows the formula, and lower losses never raise it. A new revision has the losses and modifier of claims that the run fetched for its rating.
- A revision is retroactive exactly when its trigger's date is within the window. It then applies from the effective date, and otherwise from the trigger's date, but never before the effective date.
- A ledger holds at most one revision for a trigger. A run sends only a revision that it has loaded from the store, and what it saves keeps every trigger and revision of the ledger that it last loaded.
- A run saves a revision as sent only after the policy systems have accepted it, and `record` succeeds only if the store confirmed that it has the trigger.

## What's only tested
- The proofs are about one call. That each trigger ends up with exactly one revision across retries, crashes and racing workers, and that a stale revision never follows a fresher one, is tested by simulation. Both depend on your store's version check and on the policy systems ignoring repeats.
- That `run_pending` and `pending_handlers` reach every pending trigger, `MemoryStore`, and writing a ledger as JSON.

A ledger that's read from JSON is checked against the rules on dates and on one revision for each trigger.
