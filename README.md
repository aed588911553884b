# rerate
This Stet package revises an employer's workers' compensation modifier when a claim closes or a recovery arrives.

- A **modifier** scales the employer's premium by its past claims. At 1.00 its losses are as expected, and at 0.80 it pays a fifth less.
- A **rating** holds what's needed to work out one employer's modifier for one policy term. It has an effective date, the expected losses, a credibility that says how much the employer's own losses count, and a window of days in which a change is backdated.
- A **trigger** is a reason to rerate. Staff record one when a claim closes or a recovery arrives, with the rating and the date of the event.

Running a trigger fetches the current claims, works out the modifier again and sends it to your policy systems as a **revision**. A trigger gets at most one revision, however often it's run. It's **pending** until the policy systems accept that revision, or staff withdraw the trigger. Each employer's triggers and revisions are kept in its **ledger**.

## Recording and running a trigger
Add the package with `stet add PATH_TO_THIS_FOLDER insurer/rerate`. Then put `may use tasks`, indented, below its line in package.stet, so that it can tell when your task has been canceled. This is a whole program:

```stet
import insurer/rerate { Claim, Rating, Revision, Trigger, Valuation, Window }
import insurer/rerate { ClaimSystem, LedgerStore, MemoryStore, PolicySystems }
import time { Date }

type Insurer {}  // This stands in for your own systems.

Insurer is ClaimSystem {
  fn current_claims(self, _rating: Rating) -> ClaimSystem.current_claims {
    closed = Valuation { date: Date { year: 2026, month: 9, day: 15 }, incurred: 35_000_00 }
    :found(Map.of_pairs([("C-1", Claim { valuations: [closed], recoveries: [10_000_00] })]))
  }
}

Insurer is PolicySystems {
  fn send(self, _revision: Revision) -> PolicySystems.send { :accepted }
}

fn main() {
  start = Date { year: 2026, month: 7, day: 1 }
  rating = Rating {
    employer: "acme",
    effective_date: start,
    window: Window { first_day: start, last_day: Date { year: 2026, month: 12, day: 31 } },
    expected_losses: 50_000_00,  // All amounts are in cents.
    credibility: 0.4,
  }

  // MemoryStore forgets everything at exit. In production, provide a store that lasts.
  with LedgerStore = MemoryStore.new(), ClaimSystem = Insurer {}, PolicySystems = Insurer {} {
    date = Date { year: 2026, month: 9, day: 15 }
    rerate.record(Trigger { id: "T-1", rating, event: :claim_closed("C-1"), date })

    for outcome in rerate.run_pending() {
      match outcome {
        :revised(revision) => Console.print("{revision.modifier} from {revision.applies_from}")
        :failed(trigger, problem) => Log.line("{trigger.id} failed: {problem}")
      }
    }
  }
}
```

It prints `0.80 from 2026-07-01`. demo/main.stet adds a retry and a trigger that's too late for the window, and examples/postgres keeps its ledgers and claims in Postgres.

| Call | What it does |
|-|-|
| `record(trigger)` | It saves a trigger, and needs only the store. A repeat does nothing, and the same id with other details fails. |
| `run_pending()` | It runs each pending trigger once, and returns the outcomes. Call it again to retry those that failed. |
| `run(employer, id)` | It runs one trigger, as from a job queue of your own, and returns its revision. |
| `pending_handlers()` | It returns a handler for each pending trigger, so that you choose when to call each one's `run()`. Use them inside `runs.keeping(() => …)`, with the providers around that. |
| `withdraw(employer, id)` | It withdraws a trigger that was recorded by mistake, and needs only the store. A repeat does nothing. |
| `ledger_of(employer)` | It returns the employer's triggers and revisions, and which triggers were withdrawn. |

Each call may fail with a `Problem`, and is safe to repeat, even from several workers at once. If your task is canceled or reaches its own deadline, the problem is `canceled`, and the work may or may not have been saved.

**The outcomes aren't a full record of revisions.** A trigger that's reported as failed may be finished by a later trigger's run, and then is never reported as revised. If you bill or log by revision, read them from `ledger_of`.

Building a value that's out of range or blank panics, so check what comes from outside as "Outside input" shows.

## What you provide
You provide the three ports in ports.stet, and each of their calls has 30 seconds to answer. A provider may use Postgres, HTTP or a child process, and keep state of its own. If you use `pending_handlers`, or call from several tasks, Stet asks that the state be in a `shared type` (`stet doc shared-by-tasks`).

**`LedgerStore`** keeps one `Ledger` for each employer, which you can write with `json.encode`. memory_store.stet is a short example.
- `save` has to compare the stored version and write in one atomic step, as `UPDATE … WHERE employer = $1 AND version = $2` does, and store `ledger.version()` as the new one.
- `load` may answer `:missing` only if there's no such ledger, and `pending` has to list every employer's `Ledger.pending()`.
- Never put an older ledger back, as from a backup, without its later revisions and withdrawals. Revision numbers would be used again, and the policy systems would ignore the new ones. A withdrawn trigger would be pending again.
- Keep every key of the JSON. "What's checked at run time" lists the damage that goes unnoticed.
- Each call reads and writes the employer's whole ledger, so it slows as that grows. With JSON in memory, recording and running 1,000 triggers for one employer took 3 s, and 4,000 took 48 s.

**`ClaimSystem`** returns all the claims in a rating's experience period, as they are now and not from a copy that lags.
- Record a trigger only after its event shows there, since a trigger is rerated just once.
- Your answer has to include the claim that the trigger names, with exactly that id. Otherwise the run fails with `claim_missing(id)`, and the trigger stays pending, uses up no revision number and stops no other trigger. If the id was mistyped, withdraw the trigger.
- **Only the trigger's own claim is looked for.** The absence of any other goes unnoticed, and its losses are left out of the revision.
- List a claim that has been struck from the experience as `Claim { valuations: [] }`. It counts as zero, and the rerate goes ahead.
- A valuation counts whatever its date, so one with 2062 typed for 2026 outranks every later one. Correct the date in the claim system, and then record a new trigger.

**`PolicySystems`** receives the revisions, which are numbered from 1 for each employer.
- If an answer is lost, the very same revision is sent again, and a repeat may arrive late. So **accept and ignore a revision whose number isn't above the last that you applied for that employer.**
- A revision is only for its trigger's rating. From its `applies_from` on, it replaces that rating's earlier revisions, even one that starts on a later day.
- An employer's revisions go out in order, and none is skipped, so one that you refuse holds up the rest. If you can never apply one, still accept it, and set it aside for staff.
- A trigger that's dated after its rating's term still gets its revision. If that applies from a day after the term, accept it and change nothing.

## How a revision is worked out
A claim's loss is its latest incurred amount minus its recoveries, and is never less than zero. Unless the rating has a split plan, the modifier is `(Z × losses + (1 − Z) × expected) / expected`, where Z is the rating's credibility. It's rounded half up to two places.

If the trigger's date is within the rating's window, including its first and last day, the revision is retroactive and applies from the effective date. Otherwise it applies from the trigger's date, but never from before the effective date.

A rerate uses the current valuations, however late it runs. So a retroactive revision also backdates what changed after the window closed.

### Split plans
A rating's optional `plan` limits large losses, and weighs how often they happen above their size.

```
plan = SplitPlan {
  split_point: 15_000_00,
  claim_limit: 200_000_00,
  expected_primary: 20_000_00,  // The rest of the rating's expected losses is the expected excess.
  excess_credibility: 0.1,
  maximum_modifier: 1.50,  // Leave this out for no maximum.
}
split_rating = Rating { ..rating, plan }
```

Your claim system may set a `Claim`'s `is_medical_only` and `accident_id`, which only a plan looks at. Accident ids are compared exactly, and a claim with none or an empty one is an accident by itself. Losses are counted in this order:
1. Each claim's net loss is cut to the claim limit.
2. The part up to the split point is primary, and the rest is excess.
3. For a medical-only claim, each part counts at 30%, rounded down to a cent.
4. One accident's claims count for at most twice the claim limit. Their primary losses above twice the split point become excess.

With P and X as the primary and excess totals, and W as the excess credibility, the modifier is `(Z × P + (1 − Z) × expected primary + W × X + (1 − W) × expected excess) / expected`, rounded once, half up, to two places. If that's above the maximum, it's the maximum.

A revision's `losses` are still the whole sum. Its `split` has `primary`, `excess`, `left_out` and `is_lowered_by_maximum`, and is none without a plan. So under a plan, lower total losses may come with a higher modifier, if they're spread over more claims.

## When things go wrong
### A trigger was a mistake
Once `withdraw` succeeds, the trigger is never pending again, and nothing is sent for it. The ledger keeps it in `triggers`, and has its id in `withdrawn`. Running it fails with `withdrawn`, even by a handler that was fetched earlier. `run_pending` may report that too, for one that's withdrawn while it works, and there's then nothing to retry.

The id stays taken, so record the correction under a new one. Recording the same details again does nothing, and doesn't bring the trigger back.

After `store_down` or `canceled`, the withdrawal may or may not have been saved, so repeat it. One that's refused changes nothing:

| Problem | Why |
|-|-|
| `unknown_trigger` | The employer has no trigger with that id. |
| `already_revised` | Its revision has been made, but isn't known to have been accepted. The policy systems may have it all the same, so the trigger stays pending and its revision goes out. |
| `already_finished` | The policy systems have accepted its revision. |

After either of the last two, record a correction, whose revision follows the mistaken one. **A correction doesn't undo a mistaken backdating.** If the mistaken revision went back to the effective date and the correction applies from a later day, the days between stay revised, and staff must put that right in the policy systems.

### A rating's details change
Triggers are for the same rating if they have the same employer and effective date. `record` refuses a new trigger if that rating has a pending one with no revision yet, and with another window, expected losses, credibility or plan. The problem is `rating_clash(id)`, which names such a trigger, and nothing changes. Run or withdraw that one first. So the details that were recorded last win.

### Triggers are stuck
One call of `run_pending` doesn't ask your systems what they've already answered:
- Once a send has failed, that revision isn't sent again. Once a fetch has failed, that rating's claims aren't asked for again, though the employer's other ratings still run. Each trigger that this stops fails with the same problem, and stays pending.
- A rating's triggers that wait for their claims, or that are `too_large`, cost one fetch between them. Each goes by the rating's latest answer in that call. A trigger that's ready still fetches for itself.
- If the store fails a save, the next trigger carries on from the same claims or accepted send.

Each pending trigger still gets its outcome, in the order that the store lists them. The next call tries afresh, and so do `run` and a handler.

**Each stuck employer or rating still costs one wait,** of up to 30 seconds, and those add up. So a 10-minute deadline can still pass behind 20 of them.

Recording or withdrawing other triggers doesn't make a run fetch or send again. It fetches again only if the employer has got another revision meanwhile, since that may be from newer valuations.

### Outside input
These calls return none for a value that's out of range or blank.

| For | Call | It accepts |
|-|-|-|
| An amount | `Cents.of(n)` | 0 or more |
| Expected losses | `ExpectedLosses.of(n)` | 1 or more |
| A credibility | `Credibility.read("0.4")` or `Credibility.of_units(4000)` | 0 to 1, with up to four places |
| A date | `Date.parse("2026-07-01")` or `Date.of(year, month, day)` | A day that exists, in the years 0 to 9999 |
| A window | `Window.of(first_day, last_day)` | A last day that isn't before the first |
| A maximum modifier | `Modifier.read("1.50")` | A number with up to two places |
| A plan | `SplitPlan.of(split_point, claim_limit, expected_primary, excess_credibility, maximum_modifier)` | A split point of 1 or more, a claim limit that's no lower, expected primary losses of 0 or more, and a maximum of 1.00 or more, or none |
| A rating with a plan | `rating.with_plan(plan)` | A plan whose expected primary losses and excess credibility aren't above the rating's expected losses and credibility |
| An id | `EmployerId.of(text)` or `TriggerId.of(text)` | Any text that isn't empty |

## What's proved
These hold for every input, as long as memory lasts and nothing is canceled. They don't say that a call ends, or how soon. A call loads and saves again whenever another saves that employer's ledger first, with no limit on the tries.

**The amounts and dates**
- A new revision's losses, split figures, modifier and dates are as "How a revision is worked out" says, for the claims that your claim system listed. Its split figures are never negative and add up to its losses, and it's marked as lowered just when the maximum changed its modifier.
- A modifier is never negative, or above its plan's maximum. Amounts are refused only if the losses don't fit in 64 bits, or if the modifier doesn't and there's no maximum.
- Under a plan, a claim counts for at most the claim limit. However large one accident's claims grow, they add at most twice the claim limit to what counts, and at most twice the split point to the primary losses.
- Without a plan, lower losses never raise the modifier. With or without one, a lower valuation or a further recovery never does. That's proved for the same claims in the same order, with no change to their accident ids or to which are medical-only.
- `Window.of`, `Credibility.of_units`, `SplitPlan.of` and `Rating.with_plan` accept just the valid values. They and `Credibility.read` never panic.

**Ledgers**
- A ledger holds at most one revision for a trigger, and none for a withdrawn one. No two of its revisions share a number, and it reads back from its JSON unchanged.
- `Ledger.pending` and `MemoryStore` list just the pending triggers. `MemoryStore` loads what it saved, and saves just when the version matches.

**One call, whatever your providers answer**
- Each save makes one change to the ledger that was just loaded, and asks to replace only that version. Only a stored revision is sent, and it's marked as sent only once it's accepted.
- A new revision is made from claims that include its trigger's own, and that were fetched in that call, after the employer's previous revision.
- `record`, `withdraw` and `run` succeed only once the store has confirmed their work. They fail only for the reason that their `Problem` gives, and never just because another worker saved first.
- `record` never saves a trigger that clashes. `withdraw` changes no other trigger, and no revision. Neither has saved anything when it refuses.
- An outage never passes for an empty ledger, or for the whole list of pending triggers. Each trigger that the store lists gets a handler from `pending_handlers`, or an outcome from `run_pending`, in the same order.

**Many calls.** proved.stet has a model of one employer's store, claim system and policy systems. Any number of workers make the saves and sends above, in any order, and any of those may be late, lost or repeated. In that model:
- A trigger has at most one revision, which is applied at most once.
- Each revision that's applied was made from claims that include its trigger's own.
- Of two revisions that are applied, the later was made from claims that were fetched later.
- Of two triggers for one rating with different details, the one that was recorded earlier never has its revision applied later.
- A trigger that was saved stays pending until its revision has been applied, or it's withdrawn.
- A trigger that was ever saved as withdrawn is never pending again, and nothing for it reaches the policy systems, before or after.

The model starts from an empty ledger. It assumes that every worker runs this version of the package, and that your providers do what's asked of them above. It counts a revision as applied even if you set it aside, or it starts after the term. Its steps restate the claims of `record`, `withdraw`, `run` and `run_pending`, and no proof checks that they match, so change them together.

## What's only tested
- The six rules under "Many calls" are only tested on the real code. So is the rule that each trigger that isn't withdrawn does get its revision, once the systems are back and its claim is listed. Simulations try races, lost replies and crashes with up to two employers and five triggers, and generated steps for three employers are compared with a plain model.
- Everything under "Triggers are stuck" is only tested, and so is which problem `run_pending` gives a trigger. Generated mixes of outages, missing claims and refused saves are compared with running each trigger alone, and their fetches and sends are counted.
- Tests show that `Handler.run` does what `run` does for the handler's own trigger. The function that a handler holds is proved to do so, but a proof can't follow the call to it.
- A test stops the work during each call in turn, to show that a cancel or your own deadline is reported as `canceled`, and a slow system as down.
- Generated claims and plans are compared with a plain version, and show that the order of the claims doesn't change a plan's figures.
- Examples check which texts `Credibility.read` and `Modifier.read` accept, and that a ledger's JSON keeps its present field names.
- A script builds programs whose providers use Postgres, HTTP or a child process, and keep state. It builds examples/postgres, but doesn't run it.

## What's checked at run time
A call fails with `wrong_ledger` if the store returns another employer's ledger, or one that's no newer after a save.

A ledger that's read from JSON is refused if it breaks a rule on dates, modifiers, revision numbers or one revision for each trigger, or if it withdraws a trigger that it lacks or has revised. So is one with a plan that's out of range, or with split figures that don't add up, don't give their modifier, or are missing under a plan or present without one. The order of its keys doesn't matter. But some damage goes unnoticed:
- A ledger doesn't keep the claims, so wrong losses or figures still read if their modifier matches, even if they were added up without the trigger's claim.
- A lost `unsent` key makes an unsent revision look sent, and a lost `withdrawn` key makes its triggers pending again. Your store can catch either by comparing `ledger.version()` with the version that it stored.
- **A pending trigger that has lost its `plan` or `maximum_modifier` key still reads,** if it has no revision yet, and comparing versions doesn't catch it. It's then rated without the plan or the maximum, which can turn 1.10 into 12.60.

## Upgrading
Your stored ledgers still read, and one with no plans and nothing withdrawn is written as before. Read each list for a feature that your version lacks.

**Split plans**
- Upgrade every worker that shares the store before you record a plan. An older one ignores a pending trigger's plan, rates it on its whole losses and saves it without the plan.
- `Claim`, `Rating` and `Revision` have new fields, so a pattern that lists all of the old ones needs a `..`.
- Lowering a rating's expected losses or credibility below its plan's panics. So under `must only panic explicitly`, a release asks about `Rating { ..rating, credibility }`. Add `plan: none` there, and put any plan back by `with_plan`.

**Withdrawals**
- Upgrade every worker that shares the store before you withdraw a trigger. An older one takes it for pending, and counts the ledger's version too low. If your store keeps the version beside the ledger, that worker's saves for that employer fail with `wrong_ledger`. If it works the version out from the ledger, the worker drops the withdrawal and sends a revision.
- Your store has to keep the ledger's `withdrawn`, and leave those triggers out of `pending`. It already does if it uses `json.encode` and `Ledger.pending()`. A withdrawn trigger isn't finished, so `not ledger.is_finished(id)` no longer means pending.
- A `match` that lists every `Problem` needs arms for `withdrawn`, `already_revised` and `already_finished`. A pattern that lists all of `Ledger`'s old fields needs a `..`.

**Refusing a rating's clashes**
- A stored ledger may already have two triggers that clash. It reads and runs as before, so the earlier trigger may still get the later revision. Withdraw the outdated one. While neither has run, any new trigger for that rating clashes with one of them.
- Upgrade every worker that records, since an older one still accepts a clash.
- A `match` that lists every `Problem` needs an arm for `rating_clash`.
