# Reviews

## 2027-01-07, of ea2ecbf
I found two bugs, both in how long work takes. I found no wrong amount or date, no second revision for a trigger, and nothing sent for a withdrawn one.

### What I tried
- A built program that imports the package and keeps its ledgers as JSON, against a model in exact fractions. It ran 6,000 scripts of 25 steps, with and without plans, and with withdrawals, outages, missing claims, tied valuations, dates at a window's ends and in the years 0 and 9999, amounts up to 2^63 − 1, and odd ids. All 97,069 answers agreed.
- About 4,200 copies of a stored ledger, each cut short, rewritten or with one field changed or lost, and 31 odd texts for the readers of numbers and dates. None panicked.
- Slow and failing systems, records during a run, handlers run twice and at once, and the gaps that README.md and NOTES.md name. Times in the two bugs are on a test's simulated clock.

### Bugs
**1. One employer's unsent revision holds up other employers.**
- Input: with a `MemoryStore`, record T-1 to T-100 for Acme, and then T-1 for Bolt. The claim system answers at once. The policy systems accept Bolt's revision at once, but never answer for Acme's. Call `run_pending()`.
- Right answer: Bolt's revision goes out without waiting on each of Acme's triggers. NOTES.md says that while an employer's revision is unsent, "Other employers aren't held up."
- What it did: it sent Acme's revision 1 a hundred times, waited 30 s for each, and sent Bolt's after 50 minutes. Inside `tasks.limit_waits(10m, …)`, Bolt's trigger failed as `canceled` on each of three calls in a row, so a worker with that deadline never gets to it. If the policy systems refuse Acme's at once, Bolt isn't held up.

**2. A run doesn't finish while triggers keep arriving for its employer.**
- Input: record T-0 for Acme, and then for Bolt. The policy systems accept each revision after 2 s. Call `run_pending()`, while another task records a new trigger for Acme every second for 10 minutes, as a feed of closed claims might. No call fails, and there's no other worker.
- Right answer: both revisions in a few seconds. The new triggers change nothing about T-0's revision, which was accepted at its first send.
- What it did: it took 606 s, and ended only once the records had stopped. It sent Acme's revision 302 times, each of them accepted, and Bolt waited throughout. With a 2 s claim system in place of the slow send, `run("acme", "T-0")` took 604 s, and fetched the claims 302 times.

### For the owner to decide
Each of these keeps to the written rules, but could hurt a user. The figures use README.md's rating, and its plan with no maximum. C-1 nets $25,000 and C-2 $95,000, which give 1.56 with no plan.

1. **A correction doesn't undo a mistaken backdating.** A trigger dated 2026-12-01 in place of 2027-01-12 applied from 2026-07-01. README.md says to record a correction, but that applied only from 2027-01-12, so six months stay backdated. A mistaken trigger can't be withdrawn once its revision is made, even if the policy systems refused every send (the open question in NOTES.md).
2. **A trigger from before the window is backdated too.** One dated 2025-09-15 in place of 2026-09-15 applied from the effective date, though marked as not retroactive. That's rule 3 in NOTES.md, but SPEC.md gives that date only to a trigger in the window.
3. **A wrong answer from the claim system goes out without warning.** With C-2 left out, the modifier was 0.80. With a $500,000 valuation of C-1 dated 2062, it was 5.28. Under the plan, ten unrelated claims of $10,000 gave 1.58 with empty accident ids, but 1.16 with a space for each, as a padded column would give.
4. **A stored ledger that has lost an optional key still reads.** Without `unsent`, a revision that was never accepted counted as finished. Without `withdrawn`, the withdrawn trigger's revision was sent. Without a pending trigger's `plan`, a $1,500,000 claim gave 12.60 in place of 1.27, and a lost `maximum_modifier` reads too. README.md doesn't name those last two, and its check of the version can't catch them. A ledger that was put back from an older copy made a second, different revision 1.
5. **Recording a withdrawn trigger again succeeds, and nothing is ever sent.** The ticket asks for that, but staff who withdrew the wrong one get no sign that it hasn't come back.
6. **A trigger can finish without ever being reported as revised.** T-1's send failed, and T-2's handler then sent it in the same `run_pending`. The outcomes had T-1 as failed, and the next call had none. A caller that bills or logs from the outcomes misses that revision.
7. **Work grows with the square of one employer's triggers.** Recording and running 1,000 with a JSON store took 5 s, 2,000 took 14 s and 4,000 took 59 s. Running 100 at once, with systems that take 1 s, made 5,050 fetches and 5,050 sends.

## 2027-01-07, of 612499c
A second review of the same code, so the bugs above still stand. I found two more. The worse is that a program doesn't compile if it reads its ledgers or claims from Postgres, or its claims over HTTP.

### What I tried
- Importers with real providers: files, Stet's own store, Postgres, HTTP and a child process. README.md's program also passes `stet release`.
- Five processes at a time that record, withdraw and run on one Postgres `jsonb` store, with 562 of them killed, and losses falling throughout. Of 3,041 triggers, each was applied once or withdrawn, and no revision came out of order or from older claims. Because of bug 1, this ran on a scratch copy, changed only as is said there.
- One importer built against the package before plans, before withdrawals and today. With no plan or withdrawal, all three wrote the same ledger and sent the same bytes, alone and taking turns on one file.
- A million pending triggers, run in 3 s, and also stopped by a cancel or a deadline, which took under a second more. 150,000 handlers run 100 at a time. Three million polls, in one `runs.keeping` and in many, with no growth in memory.

### Bugs
**1. A program can't use Postgres or an HTTP service as its store or claim system.**
- Input A: README.md's program, with `import web`, and this as the first line of `current_claims`:

      _ = web.send("http://127.0.0.1:9/claims")

- Input B: after `stet add sql`, a `LedgerStore` whose `save` is the `UPDATE … WHERE employer = $1 AND version = $2` that README.md suggests, and whose `load` reads the row by `db.one<Text>("select doc::text from ledgers where employer = {employer}")`. `pending` and `current_claims` also just select. `main` opens the database as Stet's SQL starter does, and calls `record`, `withdraw` and `run_pending` inside `with Db = opened`.
- Right answer: both build and run. SPEC.md asks for a package that other programs import, and that fetches the current claims. README.md says to provide a store that lasts, gives SQL as the way, and puts no limit on what a provider may call.
- What it did: `stet check` refuses both with `effect-not-allowed`, and B at each of its three calls: "`main` calls `PerCore.cache_names` through `Database.allows_names` in code that's only allowed to read". A's errors name `Net.peek` and `Pools.count_for_log`. The advice is to remove `readonly` from the operation, which an importer can't do.
- Also refused: `db.snapshot`, `db.transaction`, `web.Client.get` with or without a pool of its own, `exec.run`, and a `current_claims` that takes `edit self`. I found no way round it for an importer. Providers that read a file or Stet's own store are accepted. With that word taken off the three operations in a scratch copy of ports.stet, the Postgres and `web.Client.get` programs both passed.

**2. Triggers that are waiting for their claims hold up other employers' triggers.** This is akin to the first review's bug 1, but here no revision is unsent, and no system is down or hanging.
- Input: with a `MemoryStore`, record 300 triggers for Acme whose claims aren't listed yet, and then one for Bolt whose claim is. The claim system answers in 2 s, and the policy systems at once. Call `tasks.limit_waits(10m, () => rerate.run_pending())` again and again. Times are on a test's simulated clock.
- Right answer: Bolt's revision goes out. README.md says that a trigger whose claim is missing "holds up no other trigger".
- What it did: Bolt's trigger failed as `canceled` on each of three calls in a row. With no deadline, its revision went out after 602 s. The same three calls also never reached Bolt with just 20 triggers for an employer whose fetches hang.

### For the owner to decide
Both keep to the written rules, and use README.md's rating, and its plan with no maximum.

1. **A trigger with an outdated rating can undo a newer one.** C-1 has $1,500,000. T-1 was recorded before the rating had its plan, and waits for C-2. T-2 is recorded with the plan, and gives revision 1 with 1.27. Once C-2 is listed, with no valuations, T-1 gives revision 2 with 12.60. Both apply from 2026-07-01, so policy systems that know a rating by its employer and term end up with 12.60. README.md doesn't say what makes two ratings the same. A store that rearranges keys does this with no waiting: on the Postgres store above, "CLOSE-9" was recorded before "REC-10" but ran after it, though the comment on `Ledger.pending` promises the order of recording.
2. **A recovery's trigger is used up if it runs before the recovery shows.** With C-1 at $35,000 and no recovery yet, and C-2 at $95,000, a `recovery_received` for C-1 gave 1.64 and finished. Once the $10,000 recovery was listed, which gives 1.56, nothing was pending, and `run` still returned 1.64. README.md says to record a trigger only after its event shows, but there's no warning, even though that claim had no recoveries at all.
