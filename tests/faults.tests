// Runs several workers at once, through lost calls, lost replies and crashes.

import json
import rerate { ClaimSystem, Ledger, LedgerStore, PolicySystems, Rating, Revision, Trigger }
import rerate { SplitPlan }
import sim
import tasks
import ../samples { acme_plan, closing, one_claim, usual_rating }

// Keeps each ledger as a version and its JSON, as a database table would.
shared type TableStore { rows: Map<Text, (Int, Text)> = Map() }

fn decoded(text: Str) -> Ledger {
  json.try_decode<Ledger>(text) else panic("a ledger reads back")
}

TableStore is LedgerStore {
  fn load(self, employer: Str) -> LedgerStore.load {
    if sim.should_fail("load") { return :down("closed") }
    (_, text) = @rows.get(employer) else return :missing
    :found(decoded(text))
  }

  fn save(edit self, ledger: Ledger, expected_version: Int) -> LedgerStore.save {
    if sim.should_fail("save") { return :down("disk full") }
    if (@rows.get(ledger.employer)?.0 else 0) != expected_version { return :conflict }
    @rows[ledger.employer] = (ledger.version(), json.encode(ledger))
    :saved
  }

  fn pending(self) -> LedgerStore.pending {
    if sim.should_fail("pending") { return :down("closed") }
    :found(@rows.values().flat_map(row => decoded(row.1).pending()))
  }
}

// Each fetch finds lower losses than the last, so a revision's losses show how fresh it is.
// The first `gaps` answers leave out the triggers' claim, and come to no losses.
shared type FallingClaims { incurred: Int = 9_000_00, gaps: Size = 0 }

FallingClaims is ClaimSystem {
  fn current_claims(edit self, _rating: Rating) -> ClaimSystem.current_claims {
    if sim.should_fail("claims") { return :down("closed") }
    if @gaps > 0 {
      @gaps -= 1
      return :found(Map())
    }

    @incurred -= 1
    :found(one_claim(@incurred))
  }
}

shared type Inbox { received: List<Revision> = [] }

Inbox is PolicySystems {
  fn send(edit self, revision: Revision) -> PolicySystems.send {
    if sim.should_fail("send") { return :down("closed") }
    @received.push(revision)
    :accepted
  }
}

with LedgerStore = TableStore {}, ClaimSystem = FallingClaims {}, PolicySystems = Inbox {}

fn two_triggers() -> List<Trigger> { [closing("T-1"), closing("T-2", date: "2027-02-01")] }

// The employers share ids, and three of the triggers compete for one ledger.
fn five_triggers() -> List<Trigger> {
  [
    closing("T-1"),
    closing("T-1", usual_rating("bolt"), date: "2028-01-01"),
    closing("T-2", date: "2027-02-01"),
    closing("T-2", usual_rating("bolt")),
    closing("T-3", date: "2026-06-30"),
  ]
}

fn employer_of(revision: Revision) -> Text { revision.trigger.rating.employer }

// Follows the rule that the README gives the policy systems, and returns what they'd apply.
fn applied_revisions() -> List<Revision> {
  var applied = List<Revision>()
  for revision in PolicySystems.received {
    last = applied.last_where(earlier => employer_of(earlier) == employer_of(revision))
    if revision.number > (last?.number else 0) { applied.push(revision) }
  }

  applied
}

fn expect_one_revision_each(triggers: [Trigger]) {
  applied = applied_revisions()
  expect applied.size == triggers.size
  expect triggers.all(trigger => applied.count(revision => revision.trigger == trigger) == 1)

  // All that was ignored was an exact repeat, and nothing stale came after something fresher.
  expect PolicySystems.received.all(revision => applied.has(revision))
  for _, own in applied.group_by(employer_of) {
    expect own.reversed().map(revision => revision.losses).is_sorted()
  }
}

test "workers that race for the same triggers all get the same revisions" {
  for trigger in two_triggers() { rerate.record(trigger) }
  revisions =
    simulate(only: [], () => tasks.map(["T-1", "T-2", "T-1"], id => rerate.run("acme", id)))

  expect_one_revision_each(two_triggers())
  expect revisions.map(revision => revision.trigger.id) == ["T-1", "T-2", "T-1"]
  expect revisions.all(revision => applied_revisions().has(revision))
}

test "whatever fails while handlers run, each trigger ends up with one revision" {
  for trigger in two_triggers() { rerate.record(trigger) }
  simulate(() => sim.with_crashes(() => {
    _ = tasks.map_index(2, _ => rerate.run_pending() catch _ { [] })
  }))

  expect rerate.run_pending().all(outcome => outcome is :revised(_))
  expect_one_revision_each(two_triggers())
}

test "whatever fails while staff record and run, a confirmed trigger isn't lost" {
  confirmed = simulate(() => tasks.map(two_triggers(), trigger => {
    rerate.record(trigger) catch _ { return false }
    _ = rerate.run_pending() catch _ { [] }
    true
  }))

  // Staff only repeat the ones that they weren't told were recorded.
  for at, trigger in two_triggers() {
    if not confirmed[at] { rerate.record(trigger) }
  }

  expect rerate.run_pending().all(outcome => outcome is :revised(_))
  expect_one_revision_each(two_triggers())
}

test "a worker for each of several employers' triggers, and one for all, agree" {
  for trigger in five_triggers() { rerate.record(trigger) }
  (revisions, outcomes) = simulate(
    only: [],
    () => tasks.all(
      () => tasks.map(five_triggers(), trigger => rerate.run(trigger.rating.employer, trigger.id)),
      () => rerate.run_pending(),
    ),
  )

  expect_one_revision_each(five_triggers())
  expect revisions.map(revision => revision.trigger) == five_triggers()
  expect revisions.all(revision => applied_revisions().has(revision))
  expect outcomes.all(outcome => outcome is :revised(revision) and revisions.has(revision))
}

test "whatever fails for several employers, each trigger ends up with one revision" {
  set_time_limit(120s)
  simulate(() => sim.with_crashes(() => {
    _ = tasks.map(five_triggers(), trigger => {
      rerate.record(trigger) catch _ { return }
      _ = rerate.run(trigger.rating.employer, trigger.id) catch _ { return }
    })
  }))

  for trigger in five_triggers() { rerate.record(trigger) }
  expect rerate.run_pending().all(outcome => outcome is :revised(_))
  expect_one_revision_each(five_triggers())
}

test "whatever fails while a claim is missing, its triggers get one revision once it's listed" {
  for trigger in two_triggers() { rerate.record(trigger) }
  ClaimSystem.gaps = each(1, 3)
  simulate(() => sim.with_crashes(() => {
    _ = tasks.map_index(2, _ => rerate.run_pending() catch _ { [] })
  }))

  ClaimSystem.gaps = 0
  expect rerate.run_pending().all(outcome => outcome is :revised(_))
  expect_one_revision_each(two_triggers())
  expect PolicySystems.received.all(revision => revision.losses > 0)
}

test "whatever fails under a plan, every send of a revision has the same figures" {
  plan = SplitPlan { ..acme_plan, split_point: 2_000_00, expected_primary: 4_000_00 }
  rating = Rating { ..usual_rating(), plan }
  triggers = two_triggers().map(trigger => Trigger { ..trigger, rating })
  for trigger in triggers { rerate.record(trigger) }
  simulate(() => sim.with_crashes(() => {
    _ = tasks.map_index(2, _ => rerate.run_pending() catch _ { [] })
  }))

  expect rerate.run_pending().all(outcome => outcome is :revised(_))
  expect_one_revision_each(triggers)
  expect PolicySystems.received.all(sent => sent.split?.excess == sent.losses - 2_000_00)
}

test "a worker that loses many races in a row still finishes" {
  triggers = List.filled_by(30, n => closing("T-{n}"))
  _ = tasks.map(triggers, trigger => rerate.record(trigger))
  _ = tasks.map(triggers, trigger => rerate.run("acme", trigger.id))

  expect LedgerStore.save.calls.count(call => call.result is :conflict) > 100
  expect_one_revision_each(triggers)
}

test "of two triggers that race for one id, just one is recorded" {
  rivals = [closing("T-1"), closing("T-1", date: "2027-02-01")]
  recorded = simulate(only: [], () => tasks.map(rivals, trigger => {
    rerate.record(trigger) catch :id_reused { return false }
    true
  }))

  expect recorded[0] != recorded[1]
  expect rerate.ledger_of("acme").pending() == [rivals[if recorded[0] { 0 } else { 1 }]]
}

test "of a withdrawal and a run that race for one trigger, just one succeeds" {
  rerate.record(closing("T-1"))
  (is_withdrawn, is_revised) = simulate(
    only: [],
    () => tasks.all(
      () => {
        rerate.withdraw("acme", "T-1") catch :already_revised | :already_finished { return false }
        true
      },
      () => {
        _ = rerate.run("acme", "T-1") catch :withdrawn { return false }
        true
      },
    ),
  )

  expect is_withdrawn != is_revised
  expect_one_revision_each(if is_revised { [closing("T-1")] } else { [] })
  expect rerate.run_pending() == []
}

test "withdrawals that race with each other, and with other triggers' work, are all kept" {
  for id in ["T-1", "T-2", "T-3"] { rerate.record(closing(id)) }
  _ = simulate(
    only: [],
    () => tasks.all(
      () => tasks.map(["T-1", "T-2", "T-1"], id => rerate.withdraw("acme", id)),
      () => tasks.map(["T-1", "T-4"], id => rerate.record(closing(id))),
      () => rerate.run("acme", "T-3"),
    ),
  )

  ledger = rerate.ledger_of("acme")
  expect ledger.withdrawn.keys().sorted() == ["T-1", "T-2"] and ledger.pending() == [closing("T-4")]
  expect_one_revision_each([closing("T-3")])
}

test "whatever fails, nothing is ever sent for a trigger whose withdrawal was confirmed" {
  for trigger in two_triggers() { rerate.record(trigger) }
  mistake = two_triggers()[each(0, 1)]
  (is_confirmed, _) = simulate(
    () => tasks.all(
      () => {
        rerate.withdraw("acme", mistake.id) catch _ { return false }
        true
      },
      () => sim.with_crashes(() => {
        _ = rerate.run_pending() catch _ { [] }
      }),
    )
  )

  // One that wasn't confirmed may still have been saved.
  expect rerate.run_pending().all(outcome => outcome is :revised(_))
  if is_confirmed or rerate.ledger_of("acme").withdrawn.has(mistake.id) {
    expect_one_revision_each(two_triggers().filter(trigger => trigger != mistake))
    expect rerate.withdraw("acme", mistake.id) succeeds
  } else {
    expect_one_revision_each(two_triggers())
    expect rerate.withdraw("acme", mistake.id) fails :already_finished
  }
}
