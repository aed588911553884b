// Runs several workers at once, through lost calls, lost replies and crashes.

import json
import rerate { ClaimSystem, Ledger, LedgerStore, PolicySystems, Rating, Revision, Trigger }
import sim
import tasks
import ../samples { closing, one_claim }

// Keeps each ledger as a version and its JSON, as a database table would.
shared type TableStore { rows: Map<Text, (Int, Text)> = Map() }

fn decoded(text: Str) -> Ledger {
  json.try_decode<Ledger>(text) else panic("a ledger reads back")
}

TableStore is LedgerStore {
  fn load(self, employer: Str) -> LedgerStore.load {
    if sim.should_fail("load") { return :down("closed") }
    (_, text) = @rows.get(employer) else return :missing
    :found(decoded(text))
  }

  fn save(edit self, ledger: Ledger, expected_version: Int) -> LedgerStore.save {
    if sim.should_fail("save") { return :down("disk full") }
    if (@rows.get(ledger.employer)?.0 else 0) != expected_version { return :conflict }
    @rows[ledger.employer] = (ledger.version(), json.encode(ledger))
    :saved
  }

  fn pending(self) -> LedgerStore.pending {
    if sim.should_fail("pending") { return :down("closed") }
    :found(@rows.values().flat_map(row => decoded(row.1).pending()))
  }
}

// Each fetch finds lower losses than the last, so a revision's losses show how fresh it is.
shared type FallingClaims { incurred: Int = 9_000_00 }

FallingClaims is ClaimSystem {
  fn current_claims(edit self, _rating: Rating) -> ClaimSystem.current_claims {
    if sim.should_fail("claims") { return :down("closed") }
    @incurred -= 1
    :found(one_claim(@incurred))
  }
}

shared type Inbox { received: List<Revision> = [] }

Inbox is PolicySystems {
  fn send(edit self, revision: Revision) -> PolicySystems.send {
    if sim.should_fail("send") { return :down("closed") }
    @received.push(revision)
    :accepted
  }
}

with LedgerStore = TableStore {}, ClaimSystem = FallingClaims {}, PolicySystems = Inbox {}

fn two_triggers() -> List<Trigger> { [closing("T-1"), closing("T-2", "2027-02-01")] }

// Follows the rule that the README gives the policy systems, and returns what they'd apply.
fn applied_revisions() -> List<Revision> {
  var applied = List<Revision>()
  for revision in PolicySystems.received {
    if revision.number > (applied.last()?.number else 0) { applied.push(revision) }
  }

  applied
}

fn expect_one_revision_each(triggers: [Trigger]) {
  applied = applied_revisions()
  expect applied.size == triggers.size
  expect triggers.all(trigger => applied.count(revision => revision.trigger == trigger) == 1)

  // All that was ignored was an exact repeat, and nothing stale came after something fresher.
  expect PolicySystems.received.all(revision => applied.has(revision))
  expect applied.reversed().map(revision => revision.losses).is_sorted()
}

test "workers that race for the same triggers all get the same revisions" {
  for trigger in two_triggers() { rerate.record(trigger) }
  revisions =
    simulate(only: [], () => tasks.map(["T-1", "T-2", "T-1"], id => rerate.run("acme", id)))

  expect_one_revision_each(two_triggers())
  expect revisions.map(revision => revision.trigger.id) == ["T-1", "T-2", "T-1"]
  expect revisions.all(revision => applied_revisions().has(revision))
}

test "whatever fails while handlers run, each trigger ends up with one revision" {
  for trigger in two_triggers() { rerate.record(trigger) }
  simulate(() => sim.with_crashes(() => {
    _ = tasks.map_index(2, _ => rerate.run_pending() catch _ { [] })
  }))

  expect rerate.run_pending().all(outcome => outcome is :revised(_))
  expect_one_revision_each(two_triggers())
}

test "whatever fails while staff record and run, a confirmed trigger isn't lost" {
  confirmed = simulate(() => tasks.map(two_triggers(), trigger => {
    rerate.record(trigger) catch _ { return false }
    _ = rerate.run_pending() catch _ { [] }
    true
  }))

  // Staff only repeat the ones that they weren't told were recorded.
  for at, trigger in two_triggers() {
    if not confirmed[at] { rerate.record(trigger) }
  }

  expect rerate.run_pending().all(outcome => outcome is :revised(_))
  expect_one_revision_each(two_triggers())
}
