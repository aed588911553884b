// Rerates Acme under a split plan, with only what an importing program can see.

import json
import rerate { Claim, Ledger, Modifier, Rating, Revision, SplitPlan, Trigger }
import rerate { ClaimSystem, LedgerStore, MemoryStore, PolicySystems }
import ../samples { acme_plan, claim_of, closing, day, from_accident, listed, medical }
import ../samples { usual_claims, usual_rating }
import ./fakes { FakeClaims, FakePolicies }
import ./stored_ledgers { ledger_from_before_plans, ledger_with_t1_pending, stored_plan }

with LedgerStore = MemoryStore.new(), ClaimSystem = FakeClaims {}, PolicySystems = FakePolicies {}

const two_claims: List<Claim> = usual_claims().values()

// T-1, with this plan on its rating.
fn closing_under(plan: SplitPlan?) -> Trigger { closing("T-1", Rating { ..usual_rating(), plan }) }

fn recovery(id: Str, date: Str) -> Trigger {
  Trigger { ..closing_under(acme_plan), id, event: :recovery_received("C-1"), date: day(date) }
}

fn with_maximum(maximum: Modifier) -> SplitPlan {
  SplitPlan { ..acme_plan, maximum_modifier: maximum }
}

fn revised(claims: [Claim], trigger: Trigger = closing_under(acme_plan)) -> Revision {
  ClaimSystem.claims = listed(claims)
  rerate.record(trigger)
  revision = rerate.run("acme", trigger.id)
  expect PolicySystems.received.last() == revision
  revision
}

type Dollars = Decimal(2)

// Gives the losses / primary / excess / left out in dollars, and then the modifier.
fn figures(revision: Revision) -> Text {
  split = revision.split else return "{Dollars.units(revision.losses)}: {revision.modifier}"
  amounts = [revision.losses, split.primary, split.excess, split.left_out].map(
    cents => Dollars.units(cents).text().replace(".00", "")
  )
  note = if split.is_lowered_by_maximum { ", lowered" } else { "" }
  "{amounts.join(" / ")}: {revision.modifier}{note}"
}

fn timing(revision: Revision) -> (Int, Bool, Text) {
  (revision.number, revision.is_retroactive, "{revision.applies_from}")
}

// Runs T-1 with a store of its own, so that it starts afresh.
fn rated(claims: [Claim], plan: SplitPlan? = acme_plan) -> Text {
  with LedgerStore = MemoryStore.new() { figures(revised(claims, closing_under(plan))) }
}

test "a plan weighs primary and excess losses apart" {
  revision = revised(two_claims)
  expect figures(revision) == "120000 / 30000 / 90000 / 0: 1.20"
  expect timing(revision) == (1, true, "2026-07-01")
  expect rated(two_claims, none) == "120000.00: 1.56"
}

test "a recovery on a large claim only helps once the claim is below the limit" {
  expect figures(revised([claim_of(1_500_000_00)])) == "1500000 / 15000 / 185000 / 1300000: 1.27"

  second = revised([claim_of(1_500_000_00, [1_000_000_00])], recovery("T-2", "2026-11-01"))
  expect figures(second) == "500000 / 15000 / 185000 / 300000: 1.27"
  expect timing(second) == (2, true, "2026-07-01")

  third =
    revised([claim_of(1_500_000_00, [1_000_000_00, 400_000_00])], recovery("T-3", "2027-02-01"))
  expect figures(third) == "100000 / 15000 / 85000 / 0: 1.07"
  expect timing(third) == (3, false, "2027-02-01")
}

test "many small claims are all primary, and the maximum only lowers what's above it" {
  ten = List.filled(10, from_accident("", 10_000_00))
  expect rated(ten) == "100000 / 100000 / 0 / 0: 1.58"
  expect rated(ten, with_maximum(1.50)) == "100000 / 100000 / 0 / 0: 1.50, lowered"
  expect rated(ten, with_maximum(1.58)) == "100000 / 100000 / 0 / 0: 1.58"
}

test "a medical-only claim counts at 30% under a plan, and in full without one" {
  expect rated([medical(25_000_05)]) == "25000.05 / 4500 / 3000.01 / 17500.04: 0.82"
  expect rated([medical(25_000_05)], none) == "25000.05: 0.80"
  expect rated([medical(300_000_00)]) == "300000 / 4500 / 55500 / 240000: 0.93"
}

test "one accident's claims are limited together under a plan, and not without one" {
  other = from_accident("a-1", 10_000_00)
  large = List.filled(3, from_accident("A-1", 180_000_00)) + [other]
  small = List.filled(3, from_accident("A-1", 12_000_00)) + [other]
  expect rated(large) == "550000 / 40000 / 370000 / 140000: 1.84"
  expect rated(small) == "46000 / 40000 / 6000 / 0: 1.11"
  expect rated(large, none) == "550000.00: 5.00"
}

test "half a point rounds up, and no losses give the lowest modifier" {
  expect rated([claim_of(3_125_00)]) == "3125 / 3125 / 0 / 0: 0.81"
  expect rated([claim_of(3_124_99)]) == "3124.99 / 3124.99 / 0 / 0: 0.80"
  expect rated([Claim { valuations: [] }]) == "0 / 0 / 0 / 0: 0.78"
}

test "an id can't be reused with another plan" {
  first: SplitPlan? = each(none, with_maximum(2))
  rerate.record(closing_under(first))
  expect rerate.record(closing_under(acme_plan)) fails :id_reused
  expect rerate.record(closing_under(first)) succeeds
  expect rerate.ledger_of("acme").pending() == [closing_under(first)]
}

test "a retry sends the same figures, even if the claims have changed" {
  PolicySystems.send.answer_next(:timed_out)
  expect revised(two_claims) fails :policy_systems_down(_)

  revision = revised([medical(1_00)])
  expect figures(revision) == "120000 / 30000 / 90000 / 0: 1.20"
  expect PolicySystems.send.calls.map(call => call.args.revision) == [revision, revision]
}

test "losses that are too large fail the run, however little of them would count" {
  trigger = closing_under(with_maximum(2))
  expect revised([claim_of(Int.max_value()), claim_of(1)], trigger) fails :too_large
  expect rerate.ledger_of("acme").pending() == [trigger] and PolicySystems.received == []
}

test "a modifier that's too large fails the run, unless there's a maximum" {
  largest = Int.max_value()
  plan = SplitPlan { ..acme_plan, split_point: largest, claim_limit: largest, expected_primary: 0 }
  rating = Rating { ..usual_rating(), expected_losses: 1, plan }
  expect revised([claim_of(largest)], closing("T-1", rating)) fails :too_large
  rerate.withdraw("acme", "T-1")

  limited = Rating { ..rating, plan: SplitPlan { ..plan, maximum_modifier: 2 } }
  revision = revised([claim_of(largest)], closing("T-2", limited))
  expect revision.modifier == 2 and revision.split?.is_lowered_by_maximum == true
}

// A ledger from before plans, once T-2 has been rerated under one.
fn mixed_ledger() -> Ledger {
  expect LedgerStore.save(json.decode<Ledger>(ledger_from_before_plans()), 0) is :saved
  _ = revised(two_claims, recovery("T-2", "2026-10-01"))
  rerate.ledger_of("acme")
}

// Stores hold this, so the names are written out.
const stored_split =
  `,"split":{"primary":3000000,"excess":9000000,"left_out":0,"is_lowered_by_maximum":false}`

test "a ledger with no plan is stored without keys for one" {
  _ = revised(two_claims, closing_under(none))
  expect json.encode(rerate.ledger_of("acme")) == ledger_from_before_plans()
}

test "a ledger from before plans takes a revision under one, and reads back" {
  ledger = mixed_ledger()
  expect figures(ledger.revisions["T-1"]) == "120000.00: 1.56"
  expect figures(ledger.revisions["T-2"]) == "120000 / 30000 / 90000 / 0: 1.20"
  expect ledger.revisions["T-2"].number == 2
  expect json.decode<Ledger>(json.encode(ledger)) == ledger
}

test "a stored ledger is refused if its plan or its figures are wrong" {
  largest = "{Int.max_value()}"
  (right, wrong): (Text, Text) = each(
    (`"modifier":1.20`, `"modifier":1.56`),
    (`"primary":3000000`, `"primary":4000000`),
    (`"primary":3000000,"excess":9000000`, `"primary":4000000,"excess":8000000`),
    (`"left_out":0`, `"left_out":1`),
    (`"excess":9000000,"left_out":0`, `"excess":9000001,"left_out":-1`),
    (`"excess":9000000,"left_out":0`, `"excess":` + largest + `,"left_out":` + largest),
    (`"left_out":0,`, ""),
    (`"is_lowered_by_maximum":false`, `"is_lowered_by_maximum":true`),
    (`,"is_lowered_by_maximum":false`, ""),
    (stored_split, ""),
    (stored_plan, ""),
    (`"modifier":1.56`, `"modifier":1.56` + stored_split),
    (`"split_point":1500000`, `"split_point":0`),
    (`"claim_limit":20000000`, `"claim_limit":1499999`),
    (`"expected_primary":2000000`, `"expected_primary":5000001`),
    (`"excess_credibility":0.1000`, `"excess_credibility":0.4001`),
    (`"excess_credibility":0.1000`, `"excess_credibility":0.1000,"maximum_modifier":1.19`),
  )
  saved = json.encode(mixed_ledger())
  expect saved.contains(right)
  expect json.try_decode<Ledger>(saved.replace(right, wrong)) is none
}

test "a stored revision has to say that its maximum lowered it" {
  _ = revised(two_claims, closing_under(with_maximum(1.10)))
  saved = json.encode(rerate.ledger_of("acme"))
  expect json.decode<Ledger>(saved) == rerate.ledger_of("acme")

  (right, wrong) = each(
    (`"is_lowered_by_maximum":true`, `"is_lowered_by_maximum":false`),
    (`"modifier":1.10`, `"modifier":1.20`),
    (`,"maximum_modifier":1.10`, ""),
  )
  expect saved.contains(right)
  expect json.try_decode<Ledger>(saved.replace(right, wrong)) is none
}

test "a stored trigger is refused if its plan doesn't suit its rating, even with no revision" {
  rerate.record(closing_under(acme_plan))
  saved = json.encode(rerate.ledger_of("acme"))
  (right, wrong) = each((":0.1000", ":0.4001"), (":2000000,", ":5000001,"), (":1500000,", ":0,"))
  expect saved.contains(right)
  expect json.try_decode<Ledger>(saved.replace(right, wrong)) is none
}

// The README warns of this.
test "a pending trigger that has lost its maximum or its plan reads, and is rated without it" {
  (plan, expected): (Text, Text) = each(
    (
      stored_plan.replace("}", `,"maximum_modifier":1.10}`),
      "1500000 / 15000 / 185000 / 1300000: 1.10, lowered",
    ),
    (stored_plan, "1500000 / 15000 / 185000 / 1300000: 1.27"),
    ("", "1500000.00: 12.60"),
  )
  ledger = json.decode<Ledger>(ledger_with_t1_pending(plan))
  expect ledger.version() == 1 and LedgerStore.save(ledger, 0) is :saved

  ClaimSystem.claims = listed([claim_of(1_500_000_00)])
  expect rerate.run_pending() is [:revised(revision)] and figures(revision) == expected
}
