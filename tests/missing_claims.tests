// Runs triggers while the claim system leaves out the claims that they're about.

import json
import rerate { Claim, ClaimId, Ledger, Trigger }
import rerate { ClaimSystem, LedgerStore, MemoryStore, PolicySystems }
import ../samples { claim_of, closing, in_detail }
import ./fakes { FakeClaims, FakePolicies, leave_t1_unsent }
import ./stored_ledgers { ledger_revised_without_its_claim }

with LedgerStore = MemoryStore.new(),
  ClaimSystem = FakeClaims { claims: Map() },
  PolicySystems = FakePolicies {}

fn list_claims(claims: [(ClaimId, Claim)]) { ClaimSystem.claims = Map.of_pairs(claims) }

const c1: (ClaimId, Claim) = ("C-1", claim_of(35_000_00, [10_000_00]))
const c2: (ClaimId, Claim) = ("C-2", claim_of(95_000_00))

// Runs one of Acme's triggers, and returns its revision or its problem in words.
fn run(id: Str) -> Text {
  in_detail(rerate.run("acme", id)) catch problem { "{problem}" }
}

fn run_pending() -> List<Text> {
  rerate.run_pending().map(outcome => match outcome {
    :revised(revision) => in_detail(revision)
    :failed(trigger, problem) => "{trigger.id} {problem}"
  })
}

fn pending() -> List<Trigger> { rerate.ledger_of("acme").pending() }

test "a trigger waits while no claims are listed, and is rerated once they are" {
  rerate.record(closing("T-1"))
  expect ClaimSystem.current_claims never called
  expect run("T-1") == "claim C-1 isn't among the rating's claims"
  expect PolicySystems.received == [] and pending() == [closing("T-1")]

  list_claims([c1, c2])
  expect run("T-1") == "T-1 #1: 12000000 cents, 1.56, back to 2026-07-01"
  expect PolicySystems.received.size == 1 and pending() == []
}

test "a closing or a recovery needs a claim with exactly its id" {
  trigger = Trigger {
    ..closing("T-1"),
    event: each(:claim_closed("C-1"), :recovery_received("C-1")),
  }

  list_claims([c2, (each("c-1", "C-1 ", "C-10", "C-", ""), c1.1)])
  rerate.record(trigger)
  expect run("T-1") == "claim C-1 isn't among the rating's claims"
  expect PolicySystems.received == [] and pending() == [trigger]
}

test "a struck claim is listed with no valuations, and counts as zero" {
  list_claims([c2, ("C-1", Claim { valuations: [] })])
  rerate.record(closing("T-1"))
  expect run("T-1") == "T-1 #1: 9500000 cents, 1.36, back to 2026-07-01"
}

test "a listed claim that nets nothing gives the lowest modifier" {
  list_claims([("C-1", claim_of(35_000_00, [40_000_00]))])
  rerate.record(closing("T-1"))
  expect run("T-1") == "T-1 #1: 0 cents, 0.60, back to 2026-07-01"
}

test "a waiting trigger uses up no number, and holds up no other trigger" {
  rerate.record(closing("T-1"))
  rerate.record(Trigger { ..closing("T-2", date: "2027-02-01"), event: :recovery_received("C-2") })

  list_claims([c2])
  expect run_pending() == [
    "T-1 claim C-1 isn't among the rating's claims",
    "T-2 #1: 9500000 cents, 1.36, forward from 2027-02-01",
  ]

  list_claims([c1, c2])
  expect run_pending() == ["T-1 #2: 12000000 cents, 1.56, back to 2026-07-01"]
}

test "a stored revision is sent, whatever the claim system now lists" {
  list_claims([c1, c2])
  leave_t1_unsent()
  stored = rerate.ledger_of("acme").revisions["T-1"]
  list_claims([])
  expect run("T-1") == "T-1 #1: 12000000 cents, 1.56, back to 2026-07-01"
  expect PolicySystems.received == [stored]
}

test "a trigger whose claim is missing still sends another's unsent revision" {
  list_claims([c1, c2])
  leave_t1_unsent()
  t3 = closing("T-3", claim_id: "C-9", date: "2026-10-01")
  rerate.record(t3)
  expect run("T-3") == "claim C-9 isn't among the rating's claims"
  expect PolicySystems.received.map(in_detail)
    == ["T-1 #1: 12000000 cents, 1.56, back to 2026-07-01"]
  expect pending() == [t3]
}

test "a missing claim is reported before losses that are too large" {
  list_claims([c2, ("C-3", claim_of(Int.max_value()))])
  rerate.record(closing("T-1"))
  expect run("T-1") == "claim C-1 isn't among the rating's claims"

  list_claims([c1, c2, ("C-3", claim_of(Int.max_value()))])
  expect rerate.run("acme", "T-1") fails :too_large
}

test "a stored revision that was made without its claim reads, and stands" {
  expect LedgerStore.save(json.decode<Ledger>(ledger_revised_without_its_claim()), 0) is :saved

  if each(false, true) { list_claims([c1, c2]) }
  expect run("T-1") == "T-1 #1: 0 cents, 0.60, back to 2026-07-01"
  expect PolicySystems.received == [] and pending() == []
}
