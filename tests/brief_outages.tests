// Runs all that's pending while a system is down for just one call.

import json
import rerate { ClaimId, ClaimSystem, Ledger, LedgerStore, MemoryStore, PolicySystems }
import ../samples { closing, in_words, usual_claims }
import ./fakes { FakeClaims, FakePolicies }
import ./stored_ledgers { ledger_with_a_clash }

with LedgerStore = MemoryStore.new(), ClaimSystem = FakeClaims {}, PolicySystems = FakePolicies {}

const store_is_down = "the ledger store is unavailable: closed"
const claims_are_down = "the claim system is unavailable: closed"
const c11_is_missing = "claim C-11 isn't among the rating's claims"

// Refuses one save, counting from 1, and passes the rest on to the provider above.
type FlakyStore { refused_save: Int, saves: Int = 0 }

FlakyStore is LedgerStore {
  forward load, pending

  fn save(edit self, ledger: Ledger, expected_version: Int) -> LedgerStore.save {
    @saves += 1
    if @saves == @refused_save {
      :down("closed")
    } else {
      LedgerStore.save(ledger, expected_version)
    }
  }
}

// Records T-1, T-2 and so on, for the closing of these claims.
fn record_closings(claim_ids: [ClaimId]) {
  for at, claim_id in claim_ids { rerate.record(closing("T-{at + 1}", claim_id: claim_id)) }
}

fn run_pending() -> List<Text> { rerate.run_pending().map(in_words) }

fn run_pending_without_save(refused_save: Int) -> List<Text> {
  with LedgerStore = FlakyStore { refused_save } { run_pending() }
}

fn sent_numbers() -> List<Int> { PolicySystems.received.map(sent => Int(sent.number)) }

test "the next trigger uses the claims of a revision that wasn't saved" {
  record_closings(["C-1", "C-1"])
  expect run_pending_without_save(1) == ["acme T-1: {store_is_down}", "acme T-2: #1, 1.56"]
  expect ClaimSystem.current_claims.calls.size == 1 and sent_numbers() == [1]
  expect run_pending() == ["acme T-1: #2, 1.56"]
}

test "a trigger that's reported as failed may be finished by the next, with no outcome to say so" {
  record_closings(["C-1", "C-1"])
  expect run_pending_without_save(2) == ["acme T-1: {store_is_down}", "acme T-2: #2, 1.56"]
  expect sent_numbers() == [1, 2]

  expect run_pending() == []
  expect rerate.run("acme", "T-1").number == 1 and sent_numbers() == [1, 2]
}

test "claims aren't passed on to a trigger with other details for the rating" {
  expect LedgerStore.save(json.decode<Ledger>(ledger_with_a_clash()), 0) is :saved
  expect run_pending_without_save(1) == ["acme T-1: {store_is_down}", "acme T-2: #1, 1.20"]
  expect ClaimSystem.current_claims.calls.size == 2
}

test "a failed fetch is the problem even for a later trigger whose claim was seen to be missing" {
  record_closings(["C-11", "C-1", "C-11"])
  ClaimSystem.current_claims.answer_next(:found(usual_claims()))
  ClaimSystem.current_claims.answer_next(:down("closed"))
  expect run_pending()
    == ["acme T-1: {c11_is_missing}", "acme T-2: {claims_are_down}", "acme T-3: {claims_are_down}"]
  expect ClaimSystem.current_claims.calls.size == 2

  expect run_pending()
    == ["acme T-1: {c11_is_missing}", "acme T-2: #1, 1.56", "acme T-3: {c11_is_missing}"]
}
