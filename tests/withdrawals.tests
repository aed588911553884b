// Withdraws triggers, with only what an importing program can see.

import json
import rerate { Ledger, Problem, Rating, Revision, Trigger }
import rerate { ClaimSystem, LedgerStore, MemoryStore, PolicySystems }
import runs
import ../samples { claim_of, closing, in_detail, listed, usual_rating }
import ./fakes { FakeClaims, FakePolicies, leave_t1_unsent }
import ./stored_ledgers { ledger_from_before_withdrawals }

with LedgerStore = MemoryStore.new(), ClaimSystem = FakeClaims {}, PolicySystems = FakePolicies {}

fn acme() -> Ledger { rerate.ledger_of("acme") }

test "a trigger with a mistyped claim is withdrawn, and stays so once that claim is listed" {
  mistyped = closing("T-1", claim_id: "C-11")
  rerate.record(mistyped)
  expect rerate.run("acme", "T-1") fails :claim_missing("C-11")

  rerate.withdraw("acme", "T-1")
  expect rerate.run_pending() == []
  expect rerate.run("acme", "T-1") fails :withdrawn

  ClaimSystem.claims["C-11"] = claim_of(1_000_00)
  expect rerate.run_pending() == []
  expect rerate.run("acme", "T-1") fails :withdrawn
  expect acme().withdrawn.keys() == ["T-1"] and acme().triggers["T-1"] == mistyped
  expect PolicySystems.send never called
}

test "a trigger with a mistyped date is withdrawn, and its correction is revision 1" {
  rerate.record(closing("T-1", date: "2027-09-15"))
  rerate.withdraw("acme", "T-1")
  rerate.record(closing("T-2"))

  outcomes = rerate.run_pending()
  expect outcomes == PolicySystems.received.map(rerate.Outcome.revised)
  expect PolicySystems.received.map(in_detail)
    == ["T-2 #1: 12000000 cents, 1.56, back to 2026-07-01"]
}

test "a mistaken backdating that has gone out can't be withdrawn, and its correction leaves it" {
  rerate.record(closing("T-1", date: "2026-12-01"))
  _ = rerate.run_pending()
  expect rerate.withdraw("acme", "T-1") fails :already_finished

  rerate.record(closing("T-2", date: "2027-01-12"))
  _ = rerate.run_pending()
  expect PolicySystems.received.map(in_detail) == [
    "T-1 #1: 12000000 cents, 1.56, back to 2026-07-01",
    "T-2 #2: 12000000 cents, 1.56, forward from 2027-01-12",
  ]
}

test "withdrawing or recording a withdrawn trigger again changes nothing, and its id stays taken" {
  rerate.record(closing("T-1"))
  rerate.withdraw("acme", "T-1")
  before = acme()

  expect rerate.withdraw("acme", "T-1") succeeds
  expect rerate.record(closing("T-1")) succeeds
  expect rerate.record(closing("T-1", date: "2026-09-16")) fails :id_reused
  expect acme() == before and before.pending() == [] and LedgerStore.save.calls.size == 2
}

test "a finished or unknown trigger can't be withdrawn" {
  rerate.record(closing("T-1"))
  revision = rerate.run("acme", "T-1")
  before = acme()

  expect rerate.withdraw("acme", "T-1") fails :already_finished
  expect revision.number == 1 and rerate.run("acme", "T-1") == revision
  expect rerate.withdraw("acme", "T-9") fails :unknown_trigger
  expect rerate.withdraw("bolt", "T-1") fails :unknown_trigger
  expect acme() == before and LedgerStore.load("bolt") is :missing
}

test "a handler that was fetched earlier fails as withdrawn, and another employer's runs" {
  for employer in ["acme", "bolt"] { rerate.record(closing("T-1", usual_rating(employer))) }
  runs.keeping(() => {
    handlers = rerate.pending_handlers()
    expect handlers.map(handler => handler.trigger)
      == [closing("T-1"), closing("T-1", usual_rating("bolt"))]

    rerate.withdraw("acme", "T-1")
    expect handlers[0].run() fails :withdrawn
    expect in_detail(handlers[1].run()) == "T-1 #1: 12000000 cents, 1.56, back to 2026-07-01"
  })

  expect PolicySystems.received.map(revision => revision.trigger)
    == [closing("T-1", usual_rating("bolt"))]
}

type Outage {}

Outage is ClaimSystem {
  fn current_claims(self, _rating: Rating) -> ClaimSystem.current_claims { :down("closed") }
}

Outage is PolicySystems {
  fn send(self, _revision: Revision) -> PolicySystems.send { :down("closed") }
}

test "a withdrawal needs the store, and nothing else" {
  rerate.record(closing("T-1"))
  if each(false, true) {
    LedgerStore.load.answer_next(each(:down("closed"), :timed_out, :cut_short(:missing)))
  } else {
    LedgerStore.save.answer_next(each(:down("disk full"), :timed_out, :malformed))
  }

  expect rerate.withdraw("acme", "T-1") fails :store_down(_)
  expect acme().pending() == [closing("T-1")]

  with ClaimSystem = Outage {}, PolicySystems = Outage {} { rerate.withdraw("acme", "T-1") }
  expect acme().pending() == []
}

test "a ledger from before withdrawals takes one, reads back, and goes on to revision 2" {
  earlier = json.decode<Ledger>(ledger_from_before_withdrawals())
  expect earlier.version() == 4 and json.encode(earlier) == ledger_from_before_withdrawals()
  expect LedgerStore.save(earlier, 0) is :saved

  rerate.withdraw("acme", "T-2")
  read_back = json.decode<Ledger>(json.encode(acme()))
  expect read_back == acme() and read_back.withdrawn.keys() == ["T-2"]

  rerate.record(Trigger { ..closing("T-3", date: "2027-02-01"), event: :recovery_received("C-1") })

  expect in_detail(rerate.run("acme", "T-3"))
    == "T-3 #2: 12000000 cents, 1.56, forward from 2027-02-01"
}

test "a trigger whose revision may have been sent can't be withdrawn, and still finishes" {
  leave_t1_unsent()
  before = acme()
  expect rerate.withdraw("acme", "T-1") fails :already_revised
  expect acme() == before and before.pending() == [closing("T-1")]
  expect rerate.run_pending() == [:revised(before.revisions["T-1"])]
}

test "a withdrawal leaves another trigger's unsent revision as it is" {
  leave_t1_unsent()
  rerate.record(closing("T-2"))
  before = acme()

  rerate.withdraw("acme", "T-2")
  expect rerate.run("acme", "T-2") fails :withdrawn
  expect acme().unsent_revision() == before.revisions["T-1"] and PolicySystems.received == []
  expect rerate.run_pending() == [:revised(before.revisions["T-1"])]
}

test "a withdrawal that's canceled, or meets a store that never moves on, says so" {
  rerate.record(closing("T-1"))
  LedgerStore.save.answer_next(:canceled)
  expect rerate.withdraw("acme", "T-1") fails :canceled

  LedgerStore.save.answer_next(:conflict)
  expect rerate.withdraw("acme", "T-1") fails :wrong_ledger
}

test "the message for a withdrawn trigger or a refused withdrawal says why" {
  expect "{Problem.withdrawn}" == "that trigger was withdrawn"
  expect "{Problem.already_revised}"
    == "that trigger's revision has been made, and may have been sent"
  expect "{Problem.already_finished}"
    == "that trigger's revision has been accepted by the policy systems"
}
