import tasks
import ./samples { claim_of, closing, day, one_claim, revision_from, usual_rating }
import ./tests/fakes { FakeClaims, FakePolicies }

with LedgerStore = MemoryStore.new(),
  ClaimSystem = FakeClaims { claims: one_claim(25_000_00) },
  PolicySystems = FakePolicies {}

test "recording a trigger twice keeps it once" {
  record(closing("T-1"))
  record(closing("T-1"))
  expect ledger_of("acme").pending() == [closing("T-1")]
  expect LedgerStore.save.calls.size == 1
}

test "an id can't be reused with other details, except by another employer" {
  record(closing("T-1", date: "2027-02-01"))
  expect record(closing("T-1", date: "2026-09-15")) fails :id_reused
  expect ledger_of("acme").pending() == [closing("T-1", date: "2027-02-01")]
  expect record(closing("T-1", usual_rating("bolt"))) succeeds
}

test "recording fails if the store doesn't confirm the save" {
  LedgerStore.save.answer_next(each(:down("disk full"), :timed_out, :malformed))
  expect record(closing("T-1")) fails :store_down(_)
}

test "a store that reports a conflict but has nothing newer is an error, and not a loop" {
  LedgerStore.save.answer_next(:conflict)
  expect record(closing("T-1")) fails :wrong_ledger
}

test "another employer's ledger is refused" {
  LedgerStore.load.answer_next(:found(Ledger.new("bolt")))
  expect record(closing("T-1")) fails :wrong_ledger
}

test "triggers that are recorded at the same time are all kept" {
  simulate(only: [], () => {
    _ = tasks.map(["T-1", "T-2", "T-1", "T-3"], id => record(closing(id)))
  })

  expect ledger_of("acme").triggers.keys().sorted() == ["T-1", "T-2", "T-3"]
}

test "a run uses the claims as they are then, and sends the revision" {
  record(Trigger { ..closing("T-1"), event: :recovery_received("C-1") })
  ClaimSystem.claims["C-1"] = claim_of(25_000_00, [12_500_00])
  revision = run("acme", "T-1")
  expect revision.losses == 12_500_00 and revision.modifier == 0.70
  expect revision.is_retroactive and revision.applies_from == day("2026-07-01")
  expect PolicySystems.received == [revision] and ledger_of("acme").pending() == []
}

test "running a finished trigger again, or recording it again, sends nothing" {
  record(closing("T-1"))
  first = run("acme", "T-1")
  ClaimSystem.claims = one_claim(0)
  record(closing("T-1"))
  expect run("acme", "T-1") == first and PolicySystems.received == [first]
}

test "a retry sends the same revision, even if the claims have changed" {
  record(closing("T-1"))
  PolicySystems.send.answer_next(each(:down("closed"), :timed_out, :malformed))
  expect run("acme", "T-1") fails :policy_systems_down(_)
  expect ledger_of("acme").pending() == [closing("T-1")]

  ClaimSystem.claims = one_claim(0)
  revision = run("acme", "T-1")
  expect revision.losses == 25_000_00
  expect PolicySystems.send.calls.map(call => call.args.revision) == [revision, revision]
}

test "an unsent revision goes out before a newer one is made" {
  for id in ["T-1", "T-2"] { record(closing(id)) }
  PolicySystems.send.answer_next(:timed_out)
  expect run("acme", "T-1") fails :policy_systems_down(_)

  ClaimSystem.claims = one_claim(12_500_00)
  _ = run("acme", "T-2")
  _ = run("acme", "T-1")
  expect PolicySystems.received.map(sent => (sent.number, sent.modifier)) == [(1, 0.80), (2, 0.70)]
}

test "nothing is sent without all the claims" {
  record(closing("T-1"))
  ClaimSystem.current_claims.answer_next(each(:down("closed"), :cut_short(:found(Map()))))
  expect run("acme", "T-1") fails :claim_system_down(_)
  expect PolicySystems.received == [] and run("acme", "T-1").losses == 25_000_00
}

test "nothing is sent until it's saved" {
  record(closing("T-1"))
  LedgerStore.save.answer_next(each(:down("disk full"), :timed_out))
  expect run("acme", "T-1") fails :store_down(_)
  expect PolicySystems.received == []
}

test "losses that are too large leave the trigger pending" {
  record(closing("T-1"))
  ClaimSystem.claims["C-2"] = claim_of(Int.max_value())
  expect run("acme", "T-1") fails :too_large
  expect ledger_of("acme").pending() == [closing("T-1")]
}

test "a trigger that wasn't recorded can't be run" {
  record(closing("T-1"))
  expect run("acme", "T-2") fails :unknown_trigger
  expect run("bolt", "T-1") fails :unknown_trigger
}

test "a trigger that's stored as withdrawn can't be run" {
  var ledger = Ledger.new("acme")
  add_trigger(edit ledger, closing("T-1"))
  ledgers.mark_withdrawn(edit ledger, "T-1")
  expect LedgerStore.save(ledger, 0) is :saved

  expect run("acme", "T-1") fails :withdrawn
  expect run_pending() == [] and ClaimSystem.current_claims never called
}

test "a handler does nothing until it's run, and can be run again" {
  record(closing("T-1"))
  runs.keeping(() => {
    handlers = pending_handlers()
    expect handlers.map(handler => handler.trigger) == [closing("T-1")]
    expect ClaimSystem.current_claims never called

    ClaimSystem.claims = one_claim(12_500_00)
    revision = handlers[0].run()
    expect revision.losses == 12_500_00 and handlers[0].run() == revision
    expect PolicySystems.received == [revision] and pending_handlers().is_empty()
  })
}

test "a trigger that fails doesn't hold up other ratings, and runs again the next time" {
  record(closing("T-1"))
  record(closing("T-2", date: "2027-02-01"))
  record(closing("T-1", usual_rating("bolt")))
  ClaimSystem.current_claims.answer_next(:down("closed"))

  outcomes = run_pending()
  expect outcomes == [
    :failed(closing("T-1"), :claim_system_down("closed")),
    :failed(closing("T-2", date: "2027-02-01"), :claim_system_down("closed")),
    :revised(ledger_of("bolt").revisions["T-1"]),
  ]

  retried = run_pending()
  expect retried == ["T-1", "T-2"].map(id => Outcome.revised(ledger_of("acme").revisions[id]))
  expect run_pending() == [] and PolicySystems.received.size == 3
}

test "a store that's down isn't mistaken for having nothing to do" {
  LedgerStore.pending.answer_next(each(:down("closed"), :timed_out, :malformed))
  expect run_pending() fails :store_down(_)
}

test "a list that was cut short isn't mistaken for all that's pending" {
  for id in ["T-1", "T-2"] { record(closing(id)) }
  LedgerStore.pending.answer_next(:cut_short(:found([closing("T-1")])))
  if each(false, true) {
    expect run_pending() fails :store_down(_)
  } else {
    runs.keeping(() => { expect pending_handlers() fails :store_down(_) })
  }

  expect PolicySystems.received == []
}

// Runs what's pending, both by `run_pending` and by each handler in turn.
fn run_all_either_way() -> List<Outcome> {
  if each(false, true) { return run_pending() }
  runs.keeping(() => pending_handlers().map(handler => {
    revision = handler.run() catch problem { return Outcome.failed(handler.trigger, problem) }
    Outcome.revised(revision)
  }))
}

test "each handler runs its own trigger, whatever its date or employer" {
  triggers = [
    closing("T-1", date: "9999-12-31"),
    closing("T-2", date: "0000-01-01"),
    closing("T-1", usual_rating("bolt"), date: "2028-01-01"),
    closing("T-2", usual_rating("bolt"), date: "2026-09-15"),
  ]
  for trigger in triggers { record(trigger) }

  outcomes = run_all_either_way()
  expect PolicySystems.received.map(revision => revision.trigger) == triggers
  expect outcomes == PolicySystems.received.map(Outcome.revised)
}

// No proof can follow a handler's call of its saved function, so this tries it on any trigger.
test "a handler answers as run does" (trigger: Trigger, others: Map<ClaimId, Claim>, own: Claim?) {
  id = trigger.event.claim_id()
  var claims = copy others
  if own is some(listed) { claims[id] = listed }
  ClaimSystem.claims = claims
  record(trigger)
  outcomes = run_all_either_way()
  if not claims.has(id) {
    expect outcomes == [:failed(trigger, :claim_missing(id))] and PolicySystems.received == []
    expect run(trigger.rating.employer, trigger.id) fails :claim_missing(id)
  } else if revision_from(trigger, claims) is some(revision) {
    expect outcomes == [:revised(revision)] and PolicySystems.received == [revision]
    expect run(trigger.rating.employer, trigger.id) == revision
  } else {
    expect outcomes == [:failed(trigger, :too_large)] and PolicySystems.received == []
    expect run(trigger.rating.employer, trigger.id) fails :too_large
  }
}

test "a store that can't be read isn't mistaken for an empty ledger" {
  record(closing("T-1"))
  match each(0..5) {
    0 => LedgerStore.load.answer_next(:down("closed"))
    1 => LedgerStore.load.answer_next(:timed_out)
    2 => LedgerStore.load.answer_next(:malformed)
    3 => LedgerStore.load.answer_next(:cut_short(:missing))
    else => LedgerStore.load.answer_next(:cut_short(:found(Ledger.new("acme"))))
  }

  match each(0..3) {
    0 => expect ledger_of("acme") fails :store_down(_)
    1 => expect run("acme", "T-1") fails :store_down(_)
    else => expect record(closing("T-2")) fails :store_down(_)
  }

  expect LedgerStore.save.calls.size == 1 and ledger_of("acme").pending() == [closing("T-1")]
}

test "an employer that the store doesn't have has an empty ledger" {
  expect ledger_of("acme") == Ledger.new("acme")
}

test "a cancel isn't reported as an outage" {
  record(closing("T-1"))
  match each(0..4) {
    0 => LedgerStore.load.answer_next(:canceled)
    1 => LedgerStore.save.answer_next(:canceled)
    2 => ClaimSystem.current_claims.answer_next(:canceled)
    else => PolicySystems.send.answer_next(:canceled)
  }

  expect run("acme", "T-1") fails :canceled
  expect run("acme", "T-1").number == 1

  LedgerStore.pending.answer_next(:canceled)
  expect run_pending() fails :canceled
}

test "a problem's message says which system is down, and why" {
  expect "{Problem.claim_system_down("closed")}" == "the claim system is unavailable: closed"
}
