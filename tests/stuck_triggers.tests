// Runs all that's pending while some triggers are stuck, on the simulated clock.

import rerate { Claim, ClaimId, Rating, Revision }
import rerate { ClaimSystem, LedgerStore, MemoryStore, PolicySystems }
import runs
import sim
import tasks
import ../samples { claim_of, closing, day, in_words, usual_claims, usual_rating }

const an_hour_ms = 3_600_000

shared type ClaimFile {
  claims: Map<ClaimId, Claim> = usual_claims(),
  delay_ms: Size = 0,
  hangs_for: Rating? = none,
}

ClaimFile is ClaimSystem {
  fn current_claims(self, rating: Rating) -> ClaimSystem.current_claims {
    Sim.delay(if @hangs_for == rating { an_hour_ms } else { @delay_ms })
    :found(@claims)
  }
}

shared type Desk { hangs_for: Text? = none }

Desk is PolicySystems {
  fn send(self, revision: Revision) -> PolicySystems.send {
    if @hangs_for == revision.trigger.rating.employer { Sim.delay(an_hour_ms) }
    :accepted
  }
}

with LedgerStore = MemoryStore.new(), ClaimSystem = ClaimFile {}, PolicySystems = Desk {}

const next_term = Rating { ..usual_rating(), effective_date: day("2027-07-01") }
const sends_are_down = "the policy systems are unavailable: it didn't answer"
const claims_are_down = "the claim system is unavailable: it didn't answer"
const c11_is_missing = "claim C-11 isn't among the rating's claims"
const bolts_outcome = "bolt T-1: #1, 1.56"

fn record_acmes(count: Size, claim_id: ClaimId = "C-1") {
  for n in 1..=count { rerate.record(closing("T-{n}", claim_id: claim_id)) }
}

fn record_bolts() { rerate.record(closing("T-1", usual_rating("bolt"))) }

fn acmes_fail(count: Size, problem: Str) -> List<Text> {
  List.filled_by(count, at => "acme T-{at + 1}: {problem}")
}

// Runs what's pending under a worker's deadline, and expects it to take no longer than this.
fn run_pending_within(limit: Duration) -> List<Text> {
  sim.set_max_delay(0ms)
  started = Clock.monotonic()
  outcomes = tasks.limit_waits(10m, () => rerate.run_pending())
  expect Clock.monotonic() - started <= limit
  outcomes.map(in_words)
}

fn fetches_for(rating: Rating) -> Int {
  ClaimSystem.current_claims.calls.count(call => call.args.rating == rating)
}

test "an employer whose sends get no answer costs one wait, and catches up afterward" {
  record_acmes(100)
  record_bolts()
  PolicySystems.hangs_for = "acme"
  expect run_pending_within(31s) == acmes_fail(100, sends_are_down) + [bolts_outcome]
  expect PolicySystems.send.calls.map(call => call.args.revision.trigger.rating.employer)
    == ["acme", "bolt"]

  PolicySystems.hangs_for = none
  expect run_pending_within(1s) == List.filled_by(100, at => "acme T-{at + 1}: #{at + 1}, 1.56")
}

test "a rating whose fetches get no answer costs one wait, and the employer's others run" {
  record_acmes(20)
  rerate.record(closing("T-21", next_term))
  record_bolts()
  ClaimSystem.hangs_for = usual_rating()
  expect run_pending_within(31s)
    == acmes_fail(20, claims_are_down) + ["acme T-21: #1, 1.56", bolts_outcome]
  expect fetches_for(usual_rating()) == 1

  ClaimSystem.hangs_for = none
  expect run_pending_within(1s) == List.filled_by(20, at => "acme T-{at + 1}: #{at + 2}, 1.56")
}

test "a run by id or by handler tries afresh, whatever failed just before" {
  record_acmes(3)
  if each(false, true) {
    PolicySystems.hangs_for = "acme"
  } else {
    ClaimSystem.hangs_for = usual_rating()
  }

  runs.keeping(() => {
    handlers = rerate.pending_handlers()
    _ = rerate.run_pending()
    expect handlers[0].run() fails :policy_systems_down(_) | :claim_system_down(_)

    PolicySystems.hangs_for = none
    ClaimSystem.hangs_for = none
    revision = if each(false, true) { handlers[1].run() } else { rerate.run("acme", "T-2") }
    expect revision.trigger.id == "T-2"
  })
}

test "during an outage, triggers still see what staff and other workers have done" {
  record_acmes(4)
  PolicySystems.hangs_for = "acme"
  (outcomes, _) = tasks.all(
    () => run_pending_within(61s),
    () => {
      _ = tasks.sleep(1s)
      rerate.withdraw("acme", "T-2")
      with PolicySystems = Desk {} { _ = rerate.run("acme", "T-3") }
    },
  )

  // T-4's revision hasn't been tried before, so it's sent.
  expect outcomes == [
    "acme T-1: {sends_are_down}",
    "acme T-2: that trigger was withdrawn",
    "acme T-3: #2, 1.56",
    "acme T-4: {sends_are_down}",
  ]
}

test "triggers that wait for their claim cost one fetch between them" {
  record_acmes(300, "C-11")
  rerate.record(closing("T-301"))
  record_bolts()
  ClaimSystem.delay_ms = 2_000
  expect run_pending_within(7s)
    == acmes_fail(300, c11_is_missing) + ["acme T-301: #1, 1.56", bolts_outcome]
  expect ClaimSystem.current_claims.calls.size <= 3

  ClaimSystem.claims["C-11"] = Claim { valuations: [] }
  expect in_words(:revised(rerate.run("acme", "T-1"))) == "acme T-1: #2, 1.56"
}

test "a trigger that's ready fetches for itself, and those after it go by that later answer" {
  for at, claim_id in ["C-11", "C-1", "C-11"] {
    rerate.record(closing("T-{at + 1}", claim_id: claim_id))
  }

  ClaimSystem.current_claims.answer_next(:found(usual_claims()))
  ClaimSystem.claims["C-2"] = claim_of(45_000_00)
  ClaimSystem.claims["C-11"] = Claim { valuations: [] }
  expect run_pending_within(1s)
    == ["acme T-1: {c11_is_missing}", "acme T-2: #1, 1.16", "acme T-3: #2, 1.16"]
}

test "one fetch tells each trigger whether its claim is missing or its losses are too large" {
  for at, claim_id in ["C-1", "C-11", "C-1"] {
    rerate.record(closing("T-{at + 1}", claim_id: claim_id))
  }

  ClaimSystem.claims["C-3"] = claim_of(Int.max_value())
  too_large = "the losses or the modifier are too large to hold"
  expect run_pending_within(1s)
    == ["acme T-1: {too_large}", "acme T-2: {c11_is_missing}", "acme T-3: {too_large}"]
  expect ClaimSystem.current_claims.calls.size == 1 and PolicySystems.send never called
}
