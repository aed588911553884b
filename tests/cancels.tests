// Stops calls while they wait for systems that are slow, but healthy.

import rerate { ClaimSystem, Ledger, LedgerStore, MemoryStore, PolicySystems }
import rerate { Problem, Rating, Revision }
import sim
import tasks
import ../samples { closing, one_claim }
import ./fakes { FakePolicies }

type SlowClaims {}

SlowClaims is ClaimSystem {
  fn current_claims(self, _rating: Rating) -> ClaimSystem.current_claims {
    _ = tasks.sleep(2s)
    :found(one_claim(6_000_00))
  }
}

with LedgerStore = MemoryStore.new(), ClaimSystem = SlowClaims {}, PolicySystems = FakePolicies {}

test "a shutdown during a fetch isn't blamed on the claim system" {
  rerate.record(closing("T-1"))
  (_, outcomes) = tasks.race(() => tasks.sleep(1s), () => rerate.run_pending())
  expect outcomes == [:failed(closing("T-1"), :canceled)]
}

test "the caller's own deadline isn't blamed on the claim system" {
  rerate.record(closing("T-1"))
  expect tasks.limit_waits(1s, () => rerate.run("acme", "T-1")) fails :canceled
}

// What a provider does when its wait is interrupted.
type Reaction = carries_on | says_down | says_canceled

// Passes each call on to the provider above, and then holds back its answer.
type Link { delay: Duration, reaction: Reaction }

fn Link.wait(self) -> Reaction {
  if tasks.sleep(@delay) is :woke { :carries_on } else { @reaction }
}

Link is LedgerStore {
  fn load(self, employer: Str) -> LedgerStore.load {
    answer = LedgerStore.load(employer)
    match @wait() {
      :carries_on => answer
      :says_down => :down("cut")
      :says_canceled => :canceled
    }
  }

  fn save(self, ledger: Ledger, expected_version: Int) -> LedgerStore.save {
    answer = LedgerStore.save(ledger, expected_version)
    match @wait() {
      :carries_on => answer
      :says_down => :down("cut")
      :says_canceled => :canceled
    }
  }

  fn pending(self) -> LedgerStore.pending {
    answer = LedgerStore.pending()
    match @wait() {
      :carries_on => answer
      :says_down => :down("cut")
      :says_canceled => :canceled
    }
  }
}

Link is ClaimSystem {
  fn current_claims(self, rating: Rating) -> ClaimSystem.current_claims {
    answer = ClaimSystem.current_claims(rating)
    match @wait() {
      :carries_on => answer
      :says_down => :down("cut")
      :says_canceled => :canceled
    }
  }
}

Link is PolicySystems {
  fn send(self, revision: Revision) -> PolicySystems.send {
    answer = PolicySystems.send(revision)
    match @wait() {
      :carries_on => answer
      :says_down => :down("cut")
      :says_canceled => :canceled
    }
  }
}

// Makes each kind of call, and returns the first problem.
fn do_a_days_work() -> Problem? {
  {
    for id in ["T-1", "T-2", "T-3"] { rerate.record(closing(id)) }
    rerate.withdraw("acme", "T-3")
    _ = rerate.ledger_of("acme")
    _ = rerate.run("acme", "T-1")
    for outcome in rerate.run_pending() {
      if outcome is :failed(_, problem) { return problem }
    }
  } catch problem {
    return problem
  }

  none
}

// That's 24 calls of a second each, and two fetches that take 2 s more.
const days_work_seconds = 28

test "work that's stopped at any point says so, and can be finished afterward" {
  sim.set_max_delay(0ms)
  link = Link { delay: 1s, reaction: each(Reaction.all) }
  stop_at = 500ms + 1s * each(0..=days_work_seconds)
  is_deadline = each(false, true)

  problem = with LedgerStore = link, ClaimSystem = link, PolicySystems = link {
    if is_deadline {
      tasks.limit_waits(stop_at, do_a_days_work)
    } else {
      tasks.cancel_when(do_a_days_work, () => { _ = tasks.sleep(stop_at) })
    }
  }

  expect problem == if stop_at < 1s * days_work_seconds { some(Problem.canceled) } else { none }

  expect do_a_days_work() is none
  expect Set.of(PolicySystems.received).keys().map(sent => sent.trigger.id) == ["T-1", "T-2"]
}

test "a system that takes over 30 seconds is reported as down" {
  link = Link { delay: 31s, reaction: each(Reaction.all) }
  match each(0..3) {
    0 => expect (with LedgerStore = link { do_a_days_work() }) is some(:store_down(_))
    1 => expect (with ClaimSystem = link { do_a_days_work() }) is some(:claim_system_down(_))
    else => expect (with PolicySystems = link { do_a_days_work() }) is some(:policy_systems_down(_))
  }
}
