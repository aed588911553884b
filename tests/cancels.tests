// Stops calls while they wait for systems that are slow, but healthy.

import rerate { ClaimSystem, LedgerStore, MemoryStore, PolicySystems, Rating, Revision }
import tasks
import ../samples { closing, one_claim }

type SlowClaims {}

SlowClaims is ClaimSystem {
  fn current_claims(self, _rating: Rating) -> ClaimSystem.current_claims {
    _ = tasks.sleep(2s)
    :found(one_claim(6_000_00))
  }
}

type AcceptAll {}

AcceptAll is PolicySystems {
  fn send(self, _revision: Revision) -> PolicySystems.send { :accepted }
}

with LedgerStore = MemoryStore.new(), ClaimSystem = SlowClaims {}, PolicySystems = AcceptAll {}

test "a shutdown during a fetch isn't blamed on the claim system" {
  rerate.record(closing("T-1"))
  (_, outcomes) = tasks.race(() => tasks.sleep(1s), () => rerate.run_pending())
  expect outcomes == [:failed(closing("T-1"), :canceled)]
}

test "the caller's own deadline isn't blamed on the claim system" {
  rerate.record(closing("T-1"))
  expect tasks.limit_waits(1s, () => rerate.run("acme", "T-1")) fails :canceled
}
