// The plainest claim and policy systems. A test that needs a slow or faulty one has its own.

import rerate { Claim, ClaimId, ClaimSystem, PolicySystems, Rating, Revision }
import ../samples { closing, usual_claims }

// Gives the same claims for every rating.
pub shared type FakeClaims { pub claims: Map<ClaimId, Claim> = usual_claims() }

pub FakeClaims is ClaimSystem {
  fn current_claims(self, _rating: Rating) -> ClaimSystem.current_claims { :found(@claims) }
}

// This keeps repeats too, so that a test sees everything that was sent.
pub shared type FakePolicies { pub received: List<Revision> = [] }

pub FakePolicies is PolicySystems {
  fn send(edit self, revision: Revision) -> PolicySystems.send {
    @received.push(revision)
    :accepted
  }
}

// Records T-1 and makes its revision, but leaves it unknown whether the policy systems got that.
pub fn leave_t1_unsent() {
  rerate.record(closing("T-1"))
  PolicySystems.send.answer_next(each(:down("closed"), :timed_out))
  expect rerate.run("acme", "T-1") fails :policy_systems_down(_)
}
