// The claim system counts its own calls.

import insurer/rerate { ClaimSystem, LedgerStore, MemoryStore, PolicySystems, Rating, Revision }
import ../acme

shared type Insurer { calls: Int = 0 }

Insurer is ClaimSystem {
  fn current_claims(edit self, _rating: Rating) -> ClaimSystem.current_claims {
    @calls += 1
    Console.print("call {@calls}")
    :found(acme.claims())
  }
}

Insurer is PolicySystems {
  fn send(self, _revision: Revision) -> PolicySystems.send { :accepted }
}

fn main() {
  with LedgerStore = MemoryStore.new(), ClaimSystem = Insurer {}, PolicySystems = Insurer {} {
    acme.record_and_run()
  }
}
