// The claim system makes an HTTP request.

import web
import insurer/rerate { ClaimSystem, LedgerStore, MemoryStore, PolicySystems, Rating, Revision }
import ../acme

type Insurer {}

Insurer is ClaimSystem {
  fn current_claims(self, _rating: Rating) -> ClaimSystem.current_claims {
    _ = web.send("http://127.0.0.1:9/claims")
    :found(acme.claims())
  }
}

Insurer is PolicySystems {
  fn send(self, _revision: Revision) -> PolicySystems.send { :accepted }
}

fn main() {
  with LedgerStore = MemoryStore.new(), ClaimSystem = Insurer {}, PolicySystems = Insurer {} {
    acme.record_and_run()
  }
}
