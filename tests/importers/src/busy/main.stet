// Every operation of every port changes its provider, makes a request and starts a child process.

import exec
import web
import insurer/rerate { ClaimSystem, Ledger, LedgerStore, PolicySystems, Rating, Revision }

type Busy { calls: Int = 0 }

fn Busy.work(edit self) -> Text {
  @calls += 1
  _ = web.send("http://127.0.0.1:9/")
  _ = exec.run("true") catch e { return "{e}" }
  "call {@calls}"
}

Busy is LedgerStore {
  fn load(edit self, _employer: Str) -> LedgerStore.load { :down(@work()) }
  fn save(edit self, _ledger: Ledger, _version: Int) -> LedgerStore.save { :down(@work()) }
  fn pending(edit self) -> LedgerStore.pending { :down(@work()) }
}

Busy is ClaimSystem {
  fn current_claims(edit self, _rating: Rating) -> ClaimSystem.current_claims { :down(@work()) }
}

Busy is PolicySystems {
  fn send(edit self, _revision: Revision) -> PolicySystems.send { :down(@work()) }
}

fn main() {
  with LedgerStore = Busy {}, ClaimSystem = Busy {}, PolicySystems = Busy {} {
    for trigger in rerate.ledger_of("acme").pending() {
      rerate.record(trigger)
      _ = rerate.run("acme", trigger.id)
      rerate.withdraw("acme", trigger.id)
    }

    _ = rerate.run_pending()
  }
}
