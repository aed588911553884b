// Changes an employer's ledger while a run waits for the claim or policy systems.

import rerate { Claim, ClaimId, Rating, Revision }
import rerate { ClaimSystem, LedgerStore, MemoryStore, PolicySystems }
import runs
import sim
import tasks
import ../samples { claim_of, closing, in_words, usual_claims, usual_rating }

// This reads the claims at once, and then takes its time to answer.
shared type ClaimFile { claims: Map<ClaimId, Claim> = usual_claims(), delay_ms: Size = 2_000 }

ClaimFile is ClaimSystem {
  fn current_claims(self, _rating: Rating) -> ClaimSystem.current_claims {
    Sim.delay(@delay_ms)
    :found(@claims)
  }
}

shared type Desk { received: List<Revision> = [], delay_ms: Size = 2_000 }

Desk is PolicySystems {
  fn send(edit self, revision: Revision) -> PolicySystems.send {
    Sim.delay(@delay_ms)
    @received.push(revision)
    :accepted
  }
}

with LedgerStore = MemoryStore.new(), ClaimSystem = ClaimFile {}, PolicySystems = Desk {}

fn received() -> List<Text> { PolicySystems.received.map(sent => in_words(:revised(sent))) }

// Records a trigger for Acme each second for 10 minutes, or until it's canceled.
fn keep_recording() {
  for n in 1..=600 {
    if tasks.sleep(1s) is not :woke { return }
    rerate.record(closing("T-{n}")) catch :canceled { return }
  }
}

// Runs Acme's and Bolt's T-0 while triggers arrive. `meanwhile` starts during Acme's fetch.
fn run_both(meanwhile: concurrent fn()) -> List<Text> {
  sim.set_max_delay(0ms)
  for employer in ["acme", "bolt"] { rerate.record(closing("T-0", usual_rating(employer))) }

  started = Clock.monotonic()
  (outcomes, _) = tasks.race(
    () => rerate.run_pending(),
    () => {
      _ = tasks.sleep(500ms)
      meanwhile()
      keep_recording()
    },
  )

  expect Clock.monotonic() - started <= 11s
  outcomes.map(in_words)
}

test "triggers that keep arriving don't make a run fetch or send again" {
  started = Clock.monotonic()
  expect run_both(() => {}) == ["acme T-0: #1, 1.56", "bolt T-0: #1, 1.56"]
  expect Clock.monotonic() - started <= 10s
  expect ClaimSystem.current_claims.calls.map(call => call.args.rating.employer) == ["acme", "bolt"]
  expect received() == ["acme T-0: #1, 1.56", "bolt T-0: #1, 1.56"]
}

test "a trigger that's withdrawn during its fetch gets no revision" {
  expect run_both(() => rerate.withdraw("acme", "T-0"))
    == ["acme T-0: that trigger was withdrawn", "bolt T-0: #1, 1.56"]
  expect received() == ["bolt T-0: #1, 1.56"]
}

test "claims that were fetched before another worker's revision are fetched again" {
  outcomes = run_both(() => {
    ClaimSystem.claims["C-2"] = claim_of(45_000_00)
    rerate.record(closing("N-1"))
    with ClaimSystem = ClaimFile { claims: ClaimSystem.claims, delay_ms: 0 },
        PolicySystems = Desk { delay_ms: 0 } {
      expect in_words(:revised(rerate.run("acme", "N-1"))) == "acme N-1: #1, 1.16"
    }
  })

  expect outcomes == ["acme T-0: #2, 1.16", "bolt T-0: #1, 1.16"] and received() == outcomes
}

type Other = a | b | c
type Change = record(Other) | withdraw(Other)
type Pause = Int where 0 <= it <= 3_000
type Caller = by_id | by_handler | all_pending

test "no record or withdrawal of another trigger, at any time, repeats a fetch or a send" (
  changes: List<(Pause, Change)>,
  caller: Caller,
) {
  rerate.record(closing("T-0"))
  _ = tasks.all(
    () => match caller {
      :by_id => _ = rerate.run("acme", "T-0")
      :by_handler => runs.keeping(() => { _ = rerate.pending_handlers()[0].run() })
      :all_pending => _ = rerate.run_pending()
    },
    () => {
      _ = tasks.sleep(1s)
      for (pause_ms, change) in changes {
        _ = tasks.sleep(1ms * pause_ms)
        match change {
          :record(id) => rerate.record(closing(id.name))
          :withdraw(id) => rerate.withdraw("acme", id.name) catch :unknown_trigger {}
        }
      }
    },
  )

  expect ClaimSystem.current_claims.calls.size == 1 and received() == ["acme T-0: #1, 1.56"]
  expect rerate.ledger_of("acme").is_finished("T-0")
}
