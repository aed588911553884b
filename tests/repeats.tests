// Draws books of triggers that are stuck in any mix of ways, and checks that running all that's
// pending never asks the claim or policy systems again for nothing.

import rerate { Ledger, Outcome, Rating, Revision, Trigger }
import rerate { ClaimSystem, LedgerStore, MemoryStore, PolicySystems }
import tasks
import ../samples { claim_of, closing, day, usual_claims, usual_rating }

type Employer = acme | bolt

table Term  | start: Str {
  this_year | "2026-07-01"
  next_year | "2027-07-01"
}

table Subject | id: Str {
  first       | "C-1"
  second      | "C-2"
  mistyped    | "C-11"
}

data Entry { employer: Employer, term: Term, subject: Subject }
type Book = List<Entry> where it.size <= 24
type Outage = refuses | never_answers

type Trouble =
  | sends(Employer, Outage)
  | fetches(Employer, Term, Outage)
  | left_out(Employer, Term, Subject)
  | too_large(Employer, Term)
  | saving_revisions(Employer)
  | saving_as_sent(Employer)

// With many more, nearly every rating would be down.
type Troubles = List<Trouble> where it.size <= 4

fn rating_for(employer: Employer, term: Term) -> Rating {
  Rating { ..usual_rating(employer.name), effective_date: day(term.start) }
}

fn Entry.trigger(self, id: Str) -> Trigger {
  closing(id, rating_for(@employer, @term), @subject.id)
}

// Each trouble lasts throughout, and has a reason of its own.
type Systems { troubles: List<Trouble> }

fn Outage.wait(self) {
  if self is :never_answers { _ = tasks.sleep(1h) }
}

Systems is ClaimSystem {
  fn current_claims(self, rating: Rating) -> ClaimSystem.current_claims {
    var claims = usual_claims()
    for trouble in @troubles {
      match trouble {
        :fetches(employer, term, outage) if rating_for(employer, term) == rating => {
          outage.wait()
          return :down("{trouble}")
        }
        :left_out(employer, term, subject) if rating_for(employer, term) == rating =>
          _ = claims.swap_remove(subject.id)
        :too_large(employer, term) if rating_for(employer, term) == rating =>
          claims["C-3"] = claim_of(Int.max_value())
        else => {}
      }
    }

    :found(claims)
  }
}

Systems is PolicySystems {
  fn send(self, revision: Revision) -> PolicySystems.send {
    for trouble in @troubles {
      if trouble is :sends(employer, outage) and employer.name == revision.trigger.rating.employer {
        outage.wait()
        return :down("{trouble}")
      }
    }

    :accepted
  }
}

Systems is LedgerStore {
  forward load, pending

  fn save(self, ledger: Ledger, expected_version: Int) -> LedgerStore.save {
    for trouble in @troubles {
      is_refused = match trouble {
        :saving_revisions(employer) =>
          employer.name == ledger.employer and ledger.unsent is not none
        :saving_as_sent(employer) => employer.name == ledger.employer and ledger.unsent is none
        else => false
      }

      if is_refused { return :down("{trouble}") }
    }

    LedgerStore.save(ledger, expected_version)
  }
}

fn record_all(entries: [Entry]) {
  for at, entry in entries { rerate.record(entry.trigger("T-{at}")) }
}

// The slow, plain way, in which each trigger finds everything out for itself.
fn run_one_by_one() -> List<Outcome> {
  :found(triggers) = LedgerStore.pending() else panic("the store lists them")
  triggers.map(trigger => {
    revision = rerate.run(trigger.rating.employer, trigger.id) catch problem {
      return Outcome.failed(trigger, problem)
    }

    Outcome.revised(revision)
  })
}

// Some of the troubles begin or end between the first call and the second.
test "only a new revision earns another fetch or send, and each outcome is as if it ran alone" (
  entries: Book,
  troubles: [Troubles; 2],
) {
  expected = with LedgerStore = MemoryStore.new() {
    record_all(entries)
    troubles.map(now => {
      systems = Systems { troubles: now }
      with LedgerStore = systems, ClaimSystem = systems, PolicySystems = systems {
        run_one_by_one()
      }
    })
  }

  with LedgerStore = MemoryStore.new() {
    record_all(entries)
    for round, now in troubles {
      systems = Systems { troubles: now }
      with LedgerStore = systems, ClaimSystem = systems, PolicySystems = systems {
        earlier = all_revisions()
        (fetches_before, sends_before) =
          (ClaimSystem.current_claims.calls.size, PolicySystems.send.calls.size)
        expect rerate.run_pending() == expected[round]

        sent = PolicySystems.send.calls[sends_before..].map(call => call.args.revision)
        expect Set.of(sent).size == sent.size

        made = all_revisions().filter(revision => not earlier.has(revision))
        fetched = ClaimSystem.current_claims.calls[fetches_before..].map(call => call.args.rating)
        for rating in fetched {
          // A revision that the store refused may have had a fetch of its own, but only one.
          is_any_unsaved = expected[round].any(
            outcome => outcome is :failed(trigger, :store_down(_)) and trigger.rating == rating
          )
          expect fetched.count(other => other == rating)
            <= (if is_any_unsaved { 2 } else { 1 })
              + made.count(revision => revision.trigger.rating == rating)
        }
      }
    }
  }
}

fn all_revisions() -> List<Revision> {
  Employer.all.flat_map(employer => rerate.ledger_of(employer.name).revisions.values())
}
