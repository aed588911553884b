// What the program has to provide, and the calls that turn its answers into failures.
//
// No operation is `readonly`, since a provider that was held to that couldn't use Postgres or HTTP.

part of rerate

// Keeps one Ledger for each employer. Each `down` here holds a reason, for whoever reads the log.
pub port LedgerStore {
  // Returns what was last saved for this employer.
  load(employer: Str) within 30s -> found(Ledger) | missing | down(Text)

  // Saves the ledger only if the employer's stored one has `expected_version`, which is 0 if there
  // is none. The test and the write have to be one atomic step, since that's what stops two workers
  // from each making a revision.
  save(ledger: Ledger, expected_version: Int) keeps within 30s -> saved | conflict | down(Text)

  // Returns the `pending()` triggers of every stored ledger.
  pending() within 30s -> found(List<Trigger>) | down(Text)
}

pub port ClaimSystem {
  // Returns every claim in this rating's experience period, as it's valued now. One that has been
  // struck from the experience is listed with no valuations.
  current_claims(rating: Rating) within 30s -> found(Map<ClaimId, Claim>) | down(Text)
}

pub port PolicySystems {
  // If an answer is lost, the very same revision is sent again. So accept and ignore one whose
  // number isn't above the last that was applied for its employer.
  send(revision: Revision) within 30s -> accepted | down(Text)
}

const no_answer = "it didn't answer"

// A call that's interrupted by a cancel, or by the caller's own deadline, ends in the same way as
// one that the other system took too long over. Only that one is an outage.
fn unless_canceled(outage: Problem) -> Problem {
  claim result == outage or result is :canceled

  if tasks.is_canceled() { :canceled } else { outage }
}

// Returns the employer's ledger, or an empty one. A caller that comes back after a save passes the
// version that it had, so that a store which never moves on can't keep it in a loop.
fn load(employer: EmployerId, newer_than: Int? = none) -> Ledger {
  claim if succeeds {
    result.employer == employer and if newer_than is some(seen) { result.version() > seen }
  }

  claim if succeeds { was_just_loaded(result) }
  claim if last LedgerStore.load(_) returned :found(_) { succeeds or fails :wrong_ledger }
  claim LedgerStore.load called
  claim before LedgerStore.load(asked) { asked == employer }
  claim if fails problem {
    match problem {
      :store_down(_) =>
        last LedgerStore.load(_) returned answer and answer is not (:found(_) | :missing)
      :canceled => last LedgerStore.load(_) returned :canceled or unless_canceled returned :canceled
      :wrong_ledger => (last LedgerStore.load(_) returned :missing and newer_than is not none)
        or (last LedgerStore.load(_) returned :found(stored)
          and (stored.employer != employer
            or (newer_than is some(seen) and stored.version() <= seen)))
      else => false
    }
  }

  ledger = match LedgerStore.load(employer) {
    :found(stored) => stored
    :missing => Ledger.new(employer)
    :down(reason) => fail Problem.store_down(reason)
    :canceled => fail Problem.canceled
    :timed_out | :malformed | :cut_short(_) => fail unless_canceled(:store_down(no_answer))
  }

  if ledger.employer != employer { fail Problem.wrong_ledger }
  if newer_than is some(seen) and ledger.version() <= seen { fail Problem.wrong_ledger }
  ledger
}

// The store's latest answer was this ledger, or else that it has none and this one is empty. No
// other answer counts, so an outage can't pass for an empty ledger.
spec fn was_just_loaded(ledger: Ledger) -> Bool {
  (last LedgerStore.load(_) returned :found(stored) and identical(stored, ledger))
    or (last LedgerStore.load(_) returned :missing
      and identical(ledger, Ledger.new(ledger.employer)))
}

// The store's latest answer to a load or a save accounts for this problem.
spec fn is_stores_fault(problem: Problem, employer: EmployerId) -> Bool {
  match problem {
    :store_down(_) => (last LedgerStore.load(_) returned answer
        and answer is not (:found(_) | :missing))
      or (last LedgerStore.save(_, _) returned answer and answer is not (:saved | :conflict))
    :canceled => last LedgerStore.load(_) returned :canceled
      or last LedgerStore.save(_, _) returned :canceled
      or unless_canceled returned :canceled
    :wrong_ledger => (last LedgerStore.load(_) returned :found(stored)
        and stored.employer != employer)
      or has_not_moved_on()
    else => false
  }
}

// The store was asked again after the latest save, and had nothing newer than what that save was to
// replace. The load before the save doesn't count, or losing any race could pass for this.
spec fn has_not_moved_on() -> Bool {
  (after LedgerStore.save(_, _) returned _ { LedgerStore.load called })
    and last LedgerStore.save(_, version) returned (:saved | :conflict)
    and (last LedgerStore.load(_) returned :missing
      or (last LedgerStore.load(_) returned :found(stored) and stored.version() <= version))
}

// Returns false if another worker changed the ledger first.
fn save(ledger: Ledger, earlier: Ledger) -> Bool {
  proved require ledger.follows(earlier)

  claim if succeeds and result {
    last LedgerStore.save(saved, _) returned :saved and identical(saved, ledger)
  }

  claim if succeeds and not result {
    every LedgerStore.save(_, _) returned answer { answer is :conflict }
  }

  claim last LedgerStore.save(_, version) returned _ and version == earlier.version()
  claim succeeds == (last LedgerStore.save(_, _) returned (:saved | :conflict))
  claim if fails problem {
    match problem {
      :store_down(_) =>
        last LedgerStore.save(_, _) returned answer and answer is not (:saved | :conflict)
      :canceled =>
        last LedgerStore.save(_, _) returned :canceled or unless_canceled returned :canceled
      else => false
    }
  }

  match LedgerStore.save(ledger, earlier.version()) {
    :saved => true
    :conflict => false
    :down(reason) => fail Problem.store_down(reason)
    :canceled => fail Problem.canceled
    :timed_out | :malformed | :cut_short(_) => fail unless_canceled(:store_down(no_answer))
  }
}

fn load_pending() -> List<Trigger> {
  claim if succeeds {
    last LedgerStore.pending returned :found(listed) and result == listed
  }

  match LedgerStore.pending() {
    :found(triggers) => triggers
    :down(reason) => fail Problem.store_down(reason)
    :canceled => fail Problem.canceled
    :timed_out | :malformed | :cut_short(_) => fail unless_canceled(:store_down(no_answer))
  }
}

fn fetch_claims(rating: Rating) -> Map<ClaimId, Claim> {
  match ClaimSystem.current_claims(rating) {
    :found(claims) => claims
    :down(reason) => fail Problem.claim_system_down(reason)
    :canceled => fail Problem.canceled
    :timed_out | :malformed | :cut_short(_) => fail unless_canceled(:claim_system_down(no_answer))
  }
}

fn send(revision: Revision) {
  match PolicySystems.send(revision) {
    :accepted => {}
    :down(reason) => fail Problem.policy_systems_down(reason)
    :canceled => fail Problem.canceled
    :timed_out | :malformed | :cut_short(_) => fail unless_canceled(:policy_systems_down(no_answer))
  }
}
