// Rerates an employer when one of its claims closes or a recovery arrives.

pub module

must only panic explicitly

part answers, handlers, memory_store, ports, run_rules, run_steps

import runs
import tasks
import time { Date }
import ./ledger as ledgers { add_revision, add_trigger, find_clash, mark_sent, mark_withdrawn }
import ./losses
import ./modifier
import ./revision as revisions { Assessment, assess }
import ./split_plan

pub type AccidentId = losses.AccidentId
pub type Cents = losses.Cents
pub type Claim = losses.Claim
pub type ClaimId = losses.ClaimId
pub type Valuation = losses.Valuation

pub type Credibility = modifier.Credibility
pub type ExpectedLosses = modifier.ExpectedLosses
pub type Modifier = modifier.Modifier

pub type SplitPlan = split_plan.SplitPlan

pub type EmployerId = revisions.EmployerId
pub type Event = revisions.Event
pub type Rating = revisions.Rating
pub type Revision = revisions.Revision
pub type RevisionNumber = revisions.RevisionNumber
pub type SplitFigures = revisions.SplitFigures
pub type Trigger = revisions.Trigger
pub type TriggerId = revisions.TriggerId
pub type Window = revisions.Window

pub type Ledger = ledgers.Ledger

pub type Problem =
  | store_down(Text)
  | claim_system_down(Text)
  | policy_systems_down(Text)
  | canceled
  | wrong_ledger
  | id_reused
  | rating_clash(TriggerId)
  | unknown_trigger
  | claim_missing(ClaimId)
  | too_large
  | withdrawn
  | already_revised
  | already_finished

Problem is Shown {
  fn text(self) -> Text {
    match self {
      :store_down(reason) => "the ledger store is unavailable: {reason}"
      :claim_system_down(reason) => "the claim system is unavailable: {reason}"
      :policy_systems_down(reason) => "the policy systems are unavailable: {reason}"
      :canceled => "the work was canceled"
      :wrong_ledger => "the ledger store returned an outdated ledger, or another employer's"
      :id_reused => "the employer already has a different trigger with that id"
      :rating_clash(id) =>
        "trigger {id} has other details for that rating, so run or withdraw it first"
      :unknown_trigger => "that trigger hasn't been recorded"
      :claim_missing(id) => "claim {id} isn't among the rating's claims"
      :too_large => "the losses or the modifier are too large to hold"
      :withdrawn => "that trigger was withdrawn"
      :already_revised => "that trigger's revision has been made, and may have been sent"
      :already_finished => "that trigger's revision has been accepted by the policy systems"
    }
  }
}

// A call that's added later can't go round the claims of these.
claim never uses LedgerStore.save except [record, withdraw, run, run_pending]
claim never uses PolicySystems.send except [run, run_pending]

// Saves a trigger, so that its handler can run later. Recording the same one again does nothing, so
// a call that failed can be repeated.
pub fn record(trigger: Trigger) fails Problem uses LedgerStore, tasks {
  // A save adds just this trigger to what was just loaded, and asks to replace just that version.
  claim before LedgerStore.load(asked) { asked == trigger.rating.employer }
  claim before LedgerStore.save(changed, expected_version) {
    if last LedgerStore.load(_) returned :found(stored) {
      changed.adds_trigger(stored, trigger) and expected_version == stored.version()
    } else {
      last LedgerStore.load(_) returned :missing
        and changed.adds_trigger(Ledger.new(trigger.rating.employer), trigger)
        and expected_version == 0
    }
  }

  // It refuses a trigger only if its id is taken, or it's new and clashes with the one that's
  // named. It then has changed nothing.
  claim if fails problem {
    match problem {
      :id_reused => last LedgerStore.load(_) returned :found(stored)
        and stored.triggers.get(trigger.id) is some(earlier)
        and earlier != trigger
      :rating_clash(id) => last LedgerStore.load(_) returned :found(stored)
        and not stored.triggers.has(trigger.id)
        and stored.clashes(id, trigger)
      else => is_stores_fault(problem, trigger.rating.employer)
    }
  }

  claim if fails (:id_reused | :rating_clash(_)) {
    every LedgerStore.save(_, _) returned answer { answer is :conflict }
  }

  claim if succeeds {
    (last LedgerStore.save(saved, _) returned :saved and saved.triggers.get(trigger.id) == trigger)
      or (last LedgerStore.load(_) returned :found(stored)
        and stored.triggers.get(trigger.id) == trigger)
  }

  var ledger = load(trigger.rating.employer)
  while not ledger.triggers.has(trigger.id) {
    invariant was_just_loaded(ledger) and ledger.employer == trigger.rating.employer

    if find_clash(ledger, trigger) is some(id) { fail Problem.rating_clash(id) }

    var changed = copy ledger
    add_trigger(edit changed, trigger)
    if save(changed, ledger) { return }
    ledger = load(trigger.rating.employer, newer_than: ledger.version())
  }

  if ledger.triggers[trigger.id] != trigger { fail Problem.id_reused }
}

// Withdraws a trigger that has no revision yet, so that it never gets one. Withdrawing it again
// does nothing, so a call that failed can be repeated.
pub fn withdraw(employer: EmployerId, id: TriggerId) fails Problem uses LedgerStore, tasks {
  // A save withdraws just this trigger from what was just loaded, and asks to replace just that
  // version. So it can't succeed beside a run's save of a revision.
  claim before LedgerStore.load(asked) { asked == employer }
  claim before LedgerStore.save(changed, expected_version) {
    last LedgerStore.load(_) returned :found(stored)
      and stored.employer == employer
      and changed.withdraws(stored, id)
      and expected_version == stored.version()
  }

  claim if succeeds {
    (last LedgerStore.save(saved, _) returned :saved and saved.withdrawn.has(id))
      or (last LedgerStore.load(_) returned :found(stored)
        and stored.employer == employer
        and stored.withdrawn.has(id))
  }

  // It refuses only a trigger that's unknown or has a revision, and then has changed nothing.
  claim if fails problem {
    match problem {
      :unknown_trigger => last LedgerStore.load(_) returned :missing
        or (last LedgerStore.load(_) returned :found(stored) and not stored.triggers.has(id))
      :already_revised => last LedgerStore.load(_) returned :found(stored) and stored.unsent == id
      :already_finished =>
        last LedgerStore.load(_) returned :found(stored) and stored.is_finished(id)
      else => is_stores_fault(problem, employer)
    }
  }

  claim if fails (:unknown_trigger | :already_revised | :already_finished) {
    every LedgerStore.save(_, _) returned answer { answer is :conflict }
  }

  var ledger = load(employer)
  while not ledger.withdrawn.has(id) {
    invariant was_just_loaded(ledger) and ledger.employer == employer

    if not ledger.triggers.has(id) { fail Problem.unknown_trigger }
    if ledger.is_finished(id) { fail Problem.already_finished }

    // An unsent revision may have arrived with its answer lost, or be on its way from another
    // worker.
    if ledger.revisions.has(id) { fail Problem.already_revised }

    var changed = copy ledger
    mark_withdrawn(edit changed, id)
    if save(changed, ledger) { return }
    ledger = load(employer, newer_than: ledger.version())
  }
}

// Rerates for one recorded trigger, and returns its revision once the policy systems have accepted
// it. This is safe to repeat after any failure or crash, and to call from several workers at once.
pub fn run(employer: EmployerId, id: TriggerId) -> Revision fails Problem
    uses LedgerStore, ClaimSystem, PolicySystems, tasks {
  claim before LedgerStore.load(asked) { asked == employer }
  claim before PolicySystems.send(revision) { is_due(revision) }
  claim before fetch_after(loaded, rating) { was_just_loaded_for(loaded, rating) }
  claim before LedgerStore.save(changed, version) {
    advances_loaded_ledger(changed, version, Answers {})
  }

  claim before LedgerStore.save(changed, _) { changed.unsent is none or changed.unsent == id }
  claim if succeeds { is_stored_as_sent(result, employer, id) }
  claim if is_found_withdrawn(id) { fails (:withdrawn | :wrong_ledger) }
  claim if fails problem { has_cause(problem, employer, id) }

  var answers = Answers {}
  run_with(edit answers, employer, id)
}

pub type Outcome = revised(Revision) | failed(Trigger, Problem)

// Runs each pending trigger once. One that fails doesn't stop the rest, and stays pending unless it
// has been withdrawn. A send or a fetch that has failed isn't tried again until the next call.
pub fn run_pending() -> List<Outcome> fails Problem
    uses LedgerStore, ClaimSystem, PolicySystems, tasks {
  claim before PolicySystems.send(revision) { is_due(revision) }
  claim before fetch_after(loaded, rating) { was_just_loaded_for(loaded, rating) }
  claim before LedgerStore.save(changed, version) {
    advances_loaded_ledger(changed, version, Answers {})
  }

  claim LedgerStore.pending called
  claim succeeds == (last LedgerStore.pending returned :found(_))
  claim if succeeds {
    last LedgerStore.pending returned :found(listed)
      and run_with.calls.size == listed.size
      and result.size == listed.size
      and every at, outcome in result { outcome.is_for(listed[at]) }
  }

  triggers = load_pending()

  // An employer's answers may hold all its claims, so they're dropped after its last trigger.
  var last_at = Map<EmployerId, Int>()
  for at, trigger in triggers { last_at[trigger.rating.employer] = at }

  // A Handler counts as a task, so using those here would rule out a provider that keeps state and
  // also waits.
  var answers = Map<EmployerId, Answers>(), outcomes = List<Outcome>()
  for done, trigger in triggers {
    invariant every _, kept in answers { kept.are_genuine(Answers {}) }
    invariant run_with.calls.size == done and outcomes.size == done

    employer = trigger.rating.employer
    var own = answers.swap_remove(employer) else Answers {}
    outcomes.push(outcome_of(edit own, trigger))
    if last_at.get(employer) != done { answers[employer] = own }
  }

  outcomes
}

// Returns all that's been recorded for an employer, including its revisions and withdrawals.
pub fn ledger_of(employer: EmployerId) -> Ledger fails Problem uses LedgerStore, tasks {
  claim before LedgerStore.load(asked) { asked == employer }
  claim LedgerStore.load called
  claim if succeeds { result.employer == employer and was_just_loaded(result) }
  claim succeeds
    == (last LedgerStore.load(_) returned :missing
      or (last LedgerStore.load(_) returned :found(stored) and stored.employer == employer))

  load(employer)
}
