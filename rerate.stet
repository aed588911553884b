// Rerates an employer when one of its claims closes or a recovery arrives.

pub module

must only panic explicitly

part memory_store, ports

import ./ledger as ledgers { add_trigger }
import ./losses
import ./modifier
import ./revision as revisions

pub type Cents = losses.Cents
pub type Claim = losses.Claim
pub type ClaimId = losses.ClaimId
pub type Valuation = losses.Valuation

pub type Credibility = modifier.Credibility
pub type ExpectedLosses = modifier.ExpectedLosses
pub type Modifier = modifier.Modifier

pub type EmployerId = revisions.EmployerId
pub type Event = revisions.Event
pub type Rating = revisions.Rating
pub type Revision = revisions.Revision
pub type RevisionNumber = revisions.RevisionNumber
pub type Trigger = revisions.Trigger
pub type TriggerId = revisions.TriggerId
pub type Window = revisions.Window

pub type Ledger = ledgers.Ledger

pub type Problem = store_down(Text) | wrong_ledger | id_reused

Problem is Shown {
  fn text(self) -> Text {
    match self {
      :store_down(reason) => "the ledger store is unavailable: {reason}"
      :wrong_ledger => "the ledger store returned an outdated ledger, or another employer's"
      :id_reused => "the employer already has a different trigger with that id"
    }
  }
}

// Saves a trigger, so that its handler can run later. Recording the same one again does nothing, so
// a call that failed can be repeated.
pub fn record(trigger: Trigger) fails Problem uses LedgerStore {
  claim if succeeds {
    (any LedgerStore.save(saved, _) returned :saved { saved.triggers.get(trigger.id) == trigger })
      or any LedgerStore.load(_) returned :found(stored) {
        stored.triggers.get(trigger.id) == trigger
      }
  }

  var ledger = load(trigger.rating.employer)
  while not ledger.triggers.has(trigger.id) {
    var changed = copy ledger
    add_trigger(edit changed, trigger)
    if save(changed, ledger) { return }
    ledger = load(trigger.rating.employer, newer_than: ledger.version())
  }

  if ledger.triggers[trigger.id] != trigger { fail Problem.id_reused }
}

// Returns all that's been recorded for an employer, including its revisions.
pub fn ledger_of(employer: EmployerId) -> Ledger fails Problem uses LedgerStore { load(employer) }
