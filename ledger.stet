// What's remembered about one employer: its triggers, their revisions, and what has been sent or
// withdrawn.
//
// A recorded trigger first *awaits its revision*. That revision is then *unsent* until the policy
// systems accept it, and the trigger is *finished*. Only one that awaits its revision can be
// *withdrawn* instead. A trigger is *pending* until it's finished or withdrawn.

import json { Json }
import ./losses { Claim, ClaimId }
import ./revision { Assessment, EmployerId, Revision, Trigger, TriggerId, assess, revise }

// Only the newest revision can be unsent, so the policy systems get them in order.
pub type Ledger {
  pub readonly employer: EmployerId,
  pub readonly triggers: Map<TriggerId, Trigger>,
  pub readonly revisions: Map<TriggerId, Revision>,
  pub readonly unsent: TriggerId?,
  pub readonly withdrawn: Set<TriggerId> = Set(),
}
  claim every id, trigger in @triggers { trigger.id == id and trigger.rating.employer == @employer }

  // Each revision is filed under its own trigger, so no trigger has two.
  claim every id, revision in @revisions { @triggers.get(id) == revision.trigger }

  // The policy systems ignore a number that they've had, so no two revisions may share one. The
  // order of the entries can't be relied on for that, since a database may rearrange JSON's keys.
  claim every _, revision in @revisions { revision.number <= @revisions.size }
  claim are_numbered_once(@revisions), "two of its revisions have the same number"
  claim if @unsent is some(id) { @revisions.get(id)?.number == @revisions.size }

  // A withdrawn trigger is kept, and has no revision that could be sent.
  claim every id in @withdrawn { @triggers.has(id) and not @revisions.has(id) },
    "a withdrawn trigger is missing, or has a revision"

// A ledger with nothing withdrawn is stored without that key.
pub Ledger is Json { omits_defaults = true }

pub fn Ledger.new(employer: EmployerId) -> Ledger {
  claim result.employer == employer and result.version() == 0

  Ledger { employer, triggers: Map(), revisions: Map(), unsent: none }
}

// Counts the changes so far. Recording, withdrawing, revising and marking as sent are one each.
pub fn Ledger.version(self) -> Int {
  // The store takes version 0 to mean that it has no ledger.
  claim result >= 0
  claim (result == 0) == (@triggers.is_empty() and @revisions.is_empty())

  @triggers.size + @withdrawn.size + 2 * @revisions.size - (if @unsent is none { 0 } else { 1 })
}

// Returns the pending triggers in the order of `triggers`. That's only the order of recording if
// the store keeps the order of JSON's keys.
pub fn Ledger.pending(self) -> List<Trigger> {
  claim every id, trigger in @triggers {
    result.has(trigger) == not (@is_finished(id) or @withdrawn.has(id))
  }

  claim every trigger in result { @triggers.get(trigger.id) == trigger }

  var pending = List<Trigger>()
  for id, trigger in @triggers {
    if @is_pending(id) { pending.push(trigger) }
  }

  pending
}

internal fn Ledger.is_pending(self, id: TriggerId) -> Bool {
  claim result == (@awaits_revision(id) or @unsent == id)

  not (@is_finished(id) or @withdrawn.has(id)) and @triggers.has(id)
}

internal fn Ledger.awaits_revision(self, id: TriggerId) -> Bool {
  not (@revisions.has(id) or @withdrawn.has(id)) and @triggers.has(id)
}

// Whether the policy systems have accepted this trigger's revision.
pub fn Ledger.is_finished(self, id: TriggerId) -> Bool {
  claim result == (@revisions.get(id) is some(revision) and @unsent_revision() != revision)

  @revisions.has(id) and @unsent != id
}

pub fn Ledger.unsent_revision(self) -> Revision? { @revisions[try @unsent] }

// Returns a trigger that could be revised after this new one, and undo it with outdated details.
pub fn find_clash(ledger: Ledger, new: Trigger) -> TriggerId? {
  require new.rating.employer == ledger.employer

  claim if result is some(id) {
    ledger.clashes(id, new)
  } else {
    every id, _ in ledger.triggers { not ledger.clashes(id, new) }
  }

  for id, earlier in ledger.triggers {
    if earlier.rating.effective_date == new.rating.effective_date
        and earlier.rating != new.rating
        and ledger.awaits_revision(id) {
      return id
    }
  }

  none
}

pub fn add_trigger(edit ledger: Ledger, trigger: Trigger) {
  require trigger.rating.employer == ledger.employer, not ledger.triggers.has(trigger.id)
  proved require every id, _ in ledger.triggers { not ledger.clashes(id, trigger) }

  claim ledger.adds_trigger(old ledger, trigger)
  claim ledger.triggers.get(trigger.id) == trigger and not ledger.is_finished(trigger.id)
  claim identical(ledger, Ledger { ..old ledger, triggers: ledger.triggers })

  ledger.triggers[trigger.id] = trigger
}

pub fn mark_withdrawn(edit ledger: Ledger, id: TriggerId) {
  require ledger.awaits_revision(id)

  claim ledger.withdraws(old ledger, id)

  ledger.withdrawn.add(id)
}

// Makes the trigger's revision from the assessment of these claims.
pub fn add_revision(
  edit ledger: Ledger,
  id: TriggerId,
  claims: Map<ClaimId, Claim>,
  assessment: Assessment,
) {
  require ledger.awaits_revision(id), ledger.unsent is none
  proved require claims.has(ledger.triggers[id].event.claim_id())
  proved require assess(ledger.triggers[id].rating, claims) == assessment

  claim ledger.adds_revision(old ledger, id, claims)

  ledger.revisions[id] = revise(ledger.triggers[id], claims, assessment, ledger.revisions.size + 1)
  ledger.unsent = id
}

pub fn mark_sent(edit ledger: Ledger) {
  require ledger.unsent is not none

  claim ledger.marks_sent(old ledger)

  ledger.unsent = none
}

// This is the next version of that ledger, and has dropped or changed nothing that was in it.
pub spec fn Ledger.follows(self, earlier: Ledger) -> Bool {
  @employer == earlier.employer
    and @version() == earlier.version() + 1
    and (every id, trigger in earlier.triggers { @triggers.get(id) == trigger })
    and (every id, revision in earlier.revisions { @revisions.get(id) == revision })
    and (every id in earlier.withdrawn { @withdrawn.has(id) })
}

// The trigger with this id may still get a revision, from other details of the new one's rating.
pub spec fn Ledger.clashes(self, id: TriggerId, new: Trigger) -> Bool {
  @triggers.get(id) is some(earlier)
    and not @revisions.has(id)
    and not @withdrawn.has(id)
    and earlier.rating.employer == new.rating.employer
    and earlier.rating.effective_date == new.rating.effective_date
    and earlier.rating != new.rating
}

// These four say all that may change from one version of a ledger to the next.

pub spec fn Ledger.adds_trigger(self, earlier: Ledger, trigger: Trigger) -> Bool {
  @follows(earlier)
    and (every id, _ in @triggers { earlier.triggers.has(id) == (id != trigger.id) })
    and @triggers.get(trigger.id) == trigger
    and (every id, _ in earlier.triggers { not earlier.clashes(id, trigger) })
    and identical(@revisions, earlier.revisions)
    and @unsent == earlier.unsent
    and identical(@withdrawn, earlier.withdrawn)
}

pub spec fn Ledger.withdraws(self, earlier: Ledger, id: TriggerId) -> Bool {
  @follows(earlier)
    and identical(self, Ledger { ..earlier, withdrawn: @withdrawn })
    and @withdrawn.has(id)
    and every other in @withdrawn { earlier.withdrawn.has(other) == (other != id) }
}

pub spec fn Ledger.adds_revision(
  self,
  earlier: Ledger,
  id: TriggerId,
  claims: Map<ClaimId, Claim>,
) -> Bool {
  @follows(earlier)
    and identical(@triggers, earlier.triggers)
    and identical(@withdrawn, earlier.withdrawn)
    and earlier.unsent is none
    and @unsent == id
    and (every other, _ in @revisions { earlier.revisions.has(other) == (other != id) })
    and @revisions.get(id) is some(added)
    and added.is_based_on(claims)
    and every _, revision in earlier.revisions { revision.number < added.number }
}

pub spec fn Ledger.marks_sent(self, earlier: Ledger) -> Bool {
  @follows(earlier) and identical(self, Ledger { ..earlier, unsent: none })
}

// Whether the numbers are 1 to n, in any order. Each read of a ledger runs this, so it doesn't
// compare every pair.
fn are_numbered_once(revisions: Map<TriggerId, Revision>) -> Bool {
  claim never panics
  claim result == every id, revision in revisions {
    revision.number <= revisions.size
      and every other_id, other in revisions { id == other_id or revision.number != other.number }
  }

  var is_used = List.filled(revisions.size, false)
  for _, revision in revisions {
    invariant every id, done in revisions {
      _rest.has(id) or (done.number <= revisions.size and is_used[done.number - 1])
    }

    invariant every at, used in is_used {
      if used {
        any id, done in revisions { not _rest.has(id) and done.number == at + 1 }
      }
    }

    invariant every id, done in revisions {
      every other_id, other in revisions {
        _rest.has(id) or _rest.has(other_id) or id == other_id or done.number != other.number
      }
    }

    if revision.number > revisions.size or is_used[revision.number - 1] { return false }
    is_used[revision.number - 1] = true
  }

  true
}
