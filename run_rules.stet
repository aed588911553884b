// The terms in which `run` and `run_pending` claim what they send, save and return.

part of rerate

// Only a revision that's already in the store is sent, so a retry can't send a different one.
spec fn is_due(revision: Revision) -> Bool {
  last LedgerStore.load(_) returned :found(stored) and stored.unsent_revision() == revision
}

// This is the ledger of the rating's employer, so a fetch can take its count of revisions from it.
spec fn was_just_loaded_for(ledger: Ledger, rating: Rating) -> Bool {
  was_just_loaded(ledger) and ledger.employer == rating.employer
}

// A save is one step on from the ledger that was just loaded, and asks to replace just that
// version.
spec fn advances_loaded_ledger(changed: Ledger, version: Int, earlier: Answers) -> Bool {
  last LedgerStore.load(_) returned :found(stored)
    and version == stored.version()
    and follows_from_answers(changed, stored, earlier)
}

// A revision is only marked as sent once the policy systems have accepted it. A new one is made
// from claims that were fetched for its rating, when the ledger already had as many revisions as
// now. An answer among `earlier` counts too, so the public calls claim this with none.
spec fn follows_from_answers(changed: Ledger, stored: Ledger, earlier: Answers) -> Bool {
  changed.follows(stored)
    and if stored.unsent_revision() is some(due) {
      changed.marks_sent(stored) and (was_accepted(due) or earlier.accepted == due)
    } else {
      (any fetch_after(_, _) returned fetch { fetch.gives(changed, stored) })
        or any _, known in earlier.ratings {
          known.unsaved is some(fetch) and fetch.gives(changed, stored)
        }
    }
}

spec fn Fetch.gives(self, changed: Ledger, stored: Ledger) -> Bool {
  changed.unsent is some(id)
    and @rating == stored.triggers.get(id)?.rating
    and @revision_count == stored.revisions.size
    and changed.adds_revision(stored, id, @claims)
}

spec fn was_accepted(revision: Revision) -> Bool {
  any PolicySystems.send(sent) returned :accepted { sent == revision }
}

// Each answer that could lead to a save was really given, or was among these earlier ones.
spec fn Answers.are_genuine(self, earlier: Answers) -> Bool {
  (if @accepted is some(revision) { was_accepted(revision) or earlier.accepted == revision })
    and every date, known in @ratings {
      if known.unsaved is some(fetch) {
        (any fetch_after(_, _) returned made { identical(made, fetch) })
          or earlier.has_kept(date, fetch)
      }
    }
}

spec fn Answers.has_kept(self, date: Date, fetch: Fetch) -> Bool {
  @ratings.get(date)?.unsaved is some(kept) and identical(kept, fetch)
}

spec fn Answers.are_filed_by_date(self) -> Bool {
  every date, known in @ratings {
    if known.unsaved is some(fetch) { fetch.rating.effective_date == date }
  }
}

// Nothing here would fail a run before it had asked for itself.
spec fn Answers.have_no_setbacks(self) -> Bool {
  @failed_sends.is_empty()
    and every _, known in @ratings { known.outage is none and known.stuck_on is none }
}

spec fn is_stored_as_sent(revision: Revision, employer: EmployerId, id: TriggerId) -> Bool {
  last LedgerStore.load(_) returned :found(stored)
    and stored.employer == employer
    and stored.is_finished(id)
    and stored.revisions[id] == revision
}

spec fn is_found_withdrawn(id: TriggerId) -> Bool {
  last LedgerStore.load(_) returned :found(stored) and stored.withdrawn.has(id)
}

spec fn Fetch.is_latest_for(self, date: Date) -> Bool {
  @rating.effective_date == date
    and last ClaimSystem.current_claims(@rating) returned :found(listed)
    and identical(listed, @claims)
}

// A run never fails without cause. So a trigger is only called unknown on the store's word.
spec fn has_cause(problem: Problem, employer: EmployerId, id: TriggerId) -> Bool {
  match problem {
    :unknown_trigger => last LedgerStore.load(_) returned :missing
      or (last LedgerStore.load(_) returned :found(stored) and not stored.triggers.has(id))
    :withdrawn => is_found_withdrawn(id)
    :claim_missing(missing) => last LedgerStore.load(_) returned :found(stored)
      and stored.triggers.get(id) is some(trigger)
      and not stored.revisions.has(id)
      and missing == trigger.event.claim_id()
      and last ClaimSystem.current_claims(trigger.rating) returned :found(claims)
      and not claims.has(missing)
    :too_large => last LedgerStore.load(_) returned :found(stored)
      and stored.triggers.get(id) is some(trigger)
      and last ClaimSystem.current_claims(trigger.rating) returned :found(claims)
      and claims.has(trigger.event.claim_id())
      and assess(trigger.rating, claims) is none
    :claim_system_down(_) =>
      last ClaimSystem.current_claims(_) returned answer and answer is not :found(_)
    :policy_systems_down(_) =>
      last PolicySystems.send(_) returned answer and answer is not :accepted
    :canceled => is_stores_fault(problem, employer)
      or last ClaimSystem.current_claims(_) returned :canceled
      or last PolicySystems.send(_) returned :canceled
    else => is_stores_fault(problem, employer)
  }
}

spec fn Outcome.is_for(self, trigger: Trigger) -> Bool {
  match self {
    :revised(revision) => revision.trigger.rating.employer == trigger.rating.employer
      and revision.trigger.id == trigger.id
    :failed(named, _) => named == trigger
  }
}
