// Takes one trigger through the steps of a run, for both `run` and `run_pending`.

part of rerate

// Does what `run` does, but goes by these answers where it can, and adds to them.
fn run_with(edit answers: Answers, employer: EmployerId, id: TriggerId) -> Revision {
  // What's sent and fetched is claimed by the public calls. These two let `run_pending` hand one
  // run's answers on to the next, and still prove what it saves.
  claim answers.are_genuine(old answers)
  claim before LedgerStore.save(changed, version) {
    advances_loaded_ledger(changed, version, old answers)
  }

  // The rest are about this one trigger, so `run_pending` can't claim them of its whole list.
  claim before LedgerStore.load(asked) { asked == employer }
  claim before LedgerStore.save(changed, _) { changed.unsent is none or changed.unsent == id }
  claim if succeeds { is_stored_as_sent(result, employer, id) }
  claim if is_found_withdrawn(id) { fails (:withdrawn | :wrong_ledger) }

  var seen_version: Int? = none
  loop {
    invariant seen_version is none
      or (last LedgerStore.save(_, version) returned (:saved | :conflict)
        and version == seen_version)
    invariant answers.are_genuine(old answers)

    // On its own, a run ends at its first setback, so it only ever fails on a fresh answer. That's
    // how `run` proves that each of its problems has a cause.
    invariant if identical(old answers, Answers {}) {
      answers.have_no_setbacks() and every date, known in answers.ratings {
        if known.unsaved is some(fetch) { fetch.is_latest_for(date) }
      }
    }

    ledger = load(employer, newer_than: seen_version)
    if not ledger.triggers.has(id) { fail Problem.unknown_trigger }
    if ledger.withdrawn.has(id) { fail Problem.withdrawn }
    if ledger.is_finished(id) { return ledger.revisions[id] }

    // If another call saved first, its work stands, and this step is worked out again from there.
    if save(next_step(edit answers, ledger, id), ledger) { answers.forget_unsaved() }
    seen_version = ledger.version()
  }
}

// Sends the unsent revision, even if it's another trigger's, or else makes this trigger's. Returns
// the ledger to save.
fn next_step(edit answers: Answers, ledger: Ledger, id: TriggerId) -> Ledger {
  proved require ledger.is_pending(id)

  claim before PolicySystems.send(revision) { ledger.unsent_revision() == revision }
  claim before fetch_after(loaded, rating) {
    identical(loaded, ledger) and rating.employer == ledger.employer
  }

  claim if succeeds { follows_from_answers(result, ledger, old answers) }
  claim if succeeds { result.unsent is none or result.unsent == id }
  claim answers.are_genuine(old answers)

  // These two keep the last invariant of `run_with`. A step that succeeds has met no setback, and
  // any claims that it keeps are still the latest, as it either fetched them or left them alone.
  claim if succeeds and (old answers).have_no_setbacks() { answers.have_no_setbacks() }
  claim if succeeds and (old answers).are_filed_by_date() {
    every date, known in answers.ratings {
      if known.unsaved is some(fetch) {
        fetch.is_latest_for(date)
          or ((old answers).has_kept(date, fetch)
            and ClaimSystem.current_claims(fetch.rating) never called)
      }
    }
  }

  var changed = copy ledger
  if ledger.unsent_revision() is some(revision) {
    answers.send_once(revision)
    mark_sent(edit changed)
  } else {
    answers.make_revision(edit changed, id)
  }

  changed
}

fn outcome_of(edit answers: Answers, trigger: Trigger) -> Outcome {
  claim result.is_for(trigger)
  claim match result {
    :revised(revision) => run_with(_, trigger.rating.employer, trigger.id) returned revision
    :failed(_, problem) => run_with(_, trigger.rating.employer, trigger.id) failed problem
  }

  revision = run_with(edit answers, trigger.rating.employer, trigger.id) catch problem {
    return :failed(trigger, problem)
  }

  :revised(revision)
}
