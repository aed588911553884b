part of rerate

// A recorded trigger's rerate, ready to run later. Only the trigger is saved, so after a restart
// its handler is made again from that.
pub type Handler { pub readonly trigger: Trigger, rerate: later fn() -> Revision fails Problem }

fn Handler.new(trigger: Trigger) -> Handler {
  claim result.trigger == trigger

  Handler {
    trigger,
    rerate: () => {
      // A proof can't follow a call of a later function, so what it does is claimed here.
      claim run(trigger.rating.employer, trigger.id) called
      claim if fails problem { run(trigger.rating.employer, trigger.id) failed problem }
      claim if succeeds {
        run(trigger.rating.employer, trigger.id) returned result
          and result.trigger.rating.employer == trigger.rating.employer
          and result.trigger.id == trigger.id
      }

      run(trigger.rating.employer, trigger.id)
    },
  }
}

// Does what `run` does for this handler's trigger, and is as safe to repeat.
pub fn Handler.run(self) -> Revision fails Problem uses tasks { @rerate() }

// Returns a handler for each trigger that's neither finished nor withdrawn. Call this and the
// handlers inside one `runs.keeping`, with the providers around that.
pub fn pending_handlers() -> List<Handler> fails Problem
    uses LedgerStore, ClaimSystem, PolicySystems, tasks {
  // Only the store's whole list will do, and not one that was cut short.
  claim LedgerStore.pending called
  claim succeeds == (last LedgerStore.pending returned :found(_))
  claim if succeeds {
    last LedgerStore.pending returned :found(listed)
      and result.size == listed.size
      and every at, handler in result { handler.trigger == listed[at] }
  }

  load_pending().map(Handler.new)
}

pub type Outcome = revised(Revision) | failed(Trigger, Problem)

// Runs each pending trigger once. One that fails doesn't stop the rest, and stays pending unless it
// has been withdrawn. A send or a fetch that has failed isn't tried again until the next call.
pub fn run_pending() -> List<Outcome> fails Problem
    uses LedgerStore, ClaimSystem, PolicySystems, tasks {
  claim before PolicySystems.send(revision) { is_due(revision) }
  claim before fetch_after(loaded, rating) { is_counted_afresh(loaded, rating) }
  claim before LedgerStore.save(changed, version) { is_next_step(changed, version, Answers {}) }

  claim LedgerStore.pending called
  claim succeeds == (last LedgerStore.pending returned :found(_))
  claim if succeeds {
    last LedgerStore.pending returned :found(listed)
      and run_with.calls.size == listed.size
      and result.size == listed.size
      and every at, outcome in result { outcome.is_for(listed[at]) }
  }

  triggers = load_pending()

  // An employer's answers may hold all its claims, so they're dropped after its last trigger.
  var last_at = Map<EmployerId, Int>()
  for at, trigger in triggers { last_at[trigger.rating.employer] = at }

  // A Handler counts as a task, so using those here would rule out a provider that keeps state and
  // also waits.
  var answers = Map<EmployerId, Answers>(), outcomes = List<Outcome>()
  for done, trigger in triggers {
    invariant every _, kept in answers { kept.are_genuine(Answers {}) }
    invariant run_with.calls.size == done and outcomes.size == done

    employer = trigger.rating.employer
    var own = answers.swap_remove(employer) else Answers {}
    outcomes.push(outcome_of(edit own, trigger))
    if last_at.get(employer) != done { answers[employer] = own }
  }

  outcomes
}

fn outcome_of(edit answers: Answers, trigger: Trigger) -> Outcome {
  claim result.is_for(trigger)
  claim match result {
    :revised(revision) => run_with(_, trigger.rating.employer, trigger.id) returned revision
    :failed(_, problem) => run_with(_, trigger.rating.employer, trigger.id) failed problem
  }

  revision = run_with(edit answers, trigger.rating.employer, trigger.id) catch problem {
    return :failed(trigger, problem)
  }

  :revised(revision)
}

spec fn Outcome.is_for(self, trigger: Trigger) -> Bool {
  match self {
    :revised(revision) => revision.trigger.rating.employer == trigger.rating.employer
      and revision.trigger.id == trigger.id
    :failed(named, _) => named == trigger
  }
}
