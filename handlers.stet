part of rerate

// A recorded trigger's rerate, ready to run later. Only the trigger is saved, so after a restart
// its handler is made again from that.
pub type Handler { pub readonly trigger: Trigger, rerate: later fn() -> Revision fails Problem }

// Does what `run` does for this handler's trigger, and is as safe to repeat.
pub fn Handler.run(self) -> Revision fails Problem uses tasks { @rerate() }

// Returns a handler for each trigger whose revision hasn't been accepted yet. Call this and the
// handlers inside one `runs.keeping`, with the providers around that.
pub fn pending_handlers() -> List<Handler> fails Problem
    uses LedgerStore, ClaimSystem, PolicySystems {
  load_pending()
    .map(trigger => Handler { trigger, rerate: () => run(trigger.rating.employer, trigger.id) })
}

pub type Outcome = revised(Revision) | failed(Trigger, Problem)

// Runs each pending handler once. One that fails stays pending, and doesn't stop the rest.
pub fn run_pending() -> List<Outcome> fails Problem uses LedgerStore, ClaimSystem, PolicySystems {
  runs.keeping(() => pending_handlers().map(handler => handler.outcome()))
}

fn Handler.outcome(self) -> Outcome {
  revision = @run() catch problem { return :failed(@trigger, problem) }
  :revised(revision)
}
