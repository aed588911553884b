// Hands out the pending triggers as handlers, for a caller that chooses when each one runs.

part of rerate

// A recorded trigger's rerate, ready to run later. Only the trigger is saved, so after a restart
// its handler is made again from that.
pub type Handler { pub readonly trigger: Trigger, rerate: later fn() -> Revision fails Problem }

fn Handler.new(trigger: Trigger) -> Handler {
  claim result.trigger == trigger

  Handler {
    trigger,
    rerate: () => {
      // A proof can't follow a call of a later function, so what it does is claimed here.
      claim run(trigger.rating.employer, trigger.id) called
      claim if fails problem { run(trigger.rating.employer, trigger.id) failed problem }
      claim if succeeds {
        run(trigger.rating.employer, trigger.id) returned result
          and result.trigger.rating.employer == trigger.rating.employer
          and result.trigger.id == trigger.id
      }

      run(trigger.rating.employer, trigger.id)
    },
  }
}

// Does what `run` does for this handler's trigger, and is as safe to repeat.
pub fn Handler.run(self) -> Revision fails Problem uses tasks { @rerate() }

// Returns a handler for each trigger that's neither finished nor withdrawn. Call this and the
// handlers inside one `runs.keeping`, with the providers around that.
pub fn pending_handlers() -> List<Handler> fails Problem
    uses LedgerStore, ClaimSystem, PolicySystems, tasks {
  // Only the store's whole list will do, and not one that was cut short.
  claim LedgerStore.pending called
  claim succeeds == (last LedgerStore.pending returned :found(_))
  claim if succeeds {
    last LedgerStore.pending returned :found(listed)
      and result.size == listed.size
      and every at, handler in result { handler.trigger == listed[at] }
  }

  load_pending().map(Handler.new)
}
