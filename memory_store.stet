part of rerate

// A LedgerStore for demos and tests. It forgets everything when the program ends.
pub shared type MemoryStore { ledgers: Map<Text, Ledger> }

pub fn MemoryStore.new() -> MemoryStore { MemoryStore { ledgers: Map() } }

pub MemoryStore is LedgerStore {
  fn load(self, employer: Str) -> LedgerStore.load {
    claim match result {
      :found(ledger) => @ledgers.has(employer) and identical(ledger, @ledgers[employer])
      :missing => not @ledgers.has(employer)
      else => false
    }

    if @ledgers.get(employer) is some(ledger) { :found(ledger) } else { :missing }
  }

  fn save(edit self, ledger: Ledger, expected_version: Int) -> LedgerStore.save {
    claim if expected_version == ((old @ledgers).get(ledger.employer)?.version() else 0) {
      result is :saved
        and @ledgers.has(ledger.employer)
        and identical(@ledgers[ledger.employer], ledger)
    } else {
      result is :conflict and identical(@ledgers, old @ledgers)
    }

    claim every other: Text {
      other == ledger.employer or identical(@ledgers.get(other), (old @ledgers).get(other))
    }

    version = @ledgers.get(ledger.employer)?.version() else 0
    if version != expected_version { return :conflict }
    @ledgers[ledger.employer] = ledger
    :saved
  }

  fn pending(self) -> LedgerStore.pending {
    claim result is :found(listed) and every _, ledger in @ledgers {
      every id, trigger in ledger.triggers {
        if ledger.is_pending(id) { listed.has(trigger) }
      }
    }

    claim result is :found(listed) and every trigger in listed {
      any _, ledger in @ledgers { ledger.pending().has(trigger) }
    }

    var triggers = List<Trigger>()
    for _, ledger in @ledgers { triggers.append(ledger.pending()) }
    :found(triggers)
  }
}
