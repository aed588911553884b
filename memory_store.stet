part of rerate

// A LedgerStore for demos and tests. It forgets everything when the program ends.
pub shared type MemoryStore { ledgers: Map<Text, Ledger> }

pub fn MemoryStore.new() -> MemoryStore { MemoryStore { ledgers: Map() } }

pub MemoryStore is LedgerStore {
  fn load(self, employer: Str) -> LedgerStore.load {
    if @ledgers.get(employer) is some(ledger) { :found(ledger) } else { :missing }
  }

  fn save(edit self, ledger: Ledger, expected_version: Int) -> LedgerStore.save {
    version = @ledgers.get(ledger.employer)?.version() else 0
    if version != expected_version { return :conflict }
    @ledgers[ledger.employer] = ledger
    :saved
  }

  fn pending(self) -> LedgerStore.pending {
    var triggers = List<Trigger>()
    for _, ledger in @ledgers { triggers.append(ledger.pending()) }
    :found(triggers)
  }
}
