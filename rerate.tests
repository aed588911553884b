import tasks
import ./samples { closing }

with LedgerStore = MemoryStore.new()

test "recording a trigger twice keeps it once" {
  record(closing("T-1"))
  record(closing("T-1"))
  expect ledger_of("acme").pending() == [closing("T-1")]
  expect LedgerStore.save.calls.size == 1
}

test "an id can't be reused with other details, except by another employer" {
  record(closing("T-1", "2027-02-01"))
  expect record(closing("T-1", "2026-09-15")) fails :id_reused
  expect ledger_of("acme").pending() == [closing("T-1", "2027-02-01")]
  expect record(closing("T-1", employer: "bolt")) succeeds
}

test "recording fails if the store doesn't confirm the save" {
  LedgerStore.save.answer_next(each(:down("disk full"), :timed_out, :malformed))
  expect record(closing("T-1")) fails :store_down(_)
}

test "a store that reports a conflict but has nothing newer is an error, and not a loop" {
  LedgerStore.save.answer_next(:conflict)
  expect record(closing("T-1")) fails :wrong_ledger
}

test "another employer's ledger is refused" {
  LedgerStore.load.answer_next(:found(Ledger.new("bolt")))
  expect record(closing("T-1")) fails :wrong_ledger
}

test "triggers that are recorded at the same time are all kept" {
  simulate(only: [], () => {
    _ = tasks.map(["T-1", "T-2", "T-1", "T-3"], id => record(closing(id)))
  })

  expect ledger_of("acme").triggers.keys().sorted() == ["T-1", "T-2", "T-3"]
}
