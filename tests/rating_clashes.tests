// Records triggers for one rating whose details don't agree.

import json
import rerate { Claim, Ledger, Rating, SplitPlan, Trigger, Window }
import rerate { ClaimSystem, LedgerStore, MemoryStore, PolicySystems }
import tasks
import ../samples { acme_plan, day, in_words, one_claim }
import ../samples { closing, usual_rating }
import ./fakes { FakeClaims, FakePolicies, leave_t1_unsent }
import ./stored_ledgers { ledger_with_a_clash }

with LedgerStore = MemoryStore.new(), ClaimSystem = FakeClaims {}, PolicySystems = FakePolicies {}

const with_plan = Rating { ..usual_rating(), plan: acme_plan }
const doubled = Rating { ..usual_rating(), expected_losses: 100_000_00 }
const clash_with_t1 = "trigger T-1 has other details for that rating, so run or withdraw it first"

// Returns "recorded", or the problem in words.
fn record(trigger: Trigger) -> Text {
  rerate.record(trigger) catch problem { return "{problem}" }
  "recorded"
}

fn run_pending() -> List<Text> { rerate.run_pending().map(in_words) }

test "a waiting trigger with an outdated rating can't undo a newer one" {
  ClaimSystem.claims = one_claim(1_500_000_00)
  rerate.record(closing("T-1", claim_id: "C-2"))
  expect rerate.run("acme", "T-1") fails :claim_missing("C-2")

  before = rerate.ledger_of("acme")
  expect record(closing("T-2", with_plan)) == clash_with_t1
  expect rerate.ledger_of("acme") == before

  rerate.withdraw("acme", "T-1")
  rerate.record(closing("T-2", with_plan))
  rerate.record(closing("T-3", with_plan, "C-2"))
  expect run_pending()
    == ["acme T-2: #1, 1.27", "acme T-3: claim C-2 isn't among the rating's claims"]

  ClaimSystem.claims["C-2"] = Claim { valuations: [] }
  expect run_pending() == ["acme T-3: #2, 1.27"]
}

test "any other detail clashes, but not for another employer or effective date" {
  rerate.record(closing("T-1"))
  longer = Window { ..usual_rating().window, last_day: day("2027-01-31") }
  other = each(
    doubled,
    Rating { ..usual_rating(), credibility: 0.5 },
    Rating { ..usual_rating(), window: longer },
  )

  expect record(closing("T-2", other)) == clash_with_t1
  expect record(closing("T-2", Rating { ..other, employer: "bolt" })) == "recorded"
  expect record(closing("T-2", Rating { ..other, effective_date: day("2027-07-01") })) == "recorded"
  expect record(closing("T-3")) == "recorded"
}

test "a maximum is a detail too, and can be added once the earlier trigger has run" {
  plan = SplitPlan { ..acme_plan, maximum_modifier: 1.10 }
  with_maximum = closing("T-2", Rating { ..usual_rating(), plan })
  rerate.record(closing("T-1", with_plan))
  expect record(with_maximum) == clash_with_t1
  expect run_pending() == ["acme T-1: #1, 1.20"]

  expect record(with_maximum) == "recorded"
  expect run_pending() == ["acme T-2: #2, 1.10"]
  expect PolicySystems.received[1].split?.is_lowered_by_maximum == true
}

test "a repeat and a reused id are answered before any clash" {
  for id in ["T-1", "T-3"] { rerate.record(closing(id)) }
  expect rerate.record(closing("T-1")) succeeds
  expect rerate.record(closing("T-1", with_plan)) fails :id_reused
  expect LedgerStore.save.calls.size == 2
}

test "a trigger whose revision is made doesn't clash, even if it's unsent" {
  leave_t1_unsent()
  expect rerate.withdraw("acme", "T-1") fails :already_revised

  expect record(closing("T-2", doubled)) == "recorded"
  expect run_pending() == ["acme T-1: #1, 1.56", "acme T-2: #2, 1.08"]
}

test "a stored ledger with a clash reads, and both of its triggers run" {
  earlier = json.decode<Ledger>(ledger_with_a_clash())
  expect json.encode(earlier) == ledger_with_a_clash() and LedgerStore.save(earlier, 0) is :saved

  for trigger in [closing("T-1"), closing("T-2", with_plan)] { rerate.record(trigger) }
  expect rerate.ledger_of("acme") == earlier
  expect run_pending() == ["acme T-1: #1, 1.56", "acme T-2: #2, 1.20"]
}

test "a new trigger clashes with one or the other of a stored pair that clash" {
  expect LedgerStore.save(json.decode<Ledger>(ledger_with_a_clash()), 0) is :saved
  expect record(closing("T-3", with_plan)) == clash_with_t1
  expect record(closing("T-3")) == clash_with_t1.replace("T-1", "T-2")
}

test "of two clashing triggers that are recorded at once, just one is kept" {
  rivals = [closing("T-1"), closing("T-2", with_plan)]
  answers = simulate(only: [], () => tasks.map(rivals, record))

  [kept] = rerate.ledger_of("acme").pending() else panic("just one is kept")
  refusal = clash_with_t1.replace("T-1", kept.id)
  expect answers == rivals.map(rival => if rival == kept { Text("recorded") } else { refusal })
}
