import ./revision { Rating }
import ./samples { closing, one_claim, usual_rating }

fn revise_with_losses(edit ledger: Ledger, id: TriggerId, losses: Int) {
  claims = one_claim(losses)
  assessment = assess(ledger.triggers[id].rating, claims) else panic("those losses are small")
  add_revision(edit ledger, id, claims, assessment)
}

// T-1 is finished, T-2's revision is unsent, and T-3 has none yet.
fn busy_ledger() -> Ledger {
  var ledger = Ledger.new("acme")
  for id in ["T-1", "T-2", "T-3"] { add_trigger(edit ledger, closing(id)) }
  revise_with_losses(edit ledger, "T-1", 25_000_00)
  mark_sent(edit ledger)
  revise_with_losses(edit ledger, "T-2", 12_500_00)
  ledger
}

test "a trigger is pending until its revision has been sent" {
  var ledger = busy_ledger()
  expect ledger.pending() == [closing("T-2"), closing("T-3")] and ledger.version() == 6
  expect ledger.unsent_revision()?.number == 2

  mark_sent(edit ledger)
  expect ledger.pending() == [closing("T-3")] and ledger.version() == 7
  expect ledger.unsent_revision() is none
}

test "only a trigger with no revision awaits one, and an unsent one is pending too" {
  var ledger = busy_ledger()
  add_trigger(edit ledger, closing("T-4"))
  mark_withdrawn(edit ledger, "T-4")
  ids: List<TriggerId> = ["T-1", "T-2", "T-3", "T-4", "never recorded"]
  expect ids.filter(id => ledger.awaits_revision(id)) == ["T-3"]
  expect ids.filter(id => ledger.is_pending(id)) == ["T-2", "T-3"]
}

test "a withdrawn trigger is kept but isn't pending, and counts as a change" {
  var ledger = busy_ledger()
  mark_withdrawn(edit ledger, "T-3")
  expect ledger.pending() == [closing("T-2")] and ledger.version() == 7
  expect ledger.triggers["T-3"] == closing("T-3") and not ledger.is_finished("T-3")
  expect ledger.unsent_revision() == busy_ledger().unsent_revision()
}

// Stores hold this key, so it's written out. If it were renamed, the trigger would be pending
// again.
test "a withdrawal is stored as one more key, and reads back" {
  var ledger = busy_ledger()
  mark_withdrawn(edit ledger, "T-3")
  stored = json.encode(busy_ledger()).trim_suffix("}") + `,"withdrawn":["T-3"]}`
  expect json.encode(ledger) == stored and json.decode<Ledger>(stored) == ledger
}

test "JSON is refused if it withdraws a trigger that's revised or unknown" {
  var ledger = busy_ledger()
  mark_withdrawn(edit ledger, "T-3")
  wrong = each(`["T-1"]`, `["T-2"]`, `["T-3","T-9"]`, `[""]`)
  expect json.try_decode<Ledger>(json.encode(ledger).replace(`["T-3"]`, wrong)) is none
}

test "a ledger reads back from its JSON" {
  expect json.decode<Ledger>(json.encode(busy_ledger())) == busy_ledger()
}

// Stores hold ledgers in this form, so it's written out, with its keys and numbers as a database
// might return them. A renamed `unsent` would read as none, and its revision would never be sent.
test "a ledger reads as a database returns it" {
  trigger = `{"id": "T-1", "date": "2026-09-15", "event": {"claim_closed": "C-1"}, "rating": `
    + `{"window": {"last_day": "2026-12-31", "first_day": "2026-07-01"}, "employer": "acme", `
    + `"credibility": 0.5, "effective_date": "2026-07-01", "expected_losses": 1000000}}`
  revision = `{"losses": 600000, "number": 1, "modifier": 0.8, "applies_from": "2026-07-01", `
    + `"is_retroactive": true, "trigger": `
    + trigger
    + `}`
  stored = `{"unsent": "T-1", "employer": "acme", "triggers": {"T-1": `
    + trigger
    + `}, `
    + `"revisions": {"T-1": `
    + revision
    + `}}`

  var ledger = Ledger.new("acme")
  rating = Rating { ..usual_rating(), expected_losses: 10_000_00, credibility: 0.5 }
  add_trigger(edit ledger, closing("T-1", rating))
  revise_with_losses(edit ledger, "T-1", 6_000_00)
  expect json.decode<Ledger>(stored) == ledger and ledger.version() == 2
}

test "JSON that breaks a ledger's rules is refused" {
  (right, wrong) = each(
    (`"is_retroactive":true`, `"is_retroactive":false`),
    (`"applies_from":"2026-07-01"`, `"applies_from":"2025-07-01"`),
    (`"unsent":"T-2"`, `"unsent":"T-3"`),
    (`"id":"T-2"`, `"id":"T-1"`),
    (`"number":1`, `"number":3`),
    (`"number":1`, `"number":2`),
    (`"number":1`, `"number":0`),
    (`"modifier":0.80`, `"modifier":0.81`),
    (`"modifier":0.80`, `"modifier":-1.08`),
    (`"losses":2500000`, `"losses":2600000`),
    (`"losses":2500000`, `"losses":9223372036854775807`),
    (`"expected_losses":5000000`, `"expected_losses":6000000`),
    (`"expected_losses":5000000`, `"expected_losses":0`),
    (`"credibility":0.4000`, `"credibility":0.6000`),
    (`"credibility":0.4000`, `"credibility":1.4000`),
  )
  saved = json.encode(busy_ledger())
  expect saved.contains(right)
  expect json.try_decode<Ledger>(saved.replace(right, wrong)) is none
}

// The JSON of a ledger whose triggers are all finished, with these numbers on its revisions.
fn numbered(numbers: [Int]) -> Text {
  var ledger = Ledger.new("acme")
  for n in 1..=numbers.size {
    add_trigger(edit ledger, closing("T-{n}"))
    revise_with_losses(edit ledger, "T-{n}", n)
    mark_sent(edit ledger)
  }

  var saved = json.encode(ledger)
  for at, number in numbers {
    losses = `,"losses":` + "{at + 1},"
    saved = saved.replace(`"number":` + "{at + 1}{losses}", `"number":` + "{number}{losses}")
  }

  saved
}

test "stored revisions may be in any order, but have each number once" {
  numbers: List<Int> = [each(1..=4), each(1..=4), each(1..=4)]
  read_back = json.try_decode<Ledger>(numbered(numbers))
  expect (read_back is not none) == (numbers.sorted() == [1, 2, 3])
}

test "JSON that lists two revisions under one trigger is refused" {
  expect json.try_decode<Ledger>(numbered([1, 2]).replace("T-2", "T-1")) is none
}
