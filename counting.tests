import ./samples { acme_plan, claim_of, from_accident, listed, medical }

// The primary and excess losses, with a split point of $15,000 and a claim limit of $200,000.
fn counted(claims: [Claim], plan: SplitPlan = acme_plan) -> (Int, Int) {
  Counted { primary, excess } = count_losses(listed(claims), plan)
  (primary, excess)
}

test "a claim is primary up to the split point, and excess up to the claim limit" {
  expect counted([]) == (0, 0)
  expect counted([claim_of(15_000_00)]) == (15_000_00, 0)
  expect counted([claim_of(15_000_01)]) == (15_000_00, 1)
  expect counted([claim_of(each(200_000_00, 200_000_01))]) == (15_000_00, 185_000_00)
}

test "recoveries come off before the claim limit" {
  expect counted([claim_of(300_000_00, [150_000_00])]) == (15_000_00, 135_000_00)
}

test "a medical-only claim is limited and split first, and each part is rounded down" {
  expect counted([medical(300_000_00)]) == (4_500_00, 55_500_00)
  expect counted([medical(6)], SplitPlan { ..acme_plan, split_point: 3 }) == (0, 0)
}

test "an accident counts for at most twice the claim limit" {
  expect counted(List.filled(3, from_accident("A-1", 180_000_00))) == (30_000_00, 370_000_00)
}

test "primary losses over an accident's limit become excess, and never the other way" {
  expect counted(List.filled(3, from_accident("A-1", 12_000_00))) == (30_000_00, 6_000_00)
  expect counted([from_accident("A-1", 95_000_00), from_accident("A-1", 1_00)])
    == (15_001_00, 80_000_00)
}

test "an accident's limits apply to what's left of its medical-only claims" {
  one = Claim { ..medical(200_000_00), accident_id: "A-1" }
  expect counted(List.filled(3, one)) == (13_500_00, 166_500_00)
  expect counted(List.filled(7, one)) == (30_000_00, 370_000_00)
}

test "claims share an accident only if they have exactly the same id, and it isn't empty" {
  ids: List<Str> = each(["", "", ""], ["A-1", "A-1", "a-1"], ["A-1", "A-1 ", "A-1"])
  expect counted(ids.map(id => from_accident(id, 15_000_00))) == (45_000_00, 0)
  expect counted(List.filled(3, from_accident(" ", 15_000_00))) == (30_000_00, 15_000_00)
}

test "a claim isn't part of an accident that happens to have its id" {
  others = List.filled(2, from_accident("C-1", 15_000_00))
  expect counted([claim_of(15_000_00)] + others) == (45_000_00, 0)
}

test "the largest amounts and limits are exact" {
  largest = Int.max_value()
  plan = SplitPlan { ..acme_plan, split_point: largest, claim_limit: largest }
  expect counted([from_accident("A-1", largest - 1), from_accident("A-1", 1)], plan) == (largest, 0)
  expect counted([medical(largest)], plan) == (2_767_011_611_056_432_742, 0)
}
