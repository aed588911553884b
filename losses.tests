import ./samples { claim_of, valued }

fn total_of(claims: [Claim]) -> Cents? {
  var by_id = Map<ClaimId, Claim>()
  for at, one in claims { by_id["C-{at}"] = one }
  total_losses(by_id)
}

test "losses are what was incurred minus what was recovered" {
  expect total_of([claim_of(1_000_00, [100_00, 50_01]), claim_of(20_00)]) == 869_99
}

test "a large recovery on one claim doesn't cancel another claim" {
  expect total_of([claim_of(100_00, [900_00]), claim_of(500_00)]) == 500_00
}

test "the latest valuation counts, wherever it is in the list" {
  valuations = [valued("2026-03-01", 900), valued("2026-09-01", 400), valued("2025-12-31", 700)]
  expect total_of([Claim { valuations }]) == 400
}

test "a second valuation on one day corrects the first" {
  valuations = [valued("2026-03-01", 900), valued("2026-03-01", 400), valued("2026-01-01", 700)]
  expect total_of([Claim { valuations }]) == 400
}

test "there are no losses without claims or valuations" {
  expect total_of([]) == 0
  expect total_of([Claim { valuations: [], recoveries: [500] }]) == 0
}

test "the largest amounts are exact, or else refused" {
  largest = Int.max_value()
  expect total_of([claim_of(largest, [largest, largest])]) == 0
  expect total_of([claim_of(largest - 1), claim_of(1)]) == largest
  expect total_of([claim_of(largest), claim_of(1)]) is none
}

test "the total agrees with sorting and adding up" (claims: List<Claim>) {
  var expected: i128 = 0
  for one in claims {
    var net: i128 = one.valuations.sorted_by(valuation => valuation.date).last()?.incurred else 0
    for recovery in one.recoveries { net -= recovery }
    if net > 0 { expected += net }
  }

  expect total_of(claims).map(total => Int(total)) == Int.of(expected)
}
