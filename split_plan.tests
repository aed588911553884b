import ./samples { acme_plan }

fn is_accepted(split_point: Int, claim_limit: Int, expected: Int, maximum: Modifier?) -> Bool {
  SplitPlan.of(split_point, claim_limit, expected, 0.1, maximum) is not none
}

test is_accepted {
  1, 1, 0, none  => true
  0, 1, 0, none  => false
  2, 1, 0, none  => false
  1, 1, -1, none => false
  1, 1, 0, 1.00  => true
  1, 1, 0, 0.99  => false
}

expect SplitPlan.of(15_000_00, 200_000_00, 20_000_00, 0.1) == acme_plan

// Acme's modifier, and whether the maximum lowered it.
fn rated(primary: Cents, excess: Cents, maximum_modifier: Modifier?) -> (Modifier, Bool)? {
  plan = SplitPlan { ..acme_plan, maximum_modifier }
  found = try modifier_under(plan, primary, excess, 50_000_00, 0.4)
  (found.modifier, found.is_lowered_by_maximum)
}

test rated {
  0, 0, none                 => (0.78, false)
  20_000_00, 30_000_00, none => (1.00, false)
  30_000_00, 90_000_00, none => (1.20, false)
  100_000_00, 0, 1.57        => (1.57, true)
  100_000_00, 0, 1.58        => (1.58, false)
  0, 0, 1.00                 => (0.78, false)
}

test "the modifier is rounded once, half up, before it's compared with the maximum" {
  // Each part adds 0.0025.
  expect rated(312_50, 1_250_00, none) == (0.79, false)
  expect rated(312_50, 1_249_99, none) == (0.78, false)
  expect rated(100_624_99, 0, 1.58) == (1.58, false)
  expect rated(100_625_00, 0, 1.58) == (1.58, true)
}

test "a modifier that's too large to hold is the maximum, or else refused" {
  largest = Int.max_value()
  plan = SplitPlan { ..acme_plan, expected_primary: 0, excess_credibility: 1 }
  expect modifier_under(plan, largest, 0, 100, 1)?.modifier == Modifier.units(largest)
  expect modifier_under(plan, largest, 1, 100, 1) is none

  modifier = each(1.00, Modifier.units(largest))
  expect modifier_under(SplitPlan { ..plan, maximum_modifier: modifier }, largest, largest, 1, 1)
    == PlanModifier { modifier, is_lowered_by_maximum: true }
}
