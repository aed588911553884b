import ./samples { acme_plan }

fn is_accepted(split_point: Int, claim_limit: Int, expected: Int, maximum: Modifier?) -> Bool {
  SplitPlan.of(split_point, claim_limit, expected, 0.1, maximum) is not none
}

test is_accepted {
  1, 1, 0, none  => true
  0, 1, 0, none  => false
  2, 1, 0, none  => false
  1, 1, -1, none => false
  1, 1, 0, 1.00  => true
  1, 1, 0, 0.99  => false
}

expect SplitPlan.of(15_000_00, 200_000_00, 20_000_00, 0.1) == acme_plan
