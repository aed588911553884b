// A split plan, which limits large losses and weighs how often they happen above their size.

import ./losses { Cents }
import ./modifier { Credibility, ExpectedLosses, Modifier }

// Its rating also bounds the expected primary losses and the excess credibility.
pub data SplitPlan {
  split_point: Cents,  // A claim's loss is primary up to here, and excess from here on.
  claim_limit: Cents,
  expected_primary: Cents,
  excess_credibility: Credibility,
  maximum_modifier: Modifier? = none,
} where 1 <= split_point <= claim_limit and (maximum_modifier else 1.00) >= 1

// Returns none if an amount or the maximum is out of range.
pub fn SplitPlan.of(
  split_point: Int,
  claim_limit: Int,
  expected_primary: Int,
  excess_credibility: Credibility,
  maximum_modifier: Modifier? = none,
) -> SplitPlan? {
  claim never panics
  claim (result is not none)
    == (1 <= split_point <= claim_limit
      and expected_primary >= 0
      and if maximum_modifier is some(maximum) { maximum.units >= 100 })
  claim if result is some(plan) {
    plan.split_point == split_point
      and plan.claim_limit == claim_limit
      and plan.expected_primary == expected_primary
      and plan.excess_credibility == excess_credibility
      and plan.maximum_modifier == maximum_modifier
  }

  if split_point < 1 or claim_limit < split_point or expected_primary < 0 { return none }
  if maximum_modifier is some(maximum) and maximum < 1 { return none }
  SplitPlan { split_point, claim_limit, expected_primary, excess_credibility, maximum_modifier }
}

// Whether a rating with these expected losses and this credibility can have the plan.
pub fn suits(plan: SplitPlan, expected: ExpectedLosses, credibility: Credibility) -> Bool {
  plan.expected_primary <= expected and plan.excess_credibility <= credibility
}

pub data PlanModifier { modifier: Modifier, is_lowered_by_maximum: Bool }

// Weighs the primary losses by the rating's credibility and the excess by the plan's, each against
// what was expected. Returns none if there's no maximum, and the result is too large to hold.
pub fn modifier_under(
  plan: SplitPlan,
  primary: Cents,
  excess: Cents,
  expected: ExpectedLosses,
  credibility: Credibility,
) -> PlanModifier? {
  require suits(plan, expected, credibility)

  blended = blend(primary, plan.expected_primary, credibility)
    + blend(excess, expected - plan.expected_primary, plan.excess_credibility)
  divisor = 100 * i128(expected)
  hundredths = (blended + divisor / 2) / divisor
  if plan.maximum_modifier is some(maximum) and hundredths > maximum.units {
    return PlanModifier { modifier: maximum, is_lowered_by_maximum: true }
  }

  PlanModifier { modifier: Modifier.units(try Int.of(hundredths)), is_lowered_by_maximum: false }
}

// The result is in ten-thousandths of a cent, so nothing is rounded.
fn blend(actual: Cents, expected: Cents, credibility: Credibility) -> i128 {
  weight = i128(credibility.units)
  weight * actual + (10_000 - weight) * expected
}
