// A split plan, which limits large losses and weighs how often they happen above their size.

import ./losses { Cents }
import ./modifier { Credibility, ExpectedLosses, Modifier }

// Its rating also bounds the expected primary losses and the excess credibility.
pub data SplitPlan {
  split_point: Cents,  // A claim's loss is primary up to here, and excess from here on.
  claim_limit: Cents,
  expected_primary: Cents,
  excess_credibility: Credibility,
  maximum_modifier: Modifier? = none,
} where 1 <= split_point <= claim_limit and (maximum_modifier else 1.00) >= 1

// Returns none if an amount or the maximum is out of range.
pub fn SplitPlan.of(
  split_point: Int,
  claim_limit: Int,
  expected_primary: Int,
  excess_credibility: Credibility,
  maximum_modifier: Modifier? = none,
) -> SplitPlan? {
  claim never panics
  claim (result is not none)
    == (1 <= split_point <= claim_limit
      and expected_primary >= 0
      and if maximum_modifier is some(maximum) { maximum.units >= 100 })
  claim if result is some(plan) {
    plan.split_point == split_point
      and plan.claim_limit == claim_limit
      and plan.expected_primary == expected_primary
      and plan.excess_credibility == excess_credibility
      and plan.maximum_modifier == maximum_modifier
  }

  if split_point < 1 or claim_limit < split_point or expected_primary < 0 { return none }
  if maximum_modifier is some(maximum) and maximum < 1 { return none }
  SplitPlan { split_point, claim_limit, expected_primary, excess_credibility, maximum_modifier }
}

// Whether a rating with these expected losses and this credibility can have the plan.
pub fn suits(plan: SplitPlan, expected: ExpectedLosses, credibility: Credibility) -> Bool {
  plan.expected_primary <= expected and plan.excess_credibility <= credibility
}

pub data PlanModifier { modifier: Modifier, is_lowered_by_maximum: Bool }

// Weighs the primary losses by the rating's credibility and the excess by the plan's, each against
// what was expected. Returns none if there's no maximum, and the result is too large to hold.
pub fn modifier_under(
  plan: SplitPlan,
  primary: Cents,
  excess: Cents,
  expected: ExpectedLosses,
  credibility: Credibility,
) -> PlanModifier? {
  require suits(plan, expected, credibility)

  spec exact = split_hundredths(plan, primary, excess, expected, credibility.units)

  claim if result is some(found) {
    is_up_to_maximum(found.modifier, found.is_lowered_by_maximum, exact, plan)
      and found.modifier >= 0
  } else {
    plan.maximum_modifier is none and exact > Int.max_value()
  }

  // Doing better than expected in both parts never costs a surcharge.
  claim if primary <= plan.expected_primary and excess <= expected - plan.expected_primary {
    result is some(found) and found.modifier <= 1
  }

  blended = blend(primary, plan.expected_primary, credibility)
    + blend(excess, expected - plan.expected_primary, plan.excess_credibility)
  divisor = 100 * i128(expected)
  hundredths = (blended + divisor / 2) / divisor
  if plan.maximum_modifier is some(maximum) and hundredths > maximum.units {
    return PlanModifier { modifier: maximum, is_lowered_by_maximum: true }
  }

  PlanModifier { modifier: Modifier.units(try Int.of(hundredths)), is_lowered_by_maximum: false }
}

// The result is in ten-thousandths of a cent, so nothing is rounded.
fn blend(actual: Cents, expected: Cents, credibility: Credibility) -> i128 {
  weight = i128(credibility.units)
  weight * actual + (10_000 - weight) * expected
}

// The same formula as 1 + (Z × (P − expected primary) + W × (X − expected excess)) / expected, with
// Z in ten-thousandths.
pub spec fn split_hundredths(
  plan: SplitPlan,
  primary: Int,
  excess: Int,
  expected: ExpectedLosses,
  weight: Int,
) -> Int {
  surplus = weight * (primary - plan.expected_primary)
    + plan.excess_credibility.units * (excess - (expected - plan.expected_primary))
  100 + (surplus + 50 * expected).floor_div(100 * expected)
}

// The modifier is the lower of `exact` and any maximum, and is marked just if that changed it.
pub spec fn is_up_to_maximum(
  modifier: Modifier,
  is_lowered: Bool,
  exact: Int,
  plan: SplitPlan,
) -> Bool {
  modifier.units
      == (if plan.maximum_modifier is some(maximum) { min(exact, maximum.units) } else { exact })
    and is_lowered == (modifier.units < exact)
}

// When an accident's primary losses fall, its excess may rise by as much. That never costs more,
// but only because the excess credibility is no higher than the rating's.
pub proof fn less_counted_is_never_rated_higher(
  plan: SplitPlan,
  lower: (Int, Int),
  higher: (Int, Int),
  expected: ExpectedLosses,
  credibility: Credibility,
) {
  require suits(plan, expected, credibility)
  require lower.0 <= higher.0, lower.0 + lower.1 <= higher.0 + higher.1

  claim split_hundredths(plan, lower.0, lower.1, expected, credibility.units)
    <= split_hundredths(plan, higher.0, higher.1, expected, credibility.units)
}
