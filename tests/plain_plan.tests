// The split plan, worked out the slow way from its description. It shares no code with the package.

import rerate { Rating, SplitFigures, SplitPlan }

pub data PlainClaim { net: Int, is_medical_only: Bool, accident: Text }

// Returns the modifier in hundredths, and the figures. The amounts have to be small.
pub fn rate_plainly(claims: [PlainClaim], rating: Rating) -> (Int, SplitFigures?) {
  losses = claims.sum(one => one.net)
  expected = rating.expected_losses
  z = rating.credibility.units
  plan = rating.plan else return (hundredths(z * losses + (10_000 - z) * expected, expected), none)

  var primary = 0, excess = 0
  for at, one in claims {
    if one.accident != "" and claims[..at].any(other => other.accident == one.accident) { continue }
    together = if one.accident == "" {
      [copy one]
    } else {
      claims.filter(other => other.accident == one.accident)
    }

    var p = together.sum(each => parts(each, plan).0), x = together.sum(each => parts(each, plan).1)
    if p > 2 * plan.split_point {
      x += p - 2 * plan.split_point
      p = 2 * plan.split_point
    }

    if p + x > 2 * plan.claim_limit { x = 2 * plan.claim_limit - p }
    primary += p
    excess += x
  }

  w = plan.excess_credibility.units
  weighted = z * primary
    + (10_000 - z) * plan.expected_primary
    + w * excess
    + (10_000 - w) * (expected - plan.expected_primary)
  rounded = hundredths(weighted, expected)
  modifier = min(rounded, plan.maximum_modifier?.units else rounded)
  left_out = losses - primary - excess
  (modifier, SplitFigures { primary, excess, left_out, is_lowered_by_maximum: modifier < rounded })
}

fn parts(one: PlainClaim, plan: SplitPlan) -> (Int, Int) {
  tenths = if one.is_medical_only { 3 } else { 10 }
  primary = one.net.clamp(0, plan.split_point)
  excess = one.net.clamp(plan.split_point, plan.claim_limit) - plan.split_point
  (primary * tenths / 10, excess * tenths / 10)
}

fn hundredths(weighted: Int, expected: Int) -> Int {
  weighted.mul_div(100, 10_000 * expected, :half_up) else panic("the amounts are small")
}
