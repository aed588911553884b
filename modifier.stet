// Computes an experience modifier from losses.

import ./losses { Cents }

// The factor that scales a premium. At 1.00, the employer pays the manual rate.
pub type Modifier = Decimal(2)

// The losses that an average employer of the same size and trade would have, in cents.
pub type ExpectedLosses = Int where it >= 1

// How much weight the employer's own losses get, beside the expected ones.
pub type Credibility = Decimal(4) where 0 <= it <= 1

// Takes ten-thousandths, so 4000 is 0.4. Returns none if that isn't from 0 to 1.
pub fn Credibility.of_units(units: Int) -> Credibility? {
  claim never panics
  claim (result is not none) == (0 <= units <= 10_000)
  claim if result is some(credibility) { credibility.units == units }

  if units < 0 or units > 10_000 { return none }
  Credibility.units(units)
}

type FourPlaces = Decimal(4)

// Reads text such as "0.4". Returns none if it isn't a number from 0 to 1, or needs rounding.
pub fn Credibility.read(text: Str) -> Credibility? {
  claim never panics

  Credibility.of_units((try FourPlaces.read(text)).units)
}

// Returns (Z × losses + (1 − Z) × expected) / expected, where Z is the credibility, rounded half up
// to two places. Returns none if that's too large for a Modifier.
pub fn modifier_for(
  losses: Cents,
  expected: ExpectedLosses,
  credibility: Credibility,
) -> Modifier? {
  spec exact = rounded_hundredths(losses, expected, credibility.units)

  claim if result is some(modifier) { modifier.units == exact } else { exact > Int.max_value() }

  // Doing better than expected never costs a surcharge, and doing worse never earns a discount.
  claim if losses <= expected { result is some(modifier) and 0 <= modifier <= 1 }
  claim if losses >= expected and result is some(modifier) { modifier >= 1 }

  weight = i128(credibility.units)
  blended = weight * losses + (10_000 - weight) * expected
  divisor = 100 * i128(expected)
  Modifier.units(try Int.of((blended + divisor / 2) / divisor))
}

// The same formula as 1 + Z × (losses − expected) / expected, with Z in ten-thousandths.
pub spec fn rounded_hundredths(losses: Int, expected: ExpectedLosses, weight: Int) -> Int {
  100 + (weight * (losses - expected) + 50 * expected).floor_div(100 * expected)
}

pub proof fn lower_losses_never_raise_the_modifier(
  lower: Cents,
  higher: Cents,
  expected: ExpectedLosses,
  credibility: Credibility,
) {
  require lower <= higher

  claim if modifier_for(higher, expected, credibility) is some(before) {
    modifier_for(lower, expected, credibility) is some(after) and after <= before
  }
}
