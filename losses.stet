// Adds up an employer's losses from its claims.

import maps
import time { Date }

pub type Cents = Int where it >= 0
pub type ClaimId = Text
pub type AccidentId = Text

// What a claim was thought to cost on one day: all that had been paid, plus what was reserved.
pub data Valuation { date: Date, incurred: Cents }

// The valuations may be in any order of dates. Of two on one day, the later in the list corrects
// the earlier.
pub data Claim {
  valuations: List<Valuation>,
  recoveries: List<Cents> = [],

  // Only a split plan looks at these two.
  is_medical_only: Bool = false,
  accident_id: AccidentId? = none,  // With none or an empty one, it's an accident by itself.
}

// Returns the sum of the claims' net losses, or none if that doesn't fit in an Int.
pub fn total_losses(claims: Map<ClaimId, Claim>) -> Cents? {
  spec exact = claims.values().sum(each => each.net_loss())

  claim if result is some(total) { total == exact } else { exact > Int.max_value() }

  // A recovery on one claim never cancels the loss on another.
  claim if result is some(total) {
    every _, each in claims { total >= each.net_loss() }
  }

  total = try Int.of(maps.sum(claims, each => each.net_loss()))
  Cents(total)
}

// Returns the latest incurred amount minus the recoveries, and never less than zero.
pub fn Claim.net_loss(self) -> Cents {
  claim result == max(@latest_incurred() - @recoveries.sum(), 0)

  var left = @latest_incurred()
  for recovery in @recoveries { left = max(left - recovery, 0) }

  left
}

// A claim that hasn't been valued yet has incurred nothing.
pub fn Claim.latest_incurred(self) -> Cents {
  claim if @valuations.is_empty() { result == 0 }
  claim every at, valuation in @valuations {
    if is_latest(@valuations, at) { result == valuation.incurred }
  }

  if @valuations.is_empty() { return 0 }
  var latest = 0
  for at, valuation in @valuations {
    invariant every i in 0..at { @valuations[i].date <= @valuations[latest].date }

    if valuation.date >= @valuations[latest].date { latest = at }
  }

  @valuations[latest].incurred
}

// No valuation has a later date than this one, and none after it in the list has the same date.
spec fn is_latest(valuations: [Valuation], at: Int) -> Bool {
  0 <= at < valuations.size and every i, other in valuations {
    if i <= at { other.date <= valuations[at].date } else { other.date < valuations[at].date }
  }
}

// Both list the same claims in the same order, with the same marks. In the first, no claim's latest
// valuation is higher, and none has less recovered.
pub spec fn are_no_worse(lower: Map<ClaimId, Claim>, higher: Map<ClaimId, Claim>) -> Bool {
  lower.keys() == higher.keys() and every id, one in lower {
    higher.get(id) is some(other)
      and one.is_medical_only == other.is_medical_only
      and one.accident_id == other.accident_id
      and one.latest_incurred() <= other.latest_incurred()
      and one.recoveries.sum() >= other.recoveries.sum()
  }
}

pub proof fn better_claims_have_lower_losses(
  lower: Map<ClaimId, Claim>,
  higher: Map<ClaimId, Claim>,
) {
  require are_no_worse(lower, higher)

  claim every at, one in lower.values() { one.net_loss() <= higher.values()[at].net_loss() }
  claim lower.values().sum(each => each.net_loss()) <= higher.values().sum(each => each.net_loss())
}
