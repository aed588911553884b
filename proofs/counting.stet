// Lemmas about how the counted losses change with the claims.

part of counting

pub proof fn better_claims_count_for_less(
  lower: Map<ClaimId, Claim>,
  higher: Map<ClaimId, Claim>,
  plan: SplitPlan,
) {
  require are_no_worse(lower, higher)

  claim primary_total(lower, plan) <= primary_total(higher, plan)
  claim counted_total(lower, plan) <= counted_total(higher, plan)

  better_claims_have_lower_losses(lower, higher)
  limited_sum_grows(
    primary_shares_of(lower, plan),
    primary_shares_of(higher, plan),
    2 * plan.split_point,
    2 * plan.split_point,
  )
  limited_sum_grows(
    whole_shares_of(lower, plan),
    whole_shares_of(higher, plan),
    2 * plan.claim_limit,
    2 * plan.claim_limit,
  )
}

// However many claims an accident has, and however large they grow, it adds no more than its
// limits.
pub proof fn one_accident_adds_at_most_its_limits(
  before: Map<ClaimId, Claim>,
  after: Map<ClaimId, Claim>,
  name: AccidentId,
  plan: SplitPlan,
) {
  require name != "", before.keys() == after.keys()
  require every id, one in after {
    before.get(id) is some(other)
      and (one == other or (one.accident_id == name and other.accident_id == name))
  }

  claim primary_total(after, plan) <= primary_total(before, plan) + 2 * plan.split_point
  claim counted_total(after, plan) <= counted_total(before, plan) + 2 * plan.claim_limit

  one_accident_is_limited(
    primary_shares_of(after, plan),
    primary_shares_of(before, plan),
    :named(name),
    2 * plan.split_point,
  )
  one_accident_is_limited(
    whole_shares_of(after, plan),
    whole_shares_of(before, plan),
    :named(name),
    2 * plan.claim_limit,
  )
}

// The same accidents, in the same order.
spec fn line_up(a: [Share], b: [Share]) -> Bool {
  a.size == b.size and every at, share in a { share.accident == b[at].accident }
}

proof fn same_accidents(a: [Share], b: [Share]) {
  require line_up(a, b)

  claim accidents_in(a) == accidents_in(b)

  if a.size > 0 { same_accidents(a[..a.size - 1], b[..b.size - 1]) }
}

proof fn limited_sum_grows(a: [Share], b: [Share], a_limit: Int, b_limit: Int) {
  require line_up(a, b), a_limit <= b_limit
  require every at, share in a { share.amount <= b[at].amount }

  claim limited_sum(a, a_limit) <= limited_sum(b, b_limit)
}

proof fn one_accident_is_limited(a: [Share], b: [Share], changed: Accident, limit: Int) {
  require line_up(a, b), limit >= 0
  require every at, share in a { share.accident == changed or share.amount <= b[at].amount }

  claim limited_sum(a, limit) <= limited_sum(b, limit) + limit

  spec accidents = accidents_in(a)
  same_accidents(a, b)

  sum_le_but_one(
    accidents,
    changed,
    limit,
    accident => min(accident_sum(a, accident), limit),
    accident => min(accident_sum(b, accident), limit),
  )
}

proof fn sum_le_but_one(
  accidents: [Accident],
  changed: Accident,
  limit: Int,
  f: fn(Accident) -> Int,
  g: fn(Accident) -> Int,
) {
  require every accident in accidents {
    f(accident) <= g(accident) + (if accident == changed { limit } else { 0 })
  }

  claim accidents.sum(f) <= accidents.sum(g) + limit * accidents.count_of(changed)

  if accidents.size > 0 {
    sum_le_but_one(accidents[..accidents.size - 1], changed, limit, f, g)
  }
}

proof fn primary_is_at_most_the_whole(claims: Map<ClaimId, Claim>, plan: SplitPlan) {
  spec primaries = primary_shares_of(claims, plan)
  spec wholes = whole_shares_of(claims, plan)

  claim primaries.sum(share => share.amount) <= wholes.sum(share => share.amount)
  claim wholes.sum(share => share.amount) <= claims.values().sum(each => each.net_loss())
  claim primary_total(claims, plan) <= counted_total(claims, plan)

  limited_sum_grows(primaries, wholes, 2 * plan.split_point, 2 * plan.claim_limit)
}

proof fn limited_totals_add_up(
  accidents: Map<Accident, Totals>,
  claims: Map<ClaimId, Claim>,
  plan: SplitPlan,
) {
  require are_totals_of(accidents, claims, claims.size, plan)

  claim accidents.values().sum(totals => at_most_twice(plan.split_point, totals.primary))
    == primary_total(claims, plan)
  claim accidents.values().sum(totals => at_most_twice(plan.claim_limit, totals.whole))
    == counted_total(claims, plan)
}

proof fn next_share_fits(
  accidents: Map<Accident, Totals>,
  claims: Map<ClaimId, Claim>,
  done: Int,
  plan: SplitPlan,
) {
  require 0 <= done < claims.size, are_totals_of(accidents, claims, done, plan)

  claim every accident: Accident {
    (accidents.get(accident)?.whole else 0) + whole_shares_of(claims, plan)[done].amount
      <= claims.values().sum(each => each.net_loss())
  }

  spec wholes = whole_shares_of(claims, plan)
  primary_is_at_most_the_whole(claims, plan)

  // Without this step, the proof takes a long search.
  prove wholes[..done].sum(share => share.amount) + wholes[done].amount
    <= wholes.sum(share => share.amount)
}
