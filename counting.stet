// Counts an employer's losses under a split plan.

part proofs/counting

import maps
import ./losses { AccidentId, Cents, Claim, ClaimId, are_no_worse, better_claims_have_lower_losses }
import ./split_plan { SplitPlan }

// The losses that count. The rest are left out.
pub data Counted { primary: Cents, excess: Cents }

// The two kinds of id are kept apart, since an accident's may be the same text as a claim's.
type Accident = named(AccidentId) | of_one_claim(ClaimId)

// What an accident's claims come to, before its limits. The whole is primary and excess together.
data Totals { primary: Cents = 0, whole: Cents = 0 }

pub fn count_losses(claims: Map<ClaimId, Claim>, plan: SplitPlan) -> Counted {
  proved require claims.values().sum(each => each.net_loss()) <= Int.max_value()

  claim never panics
  claim result.primary == primary_total(claims, plan)
  claim result.primary + result.excess == counted_total(claims, plan)

  // Nothing is counted that wasn't lost.
  claim result.primary + result.excess <= claims.values().sum(each => each.net_loss())

  proof primary_is_at_most_the_whole(claims, plan)
  var accidents = Map<Accident, Totals>()
  for id, each in claims {
    spec done = claims.size - _rest.size()

    invariant are_totals_of(accidents, claims, done, plan)

    // This shows that no total can overflow.
    proof next_share_fits(accidents, claims, done, plan)
    Counted { primary, excess } = count_claim(each, plan)
    edit totals = accidents.get_or_insert(accident_of(id, each), Totals {})
    totals.primary += primary
    totals.whole += primary + excess
  }

  proof limited_totals_add_up(accidents, claims, plan)

  // The excess has no limit of its own. It's what's left of the limited whole, and that's how
  // primary losses that are over an accident's limit become excess.
  primary = maps.sum(accidents, totals => at_most_twice(plan.split_point, totals.primary))
  whole = maps.sum(accidents, totals => at_most_twice(plan.claim_limit, totals.whole))
  Counted { primary: Cents(primary), excess: Cents(whole - primary) }
}

fn at_most_twice(limit: Cents, amount: Cents) -> Cents { Cents(min(i128(amount), 2 * i128(limit))) }

fn accident_of(id: ClaimId, one: Claim) -> Accident {
  claim match result {
    :named(name) => one.accident_id == name and name != ""
    :of_one_claim(own) => own == id and (one.accident_id is none or one.accident_id == "")
  }

  if one.accident_id is some(name) and not name.is_empty() {
    :named(name)
  } else {
    :of_one_claim(id)
  }
}

// What a claim counts for, before its accident's limits.
fn count_claim(one: Claim, plan: SplitPlan) -> Counted {
  spec percent = if one.is_medical_only { 30 } else { 100 }
  spec above_split = max(min(one.net_loss(), plan.claim_limit) - plan.split_point, 0)

  claim result.primary == min(one.net_loss(), plan.split_point) * percent / 100
  claim result.excess == above_split * percent / 100
  claim result.primary + result.excess <= min(one.net_loss(), plan.claim_limit)

  limited = min(one.net_loss(), plan.claim_limit)
  primary = min(limited, plan.split_point)
  excess = limited - primary
  if not one.is_medical_only { return Counted { primary, excess } }
  Counted { primary: medical_part(primary), excess: medical_part(excess) }
}

fn medical_part(amount: Cents) -> Cents { Cents(i128(amount) * 30 / 100) }

// What one claim adds to its accident. Only the claims and proofs use these.
data Share { accident: Accident, amount: Cents }

pub spec fn primary_total(claims: Map<ClaimId, Claim>, plan: SplitPlan) -> Int {
  limited_sum(primary_shares_of(claims, plan), 2 * plan.split_point)
}

// The primary and excess losses together.
pub spec fn counted_total(claims: Map<ClaimId, Claim>, plan: SplitPlan) -> Int {
  limited_sum(whole_shares_of(claims, plan), 2 * plan.claim_limit)
}

spec fn primary_shares_of(claims: Map<ClaimId, Claim>, plan: SplitPlan) -> [Share] {
  claims.entry_list().map(entry => Share {
    accident: accident_of(entry.key, entry.value),
    amount: count_claim(entry.value, plan).primary,
  })
}

spec fn whole_shares_of(claims: Map<ClaimId, Claim>, plan: SplitPlan) -> [Share] {
  claims.entry_list().map(entry => Share {
    accident: accident_of(entry.key, entry.value),
    amount: count_claim(entry.value, plan).primary + count_claim(entry.value, plan).excess,
  })
}

// These are the accidents of the first `count` claims, in order, each with the sums of its shares.
spec fn are_totals_of(
  accidents: Map<Accident, Totals>,
  claims: Map<ClaimId, Claim>,
  count: Int,
  plan: SplitPlan,
) -> Bool {
  primaries = primary_shares_of(claims, plan)[..count]
  wholes = whole_shares_of(claims, plan)[..count]
  accidents.keys() == accidents_in(primaries)
    and accidents.keys() == accidents_in(wholes)
    and accidents.values().sum(totals => totals.whole) == wholes.sum(share => share.amount)
    and (every _, totals in accidents { totals.primary <= totals.whole })
    and every accident: Accident {
      (accidents.get(accident)?.primary else 0) == accident_sum(primaries, accident)
        and (accidents.get(accident)?.whole else 0) == accident_sum(wholes, accident)
    }
}

spec fn limited_sum(shares: [Share], limit: Int) -> Int {
  accidents_in(shares).sum(accident => min(accident_sum(shares, accident), limit))
}

spec fn accident_sum(shares: [Share], accident: Accident) -> Int {
  shares.sum(share => if share.accident == accident { share.amount } else { 0 })
}

// Lists each accident once.
spec fn accidents_in(shares: [Share]) -> [Accident] {
  claim every share in shares { result.has(share.accident) }
  claim every accident in result { result.count_of(accident) == 1 }

  last = shares.last() else return []
  earlier = accidents_in(shares[..shares.size - 1])
  if earlier.has(last.accident) { earlier } else { earlier + [last.accident] }
}
