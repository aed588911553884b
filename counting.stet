// Counts an employer's losses under a split plan.

part proofs/counting

import maps
import ./losses { AccidentId, Cents, Claim, ClaimId, are_no_worse, better_claims_have_lower_losses }
import ./split_plan { SplitPlan }

// The losses that count. The rest are left out.
pub data Counted { primary: Cents, excess: Cents }

// The two kinds of id are kept apart, since an accident's may be the same text as a claim's.
type Accident = named(AccidentId) | of_one_claim(ClaimId)

// What one claim adds to its accident.
data Share { accident: Accident, amount: Cents }

pub fn count_losses(claims: Map<ClaimId, Claim>, plan: SplitPlan) -> Counted {
  proved require claims.values().sum(each => each.net_loss()) <= Int.max_value()

  claim result.primary == primary_total(claims, plan)
  claim result.primary + result.excess == counted_total(claims, plan)

  // Nothing is counted that wasn't lost.
  claim result.primary + result.excess <= claims.values().sum(each => each.net_loss())

  proof shares_are_in_order(claims, plan)
  var primary_shares = List<Share>(), whole_shares = List<Share>()
  for id, each in claims {
    invariant primary_shares == primary_shares_of(claims, plan)[..claims.size - _rest.size()]
    invariant whole_shares == whole_shares_of(claims, plan)[..claims.size - _rest.size()]

    accident = accident_of(id, each)
    Counted { primary, excess } = count_claim(each, plan)
    primary_shares.push(Share { accident, amount: primary })
    whole_shares.push(Share { accident, amount: primary + excess })
  }

  primary = limited_total(primary_shares, 2 * i128(plan.split_point))
  whole = limited_total(whole_shares, 2 * i128(plan.claim_limit))
  Counted { primary, excess: whole - primary }
}

fn accident_of(id: ClaimId, one: Claim) -> Accident {
  claim match result {
    :named(name) => one.accident_id == name and name != ""
    :of_one_claim(own) => own == id and (one.accident_id is none or one.accident_id == "")
  }

  if one.accident_id is some(name) and not name.is_empty() {
    :named(name)
  } else {
    :of_one_claim(id)
  }
}

// What a claim counts for, before its accident's limits.
fn count_claim(one: Claim, plan: SplitPlan) -> Counted {
  spec percent = if one.is_medical_only { 30 } else { 100 }
  spec above_split = max(min(one.net_loss(), plan.claim_limit) - plan.split_point, 0)

  claim result.primary == min(one.net_loss(), plan.split_point) * percent / 100
  claim result.excess == above_split * percent / 100
  claim result.primary + result.excess <= min(one.net_loss(), plan.claim_limit)

  limited = min(one.net_loss(), plan.claim_limit)
  primary = min(limited, plan.split_point)
  excess = limited - primary
  if not one.is_medical_only { return Counted { primary, excess } }
  Counted { primary: medical_part(primary), excess: medical_part(excess) }
}

fn medical_part(amount: Cents) -> Cents { Cents(i128(amount) * 30 / 100) }

// Adds up the shares, with at most `limit` for each accident.
fn limited_total(shares: [Share], limit: i128) -> Cents {
  proved require limit >= 0 and shares.sum(share => share.amount) <= Int.max_value()

  claim result == limited_sum(shares, limit)
  claim result <= shares.sum(share => share.amount)

  var totals = Map<Accident, Cents>()
  for at, share in shares {
    invariant totals.keys() == accidents_in(shares[..at])
    invariant every accident: Accident {
      (totals.get(accident) else 0) == accident_sum(shares[..at], accident)
    }

    invariant totals.values().sum() == shares[..at].sum(each => each.amount)

    totals.get_or_insert(share.accident, 0) += share.amount
  }

  Cents(maps.sum(totals, total => Int(min(i128(total), limit))))
}

pub spec fn primary_total(claims: Map<ClaimId, Claim>, plan: SplitPlan) -> Int {
  limited_sum(primary_shares_of(claims, plan), 2 * plan.split_point)
}

// The primary and excess losses together.
pub spec fn counted_total(claims: Map<ClaimId, Claim>, plan: SplitPlan) -> Int {
  limited_sum(whole_shares_of(claims, plan), 2 * plan.claim_limit)
}

spec fn primary_shares_of(claims: Map<ClaimId, Claim>, plan: SplitPlan) -> [Share] {
  claims.entry_list().map(entry => Share {
    accident: accident_of(entry.key, entry.value),
    amount: count_claim(entry.value, plan).primary,
  })
}

spec fn whole_shares_of(claims: Map<ClaimId, Claim>, plan: SplitPlan) -> [Share] {
  claims.entry_list().map(entry => Share {
    accident: accident_of(entry.key, entry.value),
    amount: count_claim(entry.value, plan).primary + count_claim(entry.value, plan).excess,
  })
}

spec fn limited_sum(shares: [Share], limit: Int) -> Int {
  accidents_in(shares).sum(accident => min(accident_sum(shares, accident), limit))
}

spec fn accident_sum(shares: [Share], accident: Accident) -> Int {
  shares.sum(share => if share.accident == accident { share.amount } else { 0 })
}

// Lists each accident once.
spec fn accidents_in(shares: [Share]) -> [Accident] {
  claim every share in shares { result.has(share.accident) }
  claim every accident in result { result.count_of(accident) == 1 }

  last = shares.last() else return []
  earlier = accidents_in(shares[..shares.size - 1])
  if earlier.has(last.accident) { earlier } else { earlier + [last.accident] }
}
