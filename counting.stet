// Counts an employer's losses under a split plan.

import maps
import ./losses { AccidentId, Cents, Claim, ClaimId }
import ./split_plan { SplitPlan }

// The losses that count. The rest are left out.
pub data Counted { primary: Cents, excess: Cents }

// The two kinds of id are kept apart, since an accident's may be the same text as a claim's.
type Accident = named(AccidentId) | of_one_claim(ClaimId)

// What one claim adds to its accident.
data Share { accident: Accident, amount: Cents }

pub fn count_losses(claims: Map<ClaimId, Claim>, plan: SplitPlan) -> Counted {
  proved require claims.values().sum(each => each.net_loss()) <= Int.max_value()

  var primary_shares = List<Share>(), whole_shares = List<Share>()
  for id, each in claims {
    accident = accident_of(id, each)
    Counted { primary, excess } = count_claim(each, plan)
    primary_shares.push(Share { accident, amount: primary })
    whole_shares.push(Share { accident, amount: primary + excess })
  }

  primary = limited_total(primary_shares, 2 * i128(plan.split_point))
  whole = limited_total(whole_shares, 2 * i128(plan.claim_limit))
  Counted { primary, excess: whole - primary }
}

fn accident_of(id: ClaimId, one: Claim) -> Accident {
  if one.accident_id is some(name) and not name.is_empty() {
    :named(name)
  } else {
    :of_one_claim(id)
  }
}

// What a claim counts for, before its accident's limits.
fn count_claim(one: Claim, plan: SplitPlan) -> Counted {
  limited = min(one.net_loss(), plan.claim_limit)
  primary = min(limited, plan.split_point)
  excess = limited - primary
  if not one.is_medical_only { return Counted { primary, excess } }
  Counted { primary: medical_part(primary), excess: medical_part(excess) }
}

fn medical_part(amount: Cents) -> Cents { Cents(i128(amount) * 30 / 100) }

// Adds up the shares, with at most `limit` for each accident.
fn limited_total(shares: [Share], limit: i128) -> Cents {
  var totals = Map<Accident, Cents>()
  for share in shares { totals.get_or_insert(share.accident, 0) += share.amount }

  Cents(maps.sum(totals, total => Int(min(i128(total), limit))))
}
