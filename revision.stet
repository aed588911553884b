// Works out the revision that a trigger leads to, and the date from which it applies.

import json { Json }
import time { Date }
import ./counting { Counted, count_losses }
import ./counting { better_claims_count_for_less, counted_total, primary_total }
import ./losses {
  Cents, Claim, ClaimId, are_no_worse, better_claims_have_lower_losses, total_losses,
}
import ./modifier { Credibility, ExpectedLosses, Modifier, modifier_for, rounded_hundredths }
import ./split_plan { PlanModifier, SplitPlan, modifier_under, suits }
import ./split_plan { is_up_to_maximum, less_counted_is_never_rated_higher, split_hundredths }

pub type EmployerId = Text where not it.is_empty(), "can't be blank"
pub type TriggerId = Text where not it.is_empty(), "can't be blank"

// The days on which a trigger makes its revision retroactive, including both ends.
pub data Window { first_day: Date, last_day: Date } where first_day <= last_day

// Returns none if the last day is before the first.
pub fn Window.of(first_day: Date, last_day: Date) -> Window? {
  claim never panics
  claim (result is not none) == (first_day <= last_day)
  claim if result is some(window) {
    window.first_day == first_day and window.last_day == last_day
  }

  if last_day < first_day { return none }
  Window { first_day, last_day }
}

// One employer's rating for one policy term.
pub data Rating {
  employer: EmployerId,
  effective_date: Date,
  window: Window,
  expected_losses: ExpectedLosses,
  credibility: Credibility,
  plan: SplitPlan? = none,
} where if plan is some(split_plan) { suits(split_plan, expected_losses, credibility) }

// Returns none if the plan's expected primary losses or excess credibility is above the rating's.
pub fn Rating.with_plan(self, plan: SplitPlan) -> Rating? {
  claim never panics
  claim (result is not none)
    == (plan.expected_primary <= @expected_losses and plan.excess_credibility <= @credibility)
  claim if result is some(rating) { rating == Rating { ..self, plan } }

  if not suits(plan, @expected_losses, @credibility) { return none }
  Rating { ..self, plan }
}

// The amounts aren't here, since a handler fetches the current ones.
pub type Event = claim_closed(ClaimId) | recovery_received(ClaimId)

pub fn Event.claim_id(self) -> ClaimId {
  claim self == :claim_closed(result) or self == :recovery_received(result)

  match self {
    :claim_closed(id) | :recovery_received(id) => id
  }
}

// A reason to revise a rating. The id tells it from the employer's other triggers, and the date is
// the day of the event.
pub data Trigger { id: TriggerId, rating: Rating, event: Event, date: Date }

// An employer's revisions are numbered from 1, in the order that they're made.
pub type RevisionNumber = Int where it >= 1

// How a split plan counted a revision's losses.
pub data SplitFigures {
  primary: Cents,
  excess: Cents,
  left_out: Cents,
  is_lowered_by_maximum: Bool,
}

pub type Revision {
  pub readonly trigger: Trigger,
  pub readonly number: RevisionNumber,
  pub readonly losses: Cents,
  pub readonly modifier: Modifier,
  pub readonly is_retroactive: Bool,
  pub readonly applies_from: Date,
  pub readonly split: SplitFigures?,
}
  claim @is_retroactive
    == (@trigger.rating.window.first_day <= @trigger.date <= @trigger.rating.window.last_day)
  claim if @is_retroactive { @applies_from == @trigger.rating.effective_date }
  claim if not @is_retroactive and @trigger.date >= @trigger.rating.effective_date {
    @applies_from == @trigger.date
  }

  // It never reaches into the term before, and never starts later than it has to.
  claim @applies_from >= @trigger.rating.effective_date
  claim if @trigger.date < @trigger.rating.effective_date {
    @applies_from == @trigger.rating.effective_date
  }

  claim (@split is none) == (@trigger.rating.plan is none),
    "its split figures are missing under a plan, or present without one"
  claim if @split is some(split) { split.primary + split.excess + split.left_out == @losses },
    "its split figures don't add up to its losses"

  // The modifier is the one for these losses, so it never turns a premium into a payment.
  claim if @trigger.rating.plan is none {
    modifier_for(@losses, @trigger.rating.expected_losses, @trigger.rating.credibility) == @modifier
  },
    "its modifier doesn't follow from its losses and rating"
  claim if @trigger.rating.plan is some(plan) and @split is some(split) {
    rating = @trigger.rating
    modifier_under(plan, split.primary, split.excess, rating.expected_losses, rating.credibility)
      == PlanModifier { modifier: @modifier, is_lowered_by_maximum: split.is_lowered_by_maximum }
  },
    "its modifier doesn't follow from its split figures and rating"
  claim @modifier >= 0
  claim if @trigger.rating.plan?.maximum_modifier is some(maximum) { @modifier <= maximum }

pub Revision is Json

// What a rating's claims come to. It has a split just when the rating has a plan.
pub data Assessment { losses: Cents, modifier: Modifier, split: SplitFigures? }

// Returns none if the losses or the modifier are too large to hold.
pub fn assess(rating: Rating, claims: Map<ClaimId, Claim>) -> Assessment? {
  claim (result is not none)
    == (total_losses(claims) is some(total)
      and if rating.plan is some(plan) {
        plan.maximum_modifier is not none
          or hundredths_under(plan, rating, claims) <= Int.max_value()
      } else {
        modifier_for(total, rating.expected_losses, rating.credibility) is not none
      })

  losses = try total_losses(claims)
  plan = rating.plan else {
    modifier = try modifier_for(losses, rating.expected_losses, rating.credibility)
    return Assessment { losses, modifier, split: none }
  }

  Counted { primary, excess } = count_losses(claims, plan)
  PlanModifier { modifier, is_lowered_by_maximum } =
    try modifier_under(plan, primary, excess, rating.expected_losses, rating.credibility)
  left_out = losses - primary - excess
  split = SplitFigures { primary, excess, left_out, is_lowered_by_maximum }
  Assessment { losses, modifier, split }
}

// Dates and numbers the assessment of these claims. They're only passed for the proof.
pub fn revise(
  trigger: Trigger,
  claims: Map<ClaimId, Claim>,
  assessment: Assessment,
  number: RevisionNumber,
) -> Revision {
  proved require claims.has(trigger.event.claim_id())
  proved require assess(trigger.rating, claims) == assessment

  claim result.trigger == trigger and result.number == number and result.is_based_on(claims)
  claim result.modifier == assessment.modifier

  rating = trigger.rating
  Assessment { losses, modifier, split } = assessment
  is_retroactive = rating.window.has(trigger.date)
  applies_from = if is_retroactive or trigger.date < rating.effective_date {
    rating.effective_date
  } else {
    trigger.date
  }

  Revision { trigger, number, losses, modifier, is_retroactive, applies_from, split }
}

fn Window.has(self, date: Date) -> Bool { @first_day <= date <= @last_day }

// These claims include the one that its trigger is about. Its losses and any split figures are
// theirs, and its modifier is the one for those.
pub spec fn Revision.is_based_on(self, claims: Map<ClaimId, Claim>) -> Bool {
  rating = @trigger.rating
  claims.has(@trigger.event.claim_id())
    and @losses == claims.values().sum(each => each.net_loss())
    and if rating.plan is some(plan) {
      @split is some(split)
        and split.primary == primary_total(claims, plan)
        and split.primary + split.excess == counted_total(claims, plan)
        and is_up_to_maximum(
          @modifier,
          split.is_lowered_by_maximum,
          hundredths_under(plan, rating, claims),
          plan,
        )
    } else {
      @modifier.units
        == rounded_hundredths(@losses, rating.expected_losses, rating.credibility.units)
    }
}

// The modifier for these claims, before any maximum.
spec fn hundredths_under(plan: SplitPlan, rating: Rating, claims: Map<ClaimId, Claim>) -> Int {
  primary = primary_total(claims, plan)
  excess = counted_total(claims, plan) - primary
  split_hundredths(plan, primary, excess, rating.expected_losses, rating.credibility.units)
}

// With or without a plan, a lower valuation or a further recovery never costs the employer more.
pub proof fn better_claims_never_raise_the_modifier(
  rating: Rating,
  lower: Map<ClaimId, Claim>,
  higher: Map<ClaimId, Claim>,
) {
  require are_no_worse(lower, higher)

  claim if assess(rating, higher) is some(before) {
    assess(rating, lower) is some(after) and after.modifier <= before.modifier
  }

  better_claims_have_lower_losses(lower, higher)
  if rating.plan is some(plan) {
    better_claims_count_for_less(lower, higher, plan)
    less_counted_is_never_rated_higher(
      plan,
      (primary_total(lower, plan), counted_total(lower, plan) - primary_total(lower, plan)),
      (primary_total(higher, plan), counted_total(higher, plan) - primary_total(higher, plan)),
      rating.expected_losses,
      rating.credibility,
    )
  }
}
