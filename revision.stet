// Works out the revision that a trigger leads to, and the date from which it applies.

import json { Json }
import time { Date }
import ./losses { Cents, Claim, ClaimId, total_losses }
import ./modifier { Credibility, ExpectedLosses, Modifier, modifier_for, rounded_hundredths }

pub type EmployerId = Text where not it.is_empty(), "can't be blank"
pub type TriggerId = Text where not it.is_empty(), "can't be blank"

// The days on which a trigger makes its revision retroactive, including both ends.
pub data Window { first_day: Date, last_day: Date } where first_day <= last_day

// Returns none if the last day is before the first.
pub fn Window.of(first_day: Date, last_day: Date) -> Window? {
  claim never panics
  claim (result is not none) == (first_day <= last_day)
  claim if result is some(window) {
    window.first_day == first_day and window.last_day == last_day
  }

  if last_day < first_day { return none }
  Window { first_day, last_day }
}

// One employer's rating for one policy term.
pub data Rating {
  employer: EmployerId,
  effective_date: Date,
  window: Window,
  expected_losses: ExpectedLosses,
  credibility: Credibility,
}

// The amounts aren't here, since a handler fetches the current ones.
pub type Event = claim_closed(ClaimId) | recovery_received(ClaimId)

pub fn Event.claim_id(self) -> ClaimId {
  claim self == :claim_closed(result) or self == :recovery_received(result)

  match self {
    :claim_closed(id) | :recovery_received(id) => id
  }
}

// A reason to revise a rating. The id tells it from the employer's other triggers, and the date is
// the day of the event.
pub data Trigger { id: TriggerId, rating: Rating, event: Event, date: Date }

// An employer's revisions are numbered from 1, in the order that they're made.
pub type RevisionNumber = Int where it >= 1

pub type Revision {
  pub readonly trigger: Trigger,
  pub readonly number: RevisionNumber,
  pub readonly losses: Cents,
  pub readonly modifier: Modifier,
  pub readonly is_retroactive: Bool,
  pub readonly applies_from: Date,
}
  claim @is_retroactive
    == (@trigger.rating.window.first_day <= @trigger.date <= @trigger.rating.window.last_day)
  claim if @is_retroactive { @applies_from == @trigger.rating.effective_date }
  claim if not @is_retroactive and @trigger.date >= @trigger.rating.effective_date {
    @applies_from == @trigger.date
  }

  // It never reaches into the term before, and never starts later than it has to.
  claim @applies_from >= @trigger.rating.effective_date
  claim if @trigger.date < @trigger.rating.effective_date {
    @applies_from == @trigger.rating.effective_date
  }

  // The modifier is the one for these losses, so it never turns a premium into a payment.
  claim modifier_for(@losses, @trigger.rating.expected_losses, @trigger.rating.credibility)
      == @modifier,
    "its modifier doesn't follow from its losses and rating"
  claim @modifier >= 0

pub Revision is Json

// Returns none if the losses or the modifier are too large to hold.
pub fn revise(trigger: Trigger, claims: Map<ClaimId, Claim>, number: RevisionNumber) -> Revision? {
  proved require claims.has(trigger.event.claim_id())

  claim if result is some(revision) {
    revision.trigger == trigger and revision.number == number and revision.is_based_on(claims)
  }

  claim (result is not none)
    == (total_losses(claims) is some(total)
      and modifier_for(total, trigger.rating.expected_losses, trigger.rating.credibility)
        is not none)

  rating = trigger.rating
  losses = try total_losses(claims)
  modifier = try modifier_for(losses, rating.expected_losses, rating.credibility)
  is_retroactive = rating.window.has(trigger.date)
  applies_from = if is_retroactive or trigger.date < rating.effective_date {
    rating.effective_date
  } else {
    trigger.date
  }

  Revision { trigger, number, losses, modifier, is_retroactive, applies_from }
}

fn Window.has(self, date: Date) -> Bool { @first_day <= date <= @last_day }

// These claims include the one that its trigger is about. Its losses are theirs, and its modifier
// is the one for those losses.
pub spec fn Revision.is_based_on(self, claims: Map<ClaimId, Claim>) -> Bool {
  rating = @trigger.rating
  claims.has(@trigger.event.claim_id())
    and @losses == claims.values().sum(each => each.net_loss())
    and @modifier.units
      == rounded_hundredths(@losses, rating.expected_losses, rating.credibility.units)
}
