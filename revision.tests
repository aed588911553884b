import ./samples { claim_of, closing, day, listed, one_claim, revision_from, usual_rating, valued }
import ./tests/plain_plan { PlainClaim, rate_plainly }

fn revised(trigger: Trigger) -> Revision {
  revision_from(trigger, one_claim(25_000_00)) else panic("those losses are small")
}

// Whether a trigger on this date is retroactive, and when its revision applies from.
fn timing(date: Str) -> (Bool, Text) {
  revision = revised(closing("T-1", date: date))
  (revision.is_retroactive, "{revision.applies_from}")
}

test timing {
  "0000-01-01" => (false, "2026-07-01")
  "2026-06-30" => (false, "2026-07-01")
  "2026-07-01" => (true, "2026-07-01")
  "2026-09-15" => (true, "2026-07-01")
  "2026-12-31" => (true, "2026-07-01")
  "2027-01-01" => (false, "2027-01-01")
  "9999-12-31" => (false, "9999-12-31")
}

test "a revision has the losses and their modifier" {
  revision = revised(closing("T-1"))
  expect revision.losses == 25_000_00 and revision.modifier == 0.80
}

test "a window can open after the effective date, and last one day" {
  window = Window { first_day: day("2026-08-10"), last_day: day("2026-08-10") }
  rating = Rating { ..usual_rating(), window }
  (date, applies_from) =
    each(("2026-08-09", "2026-08-09"), ("2026-08-10", "2026-07-01"), ("2026-08-11", "2026-08-11"))
  expect revised(closing("T-1", rating, date: date)).applies_from == day(applies_from)
}

test "there's no revision if the modifier is too large to hold" {
  rating = Rating { ..usual_rating(), expected_losses: 1 }
  expect revision_from(closing("T-1", rating), one_claim(Int.max_value())) is none
}

// With amounts this small and so few ids, claims often share an accident and reach its limits.
type Small = Int where 0 <= it <= 60

table Mark | id: Text? {
  absent   | none
  empty    | ""
  crash    | "A-1"
  fall     | "C-1"
}

data Sample { incurred: Small, is_medical_only: Bool, mark: Mark }
data Terms { amounts: [Small; 4], weights: [Credibility; 2], surcharge: Small? }

fn Sample.as_claim(self) -> Claim {
  Claim { ..claim_of(@incurred), is_medical_only: @is_medical_only, accident_id: @mark.id }
}

fn Terms.trigger(self) -> Trigger {
  plan = SplitPlan {
    split_point: 1 + min(@amounts[0], @amounts[1]),
    claim_limit: 1 + max(@amounts[0], @amounts[1]),
    expected_primary: min(@amounts[2], @amounts[3] + 1),
    excess_credibility: min(@weights[0], @weights[1]),
    maximum_modifier: @surcharge.map(points => Modifier.units(100 + points)),
  }

  credibility = max(@weights[0], @weights[1])
  rating = Rating { ..usual_rating(), expected_losses: @amounts[3] + 1, credibility, plan }
  closing("T-1", rating)
}

test "a plan's figures agree with a plain version" (
  own: Sample,
  others: List<Sample>,
  terms: Terms,
) {
  samples = [own] + others
  revision = revision_from(terms.trigger(), listed(samples.map(each => each.as_claim())))
    else panic("those losses are small")
  plain = samples.map(each => PlainClaim {
    net: each.incurred,
    is_medical_only: each.is_medical_only,
    accident: each.mark.id else "",
  })

  expect (Int(revision.modifier.units), revision.split)
    == rate_plainly(plain, terms.trigger().rating)
}

test "the order of the claims doesn't matter" (own: Sample, others: List<Sample>, terms: Terms) {
  claims = ([own] + others).map(each => each.as_claim())
  expect revision_from(terms.trigger(), listed(claims))
    == revision_from(terms.trigger(), listed(claims.reversed()))
}

test "a lower valuation or a further recovery never raises the modifier" (
  own: Sample,
  others: List<Sample>,
  terms: Terms,
  amount: Small,
) {
  var claims = listed(([own] + others).map(each => each.as_claim()))
  before = revision_from(terms.trigger(), claims) else panic("those losses are small")
  if each(false, true) {
    claims["C-1"].recoveries.push(amount)
  } else {
    claims["C-1"].valuations.push(valued("2026-09-15", min(amount, own.incurred)))
  }

  expect revision_from(terms.trigger(), claims, 2) is some(after)
    and after.modifier <= before.modifier
}
