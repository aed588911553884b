import ./samples { closing, day, one_claim, rating_of }

fn revised(trigger: Trigger) -> Revision {
  revise(trigger, one_claim(6_000_00), 1) else panic("those losses are small")
}

// Whether a trigger on this date is retroactive, and when its revision applies from.
fn timing(date: Str) -> (Bool, Text) {
  revision = revised(closing("T-1", date))
  (revision.is_retroactive, "{revision.applies_from}")
}

test timing {
  "0000-01-01" => (false, "2026-07-01")
  "2026-06-30" => (false, "2026-07-01")
  "2026-07-01" => (true, "2026-07-01")
  "2026-09-15" => (true, "2026-07-01")
  "2026-12-31" => (true, "2026-07-01")
  "2027-01-01" => (false, "2027-01-01")
  "9999-12-31" => (false, "9999-12-31")
}

test "a revision has the losses and their modifier" {
  revision = revised(closing("T-1"))
  expect revision.losses == 6_000_00 and revision.modifier == 0.80
}

test "a window can open after the effective date, and last one day" {
  window = Window { first_day: day("2026-08-10"), last_day: day("2026-08-10") }
  rating = Rating { ..rating_of("acme"), window }
  (date, applies_from) =
    each(("2026-08-09", "2026-08-09"), ("2026-08-10", "2026-07-01"), ("2026-08-11", "2026-08-11"))
  expect revised(Trigger { ..closing("T-1", date), rating }).applies_from == day(applies_from)
}

test "there's no revision if the modifier is too large to hold" {
  rating = Rating { ..rating_of("acme"), expected_losses: 1 }
  expect revise(Trigger { ..closing("T-1"), rating }, one_claim(Int.max_value()), 1) is none
}
