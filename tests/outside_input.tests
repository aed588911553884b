// Checks outside input as the README says to, with only what an importing program can see.

import rerate { Cents, Credibility, EmployerId, ExpectedLosses, TriggerId, Window }
import rerate { Modifier, Rating, SplitPlan }
import ../samples { acme_plan, day, usual_rating }

fn read_units(text: Str) -> Int? { Credibility.read(text)?.units }

test read_units {
  "0"                    => 0
  "0.0001"               => 1
  "0.4"                  => 4_000
  "0.400000"             => 4_000
  "1"                    => 10_000
  "1.0001"               => none
  "1.4"                  => none
  "-0.0001"              => none
  "0.12345"              => none
  "40%"                  => none
  ""                     => none
  "99999999999999999999" => none
}

test "every credibility reads back from its text" (credibility: Credibility) {
  expect Credibility.read("{credibility}") == credibility
}

test "a credibility in ten-thousandths is refused outside 0 to 1" {
  expect Credibility.of_units(4_000) == 0.4
  expect Credibility.of_units(each(-1, 10_001, 20_000, Int.min_value())) is none
}

test "a window can last one day, but can't end before it starts" {
  first = day("2026-07-01")
  expect Window.of(first, first) == Window { first_day: first, last_day: first }
  expect Window.of(first, day("2026-06-30")) is none
}

test "amounts and ids are refused if they're out of range or blank" {
  expect Cents.of(0) == 0 and Cents.of(-1) is none
  expect ExpectedLosses.of(1) == 1 and ExpectedLosses.of(0) is none
  expect EmployerId.of("acme") == "acme" and EmployerId.of("") is none
  expect TriggerId.of("T-1") == "T-1" and TriggerId.of("") is none
}

fn planned(split_point: Int, limit: Int, expected: Int, weight: Str, maximum: Str) -> Rating? {
  excess_credibility = try Credibility.read(weight)
  highest: Modifier? = if maximum.is_empty() { none } else { try Modifier.read(maximum) }
  usual_rating()
    .with_plan(try SplitPlan.of(split_point, limit, expected, excess_credibility, highest))
}

test "a plan is refused if it's out of range, by itself or for its rating" {
  expect planned(15_000_00, 200_000_00, 20_000_00, "0.1", "")
    == Rating { ..usual_rating(), plan: acme_plan }
  expect planned(0, 200_000_00, 20_000_00, "0.1", "") is none
  expect planned(15_000_00, 14_999_99, 20_000_00, "0.1", "") is none
  expect planned(15_000_00, 200_000_00, 50_000_01, "0.1", "") is none
  expect planned(15_000_00, 200_000_00, 20_000_00, "0.4001", "") is none
  expect planned(15_000_00, 200_000_00, 20_000_00, "0.1", each("0.99", "-2", "1.505", "x")) is none
  expect planned(15_000_00, 15_000_00, 50_000_00, "0.4", "1.00") is not none
}
