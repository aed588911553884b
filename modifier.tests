test modifier_for {
  100_000_00, 100_000_00, 0.4 => 1.00
  150_000_00, 100_000_00, 0.4 => 1.20
  50_000_00, 100_000_00, 0.4  => 0.80
  0, 100_000_00, 0.4          => 0.60
  0, 100_000_00, 1            => 0.00
  900_000_00, 100_000_00, 0   => 1.00
}

test "half a point rounds up, on either side of 1.00" {
  expect modifier_for(1_005_00, 1_000_00, 1) == 1.01
  expect modifier_for(1_004_99, 1_000_00, 1) == 1.00
  expect modifier_for(995_00, 1_000_00, 1) == 1.00
  expect modifier_for(994_99, 1_000_00, 1) == 0.99
}

test "the largest amounts are exact, or else refused" {
  largest = Int.max_value()
  expect modifier_for(largest, largest, 0.9999) == 1.00
  expect modifier_for(largest, 100, 1) == Modifier.units(largest)
  expect modifier_for(largest, 99, 1) is none
}
