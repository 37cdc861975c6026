test "a change is rounded to the nearest cent, and stays within bounds" {
  expect changed(146_41, 10) == 161_05 and changed(15, 10) == 17 and changed(1000, -40) == 600
  expect changed(1, -99) == 1 and changed(most_cents, 50) == most_cents
}

test "cents become an amount and come back" (cents: u32) {
  if cents > 0 { expect as_cents(as_amount(cents)) == cents }
}

test "in each round, every invoice changes within the limits that the page gives" {
  rounds = scatter([1_000_000_00], 3)
  expect rounds.size == 61 and rounds[60].size == 1000
  expect rounds[1].min() == 600_000_00 and rounds[1].max() == 1_500_000_00
}
