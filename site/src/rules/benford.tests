import ./samples

test "the expected shares are the published ones" {
  expect digits.map(digit => (expected_share(digit) * 100.0).to_fixed(1)).join(" ")
    == "30.1 17.6 12.5 9.7 7.9 6.7 5.8 5.1 4.6"
}

test "the measures match ones that were worked out separately" {
  counts = count(samples.with_counts([250, 180, 120, 160, 80, 60, 60, 50, 40]))
  expect counts.total() == 1000 and counts.share(4) == 0.16
  expect counts.average_gap().to_fixed(5) == "0.01552"
  expect counts.chi_square().to_fixed(2) == "51.55"
  expect counts.z_score(4).to_fixed(2) == "6.74"
  expect counts.z_score(1).to_fixed(2) == "-3.52"
}

test "with no amounts, nothing is divided by zero" {
  counts = count([])
  expect counts.share(1) == 0.0 and counts.chi_square() == 0.0 and counts.z_score(1) == 0.0
}

type Tally = Int where 0 <= it <= 40

// This uses the textbook's other forms: shares as differences of logarithms, chi-square without the
// differences, and the z-score of a proportion.
test "the measures agree with a plain model" (tallies: [Tally; 9]) {
  total = F64(tallies.sum())
  if total == 0.0 { return }
  counts = count(samples.with_counts(tallies.map(tally => Int(tally))))
  var gaps = 0.0, squares = 0.0
  for digit in 1..=9 {
    law = F64(digit + 1).log10() - F64(digit).log10()
    seen = F64(tallies[digit - 1]) / total
    gaps += (seen - law).abs()
    squares += seen * seen / law
    expect counts.excess(digit).is_near((seen - law) * total, 1e-9)
    expect counts.z_score(digit).is_near((seen - law) / (law * (1.0 - law) / total).sqrt(), 1e-9)
  }

  expect counts.average_gap().is_near(gaps / 9.0, 1e-9)
  expect counts.chi_square().is_near(total * (squares - 1.0), 1e-9)
}
