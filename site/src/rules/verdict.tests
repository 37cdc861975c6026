import random
import ./samples { amount, copies, even, with_counts }

test "a verdict takes 300 amounts" {
  expect judge([]) == :too_few
  expect judge(even(299)) == :too_few
  expect judge(even(300)) == :follows
}

test "a verdict takes a factor of 100, to the last digit" {
  expect judge(copies("12.5", 200) + copies("1249.99999999999999999", 200)) == :too_narrow
  expect judge(copies("1250", 200) + copies("12.5", 200)) == :differs
}

test "stray amounts don't widen a narrow list" {
  expect judge(copies("1", 20) + copies("50", 360) + copies("9000000", 20)) == :too_narrow
  expect judge(copies("1", 20) + copies("50", 359) + copies("9000000", 21)) == :differs
}

test "a large gap in a short list is put down to chance, but not in a long one" {
  counts = [78, 60, 45, 24, 28, 16, 20, 12, 17]
  expect judge(with_counts(counts)) == :within_chance
  expect judge(with_counts(counts.map(count => count * 10))) == :differs
}

// In these two tests the lists differ by one amount, and their figures were worked out separately.
test "a list is close up to a mean absolute deviation of 0.012" {
  expect judge(with_counts([1626, 835, 572, 541, 471, 320, 243, 273, 119])) == :follows  // 0.011984
  expect judge(with_counts([1627, 834, 572, 541, 471, 320, 243, 273, 119])) == :differs  // 0.012028
}

test "a gap is put down to chance up to a chi-square of 20.09" {
  expect judge(with_counts([182, 78, 63, 57, 42, 25, 16, 20, 17])) == :within_chance  // 20.0863
  expect judge(with_counts([182, 78, 63, 57, 42, 25, 16, 19, 18])) == :differs        // 20.0913
}

test "a tiny gap in a very long list isn't a mismatch" {
  amounts = with_counts([5700, 3700, 2600, 1950, 1600, 1350, 1160, 1020, 920])
  expect benford.count(amounts).chi_square() > chi_square_limit
  expect judge(amounts) == :follows
}

test "short lists that are drawn from the law are seldom called a mismatch" {
  var rng = random.new(1), mismatches = 0
  for _ in 0..300 {
    amounts = List.filled_by(300, _ => amount(10.0.pow(1.0 + 4.0 * rng.float()).to_fixed(2)))
    if judge(amounts) == :differs { mismatches += 1 }
  }

  expect mismatches <= 9
}
