// Benford's law, and the measures of how far some amounts are from it.
import ./amount { Amount, Digit }

pub const digits: List<Digit> = [1, 2, 3, 4, 5, 6, 7, 8, 9]

// The part of a logarithmic wheel that lies between each digit and the next. It's worked out by the
// build, so that proofs know the numbers.
const shares: List<F64> = digits.map(digit => (1.0 + 1.0 / F64(digit)).log10())

// The law as it's printed in the textbooks. Only claims use it.
const published: List<F64> = [
  0.30103, 0.17609, 0.12494, 0.09691, 0.07918, 0.06695, 0.05799, 0.05115, 0.04576,
]

pub fn expected_share(digit: Digit) -> F64 {
  claim (result - published[digit - 1]).abs() <= 0.000005

  shares[digit - 1]
}

// How many amounts begin with each digit.
pub type Counts { per_digit: List<Size> } where per_digit.size == 9

pub fn Counts.of(self, digit: Digit) -> Size { @per_digit[digit - 1] }

pub fn Counts.total(self) -> Int { @per_digit.sum() }

pub fn count(amounts: [Amount]) -> Counts {
  claim every digit: Digit {
    result.of(digit) == amounts.count(amount => amount.first == digit)
  }

  claim result.total() == amounts.size

  var per_digit: List<Size> = [0, 0, 0, 0, 0, 0, 0, 0, 0]
  for amount in amounts { per_digit[amount.first - 1] += 1 }
  Counts { per_digit }
}

pub fn Counts.share(self, digit: Digit) -> F64 {
  claim 0.0 <= result <= 1.001
  claim if @total() > 0 { result == F64(@of(digit)) / F64(@total()) }

  if @total() == 0 { 0.0 } else { F64(@of(digit)) / F64(@total()) }
}

// How many percentage points a digit's share is above the published law, or below it if negative.
pub spec fn Counts.points_over(self, digit: Digit) -> F64 {
  (@share(digit) - published[digit - 1]) * 100.0
}

pub fn Counts.expected(self, digit: Digit) -> F64 { F64(@total()) * expected_share(digit) }

// How many more amounts begin with this digit than were expected. It's negative for a shortfall.
pub fn Counts.excess(self, digit: Digit) -> F64 { F64(@of(digit)) - @expected(digit) }

// The mean absolute deviation, or MAD: how far a digit's share is from the law's, on average.
pub fn Counts.average_gap(self) -> F64 {
  claim result >= 0.0
  claim if every digit: Digit { @points_over(digit).abs() <= 1.0 } { result <= 0.011 }
  claim if any digit: Digit { @points_over(digit).abs() >= 11.0 } { result > 0.012 }

  mean(digits.map(digit => @gap(digit)))
}

fn mean(gaps: [F64]) -> F64 {
  proved require gaps.size == 9 and every gap in gaps { 0.0 <= gap <= 2.0 }
  claim result >= 0.0
  claim if every gap in gaps { gap <= 0.0101 } { result <= 0.011 }
  claim if any gap in gaps { gap >= 0.109 } { result > 0.012 }

  gaps.sum() / 9.0
}

fn Counts.gap(self, digit: Digit) -> F64 {
  claim 0.0 <= result <= 2.0
  claim if @points_over(digit).abs() <= 1.0 { result <= 0.0101 }
  claim if @points_over(digit).abs() >= 11.0 { result >= 0.109 }

  (@share(digit) - expected_share(digit)).abs()
}

pub fn Counts.chi_square(self) -> F64 {
  claim result >= 0.0

  if @total() == 0 { return 0.0 }
  digits.sum(digit => @excess(digit).powi(2) / @expected(digit))
}

// A digit's excess, in standard deviations of what chance alone would give.
pub fn Counts.z_score(self, digit: Digit) -> F64 {
  if @total() == 0 { return 0.0 }
  @excess(digit) / (@expected(digit) * (1.0 - expected_share(digit))).sqrt()
}
