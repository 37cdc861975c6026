// Benford's law, and the measures of how far some amounts are from it.
import ./amount { Amount, Digit }

pub const digits: List<Digit> = [1, 2, 3, 4, 5, 6, 7, 8, 9]

// The part of a logarithmic wheel that lies between this digit and the next.
pub fn expected_share(digit: Digit) -> F64 { (1.0 + 1.0 / F64(digit)).log10() }

// How many amounts begin with each digit.
pub type Counts { per_digit: List<Size> } where per_digit.size == 9

pub fn Counts.of(self, digit: Digit) -> Size { @per_digit[digit - 1] }

pub fn Counts.total(self) -> Int { @per_digit.sum() }

pub fn count(amounts: [Amount]) -> Counts {
  claim every digit: Digit {
    result.of(digit) == amounts.count(amount => amount.first == digit)
  }

  claim result.total() == amounts.size

  var per_digit: List<Size> = [0, 0, 0, 0, 0, 0, 0, 0, 0]
  for amount in amounts { per_digit[amount.first - 1] += 1 }
  Counts { per_digit }
}

pub fn Counts.share(self, digit: Digit) -> F64 {
  if @total() == 0 { 0.0 } else { F64(@of(digit)) / F64(@total()) }
}

pub fn Counts.expected(self, digit: Digit) -> F64 { F64(@total()) * expected_share(digit) }

// How many more amounts begin with this digit than were expected. It's negative for a shortfall.
pub fn Counts.excess(self, digit: Digit) -> F64 { F64(@of(digit)) - @expected(digit) }

// The mean absolute deviation, or MAD: how far a digit's share is from the law's, on average.
pub fn Counts.average_gap(self) -> F64 {
  digits.sum(digit => (@share(digit) - expected_share(digit)).abs()) / 9.0
}

pub fn Counts.chi_square(self) -> F64 {
  if @total() == 0 { return 0.0 }
  digits.sum(digit => @excess(digit).powi(2) / @expected(digit))
}

// A digit's excess, in standard deviations of what chance alone would give.
pub fn Counts.z_score(self, digit: Digit) -> F64 {
  if @total() == 0 { return 0.0 }
  @excess(digit) / (@expected(digit) * (1.0 - expected_share(digit))).sqrt()
}
