// Decides whether the test suits some amounts, and only then whether they follow the law.
import ./amount { Amount, Digit }
import ./benford { Counts }
import ./range { Range }

pub const fewest_amounts = 300

// Nigrini's limit for "acceptable conformity" of first digits.
pub const widest_close_gap = 0.012

// Amounts that do follow the law go over this once in a hundred times (8 degrees of freedom).
pub const chi_square_limit = 20.09

pub type Verdict = too_few | too_narrow | follows | within_chance | differs

pub fn Verdict.is_withheld(self) -> Bool {
  claim result == (self is not :follows | :within_chance | :differs)

  self is :too_few | :too_narrow
}

// Whether `high` is 100 times `low` or more.
spec fn is_hundredfold(low: Amount, high: Amount) -> Bool {
  high.power - low.power > 2
    or (high.power - low.power == 2 and (high.first, high.rest) >= (low.first, low.rest))
}

// The page gets its verdicts from findings.examine, which is proved to agree with this.
pub fn judge(amounts: [Amount]) -> Verdict {
  claim (result is :too_few) == (amounts.size < 300)

  // There's no verdict if 95% of the amounts are within a factor of 100, whatever the rest are.
  claim every floor: Amount {
    if amounts.count(it => it >= floor and not is_hundredfold(floor, it)) * 20
        >= amounts.size * 19 {
      result is :too_few | :too_narrow
    }
  }

  // The range is no objection if over 5% of the amounts are each 100 times another 5% or more.
  claim every low: Amount, high: Amount {
    if is_hundredfold(low, high)
        and amounts.count(it => it <= low) * 20 > amounts.size
        and amounts.count(it => it >= high) * 20 > amounts.size {
      result is not :too_narrow
    }
  }

  // A mismatch takes both measures. Passing the first alone is put down to chance.
  spec counts = benford.count(amounts)
  claim if not result.is_withheld() {
    (result is :follows) == (counts.average_gap() <= 0.012)
      and (result is :differs) == (counts.average_gap() > 0.012 and counts.chi_square() > 20.09)
  }

  // However long the list, an auditor isn't sent after one whose bars are all within a point of the
  // law.
  claim if every digit: Digit { counts.points_over(digit).abs() <= 1.0 } { result is not :differs }

  // Nor is she told that it's close when a bar is 11 points out.
  claim if any digit: Digit { counts.points_over(digit).abs() >= 11.0 } { result is not :follows }

  judge_measured(benford.count(amounts), range.middle_range(amounts))
}

// For a caller that has the range already, since it takes a sort to find it.
pub fn judge_measured(counts: Counts, middle: Range?) -> Verdict {
  if counts.total() < fewest_amounts { return :too_few }
  measured = middle else panic("there are amounts")
  if not measured.is_wide() { return :too_narrow }
  compare(counts)
}

// A mismatch has to be both large and unlikely. The gap alone would accuse most innocent
// lists of 300, and chi-square alone nearly every real list of 100,000.
fn compare(counts: Counts) -> Verdict {
  if counts.average_gap() <= widest_close_gap { return :follows }
  if counts.chi_square() <= chi_square_limit { :within_chance } else { :differs }
}
