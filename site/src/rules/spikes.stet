// Finds the digits that come first far too often, and what's piled up under each.
import ./amount { Amount, Digit }
import ./benford { Counts }
import ./repeats { Repeat }

// Chance alone takes a digit this far over about once in 700 times.
const least_z_score = 3.0

// In a very long list, an excess can be beyond chance and still be too small to see.
const least_excess_share = 0.01

const fewest_copies = 5
const most_causes = 3
const most_together = 20

// Different amounts that share their first two digits, as they do just under an approval limit.
pub data Crowd { first_two_digits: Int, count: Int, expected: F64 }

// `together` is empty unless it takes many repeats to explain most of the excess.
pub data Spike {
  key digit: Digit,
  count: Int,
  expected: F64,
  causes: List<Repeat>,
  crowd: Crowd?,
  together: List<Repeat> = [],
}

pub fn Spike.excess(self) -> F64 { F64(@count) - @expected }

// How much of the excess would go if each of these appeared only once. It can be more than 1.
pub fn Spike.share_explained(self, repeats: [Repeat]) -> F64 {
  F64(repeats.sum(repeat => repeat.count - 1)) / @excess()
}

// A cause is named by itself, so it isn't counted in the crowd as well.
pub fn Spike.is_in_crowd(self, amount: Amount) -> Bool {
  amount.first == @digit
    and @crowd?.first_two_digits == amount.first_two_digits()
    and @causes.all(cause => cause.amount != amount)
}

// The claims give README.md's limits as numbers, so that they don't follow a change to the
// constants.
pub spec fn is_spike(digit: Digit, counts: Counts) -> Bool {
  counts.z_score(digit) > 3.0 and counts.excess(digit) >= 0.01 * F64(counts.total())
}

spec fn may_be_cause(repeat: Repeat, digit: Digit, counts: Counts) -> Bool {
  repeat.amount.first == digit
    and repeat.count >= 5
    and F64(repeat.count) >= counts.excess(digit) / 10.0
}

// A spike has its digit's figures, and its causes are the first three repeats that qualify.
pub spec fn is_explained(spike: Spike, counts: Counts, repeats: [Repeat]) -> Bool {
  spike.count == counts.of(spike.digit)
    and identical(spike.expected, counts.expected(spike.digit))
    and spike.causes
      == repeats.filter(repeat => may_be_cause(repeat, spike.digit, counts)).first_items(3)
}

// Its digit's first 20 repeats of five or more are named together just when they explain over half
// of the excess, its causes don't, and it has no crowd.
pub spec fn is_pooled(spike: Spike, repeats: [Repeat]) -> Bool {
  top = repeats.filter(it => it.amount.first == spike.digit and it.count >= 5).first_items(20)
  is_named = spike.crowd is none
    and not (spike.share_explained(spike.causes) > 0.5)
    and spike.share_explained(top) > 0.5
  if is_named { spike.together == top } else { spike.together.is_empty() }
}

// No value is named twice among the small repeats.
pub proof fn pooled_once(spike: Spike, repeats: [Repeat]) {
  require is_pooled(spike, repeats) and repeats.all_distinct(it => it.amount)
  claim spike.together.all_distinct(it => it.amount)
}

pub spec fn has_true_crowd(spike: Spike, amounts: [Amount]) -> Bool {
  crowd = spike.crowd else return true
  crowd.count == amounts.count(amount => spike.is_in_crowd(amount))
}

// The largest comes first.
pub fn find(amounts: [Amount], counts: Counts, repeats: [Repeat]) -> List<Spike> {
  claim every digit: Digit {
    result.any(spike => spike.digit == digit) == is_spike(digit, counts)
  }

  claim result.all_distinct(spike => spike.digit)
  claim every spike in result { is_explained(spike, counts, repeats) }
  claim every spike in result { is_pooled(spike, repeats) }
  claim every spike in result { has_true_crowd(spike, amounts) }
  claim every spike in result { F64(spike.count) > spike.expected }

  standing_out = benford.digits.filter(digit => stands_out(digit, counts))
  prove every digit: Digit {
    benford.digits[digit - 1] == digit and standing_out.has(digit) == is_spike(digit, counts)
  }

  prove standing_out.all_distinct(digit => digit)
  in_order = standing_out.sorted_by(digit => -counts.excess(digit).to_int_clamped(0, amounts.size))
  prove every digit: Digit { in_order.has(digit) == is_spike(digit, counts) }
  prove in_order.all_distinct(digit => digit)
  prove every digit in in_order { F64(counts.of(digit)) > counts.expected(digit) }
  in_order.map(digit => explain(digit, amounts, counts, repeats))
}

fn stands_out(digit: Digit, counts: Counts) -> Bool {
  claim result == is_spike(digit, counts)
  claim if result { F64(counts.of(digit)) > counts.expected(digit) }

  counts.z_score(digit) > least_z_score
    and counts.excess(digit) >= least_excess_share * F64(counts.total())
}

fn explain(digit: Digit, amounts: [Amount], counts: Counts, repeats: [Repeat]) -> Spike {
  claim result.digit == digit and is_explained(result, counts, repeats)
  claim is_pooled(result, repeats)
  claim has_true_crowd(result, amounts)

  excess = counts.excess(digit)
  var causes = repeats.filter(repeat => repeat.amount.first == digit and matters(repeat, excess))
  causes.truncate(most_causes)
  others = amounts.filter(it => it.first == digit and causes.all(cause => cause.amount != it))
  densest = densest_crowd(digit, others, counts.total())
  crowd = if F64(densest.count) - densest.expected >= excess / 2.0 { some(densest) } else { none }
  spike = Spike { digit, count: counts.of(digit), expected: counts.expected(digit), causes, crowd }
  Spike { ..spike, together: pool(spike, repeats) }
}

fn pool(spike: Spike, repeats: [Repeat]) -> List<Repeat> {
  if spike.crowd is not none or spike.share_explained(spike.causes) > 0.5 { return [] }
  var top = repeats.filter(it => it.amount.first == spike.digit and it.count >= fewest_copies)
  top.truncate(most_together)
  if spike.share_explained(top) > 0.5 { top } else { [] }
}

// A repeat is named as a cause only if it makes up a tenth of the excess by itself.
fn matters(repeat: Repeat, excess: F64) -> Bool {
  repeat.count >= fewest_copies and F64(repeat.count) >= excess / 10.0
}

fn densest_crowd(digit: Digit, amounts: [Amount], total: Int) -> Crowd {
  claim result.count == amounts.count(it => it.first_two_digits() == result.first_two_digits)

  crowds = List.filled_by(10, second => crowd_at(digit * 10 + second, amounts, total))
  crowds.max_by(crowd => crowd.count - crowd.expected.to_int_clamped(0, max(total, 0)))
    else panic("there are ten")
}

fn crowd_at(first_two_digits: Int, amounts: [Amount], total: Int) -> Crowd {
  Crowd {
    first_two_digits,
    count: amounts.count(amount => amount.first_two_digits() == first_two_digits),
    expected: F64(total) * (1.0 + 1.0 / F64(first_two_digits)).log10(),
  }
}
