// Finds the digits that come first far too often, and what's piled up under each.
import ./amount { Amount, Digit }
import ./benford { Counts }
import ./repeats { Repeat }

// Chance alone takes a digit this far over about once in 700 times.
const least_z_score = 3.0

// In a very long list, an excess can be beyond chance and still be too small to see.
const least_excess_share = 0.01

const fewest_copies = 5
const most_causes = 3

// Different amounts that share their first two digits, as they do just under an approval limit.
pub data Crowd { first_two_digits: Int, count: Int, expected: F64 }

pub data Spike { key digit: Digit, count: Int, expected: F64, causes: List<Repeat>, crowd: Crowd? }

pub fn Spike.excess(self) -> F64 { F64(@count) - @expected }

// How much of the excess would go if each cause appeared only once. It can be more than 1.
pub fn Spike.share_explained(self) -> F64 { F64(@causes.sum(cause => cause.count - 1)) / @excess() }

// The largest comes first.
pub fn find(amounts: [Amount], counts: Counts, repeats: [Repeat]) -> List<Spike> {
  benford.digits
    .filter(digit => stands_out(digit, counts))
    .sorted_by(digit => -counts.excess(digit).to_int_clamped(0, amounts.size))
    .map(digit => explain(digit, amounts, counts, repeats))
}

fn stands_out(digit: Digit, counts: Counts) -> Bool {
  counts.z_score(digit) > least_z_score
    and counts.excess(digit) >= least_excess_share * F64(counts.total())
}

fn explain(digit: Digit, amounts: [Amount], counts: Counts, repeats: [Repeat]) -> Spike {
  excess = counts.excess(digit)
  var causes = repeats.filter(repeat => repeat.amount.first == digit and matters(repeat, excess))
  causes.truncate(most_causes)
  others = amounts.filter(it => it.first == digit and causes.all(cause => cause.amount != it))
  densest = densest_crowd(digit, others, counts.total())
  crowd = if F64(densest.count) - densest.expected >= excess / 2.0 { some(densest) } else { none }
  Spike { digit, count: counts.of(digit), expected: counts.expected(digit), causes, crowd }
}

// A repeat is named as a cause only if it makes up a tenth of the excess by itself.
fn matters(repeat: Repeat, excess: F64) -> Bool {
  repeat.count >= fewest_copies and F64(repeat.count) >= excess / 10.0
}

fn densest_crowd(digit: Digit, amounts: [Amount], total: Int) -> Crowd {
  crowds = List.filled_by(10, second => crowd_at(digit * 10 + second, amounts, total))
  crowds.max_by(crowd => crowd.count - crowd.expected.to_int_clamped(0, max(total, 0)))
    else panic("there are ten")
}

fn crowd_at(first_two_digits: Int, amounts: [Amount], total: Int) -> Crowd {
  Crowd {
    first_two_digits,
    count: amounts.count(amount => amount.first_two_digits() == first_two_digits),
    expected: F64(total) * (1.0 + 1.0 / F64(first_two_digits)).log10(),
  }
}
