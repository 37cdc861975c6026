// Adds amounts as it's done on paper: each place in a column of its own, and then the carries. That
// is exact at any length, and one very long amount doesn't slow the adding of the rest.
import ./amount { Amount }
import ./ledger { Posting }
import ./reading

// The last digit comes first, and the first `decimals` of them are after the point. `top` was
// carried out of the highest column.
pub type Total { is_negative: Bool, decimals: Size, digits: List<Int>, top: Int }

// What some columns are worth, if the first is the units.
spec fn worth(columns: [Int]) -> Int {
  last = columns.last() else return 0
  worth(columns[..columns.size - 1]) + last * pow10(columns.size - 1)
}

// What an amount's first `count` digits are worth, in units of its `decimals`th decimal place.
spec fn digits_worth(amount: Amount, count: Int, decimals: Int) -> Int {
  if count <= 0 or count > amount.rest.size + 1 { return 0 }
  digit = if count == 1 { Int(amount.first) } else { Int(amount.rest[count - 2]) - '0' }
  digits_worth(amount, count - 1, decimals) + digit * pow10(decimals + amount.power - (count - 1))
}

// A row's amount in those units, which is negative for a credit.
pub spec fn units(posting: Posting, decimals: Int) -> Int {
  size = digits_worth(posting.amount, posting.amount.rest.size + 1, decimals)
  if posting.is_credit { -size } else { size }
}

pub spec fn Total.units(self) -> Int {
  size = worth(@digits) + @top * pow10(@digits.size)
  if @is_negative { -size } else { size }
}

pub fn net(postings: [Posting]) -> Total {
  // It has decimals enough for every amount, so nothing is rounded.
  claim every it in postings { it.amount.rest.size - it.amount.power <= result.decimals }
  claim result.units() == postings.sum(it => units(it, result.decimals))
  claim result.is_negative == (result.units() < 0)
  claim result.top >= 0 and every digit in result.digits { 0 <= digit <= 9 }

  var decimals: Size = 0, whole_size: Size = 0
  for posting in postings {
    decimals = max(decimals, posting.amount.rest.size - posting.amount.power)
    whole_size = max(whole_size, posting.amount.power + 1)
  }

  var columns = List.filled(decimals + whole_size, 0)
  for at, posting in postings {
    invariant worth(columns) == postings[..at].sum(it => units(it, decimals))

    add(edit columns, posting, decimals)
  }

  (digits, top) = carried(columns)
  if top >= 0 { return Total { is_negative: false, decimals, digits, top } }
  negated = columns.map(column => -column)
  proof worth_negated(columns, negated)
  (opposite, opposite_top) = carried(negated)
  Total { is_negative: true, decimals, digits: opposite, top: opposite_top }
}

fn add(edit columns: [Int], posting: Posting, decimals: Size) {
  claim worth(columns) == worth(old columns) + units(posting, decimals)

  amount = posting.amount
  for at in 0..amount.rest.size + 1 {
    (digit, place) = (digit_at(amount, at), decimals + amount.power - at)
    spec before = columns
    columns[place] += if posting.is_credit { -digit } else { digit }
    proof worth_changed(before, columns, place)
  }
}

fn digit_at(amount: Amount, at: Int) -> Int {
  if at == 0 { amount.first } else { Int(amount.rest[at - 1]) - '0' }
}

// Leaves one digit in each column. What's carried out of the last is negative if the sum is.
fn carried(columns: [Int]) -> (List<Int>, Int) {
  claim result.0.size == columns.size and every digit in result.0 { 0 <= digit <= 9 }
  claim worth(result.0) + result.1 * pow10(columns.size) == worth(columns)
  claim (result.1 < 0) == (worth(columns) < 0)

  var digits = List<Int>(), carry = 0
  for at, column in columns {
    invariant digits.size == at and 0 <= worth(digits) < pow10(at)

    // The digits so far and the carry are worth what the columns so far were.
    invariant worth(digits) + carry * pow10(at) == worth(columns[..at])

    digits.push((column + carry).floor_mod(10))
    carry = (column + carry).floor_div(10)
  }

  (digits, carry)
}

// It's written as an amount is, with a minus sign if it's negative.
pub fn Total.written(self) -> Text {
  var plain = "{@top}"
  for place, digit in reverse @digits {
    if place + 1 == @decimals { plain.push('.') }
    plain.add("{digit}")
  }

  match reading.read(plain, :point) {
    :amount(size) => if @is_negative { "-{size.written()}" } else { size.written() }
    :zero => "0.00"
    :unreadable => panic("it's a plain number")
  }
}

proof fn worth_negated(columns: [Int], negated: [Int]) {
  require negated.size == columns.size and every i, column in columns { negated[i] == -column }
  claim worth(negated) == -worth(columns)

  if columns.size > 0 {
    worth_negated(columns[..columns.size - 1], negated[..columns.size - 1])
  }
}

proof fn worth_changed(before: [Int], after: [Int], place: Int) {
  require 0 <= place < before.size == after.size
  require every i, column in before { i == place or after[i] == column }
  claim worth(after) == worth(before) + (after[place] - before[place]) * pow10(place)

  last = before.size - 1
  if place < last { worth_changed(before[..last], after[..last], place) }
}
