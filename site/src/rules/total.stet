// Adds amounts as it's done on paper: each place in a column of its own, and then the carries. That
// is exact at any length, and one very long amount doesn't slow the adding of the rest.
import ./amount { Amount }
import ./ledger { Posting }
import ./reading

// The last digit comes first, and the first `decimals` of them are after the point. `top` was
// carried out of the highest column.
pub type Total { is_negative: Bool, decimals: Size, digits: List<Int>, top: Int }

pub fn net(postings: [Posting]) -> Total {
  var decimals: Size = 0, whole_size: Size = 0
  for posting in postings {
    decimals = max(decimals, posting.amount.rest.size - posting.amount.power)
    whole_size = max(whole_size, posting.amount.power + 1)
  }

  var columns = List.filled(decimals + whole_size, 0)
  for posting in postings { add(edit columns, posting, decimals) }
  (digits, top) = carried(columns)
  if top >= 0 { return Total { is_negative: false, decimals, digits, top } }
  (opposite, opposite_top) = carried(columns.map(column => -column))
  Total { is_negative: true, decimals, digits: opposite, top: opposite_top }
}

fn add(edit columns: [Int], posting: Posting, decimals: Size) {
  amount = posting.amount
  for at in 0..amount.rest.size + 1 {
    digit = digit_at(amount, at)
    columns[decimals + amount.power - at] += if posting.is_credit { -digit } else { digit }
  }
}

fn digit_at(amount: Amount, at: Int) -> Int {
  if at == 0 { amount.first } else { Int(amount.rest[at - 1]) - '0' }
}

// Leaves one digit in each column. What's carried out of the last is negative if the sum is.
fn carried(columns: [Int]) -> (List<Int>, Int) {
  var digits = List<Int>(), carry = 0
  for column in columns {
    digits.push((column + carry).floor_mod(10))
    carry = (column + carry).floor_div(10)
  }

  (digits, carry)
}

// It's written as an amount is, with a minus sign if it's negative.
pub fn Total.written(self) -> Text {
  var plain = "{@top}"
  for place, digit in reverse @digits {
    if place + 1 == @decimals { plain.push('.') }
    plain.add("{digit}")
  }

  match reading.read(plain, :point) {
    :amount(size) => if @is_negative { "-{size.written()}" } else { size.written() }
    :zero => "0.00"
    :unreadable => panic("it's a plain number")
  }
}
