// Lists of amounts for the other tests.
import ./amount { Amount }
import ./ledger { Entry, Posting }
import ./reading

pub fn amount(text: Str) -> Amount { reading.amount_of(text) else panic("{text} isn't an amount") }

pub fn copies(text: Str, count: Size) -> List<Amount> { List.filled(count, amount(text)) }

pub fn posted(lines: [Text]) -> List<Posting> {
  ledger.postings(List.filled_by(lines.size, i => Entry { line: i + 1, text: lines[i] }), :point)
}

// Amounts that are evenly spaced round four laps of the wheel, from 10 to 100,000.
pub fn even_lines(count: Size) -> List<Text> {
  List.filled_by(count, i => 10.0.pow(1.0 + 4.0 * (F64(i) + 0.5) / F64(count)).to_fixed(2))
}

pub fn even(count: Size) -> List<Amount> { even_lines(count).map(line => amount(line)) }

// A wide list with just so many amounts for each first digit, no two of them equal.
pub fn with_counts(counts: [Int]) -> List<Amount> {
  var amounts = List<Amount>()
  for index, count in counts {
    for i in 0..count {
      amounts.push(amount("{index + 1}{i % 10}{"0".repeat(i % 4)}.{i.zero_pad(5)}1"))
    }
  }

  amounts
}
