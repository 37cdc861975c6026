// Lists of amounts for the other tests, and a way to read one as the page does.
import ./amount { Amount }
import ./column_guess
import ./grid
import ./layout_guess
import ./ledger { Entry, Posting }
import ./mark_guess
import ./pasted_text
import ./reading

pub fn amount(text: Str) -> Amount { reading.amount_of(text) else panic("{text} isn't an amount") }

pub fn copies(text: Str, count: Size) -> List<Amount> { List.filled(count, amount(text)) }

pub fn posted(lines: [Text]) -> List<Posting> {
  ledger.postings(List.filled_by(lines.size, i => Entry { line: i + 1, text: lines[i] }), :point)
}

// Amounts that are evenly spaced round four laps of the wheel, from 10 to 100,000.
pub fn even_lines(count: Size) -> List<Text> {
  List.filled_by(count, i => 10.0.pow(1.0 + 4.0 * (F64(i) + 0.5) / F64(count)).to_fixed(2))
}

pub fn even(count: Size) -> List<Amount> { even_lines(count).map(line => amount(line)) }

// Evenly spaced amounts from 10 to 10,000, each a 300th of a lap past the last.
pub fn three_laps() -> List<Text> {
  List.filled_by(900, i => 10.0.pow(1.0 + F64(i) / 300.0).to_fixed(2))
}

// A license at 59.00 that two suppliers bill, and a crowd under 5,000 with a price inside it.
pub fn supplier_ledger(cloudbooks: Size = 100, bolt: Size = 12) -> List<Text> {
  [Text("Supplier,Amount")]
    + three_laps().map(line => "Acme,{line}")
    + List.filled(cloudbooks, "Cloudbooks,59.00")
    + List.filled(18, "CLOUDBOOKS ,59")
    + List.filled(2, "Cloudbooks,(59.00)")
    + List.filled(bolt, "Bolt,59.00")
    + List.filled_by(100, i => "Harlow,{4900 + i}")
    + List.filled(30, "Dale,4999.50")
}

// Twelve prices that each repeat too seldom to be a cause.
pub fn small_repeats_ledger(
  heading: Str = "Supplier",
  name: Str = "Bolt",
  times: Size = 20,
) -> List<Text> {
  prices = [505, 515, 525, 535, 545, 555, 565, 575, 585, 595, 5100, 5500]
  ["{heading},Amount"]
    + three_laps().map(line => "Acme,{line}")
    + prices.flat_map(price => List.filled(times, "{name},{price}"))
}

// It has a blank line, a row of two lines, a credit, an empty name and a quote.
pub const short_ledger = """
  Invoice,Vendor,Amount,Memo
  1,Acme,8250.00,Goods

  2,Bolt,12.00,"Two
  lines"
  3,ACME,-8250.00,Reversal
  4,,8250,"12"" pipe"
  """

// A wide list with just so many amounts for each first digit, no two of them equal.
pub fn with_counts(counts: [Int]) -> List<Amount> {
  var amounts = List<Amount>()
  for index, count in counts {
    for i in 0..count {
      amounts.push(amount("{index + 1}{i % 10}{"0".repeat(i % 4)}.{i.zero_pad(5)}1"))
    }
  }

  amounts
}

// Reads a paste as the page does when the reader makes no choices of her own. It gives the amounts,
// and then the lines of the zeros and of what's unreadable.
pub fn summary(pasted: Str) -> Text {
  text = pasted_text.tidy(pasted)
  cells = grid.split(text, layout_guess.likely_layout(text))
  entries = cells.entries(column_guess.likely_column(cells))
  tally = ledger.tally(entries, mark_guess.likely_mark(entries))
  parts = tally.amounts.map(it => it.written())
    + tally.zeros.map(entry => "zero@{entry.line}")
    + tally.unreadable.map(entry => "?@{entry.line}")
  parts.join(" ")
}
