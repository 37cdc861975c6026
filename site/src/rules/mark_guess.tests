import sim
import ./ledger { tally }
import ./reading { amount_of }
import ./samples { summary }

// Takes a text that's written with a decimal point.
fn entry_with(mark: DecimalMark, text: Str) -> Entry {
  swapped = text.replace(",", "_").replace(".", ",").replace("_", ".")
  Entry { line: 1, text: if mark is :point { text } else { swapped } }
}

type Decimals = Int where 0 <= it <= 3

test "a list that's written in one style is read at its true sizes" (
  drawn: List<u32>,
  decimals: Decimals,
  mark: DecimalMark,
  drops_last_zeros: Bool,
) {
  // A small amount shows the style. Without one, 1.200 and 3.400 could be read either way, and with
  // fewer than one in twenty, 0.085 would be taken for a slip.
  small = List.filled(drawn.size / 20 + 1, 85)
  with_point = (drawn.map(units => Int(units)) + small + [12_000]).map(units => {
    scale = 10.pow(decimals)
    fraction = if decimals == 0 { "" } else { (units % scale).zero_pad(decimals) }
    shown = if drops_last_zeros { fraction.trim_end_chars("0") } else { fraction[..] }
    (units / scale).with_commas() + if shown.is_empty() { "" } else { ".{shown}" }
  })

  entries = with_point.map(text => entry_with(mark, text))
  expect tally(entries, likely_mark(entries)).amounts == with_point.filter_map(it => amount_of(it))
}

test "a list that has three decimals can be taken for one with thousands and a slip" {
  lines = [Text("12"), "0.085"] + List.filled(21, "4.991")
  expect likely_mark(lines.map(text => Entry { line: 1, text })) == :comma
}

// The kinds of entry that a list may have, as they're written with a decimal point.
table Spelling | texts: Str {
  whole        | "850|$7|50.-|1 200"
  thousands    | "4,990|(12,500)|$100,000"
  decimals     | "12.50|1,200.50|0.00|.5|1,000,000"
  silent       | "0|n/a|"
}

fn written(spelling: Spelling, mark: DecimalMark, count: Size) -> List<Entry> {
  texts = spelling.texts.split_text("|")
  List.filled_by(count, _ => entry_with(mark, sim.one_of(texts)))
}

type Few = Int where 0 <= it <= 3

test "a few slips in the other style change no whole amount's size" (
  slips: Few,
  spare: u8,
  mark: DecimalMark,
) {
  other: DecimalMark = if mark is :point { :comma } else { :point }
  amounts = written(:whole, mark, 1) + written(:thousands, mark, slips * 20 + 1 + spare)
  entries = written(:decimals, other, slips) + amounts
  found = tally(entries, likely_mark(entries))
  expect found.amounts == tally(amounts, mark).amounts and found.unreadable.size == slips
}

// How many entries are written in one mark's style. The thousands are counted from a multiple of
// twenty, so that they often fall on the limit.
data Style { twenties: Few, more_thousands: Few, decimals: Few }

fn Style.thousands(self) -> Int { @twenties * 20 + @more_thousands }

test "the guess at the mark follows from how many entries there are of each kind" (
  point: Style,
  comma: Style,
  wholes: Few,
  silent: Few,
) {
  entries = written(:whole, :point, wholes)
    + written(:silent, :point, silent)
    + written(:thousands, :point, point.thousands())
    + written(:thousands, :comma, comma.thousands())
    + written(:decimals, :point, point.decimals)
    + written(:decimals, :comma, comma.decimals)
  for_point = wholes > 0 and point.thousands() > 20 * comma.decimals
  for_comma = wholes > 0 and comma.thousands() > 20 * point.decimals
  is_comma = if for_point != for_comma {
    for_comma
  } else if point.decimals != comma.decimals {
    comma.decimals > point.decimals
  } else {
    wholes > 0 and comma.thousands() > 0 and point.thousands() == 0
  }

  expect (likely_mark(entries) == :comma) == is_comma
}

test "a point is the decimal mark unless a comma reads more, or other amounts are whole" {
  expect summary("kr. 850\nkr. 1.200") == "850.00 1,200.00"
  expect summary("0\n1.200") == "1.20 zero@1"
  expect summary("850\n1.200\n3,400") == "850.00 1.20 3,400.00"
  expect summary("1.200\n3.400") == "1.20 3.40"
  expect summary("1.200\n3,4\n5,6\n7.8") == "1,200.00 3.40 5.60 ?@4"
}
