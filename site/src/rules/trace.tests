import ./findings
import ./reading
import ./repeats
import ./samples { amount, even_lines, posted }
import ./selection

type Few = Int where 0 <= it <= 40

// A fee, a crowd with a price inside it, and many small prices, among lines that aren't amounts.
fn mixed_lines(fee: Few, crowd: Few, prices: Few) -> List<Text> {
  even_lines(600)
    + List.filled_by(fee * 3, i => if i % 2 == 0 { "59.00" } else { "(59)" })
    + ["0", "x"]
    + List.filled_by(crowd * 3, i => "49{i}.007")
    + List.filled(crowd, "4999.50")
    + List.filled_by(prices * 5, i => "7{i % 14}.007")
}

// The indexes of the lines whose amounts, written in full, pass a test.
fn picked(lines: [Text], is_wanted: fn(Text) -> Bool) -> List<Size> {
  List
    .filled_by(lines.size, row => Size(row))
    .filter(row => reading.amount_of(lines[row]) is some(found) and is_wanted(found.written()))
}

test "each finding has the rows that it counted" (fee: Few, crowd: Few, prices: Few, aside: u8) {
  lines = mixed_lines(fee, crowd, prices)
  postings = posted(lines)
  amounts = postings.map(posting => posting.amount)
  chosen = [amount(["59", "4999.5", "71.007", "3"][aside % 4])]
  selected = selection.select(amounts, repeats.find(amounts), chosen)
  left_out = selected.set_aside.map(it => it.written())
  spikes = findings.examine(selected.tested).spikes
  for spike in spikes {
    causes = spike.causes.map(it => it.amount.written())
    together = spike.together.map(it => it.amount.written())
    for finding in [Finding.spike(spike.digit)] + findings_within(spike) {
      (figure, wanted) = match finding {
        :spike(digit) =>
          (spike.count, picked(lines, it => it.starts_with("{digit}") and not left_out.has(it)))
        :value(value) => (
          spike.causes.sum(it => if it.amount == value { it.count } else { 0 }),
          picked(lines, it => it == value.written()),
        )
        :crowd(_, start) => (
          spike.crowd?.count else 0,
          picked(
            lines,
            it => it.replace(",", "").starts_with("{start}") and not (left_out + causes).has(it),
          ),
        )
        :small_repeats(_) =>
          (spike.together.sum(it => it.count), picked(lines, it => together.has(it)))
      }

      rows = rows_of(finding, postings, selected.set_aside, spikes) else panic("it's there")
      expect rows.map(it => it.row) == wanted and rows.size == figure
    }
  }
}

test "a finding that isn't there has no rows" {
  postings = posted(mixed_lines(fee: 40, crowd: 40, prices: 0) + ["3.007"])
  spikes = findings.examine(postings.map(posting => posting.amount)).spikes
  expect spikes.flat_map(findings_within)
    == [:value(amount("4999.5")), :crowd(4, 49), :value(amount("59"))]
  gone: List<Finding> = [
    :spike(7), :value(amount("3.007")), :crowd(4, 48), :crowd(5, 59), :crowd(7, 71),
    :small_repeats(5), :small_repeats(7),
  ]
  expect gone.all(finding => rows_of(finding, postings, [], spikes) is none)
}

test "a value has its rows while it repeats, set aside or not, and with no verdict" {
  seven = amount("7")
  rows = rows_of(:value(seven), posted(["7", "x", "70", "(7.00)"]), [seven], []) else []
  expect rows.map(it => (it.row, it.is_credit)) == [(0, false), (3, true)]
}
