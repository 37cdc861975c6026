import ./reading { amount_of }

type Decimals = Int where 0 <= it <= 3

test "a list that's written in one style is read at its true sizes" (
  drawn: List<u32>,
  decimals: Decimals,
  mark: DecimalMark,
  drops_last_zeros: Bool,
) {
  // A small amount shows the style. Without one, 1.200 and 3.400 could be read either way.
  with_point = (drawn.map(units => Int(units)) + [85, 12_000]).map(units => {
    scale = 10.pow(decimals)
    fraction = if decimals == 0 { "" } else { (units % scale).zero_pad(decimals) }
    shown = if drops_last_zeros { fraction.trim_end_chars("0") } else { fraction[..] }
    (units / scale).with_commas() + if shown.is_empty() { "" } else { ".{shown}" }
  })

  entries = with_point.map(text => {
    swapped = text.replace(",", "_").replace(".", ",").replace("_", ".")
    Entry { line: 1, text: if mark is :point { text } else { swapped } }
  })

  expect tally(entries, likely_mark(entries)).amounts == with_point.filter_map(it => amount_of(it))
}
