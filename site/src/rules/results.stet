// All that chapter 5 makes of one paste, under one set of choices.
import ./amount { Digit }
import ./comparison { Comparison }
import ./findings { Findings }
import ./grid { Layout, Span }
import ./ledger { Ledger }
import ./notation { DecimalMark }
import ./selection { Selection }
import ./total { Total }

// How a paste was read, whether by the page's guesses or by the reader's choices.
pub data Source {
  layout: Layout,
  mark: DecimalMark,
  short_headings: List<Text>,
  column: Size,
  names_column: Size?,
  long_rows: List<Span>,
}

// `tally` and `net` are of the whole paste, and `found` is of what isn't set aside.
pub data Results {
  source: Source,
  tally: Ledger,
  net: Total,
  selected: Selection,
  compared: Comparison?,
  found: Findings,
  name_sentences: Map<Digit, Text>,
}
