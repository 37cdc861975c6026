// The findings as plain text, for the audit file. It uses the page's own sentences.
import ./amount { Digit }
import ./benford
import ./comparison { Comparison }
import ./findings { Findings }
import ./grid { Layout, Span }
import ./ledger { Ledger }
import ./notation { DecimalMark }
import ./selection { Selection }
import ./total { Total }
import ./wording

// How a paste was read, whether by the page's guesses or by the reader's choices.
pub data Source {
  layout: Layout,
  mark: DecimalMark,
  short_headings: List<Text>,
  column: Size,
  names_column: Size?,
  long_rows: List<Span>,
}

// `name_sentences` has those that end each spike's text, by its digit.
pub fn write(
  source: Source,
  tally: Ledger,
  net: Total,
  selected: Selection,
  compared: Comparison?,
  found: Findings,
  name_sentences: Map<Digit, Text>,
) -> Text {
  sections = [
    ["First-digit test"],
    source_lines(source),
    population(tally, selected, compared) + ["Net total: {net.written()}"],
    wording.checks(found).map(check => "{check.answer()} {check.detail}"),
    conclusion(found, name_sentences),
    digit_lines(found),
  ]

  sections.map(lines => lines.join("\n")).join("\n\n")
}

fn source_lines(source: Source) -> List<Text> {
  var lines: List<Text> = [
    "Layout: {source.layout.label}",
    "Decimal mark: {source.mark.name}, as in {source.mark.example}",
  ]

  if source.short_headings.size > 1 { lines.push("Column: {source.place_of(source.column)}") }
  if source.names_column is some(column) { lines.push("Names: {source.place_of(column)}") }
  if wording.long_rows_sentence(source.long_rows) is some(sentence) { lines.push(sentence) }
  lines
}

fn Source.place_of(self, column: Size) -> Text {
  // A quoted heading may run over several lines.
  heading = @short_headings[column].replace("\n", " ")
  "{heading}, column {column + 1} of {@short_headings.size}"
}

fn population(tally: Ledger, selected: Selection, compared: Comparison?) -> List<Text> {
  var lines: List<Text> = [
    "Tested: {selected.tested.size.with_commas()}, with any credits counted by their size",
    "Zeros: {tally.zeros.size.with_commas()}",
    "Unreadable: {tally.unreadable.size.with_commas()}",
  ]

  if not selected.set_aside.is_empty() {
    count = selected.set_aside_count.with_commas()
    lines.push("Set aside: {count}. {wording.set_aside_sentence(selected.set_aside)}")
  }

  if compared is some(change) { lines.push(wording.comparison_sentences(change)) }
  lines
}

fn conclusion(found: Findings, name_sentences: Map<Digit, Text>) -> List<Text> {
  var lines: List<Text> = ["{wording.headline(found.verdict)}. {wording.advice(found.verdict)}"]
  if wording.statistics(found) is some(figures) { lines.push(figures) }
  lines + found.spikes.map(spike => {
    about_names = name_sentences.get(spike.digit) else ""
    "{wording.spike_title(spike)} {wording.spike_cause(spike)}{about_names}"
  })
}

fn digit_lines(found: Findings) -> List<Text> {
  benford.digits.map(digit => {
    seen = "Beginning with {digit}: {found.counts.of(digit).with_commas()}"
    expected = found.counts.expected(digit).to_fixed(1).with_commas()
    if found.verdict.is_withheld() { seen } else { "{seen} (expected {expected})" }
  })
}
