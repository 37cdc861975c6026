// The findings as plain text, for the audit file. It uses the page's own sentences.
import ./benford
import ./findings { Findings }
import ./results { Results, Source }
import ./wording

pub fn write(results: Results) -> Text {
  sections = [
    ["First-digit test"],
    source_lines(results.source),
    population(results),
    wording.checks(results.found).map(check => "{check.answer()} {check.detail}"),
    conclusion(results),
    digit_lines(results.found),
  ]

  sections.map(lines => lines.join("\n")).join("\n\n")
}

fn source_lines(source: Source) -> List<Text> {
  var lines: List<Text> = [
    "Layout: {source.layout.label}",
    "Decimal mark: {source.mark.name}, as in {source.mark.example}",
  ]

  if source.short_headings.size > 1 { lines.push("Column: {place_of(source, source.column)}") }
  if source.names_column is some(column) { lines.push("Names: {place_of(source, column)}") }
  if wording.long_rows_sentence(source.long_rows) is some(sentence) { lines.push(sentence) }
  lines
}

fn place_of(source: Source, column: Size) -> Text {
  // A quoted heading may run over several lines.
  heading = source.short_headings[column].replace("\n", " ")
  "{heading}, column {column + 1} of {source.short_headings.size}"
}

fn population(results: Results) -> List<Text> {
  selected = results.selected
  var lines: List<Text> = [
    "Tested: {selected.tested.size.with_commas()}, with any credits counted by their size",
    "Zeros: {results.tally.zeros.size.with_commas()}",
    "Unreadable: {results.tally.unreadable.size.with_commas()}",
  ]

  if not selected.set_aside.is_empty() {
    count = selected.set_aside_count.with_commas()
    lines.push("Set aside: {count}. {wording.set_aside_sentence(selected.set_aside)}")
  }

  if results.compared is some(change) { lines.push(wording.comparison_sentences(change)) }
  lines.push("Net total: {results.net.written()}")
  lines
}

fn conclusion(results: Results) -> List<Text> {
  found = results.found
  var lines: List<Text> = ["{wording.headline(found.verdict)}. {wording.advice(found.verdict)}"]
  if wording.statistics(found) is some(figures) { lines.push(figures) }
  lines + found.spikes.map(spike => {
    about_names = results.name_sentences.get(spike.digit) else ""
    "{wording.spike_title(spike)} {wording.spike_cause(spike)}{about_names}"
  })
}

fn digit_lines(found: Findings) -> List<Text> {
  benford.digits.map(digit => {
    seen = "Beginning with {digit}: {found.counts.of(digit).with_commas()}"
    expected = found.counts.expected(digit).to_fixed(1).with_commas()
    if found.verdict.is_withheld() { seen } else { "{seen} (expected {expected})" }
  })
}
