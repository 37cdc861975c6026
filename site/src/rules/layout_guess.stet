// Guesses whether a paste is a plain list or has columns, and what separates them.
import ./grid { Layout }
import ./headings
import ./notation { is_number }
import ./pasted_text
import ./rows
import ./shape { sample_size }
import ./well_formed

// The first of these that applies gives the layout:
// 1. The text is well-formed CSV, and not just by chance. Its memos may hold any separators and
//    line breaks, so what its lines have counts for nothing.
// 2. There are headings for money, and most lines from there down have their separator. The titles
//    above them get no vote.
// 3. Most lines have tabs, or else semicolons, or else commas that don't look like an amount's.
// 4. Headings have tabs or semicolons, though most rows stop at their first cell.
// 5. It's a plain list.
pub fn likely_layout(text: Str) -> Layout {
  lines = text.lines()
  filled = pasted_text.filled(lines)
  sample = filled.first_items(sample_size)

  // The first rule is weighed against the others, so they're tried before it.
  fallback = below_titles(sample) else of_most_lines(sample) else over_short_rows(filled) else :list
  csv = find_csv(text, fallback) else return fallback
  if csv.is_by_chance(lines, sample, fallback) { fallback } else { csv.layout }
}

data Csv { layout: Layout, headings_line: Int }

// If the text is well-formed by both separators, the earlier headings win.
fn find_csv(text: Str, fallback: Layout) -> Csv? {
  var found = List<Csv>()
  for layout in [Layout.commas, :semicolons] {
    heading_row = well_formed.headings_of(text, layout.separator) else continue

    // The fallback needs only its first rows to be well-formed, which saves reading the rest.
    if layout == fallback or well_formed.width_of(text, layout.separator) is not none {
      found.push(Csv { layout, headings_line: heading_row.line })
    }
  }

  found.min_by(csv => csv.headings_line)
}

// With nothing quoted, another layout can pass for CSV, as a list of 12,50 and 7,25 does under
// "Betrag, EUR".
fn Csv.is_by_chance(self, lines: [Str], sample: [Str], other: Layout) -> Bool {
  if @layout == other or lines[@headings_line - 1..].any(line => line.has('"')) { return false }
  is_doubtful = lines[@headings_line - 1].contains(", ")
    or lines[..@headings_line].any(line => suits(other, line))
  reads_better = finds_amount(@layout, sample) and not finds_amount(other, sample)
  is_doubtful and not reads_better
}

fn below_titles(sample: [Str]) -> Layout? {
  [Layout.tabs, :semicolons, :commas].first_where(layout => {
    split = rows.split(sample, layout.separator)
    found = headings.find(split) else return false
    found.is_for_money and of_most_lines(sample[split[found.index].line - 1..]) == layout
  })
}

fn of_most_lines(lines: [Str]) -> Layout? {
  if most_have(lines, '\t') { return :tabs }
  if most_have(lines, ';') { return :semicolons }
  if not most_have(lines, ',') { return none }

  // A comma between two digits may be part of an amount, and splitting "XOF 1,200" there would give
  // it the wrong first digit. So only a heading such as "id,total" makes those into columns.
  has_heading = lines[..(lines.find_where(may_be_amount) else lines.size)].any(may_be_headings)
  if has_heading or lines.count(has_loose_comma) * 2 > lines.size { :commas } else { none }
}

// Headings of several cells have to stand over a row of just one, and a longer row with an amount.
fn over_short_rows(lines: [Str]) -> Layout? {
  [Layout.tabs, :semicolons].first_where(layout => {
    sample = rows.split(lines.first_items(sample_size), layout.separator)
    at = headings.find(sample)?.index else return false
    sample[at].cells.size > 1
      and sample[at + 1..].any(row => row.cells.size == 1)
      and finds_amount(layout, lines[sample[at].last_line..].filter(line => suits(layout, line)))
  })
}

fn suits(layout: Layout, line: Str) -> Bool {
  if layout.separator is some(between) { line.has(between) } else { may_be_amount(line) }
}

fn finds_amount(layout: Layout, lines: [Str]) -> Bool {
  rows.split(lines, layout.separator).any(row => row.cells.any(cell => may_be_amount(cell)))
}

fn may_be_amount(line: Str) -> Bool {
  is_number(line) or (line.has(',') and not has_loose_comma(line))
}

fn may_be_headings(line: Str) -> Bool {
  line.has(',') and not line.contains(", ") and not line.split(',').list().any(is_number)
}

fn has_loose_comma(line: Str) -> Bool {
  has_dash = notation.has_dash_for_decimals(line)
  line.size.any_below(
    at => line[at] == ','
      and not (is_digit_at(line, at - 1) and (has_dash or is_digit_at(line, at + 1)))
  )
}

fn is_digit_at(line: Str, at: Int) -> Bool { line.get(at)?.is_digit() else false }

fn most_have(lines: [Str], byte: u8) -> Bool {
  lines.count(line => line.has(byte)) * 2 > lines.size
}
