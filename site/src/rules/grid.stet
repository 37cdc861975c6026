// Pasted text as rows and columns, whether it's a plain list, part of a spreadsheet or a CSV file.
import ./ledger { Entry }
import ./notation { is_number }
import ./rows { Row }
import ./shape { Shape }
import ./well_formed

pub table Layout | label: Str               | separator: Ascii? {
  list           | "One amount to a line"   | none
  tabs           | "Columns, by tabs"       | '\t'
  semicolons     | "Columns, by semicolons" | ';'
  commas         | "Columns, by commas"     | ','
}

pub type Grid { pub readonly rows: List<Row>, shape: Shape }

pub fn Grid.width(self) -> Size { @shape.width }

pub fn split(text: Str, layout: Layout) -> Grid {
  // No number vanishes unannounced. A line with a digit in it begins a row, or else it's part of a
  // long row, which the page points out.
  claim every index, line in text.lines() {
    if line.bytes.any(byte => byte is '0'..='9') {
      result.rows.any(row => row.line == index + 1)
        or result.long_rows().any(span => span.line < index + 1 <= span.last_line)
    }
  }

  claim result.rows == rows.split(text.lines(), layout.separator, csv_width(text, layout))

  found = rows.split(text.lines(), layout.separator, csv_width(text, layout))
  Grid { shape: shape.measure(found, layout.separator), rows: found }
}

// A text with no quotes is split the same way whether or not it's well-formed.
fn csv_width(text: Str, layout: Layout) -> Size? {
  if text.has('"') { well_formed.width_of(text, layout.separator) } else { none }
}

// There's an entry for every row, so that a heading or an empty cell is counted as unreadable.
pub fn Grid.entries(self, column: Size) -> List<Entry> {
  claim result.size == @rows.size
  claim every index, row in @rows { result[index].line == row.line }

  @rows.map(row => Entry { line: row.line, text: @cell_in(row, column) })
}

// A cell for every row. The heading's is left empty, since it's nobody's name.
pub fn Grid.name_cells(self, column: Size) -> List<Text> {
  @rows.map(row => Text(if row.cells == @shape.headings { "" } else { row.cell(column) }))
}

pub data Span { line: Int, last_line: Int }

// The rows that take up several lines. The page points them out, in case a quote was misjudged.
pub fn Grid.long_rows(self) -> List<Span> {
  claim every row in @rows {
    if row.last_line > row.line {
      result.has(Span { line: row.line, last_line: row.last_line })
    }
  }

  @rows
    .filter(row => row.last_line > row.line)
    .map(row => Span { line: row.line, last_line: row.last_line })
}

// A row that doesn't fit is given whole, and a title's number is marked, so that neither reads as
// an amount.
pub fn Grid.cell_in(self, row: Row, column: Size) -> Text {
  if not @shape.fits(row) { return row.cells.join(" | ") }
  cell = unquoted(row.cell(column).trim())
  is_title = row.line < @rows[@shape.title_count].line
  if is_title and is_number(cell) { "{cell} (above the headings)" } else { cell }
}

// A CSV file with one column has no separators, but it still quotes an amount such as "1,200".
fn unquoted(cell: Str) -> Str { cell.strip_prefix("\"")?.strip_suffix("\"") else cell }

pub fn Grid.heading(self, column: Size) -> Str { @shape.headings.get(column)?.trim() else "" }

// The columns' headings, or their numbers if they have none.
pub fn Grid.whole_headings(self) -> List<Text> {
  List.filled_by(@width(), column => {
    heading = @heading(column)
    if heading.is_empty() { "Column {column + 1}" } else { heading }
  })
}

// The same, short enough to choose from.
pub fn Grid.short_headings(self) -> List<Text> { @whole_headings().map(it => it.first_chars(40)) }
