// Recognizes well-formed CSV that has headings, and as many cells in every later row. A program
// wrote it, so its quotes and its separator can be trusted.
import csv
import ./headings
import ./rows { Row }

// Returns the headings, if the first rows of the text are such CSV.
pub fn headings_of(text: Str, separator: Ascii?) -> Row? {
  var reader = try reader_for(text, separator)
  read_top(edit reader) catch _ { none }
}

// Returns the number of cells in a row, if all of the text is such CSV.
pub fn width_of(text: Str, separator: Ascii?) -> Size? {
  var reader = try reader_for(text, separator)
  read_all(edit reader) catch _ { none }
}

fn reader_for(text: Str, separator: Ascii?) -> csv.Reader? {
  between = try separator
  if between is ',' | ';' { csv.reader(text, between) } else { none }
}

fn read_top(edit reader: csv.Reader) -> Row? {
  // Headings need a row beneath them, so this reads one more than they're looked for in.
  var top = List<Row>()
  while top.size <= headings.top_size and next_filled(edit reader) {
    line_breaks = reader.row.sum(cell => cell.bytes.count(byte => byte == '\n'))
    top.push(Row { line: reader.line, last_line: reader.line + line_breaks, cells: reader.row })
  }

  at = (try headings.find(top)).index
  (width, later) = (top[at].cells.size, top[at + 1..])
  if width < 2 or later.is_empty() or later.any(row => row.cells.size != width) { return none }
  top[at]
}

fn read_all(edit reader: csv.Reader) -> Size? {
  width = (try read_top(edit reader)).cells.size
  while next_filled(edit reader) {
    if reader.row.size != width { return none }
  }

  width
}

// Moves to the next row that isn't blank, and returns false if there's none.
fn next_filled(edit reader: csv.Reader) -> Bool {
  while reader.next() {
    if not reader.row.all(cell => cell.is_blank()) { return true }
  }

  false
}
