// Splits lines into rows of cells. A CSV reader would pair any two quotes, and take the rows
// between them for one cell. But in a ledger a quote may be a ditto mark, an inch mark or a slip.
import ./notation { is_number }

// Lines are numbered from 1. A row has several only if a quoted cell holds a line break.
pub data Row { line: Int, last_line: Int, cells: List<Text> }

// A row may leave off its last cells if they're empty.
pub fn Row.cell(self, column: Size) -> Str { @cells.get(column) else "" }

// Blank lines are passed over, but they keep their line numbers. If the lines are well-formed CSV,
// `csv_width` is the number of cells in its rows.
pub fn split(lines: [Str], separator: Ascii?, csv_width: Size? = none) -> List<Row> {
  // The rows are in order, and no line is in two of them.
  claim every row in result { 1 <= row.line <= row.last_line <= lines.size }
  claim every later in 0..result.size {
    every earlier in 0..later { result[earlier].last_line < result[later].line }
  }

  // No line is left out unless it's blank, and no row begins on a blank one.
  claim every index, line in lines {
    is_blank(line, separator) or any row in result { row.line <= index + 1 <= row.last_line }
  }

  claim every row in result { not is_blank(lines[row.line - 1], separator) }

  // Only a quote, in a paste that has columns, can make a row of several lines.
  claim every row in result {
    if separator is none or not lines[row.line - 1].has('"') { row.last_line == row.line }
  }

  var rows = List<Row>(), at = 0
  while at < lines.size {
    if is_blank(lines[at], separator) {
      at += 1
    } else {
      row = row_at(lines, at, separator, csv_width, rows.last()?.cells.size else 0)
      at = row.last_line
      rows.push(row)
    }
  }

  rows
}

// A spreadsheet's blank row still has its separators, and some programs quote its empty cells.
fn is_blank(line: Str, separator: Ascii?) -> Bool {
  if line.bytes.any(byte => byte.is_digit()) { return false }
  between = separator else return line.is_blank()
  for cell in line.split(between) {
    if not cell.is_blank() and cell != `""` { return false }
  }

  true
}

// A program's quotes come in pairs, and a person's may be strays.
type Quoting = exported | typed(cells_above: Size)

fn row_at(lines: [Str], at: Size, separator: Ascii?, csv_width: Size?, cells_above: Size) -> Row {
  require at < lines.size

  // In well-formed CSV, only a title or a row with ditto marks can come out at another width.
  if csv_width is some(width) {
    row = read_row(lines, at, separator, :exported)
    if row.cells.size == width { return row }
  }

  read_row(lines, at, separator, :typed(cells_above))
}

fn read_row(lines: [Str], at: Size, separator: Ascii?, quoting: Quoting) -> Row {
  require at < lines.size
  claim at + 1 == result.line <= result.last_line <= lines.size
  claim if separator is none or not lines[at].has('"') { result.last_line == result.line }

  between = separator else return Row { line: at + 1, last_line: at + 1, cells: [lines[at]] }
  var cells = List<Text>(), last_line = at + 1, rest: Str? = lines[at]
  while rest is some(text) {
    invariant lines[at].has('"') or (last_line == at + 1 and not (rest else "").has('"'))

    if quoted_cell(text, lines[last_line..], between, cells.size, quoting) is some(quoted) {
      cells.push(quoted.text)
      last_line += quoted.line_breaks
      rest = quoted.rest
    } else {
      (cell, after) = text.cut(between)
      cells.push(cell)
      rest = after
    }
  }

  Row { line: at + 1, last_line, cells }
}

// `rest` is what follows the cell's separator, on the line where the cell ends.
data Quoted { text: Text, line_breaks: Size, rest: Str? }

// Returns none unless `start` begins with a quoted cell. Any other quote is an ordinary character,
// so it spoils no more than its own cell.
fn quoted_cell(
  start: Str,
  later_lines: [Str],
  separator: Ascii,
  cells_before: Size,
  quoting: Quoting,
) -> Quoted? {
  claim if result is some(quoted) { start.has('"') and quoted.line_breaks <= later_lines.size }

  if not start.cut(separator).0.trim().starts_with(`"`) { return none }
  var inside = try start.cut('"').1, text = "", line_breaks = 0
  loop {
    (part, after_quote) = inside.cut('"')
    text.add(part)
    after = after_quote else {
      inside = try later_lines.get(line_breaks)
      text.push('\n')
      line_breaks += 1
      continue
    }

    if after.strip_prefix(`"`) is some(more) {
      text.push('"')
      inside = more
      continue
    }

    (gap, rest) = after.cut(separator)
    if not gap.is_blank() { return none }
    may_be_dittos = line_breaks > 0 or quoting is not :exported
    if may_be_dittos and is_between_dittos(text, separator) { return none }
    :typed(cells_above) = quoting else return Quoted { text, line_breaks, rest }

    // A line that stops short of the row above, and whose other cells follow the quote, is no row.
    is_unfinished = not start.has(separator) and cells_before + 1 < cells_above and rest is not none
    if line_breaks > 0 and not is_unfinished {
      separators_shown = cells_before + after.bytes.count(byte => byte == separator)
      if hides_rows(text, separator, separators_shown) { return none }
    }

    return Quoted { text, line_breaks, rest }
  }
}

// Whether the quotes around this text each stand alone in a cell. The exception is what an export
// makes of an empty "Surname, Name".
fn is_between_dittos(text: Str, separator: Ascii) -> Bool {
  if not text.has(separator) or text == ", " { return false }
  pieces = pieces_of(text, separator)
  pieces[0].is_blank() and pieces[pieces.size - 1].is_blank()
}

// Whether text that's quoted over several lines is likelier to be rows: it has a whole row's worth
// of separators, and a number that would have a cell to itself.
fn hides_rows(text: Str, separator: Ascii, separators_shown: Int) -> Bool {
  if text.bytes.count(byte => byte == separator) < separators_shown { return false }
  pieces = pieces_of(text, separator)
  pieces[1..pieces.size - 1].any(is_number)
}

// The cells that a text would make if it weren't quoted.
fn pieces_of(text: Str, separator: Ascii) -> List<Str> {
  text.split('\n').list().flat_map(line => line.split(separator).list())
}
