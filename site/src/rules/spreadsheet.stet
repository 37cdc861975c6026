// A finding's rows as text that a spreadsheet takes for cells.
import ./grid { Grid }
import ./ledger { Posting }
import ./rows { Row }

pub fn write(cells: Grid, listed: [Posting]) -> Text {
  headings = line_of("Line", cells.whole_headings())
  lines = listed.map(posting => row_line(cells.rows[posting.row], cells.width()))
  ([headings] + lines).join("\n")
}

fn row_line(row: Row, width: Size) -> Text {
  line_of("{row.line}", List.filled_by(width, column => Text(row.cell(column))))
}

fn line_of(first: Str, cells: [Text]) -> Text { "{first}\t{cells.map(quoted).join("\t")}" }

fn quoted(cell: Text) -> Text {
  if not cell.bytes.any(byte => byte is '\t' | '"' | '\n') { return cell }
  "\"{cell.replace(`"`, `""`)}\""
}
