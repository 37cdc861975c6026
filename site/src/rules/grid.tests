import csv
import ./samples { summary }

table Payee | cell: Str {
  named     | "Acme"
  ditto     | `"`
  inches    | `Pipe 5"`
  left_open | `"Acme`
  quoted    | `"Hill, A"`
}

// The rows that are left if the payees' quotes happen to pair up as CSV's do.
fn joined_as_csv(ledger_rows: [(Payee, u16)]) -> List<(Payee, u16)>? {
  var left = List<(Payee, u16)>(), opened: Size? = none
  for index, row in ledger_rows {
    match (opened, row.0) {
      (none, :named | :quoted) => left.push(row)
      (none, :ditto | :left_open) => opened = index
      (some(_), :named) => continue
      (some(first), :ditto | :inches) => {
        are_dittos = ledger_rows[first].0 == :ditto and row.0 == :ditto
        left.extend(ledger_rows[(if are_dittos { first } else { index })..index + 1])
        opened = none
      }
      else => return none
    }
  }

  if opened is none { left } else { none }
}

test "a ledger's amounts all come through, in order" (ledger_rows: List<(Payee, u16)>) {
  separator = each("\t", ";", ",")
  ending = each("\n", "\r\n", "\r")
  var pasted = "Who{separator}Amount{ending}Ann{separator}1.00", expected = "1.00"
  for (payee, dollars) in ledger_rows { pasted.add("{ending}{payee.cell}{separator}{dollars}.25") }

  joined = if separator == "\t" { none } else { joined_as_csv(ledger_rows) }
  for (_, dollars) in (joined else ledger_rows) { expected.add(" {Int(dollars).with_commas()}.25") }
  expect summary(pasted) == "{expected} ?@1"
}

test "columns are named by their headings, if they have them" {
  expect split("Report\nWho\t\tNet\nAnn\tx\t5", :tabs).short_headings()
    == ["Who", "Column 2", "Net"]
  expect split("Ann\t5\nBo\t6", :tabs).short_headings() == ["Column 1", "Column 2"]
}

type Piece = comma | semicolon | tab | quote | newline | space | digit | zero | letter

fn spelled(pieces: [Piece]) -> Text {
  pieces.map(piece => Text(",;\t\"\n 70a"[Int(piece)..Int(piece) + 1])).join("")
}

test "no paste makes it panic, and a list has an entry for each line" (pieces: List<Piece>) {
  text = spelled(pieces)
  _ = summary(text)
  expect split(text, :list).entries(0).size == text.lines().count(line => not line.is_blank())
}

// Any text at all, unless its two quotes would stand alone on different lines, as ditto marks do.
fn free_text(pieces: [Piece], separator: Ascii) -> Text {
  text = spelled(pieces)
  first = text.cut('\n').0.cut(separator).0
  last = text.replace("{Char(separator)}", "\n").cut_last('\n').1 else ""
  is_dittos = text.has('\n') and text.has(separator) and first.is_blank() and last.is_blank()
  if is_dittos { "{text}a" } else { text }
}

data ExportedRow { who: List<Piece>, dollars: u16, memo: List<Piece> }

test "an export gives each row's own amount once, whatever its other cells hold" (
  first: ExportedRow,
  later: List<ExportedRow>,
  has_title: Bool,
) {
  separator: csv.Separator = each(',', ';')
  place = each(0..=2)
  var writer = csv.Writer.for_programs(separator), expected = ""
  var headings: List<Text> = ["Who", "Memo"]
  headings.insert(place, "Amount")
  if has_title { writer.write_row(["Purchases"]) }
  writer.write_row(headings)
  for row in [first] + later {
    amount = "{Int(row.dollars).with_commas()}.25"
    var cells: List<Text> = [free_text(row.who, separator), free_text(row.memo, separator)]
    cells.insert(place, amount)
    writer.write_row(cells)
    expected.add("{amount} ")
  }

  expect summary(writer.take_text()) == expected + if has_title { "?@1 ?@2" } else { "?@1" }
}
