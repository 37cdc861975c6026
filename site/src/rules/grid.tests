import csv
import ./amount { Amount }
import ./layout_guess { likely_layout }
import ./reading { amount_of }
import ./samples { summary }

test "quoted cells may hold commas and line breaks" {
  expect summary("Who,Amount\n\"Hill, A\",\"1,200.00\"\n\n\"Two\nlines\",8\n5\" pipe,0")
    == "1,200.00 8.00 zero@6 ?@1"
}

test "a row that's split in the wrong place is unreadable, and isn't misread" {
  expect summary("Who,Amount\nAnn,5\nUnit 4,7,900\nBo,6,") == "5.00 ?@1 ?@3 ?@4"
  expect summary("Who,Amount\nAnn,1,200.50\nBo,3,400.00\nCy,8") == "8.00 ?@1 ?@2 ?@3"
  expect summary("Who,Amount\n\"Ann,5\nBo,6") == "5.00 6.00 ?@1"
}

test "an unquoted comma isn't hidden by an empty cell at the end of its row" {
  expect summary("Who,Amount,Note\nAnn,1,200.50,\nBo,45.00,") == "45.00 ?@1 ?@2"
  expect summary("Who,Boxes,Amount,Note\nHill, A,5,700,\nBo,1,80,") == "80.00 ?@1 ?@2"
  expect summary("Who,Debit,Credit\nAnn,1,200.50,\nBo,,45.00\nCy,,46.00") == "45.00 46.00 ?@1 ?@2"
}

test "nor is it hidden where rows leave off their empty cells, or have no headings" {
  expect summary("Who,Amount,Note\nAnn,1,200.50\nBo,45.00\nCy,8.00\nDi,9.00,paid\nEd,7.00")
    == "45.00 8.00 9.00 7.00 ?@1 ?@2"
  expect summary("Ann,1,200.50\nBo,3,400.00\nCy,8.00") == "8.00 ?@1 ?@2"
}

test "a separator that ends most rows is no sign of a split, and a tab never is" {
  expect summary("Who,Amount\nAnn,5,\nBo,6,\nCy,1,200,") == "5.00 6.00 ?@1 ?@4"
  expect summary("Who, Town, Amount\nAnn, Hull, 5,\nBo, York, 6,") == "5.00 6.00 ?@1"
  expect summary("Boxes,Amount\n5,700.00,\n2,30.00,\n1,4500.00,") == "700.00 30.00 4,500.00 ?@1"
  expect summary("Who;Boxes;Amount;Note\nHill; Bo;5;700;\nCy;1;80;") == "80.00 ?@1 ?@2"
  expect summary("Who\tAmount\nAnn\t5\nBo\t6\t\t") == "5.00 6.00 ?@1"
}

test "ditto marks don't swallow the rows between them" {
  separator = each("\t", ";", ",")
  pasted = """
    Item|Amount
    Acme|10.00
    "|20.00
    Bolt|30.00
    "|40.00
    Cole|50.00
    """
  expect summary(pasted.replace("|", separator)) == "10.00 20.00 30.00 40.00 50.00 ?@1"
}

test "ditto marks may be in any column, side by side, or on rows with no amount" {
  expect summary("Amount\tItem\n10\tAcme\n20\t\"\n30\tBolt\n40\t\"")
    == "10.00 20.00 30.00 40.00 ?@1"
  expect summary("Day\tItem\tAmount\tVAT\nMon\tAcme\t10\t2\n\"\t\"\t30\t6") == "10.00 30.00 ?@1"
  expect summary("Day,Item,Amount,VAT\nMon,Acme,10,2\n\",\",30,6") == "10.00 30.00 ?@1"
  expect summary("Day,Amount,Item\nMon,10,Acme\n\",30,\"") == "10.00 30.00 ?@1"
  expect summary("Item\tAmount\nAcme\t10\n\"\tn/a\n\"\t40") == "10.00 40.00 ?@1 ?@3"
  expect summary("Item\tAmount\nAcme\t10\nBolt\t\"\nCole\t\"") == "10.00 ?@1 ?@3 ?@4"
}

test "a quote that's left open isn't closed by an inch mark on a later row" {
  expect summary("Item\tAmount\n\"Acme\t10\nBolt\t20\nPipe 5\"\t30") == "10.00 20.00 30.00 ?@1"
  expect summary("Amount\tItem\n10\t\"Acme\n20\tPipe 5\"") == "10.00 20.00 ?@1"
  expect summary("Item\tAmount\tNote\nAcme\t10\t\"\nBolt\t20\t\nCole\t25\t\nPipe 5\"\t30\t")
    == "10.00 20.00 25.00 30.00 ?@1"
  expect summary("Item,Amount,Note\n\"Acme,10\nBolt,20\nPipe 5\",30") == "10.00 20.00 30.00 ?@1"
  expect summary("Nut,5\n\"Acme,10\nBolt,20\nPipe 5\",30") == "5.00 10.00 20.00 30.00"
}

test "two stray quotes do join lines if they happen to make well-formed CSV" {
  expect summary("Item,Amount\n\"Acme,10\nBolt,20\nPipe 5\",30") == "30.00 ?@1"
  expect summary("Amount;Item\n10;\"Acme\n20;Pipe 5\"") == "10.00 ?@1"
  expect summary("Item,Amount,Note\nAcme,10,\"\nBolt,20,\nCole,25,\nPipe 5\",30,")
    == "10.00 20.00 25.00 30.00 ?@1"
}

test "a flaw on any row keeps a text from being well-formed, but a blank row doesn't" {
  (last, is_joined) = each(("", true), (" ", true), (",,", true), ("End", false), (`3",1`, false))
  between = "Nut,5\n".repeat(each(0, 300))
  text = "Item,Amount\n\"Acme,10\nBolt,20\nPipe 5\",30\n{between}{last}\nNut,5"
  expect split(text, :commas).long_rows().has(Span { line: 2, last_line: 4 }) == is_joined
}

test "ditto marks stay ditto marks in well-formed CSV" {
  expect summary("Supplier,Amount\nAcme,10.00\n\",20.00\nBo,30.00\n\",40.00\nCole,50.00")
    == "10.00 20.00 30.00 40.00 50.00 ?@1"
  expect summary("Day,Who,Amount\nMon,Bo,1\n\",Cy,2\n\",\",3\nTue,\",4")
    == "1.00 2.00 3.00 4.00 ?@1"
  expect summary("Amount,Memo\n1,\"Pays\n1041, 1042\"\n2,\"\n3,\"") == "1.00 2.00 3.00 ?@1"
}

test "a stray quote doesn't shift the columns of other rows" {
  expect summary("Who,Boxes,Amount,Note\n\"Hill, A\",5,700,\n\"Bo,1,80,") == "700.00 80.00 ?@1"
}

test "an address may have commas, numbers and line breaks" {
  expect summary("Who,Amount\n\"12, High St\nLeeds\",50\n\"Acme\n75001\nParis\",60")
    == "50.00 60.00 ?@1"
  expect summary("No,Who,Amount\n1,\"\nAcme\n\",50\n2,\"Flat, 2\nLeeds\",60\n3,\", \",70")
    == "50.00 60.00 70.00 ?@1"
}

test "a number in the middle of an address isn't an amount" {
  expect summary("Who,Amount\n\"Acme\nUnit 4, 12\nLeeds\",50\nBo,7") == "50.00 7.00 ?@1"
  expect summary("No,Who,Amount\n1,\"Acme\n12, High St, Leeds\",50\n2,Bo,7") == "50.00 7.00 ?@1"
}

test "the numbers in a well-formed CSV file's memos aren't amounts" {
  expect summary("Amount,Memo\n10.00,Goods\n20.00,\"Pays invoices\n1041\n1042, 1043\"\n50.00,Goods")
    == "10.00 20.00 50.00 ?@1"
  expect summary("Amount,Address\n10.00,Leeds\n50.00,\"Acme\n12, High St\"\n30.00,York")
    == "10.00 50.00 30.00 ?@1"
}

test "a quoted comma doesn't lose its row's amount" {
  supplier = each(`","`, `", Leeds,"`)
  expect summary("Supplier,Amount\nAcme,10.00\n{supplier},20.00\nCole,50.00")
    == "10.00 20.00 50.00 ?@1"
}

test "a spreadsheet's blank rows aren't entries" {
  expect summary("Who,Amount\n,\nAnn,5\n\"\",\"\"\n \u{a0},\nBo,") == "5.00 ?@1 ?@6"
}

test "spaces may surround a quoted cell, but text after its quote isn't dropped" {
  expect summary("Who,Amount\nAnn, \"1,200\" \nBo,\"12\"5") == "1,200.00 ?@1 ?@3"
}

test "a row with too many cells is unreadable, even if they're all digits" {
  expect summary("Boxes,Amount\n1,5\n2,300,400") == "5.00 ?@1 ?@3"
}

test "a point is the decimal mark unless a comma reads more, or other amounts are whole" {
  expect summary("kr. 850\nkr. 1.200") == "850.00 1,200.00"
  expect summary("0\n1.200") == "1.20 zero@1"
  expect summary("850\n1.200\n3,400") == "850.00 1.20 3,400.00"
  expect summary("1.200\n3.400") == "1.20 3.40"
  expect summary("1.200\n3,4\n5,6\n7.8") == "1,200.00 3.40 5.60 ?@4"
}

table Payee | cell: Str {
  named     | "Acme"
  ditto     | `"`
  inches    | `Pipe 5"`
  left_open | `"Acme`
  quoted    | `"Hill, A"`
}

// The rows that are left if the payees' quotes happen to pair up as CSV's do.
fn joined_as_csv(ledger_rows: [(Payee, u16)]) -> List<(Payee, u16)>? {
  var left = List<(Payee, u16)>(), opened: Size? = none
  for index, row in ledger_rows {
    match (opened, row.0) {
      (none, :named | :quoted) => left.push(row)
      (none, :ditto | :left_open) => opened = index
      (some(_), :named) => continue
      (some(first), :ditto | :inches) => {
        are_dittos = ledger_rows[first].0 == :ditto and row.0 == :ditto
        left.extend(ledger_rows[(if are_dittos { first } else { index })..index + 1])
        opened = none
      }
      else => return none
    }
  }

  if opened is none { left } else { none }
}

test "a ledger's amounts all come through, in order" (ledger_rows: List<(Payee, u16)>) {
  separator = each("\t", ";", ",")
  ending = each("\n", "\r\n", "\r")
  var pasted = "Who{separator}Amount{ending}Ann{separator}1.00", expected = "1.00"
  for (payee, dollars) in ledger_rows { pasted.add("{ending}{payee.cell}{separator}{dollars}.25") }

  joined = if separator == "\t" { none } else { joined_as_csv(ledger_rows) }
  for (_, dollars) in (joined else ledger_rows) { expected.add(" {Int(dollars).with_commas()}.25") }
  expect summary(pasted) == "{expected} ?@1"
}

// How an export ends a row whose last cell, a note, is empty.
type Ending = empty_note | extra_separator | left_off | left_off_without_headings

data Invoice { is_surname_first: Bool, boxes: u8, cents: u32, is_paid: Bool }

test "with nothing quoted, a row gives its own amount or is unreadable" (
  drawn: List<Invoice>,
  ending: Ending,
) {
  // Two rows have no commas to be misled by. With none, a ledger could be read either way.
  plain = Invoice { is_surname_first: false, boxes: 2, cents: 45_00, is_paid: false }
  var lines = List<Text>(), expected = List<Amount?>()
  if ending != :left_off_without_headings {
    lines.push("Who,Boxes,Amount,Note")
    expected.push(none)
  }

  for invoice in drawn.first_items(50) + [plain, plain] {
    who = if invoice.is_surname_first { "Hill, A" } else { "Acme" }
    amount = "{Int(invoice.cents / 100).with_commas()}.{Int(invoice.cents % 100).zero_pad(2)}"
    note = if invoice.is_paid { "paid" } else { "" }
    end = match ending {
      :empty_note => ",{note}"
      :extra_separator => ",{note},"
      :left_off | :left_off_without_headings => ""
    }

    lines.push("{who},{invoice.boxes},{amount}{end}")
    is_intact = not who.has(',') and not amount.has(',')
    expected.push(if is_intact { amount_of(amount) } else { none })
  }

  expect split(lines.join("\n"), :commas).entries(2).map(entry => amount_of(entry.text)) == expected
}

// Some rows in a run, and how many cells each has after its amount.
data Run { length: u8, later_cells: LaterCells }
type LaterCells = Int where 0 <= it <= 3

test "with tabs or semicolons, a row that's no longer than the headings gives its own amount" (
  first: Run,
  later: List<Run>,
  mark: notation.DecimalMark,
) {
  (separator, place, heading) = (each("\t", ";"), each(0, 1), each<Text>("Amount", "Net"))
  headings = List.filled(place, Text("Who")) + [heading, "Note", "Due", "Code"]
  notes: List<Text> = ["paid, in part", "", "A7"]
  var lines = [headings.join(separator)].list(), expected = List<Text>()

  // At least one row has a separator. With none, the paste is a plain list.
  for run in [first] + later.first_items(3) + [Run { length: 1, later_cells: 1 }] {
    for _ in 0..run.length {
      cells = ["{lines.size}{Char(mark.symbol)}25"] + notes[..run.later_cells]
      expected.push("{lines.size.with_commas()}.25")
      lines.push((List.filled(place, Text("Acme")) + cells).join(separator))
    }
  }

  text = lines.join("\n")
  expect summary(text) == "{expected.join(" ")} ?@1"
  expect split(text, likely_layout(text)).short_headings() == headings
}

test "columns are named by their headings, if they have them" {
  expect split("Report\nWho\t\tNet\nAnn\tx\t5", :tabs).short_headings()
    == ["Who", "Column 2", "Net"]
  expect split("Ann\t5\nBo\t6", :tabs).short_headings() == ["Column 1", "Column 2"]
}

type Piece = comma | semicolon | tab | quote | newline | space | digit | zero | letter

fn spelled(pieces: [Piece]) -> Text {
  pieces.map(piece => Text(",;\t\"\n 70a"[Int(piece)..Int(piece) + 1])).join("")
}

test "no paste makes it panic, and a list has an entry for each line" (pieces: List<Piece>) {
  text = spelled(pieces)
  _ = summary(text)
  expect split(text, :list).entries(0).size == text.lines().count(line => not line.is_blank())
}

// Any text at all, unless its two quotes would stand alone on different lines, as ditto marks do.
fn free_text(pieces: [Piece], separator: Ascii) -> Text {
  text = spelled(pieces)
  first = text.cut('\n').0.cut(separator).0
  last = text.replace("{Char(separator)}", "\n").cut_last('\n').1 else ""
  is_dittos = text.has('\n') and text.has(separator) and first.is_blank() and last.is_blank()
  if is_dittos { "{text}a" } else { text }
}

data ExportedRow { who: List<Piece>, dollars: u16, memo: List<Piece> }

test "an export gives each row's own amount once, whatever its other cells hold" (
  first: ExportedRow,
  later: List<ExportedRow>,
  has_title: Bool,
) {
  separator: csv.Separator = each(',', ';')
  place = each(0..=2)
  var writer = csv.Writer.for_programs(separator), expected = ""
  var headings: List<Text> = ["Who", "Memo"]
  headings.insert(place, "Amount")
  if has_title { writer.write_row(["Purchases"]) }
  writer.write_row(headings)
  for row in [first] + later {
    amount = "{Int(row.dollars).with_commas()}.25"
    var cells: List<Text> = [free_text(row.who, separator), free_text(row.memo, separator)]
    cells.insert(place, amount)
    writer.write_row(cells)
    expected.add("{amount} ")
  }

  expect summary(writer.take_text()) == expected + if has_title { "?@1 ?@2" } else { "?@1" }
}
