import csv
import ./grid { Layout }
import ./pasted_text

// Copies every row that has an amount.
fn copied(text: Str, layout: Layout, column: Size) -> Text {
  cells = grid.split(text, layout)
  write(cells, ledger.postings(cells.entries(column), :point))
}

test "each row has a cell for each column, whatever it left off or had to spare" {
  expect copied("Amount,,Note\n5\n6,a,b\n7,c,d\n", :commas, 0)
    == "Line\tAmount\tColumn 2\tNote\n2\t5\t\t\n3\t6\ta\tb\n4\t7\tc\td"
  expect copied("Who\tAmount\nAnn\t5\t\t\nBo\t6", :tabs, 1)
    == "Line\tWho\tAmount\n2\tAnn\t5\n3\tBo\t6"
}

test "a heading is copied whole, and quoted like any other cell" {
  long = "Amount in euros before any discount or rebate"
  expect copied("\"Paid\nto\",{long}\nAnn,5", :commas, 1) == "Line\t\"Paid\nto\"\t{long}\n3\tAnn\t5"
}

table Memo | text: Str {
  empty    | ""
  padded   | " Acme "
  comma    | "Hill, A"
  tab      | "a\tb"
  inches   | `5" pipe`
  nickname | `"Al" Hill`
  address  | "High St\n\nLeeds"
  formula  | "=A1"
}

test "a reader gets back each row's own line and cells" (memos: List<(Memo, Memo)>) {
  var writer = csv.Writer.for_programs(','), line = 2
  var expected: List<List<Text>> = [["Line", "Who", "Amount", "Memo"]]
  writer.write_row(expected[0][1..])
  for i, (who, memo) in memos {
    cells: List<Text> = [who.text, "-{i}.00", memo.text]
    writer.write_row(cells)

    // The first amount is a zero.
    if i > 0 { expected.push(["{line}"] + cells) }
    line += cells.join("").bytes.count(byte => byte == '\n') + 1
  }

  text = copied(pasted_text.tidy(writer.take_text() + ",,\n"), :commas, 1)
  var reader = csv.reader(text, '\t'), read_back = List<List<Text>>()
  while reader.next() { read_back.push(reader.row) }
  expect read_back == expected
}
