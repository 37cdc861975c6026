import csv
import ./samples { summary }

table Between | separator: csv.Separator {
  tab         | '\t'
  semicolon   | ';'
  comma       | ','
}

// What an export may put in a cell. Its writer quotes those that need it.
table Exported | text: Str {
  empty        | ""
  name         | "Acme"
  amount       | "1,234,567.50"
  in_euros     | "12,5"
  two_names    | "Hill, A; Bo"
  ditto        | `"`
  inches       | `5" pipe`
  nickname     | `"Al" Hill`
  address      | "12 High St,\n\nLeeds"
  note         | "\nsee \"terms\"\n"
}

test "what a CSV writer wrote is read back" (written: List<List<Exported>>, between: Between) {
  var writer = csv.Writer.for_programs(between.separator)
  expected = written.map(row => [Text("id")] + row.map(cell => Text(cell.text)))
  for cells in expected { writer.write_row(cells) }
  text = writer.take_text()
  expect split(text.lines(), between.separator).map(row => row.cells) == expected
}

table AddressLine | text: Str {
  street          | "High St"
  number          | "12"
  number_first    | "12| High St"
  number_last     | "Unit 4| 12"
  whole           | "Unit 4| 12| High St| Leeds"
}

// If the address were in the last column, or its first line had separators enough, it would look
// just like a whole row with a quote left open.
test "an address that begins with a name is one cell" (
  addresses: List<List<AddressLine>>,
  between: Between,
) {
  before = each(List<Text>(), ["7"], ["7", "Monday"])
  var expected = [before + ["Who", "Amount"]].list()
  for lines in addresses {
    address = ([Text("Acme")] + lines.map(line => Text(line.text))).join("\n")
    expected.push(before + [address.replace("|", "{Char(between.separator)}"), "1,200.50"])
  }

  var writer = csv.Writer.for_programs(between.separator)
  for cells in expected { writer.write_row(cells) }
  text = writer.take_text()
  expect split(text.lines(), between.separator).map(row => row.cells) == expected
}

// What a person may type beside an amount, with nothing to quote it.
table Typed | text: Str {
  name      | "Acme"
  empty     | ""
  ditto     | `"`
  spaced    | ` " `
  inches    | `Pipe 5"`
  left_open | `"Acme`
  nickname  | `"Al" Hill`
}

test "no stray quote takes a row's amount away" (names: List<Typed>, between: Between) {
  separator = Char(between.separator)
  column = each(0, 1)
  lines = List.filled_by(names.size, i => {
    if column == 0 { "{i}{separator}{names[i].text}" } else { "{names[i].text}{separator}{i}" }
  })

  found = split(lines.map(line => line[..]), between.separator)
  expect found.map(row => row.cells[column]) == List.filled_by(names.size, i => "{i}")
}

test "a spreadsheet's blank rows aren't entries" {
  expect summary("Who,Amount\n,\nAnn,5\n\"\",\"\"\n \u{a0},\nBo,") == "5.00 ?@1 ?@6"
}

test "quoted cells may hold commas and line breaks" {
  expect summary("Who,Amount\n\"Hill, A\",\"1,200.00\"\n\n\"Two\nlines\",8\n5\" pipe,0")
    == "1,200.00 8.00 zero@6 ?@1"
}

test "spaces may surround a quoted cell, but text after its quote isn't dropped" {
  expect summary("Who,Amount\nAnn, \"1,200\" \nBo,\"12\"5") == "1,200.00 ?@1 ?@3"
}

test "an address may have commas, numbers and line breaks" {
  expect summary("Who,Amount\n\"12, High St\nLeeds\",50\n\"Acme\n75001\nParis\",60")
    == "50.00 60.00 ?@1"
  expect summary("No,Who,Amount\n1,\"\nAcme\n\",50\n2,\"Flat, 2\nLeeds\",60\n3,\", \",70")
    == "50.00 60.00 70.00 ?@1"
}

test "a number in the middle of an address isn't an amount" {
  expect summary("Who,Amount\n\"Acme\nUnit 4, 12\nLeeds\",50\nBo,7") == "50.00 7.00 ?@1"
  expect summary("No,Who,Amount\n1,\"Acme\n12, High St, Leeds\",50\n2,Bo,7") == "50.00 7.00 ?@1"
}

test "ditto marks don't swallow the rows between them" {
  separator = each("\t", ";", ",")
  pasted = """
    Item|Amount
    Acme|10.00
    "|20.00
    Bolt|30.00
    "|40.00
    Cole|50.00
    """
  expect summary(pasted.replace("|", separator)) == "10.00 20.00 30.00 40.00 50.00 ?@1"
}

test "ditto marks may be in any column, side by side, or on rows with no amount" {
  expect summary("Amount\tItem\n10\tAcme\n20\t\"\n30\tBolt\n40\t\"")
    == "10.00 20.00 30.00 40.00 ?@1"
  expect summary("Day\tItem\tAmount\tVAT\nMon\tAcme\t10\t2\n\"\t\"\t30\t6") == "10.00 30.00 ?@1"
  expect summary("Day,Item,Amount,VAT\nMon,Acme,10,2\n\",\",30,6") == "10.00 30.00 ?@1"
  expect summary("Day,Amount,Item\nMon,10,Acme\n\",30,\"") == "10.00 30.00 ?@1"
  expect summary("Item\tAmount\nAcme\t10\n\"\tn/a\n\"\t40") == "10.00 40.00 ?@1 ?@3"
  expect summary("Item\tAmount\nAcme\t10\nBolt\t\"\nCole\t\"") == "10.00 ?@1 ?@3 ?@4"
}

test "a quote that's left open isn't closed by an inch mark on a later row" {
  expect summary("Item\tAmount\n\"Acme\t10\nBolt\t20\nPipe 5\"\t30") == "10.00 20.00 30.00 ?@1"
  expect summary("Amount\tItem\n10\t\"Acme\n20\tPipe 5\"") == "10.00 20.00 ?@1"
  expect summary("Item\tAmount\tNote\nAcme\t10\t\"\nBolt\t20\t\nCole\t25\t\nPipe 5\"\t30\t")
    == "10.00 20.00 25.00 30.00 ?@1"
  expect summary("Item,Amount,Note\n\"Acme,10\nBolt,20\nPipe 5\",30") == "10.00 20.00 30.00 ?@1"
  expect summary("Nut,5\n\"Acme,10\nBolt,20\nPipe 5\",30") == "5.00 10.00 20.00 30.00"
}

test "a stray quote doesn't shift the columns of other rows" {
  expect summary("Who,Boxes,Amount,Note\n\"Hill, A\",5,700,\n\"Bo,1,80,") == "700.00 80.00 ?@1"
}
