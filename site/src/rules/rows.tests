import csv

table Between | separator: csv.Separator {
  tab         | '\t'
  semicolon   | ';'
  comma       | ','
}

// What an export may put in a cell. Its writer quotes those that need it.
table Exported | text: Str {
  empty        | ""
  name         | "Acme"
  amount       | "1,234,567.50"
  in_euros     | "12,5"
  two_names    | "Hill, A; Bo"
  ditto        | `"`
  inches       | `5" pipe`
  nickname     | `"Al" Hill`
  address      | "12 High St,\n\nLeeds"
  note         | "\nsee \"terms\"\n"
}

test "what a CSV writer wrote is read back" (written: List<List<Exported>>, between: Between) {
  var writer = csv.Writer.for_programs(between.separator)
  expected = written.map(row => [Text("id")] + row.map(cell => Text(cell.text)))
  for cells in expected { writer.write_row(cells) }
  text = writer.take_text()
  expect split(text.lines(), between.separator).map(row => row.cells) == expected
}

table AddressLine | text: Str {
  street          | "High St"
  number          | "12"
  number_first    | "12| High St"
  number_last     | "Unit 4| 12"
  whole           | "Unit 4| 12| High St| Leeds"
}

// If the address were in the last column, or its first line had separators enough, it would look
// just like a whole row with a quote left open.
test "an address that begins with a name is one cell" (
  addresses: List<List<AddressLine>>,
  between: Between,
) {
  before = each(List<Text>(), ["7"], ["7", "Monday"])
  var expected = [before + ["Who", "Amount"]].list()
  for lines in addresses {
    address = ([Text("Acme")] + lines.map(line => Text(line.text))).join("\n")
    expected.push(before + [address.replace("|", "{Char(between.separator)}"), "1,200.50"])
  }

  var writer = csv.Writer.for_programs(between.separator)
  for cells in expected { writer.write_row(cells) }
  text = writer.take_text()
  expect split(text.lines(), between.separator).map(row => row.cells) == expected
}

// What a person may type beside an amount, with nothing to quote it.
table Typed | text: Str {
  name      | "Acme"
  empty     | ""
  ditto     | `"`
  spaced    | ` " `
  inches    | `Pipe 5"`
  left_open | `"Acme`
  nickname  | `"Al" Hill`
}

test "no stray quote takes a row's amount away" (names: List<Typed>, between: Between) {
  separator = Char(between.separator)
  column = each(0, 1)
  lines = List.filled_by(names.size, i => {
    if column == 0 { "{i}{separator}{names[i].text}" } else { "{names[i].text}{separator}{i}" }
  })

  found = split(lines.map(line => line[..]), between.separator)
  expect found.map(row => row.cells[column]) == List.filled_by(names.size, i => "{i}")
}
