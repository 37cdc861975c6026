import csv

table Between | separator: csv.Separator {
  tab         | '\t'
  semicolon   | ';'
  comma       | ','
}

// What an export may put in a cell. Its writer quotes those that need it.
table Exported | text: Str {
  empty        | ""
  name         | "Acme"
  amount       | "1,234,567.50"
  in_euros     | "12,5"
  two_names    | "Hill, A; Bo"
  ditto        | `"`
  inches       | `5" pipe`
  nickname     | `"Al" Hill`
  address      | "12 High St,\n\nLeeds"
  note         | "\nsee \"terms\"\n"
}

test "what a CSV writer wrote is read back" (written: List<List<Exported>>, between: Between) {
  var writer = csv.Writer.for_programs(between.separator)
  expected = written.map(row => [Text("id")] + row.map(cell => Text(cell.text)))
  for cells in expected { writer.write_row(cells) }
  text = writer.take_text()
  expect split(text.lines(), between.separator).map(row => row.cells) == expected
}

// What a person may type beside an amount, with nothing to quote it.
table Typed | text: Str {
  name      | "Acme"
  empty     | ""
  ditto     | `"`
  spaced    | ` " `
  inches    | `Pipe 5"`
  left_open | `"Acme`
  nickname  | `"Al" Hill`
}

test "no stray quote takes a row's amount away" (names: List<Typed>, between: Between) {
  separator = Char(between.separator)
  column = each(0, 1)
  lines = List.filled_by(names.size, i => {
    if column == 0 { "{i}{separator}{names[i].text}" } else { "{names[i].text}{separator}{i}" }
  })

  found = split(lines.map(line => line[..]), between.separator)
  expect found.map(row => row.cells[column]) == List.filled_by(names.size, i => "{i}")
}
