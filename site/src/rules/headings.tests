import ./column_guess { likely_column }
import ./grid { split }
import ./layout_guess { likely_layout }
import ./samples { summary }

test "a report's title isn't taken for its headings" {
  expect summary("Purchases, Q4\nDate,Who,Amount\n1/2/26,Ann,5.00\n1/2/26,Bo,6.00")
    == "5.00 6.00 ?@1 ?@2"
  expect summary("Purchases\t\t\nWho\tAmount\tBalance\nAnn\t5.00\t105.00\nBo\t6.00\t111.00")
    == "5.00 6.00 ?@1 ?@2"
}

test "headings are found anywhere in the first 20 rows" {
  titles = each(0..=20)
  text = "Report\t\t\n".repeat(titles) + "Who\tAmount\tPaid\nAnn\t5.00\t105.00\nBo\t6.00\t111.00"
  amounts = if titles < 20 { "5.00 6.00" } else { "105.00 111.00" }
  unreadable = List.filled_by(titles + 1, i => "?@{i + 1}").join(" ")
  expect summary(text) == "{amounts} {unreadable}"
}

test "headings may be padded with spaces, but can't come after an amount" {
  expect summary("Ledger\tMonday\t\nWho\t Amount \t Balance \nAnn\t5\t6.00") == "5.00 ?@1 ?@2"
  expect summary("5.00\nn/a,tbc\n1,200.50\n3,400.00") == "5.00 1,200.50 3,400.00 ?@2"
}

// What a report may have above its headings. A spreadsheet pads each to the full width.
table Title | text: Str {
  one_word  | "Purchases"
  period    | "Purchases, Q4 2026"
  address   | "Acme Ltd, 1 High St, Leeds, LS1 4AP, UK"
  year      | "Year|2026"
  author    | "Run by|Ann"
}

// In the second, a row could also be a single amount with commas between its thousands.
table Report | headings: Str            | row: Str {
  named      | "Who|Amount|Balance"     | "Ann|#.25|9000.75"
  numbered   | "Id|Amount 2026|Balance" | "7|#|900.75"
}

test "whatever titles a report has, its Amount column is read" (
  drawn: List<Title>,
  report: Report,
  is_padded: Bool,
) {
  separator = each("\t", ";", ",")
  var lines = drawn.first_items(5).map(title => {
    padding = if is_padded { 2 - title.text.bytes.count(byte => byte == '|') } else { 0 }
    title.text + "|".repeat(padding)
  })

  lines.push(report.headings)
  for dollars in 100..120 { lines.push(report.row.replace("#", "{dollars}")) }
  text = lines.join("\n").replace("|", separator)
  grid = split(text, likely_layout(text))
  expect grid.short_headings() == report.headings.split_text("|").map(heading => Text(heading))
  entries = grid.entries(likely_column(grid))
  expect entries.last_items(20).map(entry => entry.text.trim_suffix(".25").to_int())
    == List.filled_by(20, i => some(100 + i))
}

// What a title may have in a cell, besides words.
table Figure | text: Str {
  year       | "2026"
  zero       | "0"
  balance    | "($7.50)"
  dashed     | "50.-"
}

// The figure takes the place of one of the words.
data NumberedTitle { words: TitleCells, figure: Figure, place: u8, is_padded: Bool }
type TitleCells = Int where 1 <= it <= 5

test "titles above headings that name money change nothing but the count of unreadable rows" (
  drawn: List<NumberedTitle>,
  report: Report,
  later_rows: u8,
) {
  separator = each("\t", ";", ",")
  titles = drawn.first_items(19).map(title => {
    var cells = List.filled(title.words, Text("Report"))
    cells[Int(title.place) % title.words] = title.figure.text
    if title.is_padded { cells.grow_by(max(0, 3 - title.words), "") }
    cells.join(separator)
  })

  dollars = List.filled_by(Int(later_rows) + 1, i => 100 + i)
  body = [Text(report.headings)] + dollars.map(it => report.row.replace("#", "{it}"))
  text = (titles + body).join("\n").replace("|", separator)
  amounts = dollars.map(it => if report == :named { "{it}.25" } else { "{it}.00" })
  unreadable = List.filled_by(titles.size + 1, i => "?@{i + 1}")
  expect summary(text) == (amounts + unreadable).join(" ")

  // That holds whichever column she chooses.
  grid = split(text, likely_layout(text))
  expect grid.short_headings() == report.headings.split_text("|").map(heading => Text(heading))
  for column in 0..grid.width() {
    expect not grid.entries(column)[..titles.size].any(entry => is_number(entry.text))
  }
}

test "rows count as titles only above several headings, one of them money's with numbers under it" {
  (rest, expected) = each(
    ("Who,Total\nBo,6", "6.00 ?@1 ?@2"),
    ("Who,Total\nBo,n/a\nCy,0", "zero@4 ?@1 ?@2 ?@3"),
    ("Who,Net\nBo,6", "5.00 6.00 ?@2"),
    (",Total\nBo,6", "5.00 6.00 ?@2"),
    ("Total,n/a\nBo,6", "5.00 6.00 ?@2"),
    ("Who,Total", "5.00 ?@2"),
    ("Who,Net\nWho,Total\nBo,6", "5.00 6.00 ?@2 ?@3"),
    ("Who,Total\nBo,6\nWho,Total\nCy,7", "6.00 7.00 ?@1 ?@2 ?@4"),
  )
  expect summary("Ann,5\n{rest}".replace(",", each("\t", ";", ","))) == expected
}

test "a title and an invoice can be taken for each other, as README.md says" {
  expect summary("Year,2026\nDate,Net\nMon,5") == "2,026.00 5.00 ?@2"
  expect summary("2026\nAmount\n5") == "2,026.00 5.00 ?@2"
  expect summary("Acme,100\nBolt,Total disputed\nCy,7") == "7.00 ?@1 ?@2"
  expect summary("12,50\nTotal,EUR\n3,10") == "3.00 ?@1 ?@2"
}

test "a memo's numbers aren't amounts under a title that's as full as the headings" {
  expect summary("Year,2026\nAmount,Memo\n5.00,\"Pays\n1041, 1042\"\n6.00,x") == "5.00 6.00 ?@1 ?@2"
}
