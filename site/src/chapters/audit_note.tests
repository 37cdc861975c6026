// The note that chapter 5 copies for the audit file.
import test_tabs { css, open_tab }
import ../pages { copied_note, noted_source, paste }
import ../rules/samples { even_lines }

with test_tabs

test "the copied note has the counts, the verdict with its caution, and each spike" {
  tab = open_tab("/")
  paste(tab, even_lines(1000) + List.filled(150, "49") + ["7", "7", "7", "0", "x", "y"])
  tab.click("Leave out 7.00")
  lines = copied_note(tab).lines().map(line => Text(line))
  expect lines[2..11] == [
    "Layout: One amount to a line",
    "Decimal mark: point, as in 1,234.56",
    "",
    "Tested: 1,150, with any credits counted by their size",
    "Zeros: 1",
    "Unreadable: 2",
    "Set aside: 3. This leaves out every 7.00.",
    "Setting aside 3 of the 1,153 takes the mean absolute deviation from 0.0259 to 0.0260.",
    "Net total: 10,863,608.81",
  ]
  expect lines[15].starts_with("Doesn't match Benford's law. A mismatch is not proof of fraud.")
  expect lines.count(line => line.lower_ascii().contains("fraud")) == 1
  expect lines[17].contains("49.00 appears 150 times")
  expect lines.has("Beginning with 4: 246 (expected 111.4)")
}

test "the note's net total is exact, with or without a verdict" {
  (text, net) = each(
    ("0.10\n0.20\n0.005\n9007199254740993.01", "9,007,199,254,740,993.315"),
    ("1.200,50\n(200,25)", "1,000.25"),
    ("5\n-7.5\n0\n-x", "-2.50"),
    ("apples", "0.00"),
  )
  tab = open_tab("/")
  paste(tab, [text])
  expect copied_note(tab).contains("\nNet total: {net}\n")
}

test "the note names the layout, the mark and the columns, whether guessed or chosen" {
  tab = open_tab("/")
  paste(tab, ["Supplier,Amount,VAT amount", "A,100.00,20.00", "B,250.00,50.00"])
  (layout, point) = ("Layout: Columns, by commas", "Decimal mark: point, as in 1,234.56")
  (comma, names) = ("Decimal mark: comma, as in 1.234,56", "Names: Supplier, column 1 of 3")
  expect tab.texts(css(".preview .written")) == ["100.00", "250.00"]
  expect noted_source(tab) == "{layout} | {point} | Column: Amount, column 2 of 3 | {names}"
  tab.type("Column", "VAT amount")
  expect tab.texts(css(".preview .written")) == ["20.00", "50.00"]
  expect noted_source(tab) == "{layout} | {point} | Column: VAT amount, column 3 of 3 | {names}"
  tab.type("Written as", "1.234,56")
  expect noted_source(tab) == "{layout} | {comma} | Column: VAT amount, column 3 of 3 | {names}"
  tab.type("Names", "None")
  expect noted_source(tab) == "{layout} | {comma} | Column: VAT amount, column 3 of 3"
  tab.type("Layout", "One amount to a line")
  expect noted_source(tab) == "Layout: One amount to a line | {comma}"
}

test "the copied note withholds what the page does" {
  tab = open_tab("/")
  paste(tab, ["12", "15", "900"])
  note = copied_note(tab)
  expect note.contains("No verdict: too few amounts.") and note.contains("Beginning with 1: 2\n")
  expect not note.contains("expected") and not note.contains("Chi-square")
}
