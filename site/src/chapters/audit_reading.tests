// How chapter 5 reads a paste's rows and amounts, as its figures show.
import test_tabs { BrowserTab, css, open_tab }
import ../pages { copied_note, headline, noted_source, paste, tally }
import ../rules/samples { even_lines, three_laps }

with test_tabs

// The counts, and the note's net total.
fn figures(tab: BrowserTab) -> Text {
  net = copied_note(tab).cut_text("\nNet total: ").1 else panic("the note has a total")
  "{tally(tab)}, net {net.cut('\n').0}"
}

test "a guess at the column or the decimal mark can be corrected, until the next list" {
  tab = open_tab("/")
  paste(tab, ["Net\tTotal", "8.400\t9.100", "2.000\t2.380"])
  expect tab.texts(css(".preview .written")) == ["9.10", "2.38"]
  tab.type("Column", "Net")
  tab.type("Written as", "1.234,56")
  expect tab.texts(css(".preview .written")) == ["8,400.00", "2,000.00"]
  tab.type("Layout", "One amount to a line")
  expect tally(tab) == "Tested 0, Zeros 0, Unreadable 3"
  tab.click("A month of petty cash")
  expect tally(tab) == "Tested 40, Zeros 0, Unreadable 0"
}

test "a heading is cut to 40 characters for the guess, the choices and the note, but not the rows" {
  rows = "Acme,100.00,1.50\nBolt,100.00,1.50"
  long = "Value of the goods and services invoiced (amount)"
  tab = open_tab("/")
  paste(tab, ["Supplier,{long},Fee", rows])
  expect tab.texts(css(".preview .written")) == ["1.50", "1.50"]
  expect tab.texts(css(".choices label:nth-child(2) option"))
    == ["Supplier", "Value of the goods and services invoiced", "Fee"]
  tab.click("Show the rows of 1.50")
  expect tab.texts(css(".listed th")) == ["Line", "Supplier", long, "Fee"]
  paste(tab, ["Supplier,Amount of the goods and services invoiced this year,Fee", rows])
  expect tab.texts(css(".preview .written")) == ["100.00", "100.00"]
  expect copied_note(tab)
    .contains("\nColumn: Amount of the goods and services invoice, column 2 of 3\n")
}

test "rows that fill a column which most leave off count towards the verdict" {
  lines = [Text("Supplier|Amount|Note")]
    + three_laps().map(line => "Acme|{line}")
    + List.filled(132, "Bolt|59.00|licence")
  separator = each("\t", ";")
  tab = open_tab("/")
  paste(tab, lines.map(line => line.replace("|", separator)))
  expect figures(tab) == "Tested 1,032, Zeros 0, Unreadable 1, net 1,304,379.85"
  expect headline(tab, "audit") == "Doesn't match Benford's law"
  expect tab.count(css("#audit .spike.digit-5")) == 1
  expect noted_source(tab).contains("| Column: Amount, column 2 of 3 |")
  tab.click("Rows of 59.00")
  expect tab.texts(css(".listed th")) == ["Line", "Supplier", "Amount", "Note"]
  expect tab.texts(css(".listed td:last-child")) == List.filled(10, Text("licence"))
}

test "a row may have as many cells as the headings, but no more" {
  (row, expected) = each(
    ("Bo;600.00;paid", "Tested 4, Zeros 0, Unreadable 1, net 620.00"),
    ("Bo;600.00;paid;x", "Tested 3, Zeros 0, Unreadable 2, net 20.00"),
  )
  tab = open_tab("/")
  paste(tab, ["Supplier;Amount;Note", "Ann;5.00", row, "Cy;7.00", "Di;8.00"])
  expect figures(tab) == expected
}

test "a title with a number in it is unreadable, and doesn't hide the headings" {
  dated = "Date,Amount,Supplier\n2026-01-02,100.00,Acme\n2026-01-03,250.00,Bolt"
  with_balance = "Supplier,Amount,Balance\nAcme,100.00,100.00\nBolt,250.00,350.00"
  (title, rows, names) =
    each(("Year,2026", dated, 3), ("Year,2026,", dated, 3), ("4000,Purchases,Q4", with_balance, 1))
  tab = open_tab("/")
  paste(tab, [title, rows])
  expect figures(tab) == "Tested 2, Zeros 0, Unreadable 2, net 350.00"
  expect noted_source(tab)
    .ends_with("| Column: Amount, column 2 of 3 | Names: Supplier, column {names} of 3")
}

test "a title's number doesn't make up the numbers for a verdict" {
  tab = open_tab("/")
  paste(
    tab,
    [Text("Year,2026"), "Date,Amount,Supplier"] + even_lines(299).map(it => "2026-01-02,{it},Acme"),
  )
  expect headline(tab, "audit") == "No verdict: too few amounts"
  expect tally(tab) == "Tested 299, Zeros 0, Unreadable 2"
}

test "invoices above a row that only looks like headings are still tested" {
  (text, expected) = each(
    (
      "Acme,100.00\nBolt,250.00\nCole,VOID,cancelled\nCy,7.00\nDi,8.00",
      "Tested 4, Zeros 0, Unreadable 1, net 365.00",
    ),
    ("100\n250\nTotal\n7", "Tested 3, Zeros 0, Unreadable 1, net 357.00"),
  )
  tab = open_tab("/")
  paste(tab, [text])
  expect figures(tab) == expected
}

test "rows with ditto marks are all counted" {
  tab = open_tab("/")
  paste(tab, [
    "Item\tAmount", "Acme\t10.00", "\"\t20.00", "Bolt\t30.00", "\"\t40.00", "Cole\t50.00",
  ])
  expect tally(tab) == "Tested 5, Zeros 0, Unreadable 1" and tab.count(css(".long-rows")) == 0
}

test "the page says when quotes make one entry of several lines" {
  tab = open_tab("/")
  lines: List<Text> = ["Who,Amount", "Ann,5", "\"Acme", "High St", "Leeds\",60"]
  said = "Lines 3 to 5 count as one entry, since quotes join them."
  paste(tab, lines)
  expect tally(tab) == "Tested 2, Zeros 0, Unreadable 1" and tab.texts(css(".long-rows")) == [said]
  paste(tab, lines + lines[1..] + lines[1..])
  expect tab.texts(css(".long-rows")) == ["{said} The same goes for 2 later rows."]
}

test "the page says which lines were joined in well-formed CSV" {
  (text, tested, lines) = each(
    (
      "Amount,Memo\n10.00,Goods\n20.00,\"Pays invoices\n1041\n1042, 1043\"\n50.00,Goods",
      3,
      "3 to 5",
    ),
    ("Item,Amount\n\"Acme,10\nBolt,20\nPipe 5\",30", 1, "2 to 4"),
  )
  said = "Lines {lines} count as one entry, since quotes join them."
  tab = open_tab("/")
  paste(tab, [text])
  expect tally(tab) == "Tested {tested}, Zeros 0, Unreadable 1"
  expect tab.texts(css(".long-rows")) == [said]
  expect copied_note(tab).contains("\n{said}\n\nTested: {tested},")
}

test "whole euros with points between their thousands aren't taken for a wide range" {
  tab = open_tab("/")
  paste(tab, List.filled_by(400, i => (400 + 9 * i).with_commas().replace(",", ".")))
  expect headline(tab, "audit") == "No verdict: the range is too narrow"
}

test "one typo doesn't turn the decimal mark" {
  (thousands, typo, mark) = each((",", "12,50", "point"), (".", "12.50", "comma"))
  amounts = List.filled_by(450, i => (500 + 10 * i).with_commas().replace(",", thousands))
  tab = open_tab("/")
  paste(tab, amounts + [typo])
  expect figures(tab) == "Tested 450, Zeros 0, Unreadable 1, net 1,235,250.00"
  expect headline(tab, "audit") == "No verdict: the range is too narrow"
  expect tab.value("Written as") == mark
}

test "it takes over twenty amounts with thousands to outweigh a typo" {
  (copies, expected) = each(
    (21, "Tested 22, Zeros 0, Unreadable 1, net 105,640.00"),
    (20, "Tested 22, Zeros 0, Unreadable 0, net 962.30"),
  )
  tab = open_tab("/")
  paste(tab, [Text("850")] + List.filled(copies, "4,990") + ["12,50"])
  expect figures(tab) == expected
}

test "a point that's apart from its currency is a decimal point, and the comma can't read it" {
  (first, guessed, with_comma) = each(
    ("Rs -.50", "9.50", "Tested 1, Zeros 0, Unreadable 1, net 10.00"),
    ("Rs .50", "10.50", "Tested 1, Zeros 0, Unreadable 1, net 10.00"),
    ("Rs.50", "60.00", "Tested 2, Zeros 0, Unreadable 0, net 60.00"),
  )
  tab = open_tab("/")
  paste(tab, [first, "10"])
  expect figures(tab) == "Tested 2, Zeros 0, Unreadable 0, net {guessed}"
  tab.type("Written as", "1.234,56")
  expect figures(tab) == with_comma
}

test "several dashes stand for the decimals, and don't make a credit" {
  tab = open_tab("/")
  paste(tab, ["50.--", "Fr. 1'200.--", "20,––", "-30.--", "(5.--)"])
  expect tally(tab) == "Tested 5, Zeros 0, Unreadable 0"
  expect copied_note(tab).contains("\nNet total: 1,235.00\n")
}
