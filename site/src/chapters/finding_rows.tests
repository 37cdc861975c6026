import test_tabs { BrowserTab, css, open_tab, wait }
import ../pages { change, drop_file, headline, paste }
import ../rules/samples { even_lines, short_ledger, small_repeats_ledger, supplier_ledger }

with test_tabs

fn open_with(lines: [Text]) -> BrowserTab {
  tab = open_tab("/")
  tab.set_frame_rate(4)
  paste(tab, lines)
  tab
}

// The open table's title and sums, or nothing if there's no table.
fn shown(tab: BrowserTab) -> Text {
  tab.texts(css("#finding-rows h3, #finding-rows .sums")).join(": ")
}

fn page_of_cells(tab: BrowserTab) -> Text { tab.texts(css(".listed th, .listed td")).join("|") }

fn shares(tab: BrowserTab) -> List<Text> { tab.texts(css(".shares tbody tr")) }

// The lines on every page, from the one that's showing.
fn all_lines(tab: BrowserTab) -> List<Int> {
  next = css(".listed button[aria-label='Next page']")
  var lines = List<Int>()
  loop {
    texts = tab.texts(css(".listed td:first-child"))
    lines.append(texts.filter_map(it => it.replace(",", "").to_int()))
    if tab.count(next) == 0 or tab.is_disabled(next) { return lines }
    tab.click(next)
  }
}

fn lines_from(first: Int, last: Int) -> List<Int> {
  List.filled_by(last - first + 1, i => first + i)
}

test "a cause's rows open, and then its spike's take their place" {
  tab = open_with(supplier_ledger())
  expect shown(tab) == ""
  tab.click("Rows of 59.00")
  expect shown(tab) == "Rows of 59.00: 132 rows, 2 credits and a net total of 7,552.00."
  expect all_lines(tab) == lines_from(902, 1033)
  tab.click("Rows of the spike at 5")
  expect shown(tab) == "Rows of the spike at 5: 204 rows, 2 credits and a net total of 153,594.82."
  expect page_of_cells(tab).starts_with("Line|Supplier|Amount|212|Acme|50.12|213|")
}

test "a crowd's rows leave out the causes, and follow an edit" {
  tab = open_with(supplier_ledger())
  tab.click("Rows of the crowd at 49")
  expect shown(tab) == "Rows of the crowd at 49: 106 rows, 0 credits and a net total of 505,949.08."
  expect all_lines(tab) == [210, 211, 510, 511, 810, 811] + lines_from(1034, 1133)
  change(tab, "Harlow,4900", "Harlow,4800")
  expect shown(tab) == "Rows of the crowd at 49: 105 rows, 0 credits and a net total of 501,049.08."
  expect all_lines(tab) == lines_from(1129, 1133)
}

test "a spike's rows follow what's set aside, and close for good when the spike goes" {
  tab = open_with(supplier_ledger())
  tab.click("Rows of the spike at 4")
  expect shown(tab) == "Rows of the spike at 4: 217 rows, 0 credits and a net total of 789,019.13."
  tab.click("Set aside 4,999.50")
  expect shown(tab) == "Rows of the spike at 4: 187 rows, 0 credits and a net total of 639,034.13."
  tab.click("Show the rows of 4,999.50")
  expect all_lines(tab) == lines_from(1134, 1163)
  tab.click("Rows of the spike at 5")
  tab.click("Set aside 59.00")
  expect shown(tab) == "" and tab.count(css("#audit .spike.digit-5")) == 0
  tab.click("Put back")
  expect shown(tab) == "" and tab.count(css("#audit .spike.digit-5")) == 1

  // The same goes for the next table.
  tab.click("Rows of the spike at 5")
  tab.click("Set aside 59.00")
  tab.click("Put back")
  expect shown(tab) == ""
}

test "a cause's rows stay when it's set aside" {
  tab = open_with(supplier_ledger())
  tab.click("Rows of 59.00")
  tab.click("Set aside 59.00")
  expect shown(tab) == "Rows of 59.00: 132 rows, 2 credits and a net total of 7,552.00."
}

test "the small repeats' rows open together" {
  tab = open_with(small_repeats_ledger())
  tab.click("Rows of the small repeats at 5")
  expect shown(tab)
    == "Rows of the small repeats at 5: 240 rows, 0 credits and a net total of 322,000.00."
  expect all_lines(tab) == lines_from(902, 1141)
}

test "a repeated value's rows have their lines and cells, for as long as it repeats" {
  tab = open_with([short_ledger])
  expect headline(tab, "audit") == "No verdict: too few amounts"
  tab.click("Show the rows of 8,250.00")
  expect shown(tab) == "Rows of 8,250.00: 3 rows, 1 credit and a net total of 8,250.00."
  expect page_of_cells(tab)
    == "Line|Invoice|Vendor|Amount|Memo|2|1|Acme|8250.00|Goods|6|3|ACME|-8250.00|Reversal|"
      + `7|4||8250|12" pipe`
  change(tab, "Acme,8250.00", "Acme,825.00")
  expect shown(tab) == "Rows of 8,250.00: 2 rows, 1 credit and a net total of 0.00."
  change(tab, "-8250.00", "-8")
  expect shown(tab) == ""
}

test "each kind of credit is subtracted once" {
  tab = open_with(["50.-", "+50", "50 DR", "-50", "(50.00)", "50.00-", "50 CR", "-50 CR"])
  tab.click("Show the rows of 50.00")
  expect shown(tab) == "Rows of 50.00: 8 rows, 5 credits and a net total of -100.00."
  expect page_of_cells(tab).starts_with("Line|Column 1|1|50.-|2|+50|3|50 DR|")
}

test "each name has its count and net total, the most rows first" {
  tab = open_with(supplier_ledger())
  tab.click("Rows of 59.00")
  expect shares(tab) == ["Cloudbooks 120 6,844.00", "Bolt 12 708.00"]
  tab.click("Rows of the spike at 5")
  expect shares(tab) == ["Cloudbooks 120 6,844.00", "Acme 72 146,042.82", "Bolt 12 708.00"]
}

test "the names follow the choice of Names" {
  tab = open_with([short_ledger])
  tab.click("Show the rows of 8,250.00")
  expect shares(tab) == ["Acme 2 0.00", "(no name) 1 8,250.00"]
  tab.type("Names", "Memo")
  expect shares(tab) == ["Goods 1 8,250.00", "Reversal 1 -8,250.00", `12" pipe 1 8,250.00`]
  tab.type("Names", "None")
  expect shares(tab) == []
  expect shown(tab) == "Rows of 8,250.00: 3 rows, 1 credit and a net total of 8,250.00."
}

test "a value's rows close when another mark changes its size, and open again at the new one" {
  tab = open_with(["Supplier;Amount", "Acme;1.200", "Bolt;(1.200)", "Acme;1.200", "Cole;3.400"])
  expect tab.value("Written as") == "point"
  tab.click("Show the rows of 1.20")
  expect shown(tab) == "Rows of 1.20: 3 rows, 1 credit and a net total of 1.20."
  tab.type("Written as", "1.234,56")
  expect shown(tab) == ""
  tab.click("Show the rows of 1,200.00")
  expect shown(tab) == "Rows of 1,200.00: 3 rows, 1 credit and a net total of 1,200.00."
  expect shares(tab) == ["Acme 2 2,400.00", "Bolt 1 -1,200.00"]
}

test "a name is spelled as in its first row, tested or not, but never as its heading" {
  tab = open_with(["Customer,Amount", "bolt ,VOID", "CUSTOMER,5", "Bolt,5"])
  tab.click("Show the rows of 5.00")
  expect shares(tab) == ["CUSTOMER 1 5.00", "bolt 1 5.00"]
}

test "headings that are repeated aren't a name's first spelling either" {
  tab = open_with(["Supplier,Amount", "Acme,5", "Supplier,Amount", "supplier,5"])
  tab.click("Show the rows of 5.00")
  expect shares(tab) == ["Acme 1 5.00", "supplier 1 5.00"]
}

test "both tables follow when rows go from under their last pages, or another column is tested" {
  rows = List.filled_by(25, i => "N{i},5,{if i < 2 { 5 } else { 70 + i }}")
  tab = open_with([Text("Payee,Amount,Fee")] + rows)
  tab.click("Show the rows of 5.00")
  for part in [".listed", ".shares", ".listed", ".shares"] {
    tab.click(css("{part} button[aria-label='Next page']"))
  }

  change(tab, "\n" + rows[12..].join("\n"), "")
  expect all_lines(tab) == [12, 13] and shares(tab) == ["N10 1 5.00", "N11 1 5.00"]
  tab.type("Column", "Fee")
  expect all_lines(tab) == [2, 3] and shares(tab) == ["N0 1 5.00", "N1 1 5.00"]
  tab.click("Clear")
  tab.click("Undo")
  expect shown(tab) == ""
}

test "a 5 MB file opens its rows and is compared, with a different name in every row" {
  set_time_limit(120s)
  amounts = even_lines(25_000).flat_map(line => [line, "59.00"].list())
  rows = List.filled_by(50_000, i => "Supplier {i},{amounts[i]},".pad_end(99, 'x'))
  text = "Supplier,Amount,Memo\n{rows.join("\n")}"[..5_000_000]
  tab = open_tab("/")
  tab.set_frame_rate(2)
  drop_file(tab, text)
  tab.click("Rows of 59.00")
  expect shown(tab) == "Rows of 59.00: 25,000 rows, 0 credits and a net total of 1,475,000.00."
  expect tab.has_text(css(".shares"), "1–10 of 25,000")
  tab.click("Copy these rows")
  expect (tab.copied() else "").lines().size == 25_001
  tab.click("Set aside 59.00")
  expect tab.texts(css("#audit .aside p"))[1]
    == "Setting aside 25,000 of the 50,000 takes the mean absolute deviation from 0.1023 to 0.0001. "
      + "It removes the spike at 5."
}

test "the rows are copied for a spreadsheet" {
  tab = open_with([short_ledger])
  tab.click("Show the rows of 8,250.00")
  tab.click("Copy these rows")
  expect tab.copied()
    == "Line\tInvoice\tVendor\tAmount\tMemo\n2\t1\tAcme\t8250.00\tGoods\n"
      + "6\t3\tACME\t-8250.00\tReversal\n7\t4\t\t8250\t\"12\"\" pipe\""
  expect tab.is_visible("The rows are copied.")
}

test "every page is copied, whichever is shown" {
  ledger = supplier_ledger()
  tab = open_with(ledger)
  tab.click("Rows of 59.00")
  tab.click(css(".listed button[aria-label='Next page']"))
  tab.click("Copy these rows")
  rows = lines_from(902, 1033).map(line => "{line},{ledger[line - 1]}".replace(",", "\t"))
  expect tab.copied() == "Line\tSupplier\tAmount\n" + rows.join("\n")
}

test "the table takes the focus, and gives it back when it's closed" {
  tab = open_with([short_ledger])
  tab.press_in("Show the rows of 8,250.00", "enter")
  expect tab.is_focused(css("#finding-rows"))
  for key in each<List<Text>>(["escape"], ["tab", "enter"]) { tab.press(key) }
  expect shown(tab) == "" and tab.is_focused("Show the rows of 8,250.00")
}

test "the table comes into view, and fits a phone" {
  set_time_limit(120s)
  tab = open_tab("/")
  tab.set_reduced_motion(true)
  tab.resize(340, 700)
  long = "7".repeat(400)
  paste(tab, [Text("Supplier,Amount,Memo")] + List.filled(30, "{"W".repeat(90)},{long},Goods"))
  tab.click(css(".repeats td button"))
  wait(1s)
  expect 48.0 <= tab.bounding_box(css("#finding-rows")).y <= 100.0
  expect not tab.overflows_horizontally(css("html"))

  // The buttons in Repeated values don't push its last column off the screen.
  tab.click("A year of supplier invoices")
  heading = tab.bounding_box(css(".repeats th:last-child"))
  expect heading.x + heading.width <= 340.0
}
