import test_tabs { BrowserTab, css, open_tab }
import ../pages { change, headline, paste, tally }
import ../rules/samples { even_lines }

with test_tabs

fn cells(tab: BrowserTab, table: Str) -> Text { tab.texts(css("{table} tbody td")).join("|") }

test "repeats are listed by how often they appear, and what's left out by its line" {
  tab = open_tab("/")
  paste(tab, ["7", "0.0", "$49", "", "49.00", "tbc", "7.00", "(49)", "490"])
  expect cells(tab, ".repeats") == "49.00|3|Show||7.00|2|Show|"
  expect cells(tab, ".left-out") == "6|tbc|Unreadable|2|0.0|Zero"
  paste(tab, ["1", "2"])
  expect tab.is_visible("No amount appears more than once.")
  expect tab.is_visible("There are none. Every entry has a first digit.")
}

test "an unreadable entry is shown up to 60 characters, and a row that doesn't fit is shown whole" {
  (xs, ys) = ("x".repeat(60), "y".repeat(60))
  tab = open_tab("/")
  paste(tab, ["Supplier,Amount", "Acme,", "Bolt,{xs}", "Cole,{ys}y", "Dale,5", "Eve,1,200"])
  expect tab.texts(css(".left-out tbody tr")) == [
    "1 Amount Unreadable",
    "2 (empty) Unreadable",
    "3 {xs} Unreadable",
    "4 {ys}… Unreadable",
    "6 Eve | 1 | 200 Unreadable",
  ]
}

test "a title's number is listed with the reason that it wasn't read" {
  tab = open_tab("/")
  paste(tab, ["Year,2026", "Run by,Ann", "Date,Amount,Supplier", "2026-01-02,100.00,Acme"])
  expect cells(tab, ".left-out")
    == "1|2026 (above the headings)|Unreadable|2|Ann|Unreadable|3|Amount|Unreadable"
}

test "setting a spike's cause aside retests the rest, and the verdict says what's missing" {
  tab = open_tab("/")
  paste(tab, even_lines(1000) + List.filled(150, "49"))
  expect headline(tab, "audit") == "Doesn't match Benford's law"
  tab.click("Set aside 49.00")
  expect headline(tab, "audit") == "Close to Benford's law"
  expect tally(tab) == "Tested 1,000, Zeros 0, Unreadable 0, Set aside 150"
  expect tab.is_visible("This leaves out every 49.00.") and tab.is_checked("Leave out 49.00")
  tab.click("Leave out 49.00")
  expect tally(tab) == "Tested 1,150, Zeros 0, Unreadable 0"
}

test "the verdict is withheld if too few are left, or none" {
  tab = open_tab("/")
  paste(tab, even_lines(250) + List.filled(60, "49"))
  tab.click("Set aside 49.00")
  expect headline(tab, "audit") == "No verdict: too few amounts"
  paste(tab, ["5", "5"])
  tab.click("Leave out 5.00")
  expect tally(tab) == "Tested 0, Zeros 0, Unreadable 0, Set aside 2"
  tab.click("Put back")
  expect tally(tab) == "Tested 2, Zeros 0, Unreadable 0"
}

test "a value isn't left out of the next list, or once it no longer repeats" {
  tab = open_tab("/")
  paste(tab, ["5", "5"])
  tab.click("Leave out 5.00")
  tab.focus("Your amounts")
  tab.press("backspace")
  expect tally(tab) == "Tested 1, Zeros 0, Unreadable 0"
  paste(tab, ["5", "5", "5"])
  expect tally(tab) == "Tested 3, Zeros 0, Unreadable 0"
}

test "each value goes and comes back by itself, in every spelling, and the figures add up" {
  tab = open_tab("/")
  paste(tab, ["49", "$49.00", "(49)", "4.9", "4.90", "490", "49.01", "0", "x", "y"])
  tab.click("Leave out 49.00")
  expect tally(tab) == "Tested 4, Zeros 1, Unreadable 2, Set aside 3"
  tab.click("Leave out 4.90")
  expect tally(tab) == "Tested 2, Zeros 1, Unreadable 2, Set aside 5"
  expect tab.is_visible("This leaves out every 49.00 and 4.90.")
  tab.click("Leave out 49.00")
  expect tally(tab) == "Tested 5, Zeros 1, Unreadable 2, Set aside 2"
  expect tab.is_checked("Leave out 4.90") and not tab.is_checked("Leave out 49.00")
}

// Of 5.00 there are `fives`, each with its own supplier. `pairs` other amounts come twice each.
fn paged_ledger(fives: Size, pairs: Size, unreadable: Size) -> List<Text> {
  [Text("Supplier,Amount,Memo")]
    + List.filled_by(fives, i => "Supplier {i},5,Goods")
    + List.filled_by(pairs * 2, i => "Acme,{20 + i / 2},Goods")
    + List.filled(unreadable, "Acme,n/a,Goods")
}

test "the lists have six rows to a page and a finding's tables ten, with buttons only for more" {
  // The second fills each table's page exactly, since 5.00 repeats too and Amount is unreadable.
  (lines, next_pages) = each(
    (paged_ledger(fives: 11, pairs: 7, unreadable: 7), 1),
    (paged_ledger(fives: 10, pairs: 5, unreadable: 5), 0),
  )
  tab = open_tab("/")
  paste(tab, lines)
  tab.click("Show the rows of 5.00")
  for (table, rows) in [(".repeats", 6), (".left-out", 6), (".listed", 10), (".shares", 10)] {
    next = css("{table} button[aria-label='Next page']")
    expect tab.count(css("{table} tbody tr")) == rows and tab.count(next) == next_pages
    if next_pages > 0 { expect tab.is_enabled(next) }
  }
}

test "each list can be sorted, and keeps its order while an edit leaves it empty" {
  repeated = "\n7\n7\n7\n9\n9\nx\n0"
  tab = open_tab("/")
  paste(tab, ["100\n200\n300{repeated}"])
  tab.click(css(".repeats th button", text: "Times"))
  tab.click(css(".left-out th button", text: "Entry"))
  sorted = ("9.00|2|Show||7.00|3|Show|", "10|0|Zero|9|x|Unreadable")
  expect (cells(tab, ".repeats"), cells(tab, ".left-out")) == sorted
  change(tab, repeated, "")
  expect tab.count(css(".repeats table, .left-out table")) == 0
  change(tab, "300", "300{repeated}")
  expect (cells(tab, ".repeats"), cells(tab, ".left-out")) == sorted
}
