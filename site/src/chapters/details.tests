import test_tabs { BrowserTab, css, open_tab }
import ../pages { headline, paste, tally }
import ../rules/samples { even_lines }

with test_tabs

fn cells(tab: BrowserTab, table: Str) -> Text { tab.texts(css("{table} tbody td")).join("|") }

test "repeats are listed by how often they appear, and what's left out by its line" {
  tab = open_tab("/")
  paste(tab, ["7", "0.0", "$49", "", "49.00", "tbc", "7.00", "(49)", "490"])
  expect cells(tab, ".repeats") == "49.00|3|Show||7.00|2|Show|"
  expect cells(tab, ".left-out") == "6|tbc|Unreadable|2|0.0|Zero"
  paste(tab, ["1", "2"])
  expect tab.is_visible("No amount appears more than once.")
  expect tab.is_visible("There are none. Every entry has a first digit.")
}

test "a title's number is listed with the reason that it wasn't read" {
  tab = open_tab("/")
  paste(tab, ["Year,2026", "Run by,Ann", "Date,Amount,Supplier", "2026-01-02,100.00,Acme"])
  expect cells(tab, ".left-out")
    == "1|2026 (above the headings)|Unreadable|2|Ann|Unreadable|3|Amount|Unreadable"
}

test "setting a spike's cause aside retests the rest, and the verdict says what's missing" {
  tab = open_tab("/")
  paste(tab, even_lines(1000) + List.filled(150, "49"))
  expect headline(tab, "audit") == "Doesn't match Benford's law"
  tab.click("Set aside 49.00")
  expect headline(tab, "audit") == "Close to Benford's law"
  expect tally(tab) == "Tested 1,000, Zeros 0, Unreadable 0, Set aside 150"
  expect tab.is_visible("This leaves out every 49.00.") and tab.is_checked("Leave out 49.00")
  tab.click("Leave out 49.00")
  expect tally(tab) == "Tested 1,150, Zeros 0, Unreadable 0"
}

test "the verdict is withheld if too few are left, or none" {
  tab = open_tab("/")
  paste(tab, even_lines(250) + List.filled(60, "49"))
  tab.click("Set aside 49.00")
  expect headline(tab, "audit") == "No verdict: too few amounts"
  paste(tab, ["5", "5"])
  tab.click("Leave out 5.00")
  expect tally(tab) == "Tested 0, Zeros 0, Unreadable 0, Set aside 2"
  tab.click("Put back")
  expect tally(tab) == "Tested 2, Zeros 0, Unreadable 0"
}

test "a value isn't left out of the next list, or once it no longer repeats" {
  tab = open_tab("/")
  paste(tab, ["5", "5"])
  tab.click("Leave out 5.00")
  tab.focus("Your amounts")
  tab.press("backspace")
  expect tally(tab) == "Tested 1, Zeros 0, Unreadable 0"
  paste(tab, ["5", "5", "5"])
  expect tally(tab) == "Tested 3, Zeros 0, Unreadable 0"
}

test "each value goes and comes back by itself, in every spelling, and the figures add up" {
  tab = open_tab("/")
  paste(tab, ["49", "$49.00", "(49)", "4.9", "4.90", "490", "49.01", "0", "x", "y"])
  tab.click("Leave out 49.00")
  expect tally(tab) == "Tested 4, Zeros 1, Unreadable 2, Set aside 3"
  tab.click("Leave out 4.90")
  expect tally(tab) == "Tested 2, Zeros 1, Unreadable 2, Set aside 5"
  expect tab.is_visible("This leaves out every 49.00 and 4.90.")
  tab.click("Leave out 49.00")
  expect tally(tab) == "Tested 5, Zeros 1, Unreadable 2, Set aside 2"
  expect tab.is_checked("Leave out 4.90") and not tab.is_checked("Leave out 49.00")
}
