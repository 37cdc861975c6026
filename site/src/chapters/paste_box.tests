import test_tabs { BrowserTab, css, open_tab, wait }
import ../pages { drop_file, headline, paste, paste_over, tally }
import ../rules/samples { short_ledger, three_laps }

with test_tabs

test "a CSV file is read as if it had been pasted" {
  tab = open_tab("/")
  drop_file(tab, "No,Who,Amount\r\n1,\"Hill, A\",\"1,200.00\"\r\n2,Bo,0\r\n")
  expect tally(tab) == "Tested 1, Zeros 1, Unreadable 1"
  expect tab.texts(css(".preview .written")) == ["1,200.00"]
}

test "a workbook or a huge file is refused, and what was pasted stays" {
  set_time_limit(120s)
  (bytes, message) = each(
    (
      List.filled(9, u8(0)),
      "That file isn't plain text. Save it as CSV, or copy its cells and paste them.",
    ),
    (
      List.filled(5_000_001, u8('1')),
      "That file is over 5 MB. Copy just its column of amounts, and paste that.",
    ),
  )
  tab = open_tab("/")
  paste(tab, ["12"])
  tab.add_file("book", "application/octet-stream", bytes)
  tab.drop_files("Your amounts", ["book"])
  expect tab.texts(css("#audit [role=alert]")) == [message] and tab.value("Your amounts") == "12"
  tab.click("Taxi fares")
  expect tab.count(css("#audit [role=alert]")) == 0
}

test "a file of exactly 5 MB opens" {
  set_time_limit(120s)
  text = ("12.50" + " ".repeat(4994) + "\n").repeat(1000)
  expect text.size == 5_000_000
  tab = open_tab("/")
  tab.set_frame_rate(2)
  tab.add_file("year.txt", "text/plain", text.bytes)
  tab.drop_files("Your amounts", ["year.txt"])
  expect tally(tab) == "Tested 1,000, Zeros 0, Unreadable 0"
  expect tab.count(css("#audit [role=alert]")) == 0
}

test "the reader's list can be got back after an example or Clear has replaced it" {
  tab = open_tab("/")
  paste(tab, ["12", "34"])
  tab.click(each("Taxi fares", "Clear"))
  tab.click("Sales, in euros")
  tab.click("Undo")
  expect tab.value("Your amounts") == "12\n34"
}

test "a late Undo doesn't take away for good what was pasted since" {
  tab = open_tab("/")
  paste(tab, ["12", "34"])
  tab.click("Clear")
  paste(tab, ["56", "78"])
  tab.click("Undo")
  expect tab.value("Your amounts") == "12\n34" and tab.is_visible("Undo")
  tab.click("Undo")
  expect tab.value("Your amounts") == "56\n78"
}

test "Undo brings back the column that was chosen" {
  tab = open_tab("/")
  paste(tab, ["Net\tTotal", "8\t9", "2\t3"])
  tab.type("Column", "Net")
  tab.click("Clear")
  tab.click("Undo")
  expect tab.texts(css(".preview .written")) == ["8.00", "2.00"]
}

// The choices of Names, with a star on the one that's picked.
fn names(tab: BrowserTab) -> Text {
  options = css(".choices label:nth-child(3) option")
  picked = css(".choices label:nth-child(3) option[value='{tab.value("Names")}']")
  tab.texts(options).map(it => if [it] == tab.texts(picked) { "*{it}" } else { it }).join(" ")
}

test "Names is any column but the tested one, and her choice outlasts an edit and an Undo" {
  tab = open_tab("/")
  paste(tab, [short_ledger])
  expect names(tab) == "None Invoice *Vendor Memo"
  (choice, offered) =
    each(("Memo", "None Invoice Vendor *Memo"), ("None", "*None Invoice Vendor Memo"))
  tab.type("Names", choice)
  tab.paste("Your amounts", "\n5,Cole,7.00,Goods")
  tab.click("Clear")
  tab.click("Undo")
  expect names(tab) == offered
  paste(tab, [short_ledger])
  expect names(tab) == "None Invoice *Vendor Memo"
}

test "Names is guessed again once she tests its column, or chooses a layout" {
  tab = open_tab("/")
  paste(tab, [short_ledger])
  tab.type("Names", "Invoice")
  tab.type("Column", "Memo")
  expect names(tab) == "None *Invoice Vendor Amount"
  tab.type("Column", "Invoice")
  expect names(tab) == "None *Vendor Amount Memo"
  tab.type("Column", "Vendor")
  expect names(tab) == "*None Invoice Amount Memo"
  tab.type("Names", "Memo")
  tab.type("Layout", "One amount to a line")
  expect not tab.is_visible("Names")
  tab.type("Layout", "Columns, by commas")
  expect names(tab) == "None Invoice *Vendor Memo" and tab.is_visible("Names")
}

// Pastes a list, and overrules every guess about it.
fn do_some_work(tab: BrowserTab) {
  paste(tab, ["Net;Total;Note", "8.400;9.100;a\tb", "2.000;3.000;c\td", "2.000;3.000;e\tf"])
  tab.type("Layout", "Columns, by semicolons")
  tab.type("Column", "Net")
  tab.type("Written as", "1.234,56")
  tab.click("Leave out 2,000.00")
  wait(1s)  // The wheel's labels glide into place.
}

type Replacement = clear | example | file | earlier_undo

test "whatever replaces the reader's work, Undo brings all of it back" {
  set_time_limit(120s)
  replacement = each(Replacement.all)
  tab = open_tab("/")
  tab.set_frame_rate(4)
  if replacement == :earlier_undo {
    paste(tab, ["12"])
    tab.click("Clear")
  }

  do_some_work(tab)
  before = tab.texts(css("#audit"))
  match replacement {
    :clear => tab.click("Clear")
    :example => tab.click("A month of petty cash")
    :file => drop_file(tab, "5\n6")
    :earlier_undo => tab.click("Undo")
  }

  expect tab.texts(css("#audit")) != before
  tab.click("Undo")
  expect tally(tab) == "Tested 1, Zeros 0, Unreadable 1, Set aside 2"
  expect tab.texts(css("#audit")) == before
}

test "pasted amounts aren't saved" {
  tab = open_tab("/")
  paste(tab, ["12", "34"])
  tab.reload()
  expect tab.value("Your amounts") == ""
}

test "the browser is told not to keep pasted amounts for restoring its tabs" {
  expect open_tab("/").attribute("Your amounts", "autocomplete") == "off"
}

test "a paste over the old list is read afresh" {
  tab = open_tab("/")
  paste(tab, ["1.200", "3.400"])
  tab.type("Written as", "1.234,56")
  paste_over(tab, "12.50\n7.25")
  expect tab.texts(css(".preview .written")) == ["12.50", "7.25"]
}

test "pasting more rows doesn't change the column that was chosen" {
  tab = open_tab("/")
  paste(tab, ["Net\tTotal", "8\t9", "2\t3"])
  tab.type("Column", "Net")
  tab.paste("Your amounts", "\n4\t5")
  expect tab.texts(css(".preview .written")) == ["8.00", "2.00", "4.00"]
}

test "a list that's typed over the old one is read afresh" {
  tab = open_tab("/")
  paste(tab, ["1.200", "3.400"])
  tab.type("Written as", "1.234,56")
  tab.type("Your amounts", "2.50\n7.25")
  expect tab.texts(css(".preview .written")) == ["2.50", "7.25"]
}

// What an edit makes of the text. The "#" stands for the rows of do_some_work, with their headings.
table Edit   | text: Str                        | is_same_list: Bool {
  rows_after | "#\n5.000;6.000;g"               | true
  many_after | "#\n5.000;6.000;g\n*"            | true
  new_list   | "12.50\n7.25"                    | false
  new_month  | "Net;Total;Note\n5.000;6.000;g*" | false
}

test "choices last for as long as their list does, whether it's typed or pasted" {
  set_time_limit(120s)
  (change, is_pasted) = (each(Edit.all), each(true, false))
  tab = open_tab("/")
  tab.set_frame_rate(4)
  do_some_work(tab)
  rows = tab.value("Your amounts")
  text = change.text.replace("#", rows).replace("*", "\n7.000;8.000;h".repeat(10))
  if is_pasted {
    paste_over(tab, text)
  } else if text.strip_prefix(rows) is some(added) {
    tab.focus("Your amounts")
    for letter in added.chars {
      tab.press(if letter == '\n' { "enter" } else { "{letter}" })
    }
  } else {
    tab.type("Your amounts", text)
  }

  expect tab.value("Your amounts") == text
  expect (tab.value("Written as") == "comma") == change.is_same_list
  expect tally(tab).ends_with("Set aside 2") == change.is_same_list
}

// Three laps and 132 of 59.00 are Acme's Net, and its Gross is a fifth more.
fn net_and_gross() -> List<Text> {
  rows = (three_laps() + List.filled(132, "59.00")).map(net => {
    cents = net.replace(".", "").to_int() else panic("{net} is in cents")
    gross = (cents * 12 + 5) / 10
    "Acme,{net},{gross / 100}.{(gross % 100).zero_pad(2)}"
  })

  [Text("Supplier,Net,Gross")] + rows
}

type NextLedger = corrected | reversed | unrelated

test "a ledger that's corrected or sorted keeps her choices, whether it's pasted or opened" {
  set_time_limit(120s)
  (next, is_pasted) = (each(NextLedger.all), each(true, false))
  var lines = net_and_gross()
  tab = open_tab("/")
  tab.set_frame_rate(4)
  paste(tab, lines)
  tab.type("Column", "Net")
  tab.click("Set aside 59.00")
  match next {
    :corrected => for line in [101, 801] {
      lines[line - 1] = lines[line - 1].replace("Acme", "Bolt")
    }
    :reversed => lines[1..].reverse()
    :unrelated => lines = [lines[0], "Cole,59.00,70.80", "Cole,59.00,70.80", "Dale,10.00,12.00"]
  }

  if is_pasted { paste_over(tab, lines.join("\n")) } else { drop_file(tab, lines.join("\r\n")) }

  expect tab.value("Your amounts").lines() == lines.map(line => line[..])
  if next == :unrelated {
    expect tab.value("Column") == "2" and tally(tab) == "Tested 3, Zeros 0, Unreadable 1"
    tab.type("Column", "Net")
    expect tally(tab) == "Tested 3, Zeros 0, Unreadable 1"
  } else {
    expect tally(tab) == "Tested 900, Zeros 0, Unreadable 1, Set aside 132"
    expect tab.value("Column") == "1" and headline(tab, "audit") == "Close to Benford's law"
  }
}

test "a list that shares only its long headings keeps her choices if it's pasted, but not if it's opened" {
  (is_pasted, column, tested) = each((true, "1", "7.00"), (false, "2", "8.00"))
  next = "Supplier,Net,Gross\nBolt,7,8"
  tab = open_tab("/")
  paste(tab, ["Supplier,Net,Gross", "Acme,5,6"])
  tab.type("Column", "Net")
  if is_pasted { paste_over(tab, next) } else { drop_file(tab, next) }
  expect tab.value("Column") == column and tab.texts(css(".preview .written")) == [tested]
}
