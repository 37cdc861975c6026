// What chapter 5 says about the whole list once some of it is set aside.
import test_tabs { BrowserTab, css, open_tab }
import ../pages { change, copied_note, headline, paste, spike_text, tally }
import ../rules/samples { even_lines, supplier_ledger, three_laps }

with test_tabs

// What the page says after "This leaves out every …". The note has to have the same, as the only
// line between its Set aside and Net total lines.
fn comparison(tab: BrowserTab) -> Text {
  shown = tab.texts(css("#audit .aside p + p"))
  lines = copied_note(tab).lines().map(line => Text(line))
  above = lines.find_last_where(
    it => it.starts_with("Unreadable: ") or it.starts_with("Set aside: ")
  ) else panic("the note has its counts")
  below = lines.find_where(it => it.starts_with("Net total: ")) else panic("the note has a total")
  expect lines[above + 1..below] == shown
  shown.join("\n")
}

test "the page and the note say what setting aside changed, until it's put back" {
  tab = open_tab("/")
  tab.set_frame_rate(4)
  tab.click("A year of supplier invoices")
  note = copied_note(tab)
  expect comparison(tab) == ""
  tab.click("Set aside 59.00")
  tab.click("Set aside 850.00")
  expect tab.texts(css("#audit .aside p"))[0] == "This leaves out every 59.00 and 850.00."
  expect comparison(tab)
    == "Setting aside 184 of the 1,187 takes the mean absolute deviation from 0.0291 to 0.0039. "
      + "It removes the spikes at 5 and 8."
  expect tab.has_text(css("#audit .statistics"), "Mean absolute deviation 0.0039 ")
  tab.click("Put back")
  expect comparison(tab) == "" and copied_note(tab) == note
  expect tab.has_text(css("#audit .statistics"), "Mean absolute deviation 0.0291 ")
}

test "the comparison follows edits, and goes when the value no longer repeats" {
  tab = open_tab("/")
  paste(tab, three_laps() + List.filled(130, "59.00") + List.filled(2, "(59.00)"))
  tab.click("Set aside 59.00")
  expect comparison(tab)
    == "Setting aside 132 of the 1,032 takes the mean absolute deviation from 0.0263 to 0.0013. "
      + "It removes the spike at 5."
  change(tab, "\n59.00".repeat(130), "\n59.00".repeat(98))
  expect comparison(tab)
    == "Setting aside 100 of the 1,000 takes the mean absolute deviation from 0.0206 to 0.0013. "
      + "It removes the spike at 5."
  change(tab, "\n59.00".repeat(98) + "\n(59.00)", "")
  expect comparison(tab) == "" and tally(tab) == "Tested 901, Zeros 0, Unreadable 0"
}

test "both sides of the comparison follow the column and the mark, and Undo" {
  rows = three_laps().map(line => "\t{line}\t{line}")
    + List.filled(132, "\t59\t59")
    + List.filled(40, "\t850\tn/a")
    + List.filled(3, "\t0\t0")
  tab = open_tab("/")
  paste(tab, [Text("Memo\tNet\tGross")] + rows)
  tab.type("Column", "Net")
  tab.click("Leave out 59.00")
  expect comparison(tab).starts_with(
    "Setting aside 132 of the 1,072 takes the mean absolute deviation from 0.0316 to 0.0094."
  )
  tab.type("Column", "Gross")
  gross = comparison(tab)
  expect gross.starts_with(
    "Setting aside 132 of the 1,032 takes the mean absolute deviation from 0.0263 to"
  )
  tab.click("Clear")
  tab.click("Undo")
  expect comparison(tab) == gross
  tab.type("Written as", "1.234,56")
  expect comparison(tab) == "" and tally(tab) == "Tested 0, Zeros 3, Unreadable 941, Set aside 132"
}

test "a value that's set aside from Repeated values is compared too" {
  tab = open_tab("/")
  paste(tab, three_laps() + List.filled(132, "59") + List.filled(20, "12"))
  tab.click("Leave out 12.00")
  expect comparison(tab)
    == "Setting aside 20 of the 1,052 takes the mean absolute deviation from 0.0255 to 0.0263."
}

test "the comparison is with the whole list, and the spike that stays keeps its own figures" {
  tab = open_tab("/")
  paste(tab, supplier_ledger())
  tab.click("Set aside 59.00")
  tab.click("Set aside 4,999.50")
  expect comparison(tab)
    == "Setting aside 162 of the 1,162 takes the mean absolute deviation from 0.0414 to 0.0200. "
      + "It removes the spike at 5."
  expect spike_text(tab, 4)
    .ends_with("Harlow has 100 of the 106 in the crowd, and 100 of all 1,000 tested.")
  tab.click("Rows of the spike at 4")
  expect tab.texts(css("#finding-rows .sums"))[0].starts_with("187 rows,")
}

test "no deviation is given for a list that gets no verdict, whether it's the whole or the rest" {
  (others, copies, verdict) =
    each((299, 100, "No verdict: too few amounts"), (300, 6000, "Close to Benford's law"))
  tab = open_tab("/")
  paste(tab, even_lines(others) + List.filled(copies, "59"))
  tab.click("Leave out 59.00")
  expect headline(tab, "audit") == verdict and tab.is_visible("This leaves out every 59.00.")
  expect comparison(tab) == ""
}
