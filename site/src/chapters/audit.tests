import test_tabs { BrowserTab, css, open_tab, wait }
import ../pages {
  bars, change, copied_note, dots_by_slice, dots_match_bars, headline, paste, tally,
}
import ../rules/samples { even_lines, small_repeats_ledger, supplier_ledger, three_laps }

with test_tabs

fn checks(tab: BrowserTab) -> List<Text> { tab.texts(css(".checks p"))[..2].list() }

test "zeros and unreadable entries are counted apart, and aren't in the chart" {
  tab = open_tab("/")
  expect tab.is_visible("What the test needs") and tab.count(css("#audit .verdict")) == 0
  paste(tab, ["0.99999999999999999999", "0.00", "n/a", "(0.031)", "", "$3,000", "-0", "12", "0"])
  expect tally(tab) == "Tested 4, Zeros 3, Unreadable 1"
  expect bars(tab, "audit") == "25.0% 0.0% 50.0% 0.0% 0.0% 0.0% 0.0% 0.0% 25.0%"
  tab.click("Clear")
  expect tab.is_visible("What the test needs") and tab.value("Your amounts") == ""
}

test "zeros don't make up the numbers for a verdict" {
  tab = open_tab("/")
  paste(tab, even_lines(299) + ["0", "0", "oops"])
  expect headline(tab, "audit") == "No verdict: too few amounts"
  expect checks(tab)[0] == "Enough amounts? No. The count is 299, and it takes 300."
  expect tab.count(css("#audit .law")) == 0 and tab.count(css(".statistics")) == 0
  paste(tab, even_lines(300))
  expect headline(tab, "audit") == "Close to Benford's law"
  expect tab.count(css("#audit .law")) == 9 and tab.count(css(".statistics")) == 1
}

test "a narrow range is explained, and gets no verdict" {
  tab = open_tab("/")
  paste(tab, List.filled_by(400, i => "{100 + i}"))
  expect headline(tab, "audit") == "No verdict: the range is too narrow"
  expect checks(tab)[1].starts_with(
    "A wide enough range? No. The middle 90% run from 120.00 to 479.00, a factor of 4.0."
  )
  expect tab.count(css("#audit .spike")) == 0
}

test "whole euros with points between their thousands aren't taken for a wide range" {
  tab = open_tab("/")
  paste(tab, List.filled_by(400, i => (400 + 9 * i).with_commas().replace(",", ".")))
  expect headline(tab, "audit") == "No verdict: the range is too narrow"
}

test "a list with no amounts in it says so" {
  tab = open_tab("/")
  paste(tab, ["apples", "pears"])
  expect tally(tab) == "Tested 0, Zeros 0, Unreadable 2"
  expect checks(tab)[1] == "A wide enough range? No. There's nothing to measure."
}

test "the supplier example's two spikes are traced to their repeated values" {
  tab = open_tab("/")
  tab.set_frame_rate(4)
  tab.click("A year of supplier invoices")

  // The headings are one of the unreadable entries.
  expect tally(tab) == "Tested 1,187, Zeros 7, Unreadable 5"
  expect tab.has_text(css("#audit .advice"), "A mismatch is not proof of fraud.")
  expect tab.texts(css("#audit .callout")) == ["59.00 × 132", "850.00 × 52"]
  expect tab.has_text(css("#audit .spike.digit-5"), "59.00 appears 132 times")
  expect spike_text(tab, 8)
    .ends_with(" Spotless Cleaning has 52 of the 52 at 850.00, and 52 of all 1,187 tested.")
  tab.click("Rows of 850.00")
  expect tab.texts(css(".listed th")) == ["Line", "Date", "Invoice", "Supplier", "Amount"]
  tab.click("Sales, in euros")
  wait(2s)
  expect headline(tab, "audit") == "Close to Benford's law"
  expect dots_by_slice(tab, "audit").sum() == 1000 and dots_match_bars(tab, "audit", slack: 1)
}

test "the other examples show the two ways to get no verdict" {
  tab = open_tab("/")
  tab.click("Taxi fares")
  expect headline(tab, "audit") == "No verdict: the range is too narrow"
  tab.click("A month of petty cash")
  expect headline(tab, "audit") == "No verdict: too few amounts"
}

test "a guess at the column or the decimal mark can be corrected, until the next list" {
  tab = open_tab("/")
  paste(tab, ["Net\tTotal", "8.400\t9.100", "2.000\t2.380"])
  expect tab.texts(css(".preview .written")) == ["9.10", "2.38"]
  tab.type("Column", "Net")
  tab.type("Written as", "1.234,56")
  expect tab.texts(css(".preview .written")) == ["8,400.00", "2,000.00"]
  tab.type("Layout", "One amount to a line")
  expect tally(tab) == "Tested 0, Zeros 0, Unreadable 3"
  tab.click("A month of petty cash")
  expect tally(tab) == "Tested 40, Zeros 0, Unreadable 0"
}

test "a long list is drawn as an even sample" {
  tab = open_tab("/")
  paste(tab, even_lines(4000))
  expect tally(tab) == "Tested 4,000, Zeros 0, Unreadable 0"
  expect dots_by_slice(tab, "audit").sum() == 1500 and dots_match_bars(tab, "audit", slack: 4)
}

test "the copied note has the counts, the verdict with its caution, and each spike" {
  tab = open_tab("/")
  paste(tab, even_lines(1000) + List.filled(150, "49") + ["7", "7", "7", "0", "x", "y"])
  tab.click("Leave out 7.00")
  lines = copied_note(tab).lines().map(line => Text(line))
  expect lines[2..11] == [
    "Layout: One amount to a line",
    "Decimal mark: point, as in 1,234.56",
    "",
    "Tested: 1,150, with any credits counted by their size",
    "Zeros: 1",
    "Unreadable: 2",
    "Set aside: 3. This leaves out every 7.00.",
    "Setting aside 3 of the 1,153 takes the mean absolute deviation from 0.0259 to 0.0260.",
    "Net total: 10,863,608.81",
  ]
  expect lines[15].starts_with("Doesn't match Benford's law. A mismatch is not proof of fraud.")
  expect lines.count(line => line.lower_ascii().contains("fraud")) == 1
  expect lines[17].contains("49.00 appears 150 times")
  expect lines.has("Beginning with 4: 246 (expected 111.4)")
}

test "the note's net total is exact, with or without a verdict" {
  (text, net) = each(
    ("0.10\n0.20\n0.005\n9007199254740993.01", "9,007,199,254,740,993.315"),
    ("1.200,50\n(200,25)", "1,000.25"),
    ("5\n-7.5\n0\n-x", "-2.50"),
    ("apples", "0.00"),
  )
  tab = open_tab("/")
  paste(tab, [text])
  expect copied_note(tab).contains("\nNet total: {net}\n")
}

test "several dashes stand for the decimals, and don't make a credit" {
  tab = open_tab("/")
  paste(tab, ["50.--", "Fr. 1'200.--", "20,––", "-30.--", "(5.--)"])
  expect tally(tab) == "Tested 5, Zeros 0, Unreadable 0"
  expect copied_note(tab).contains("\nNet total: 1,235.00\n")
}

// What the copied note has between its title and its counts.
fn noted_source(tab: BrowserTab) -> Text {
  copied_note(tab).split_text("\n\n")[1].replace("\n", " | ")
}

test "the note names the layout, the mark and the columns, whether guessed or chosen" {
  tab = open_tab("/")
  paste(tab, ["Supplier,Amount,VAT amount", "A,100.00,20.00", "B,250.00,50.00"])
  (layout, point) = ("Layout: Columns, by commas", "Decimal mark: point, as in 1,234.56")
  (comma, names) = ("Decimal mark: comma, as in 1.234,56", "Names: Supplier, column 1 of 3")
  expect tab.texts(css(".preview .written")) == ["100.00", "250.00"]
  expect noted_source(tab) == "{layout} | {point} | Column: Amount, column 2 of 3 | {names}"
  tab.type("Column", "VAT amount")
  expect tab.texts(css(".preview .written")) == ["20.00", "50.00"]
  expect noted_source(tab) == "{layout} | {point} | Column: VAT amount, column 3 of 3 | {names}"
  tab.type("Written as", "1.234,56")
  expect noted_source(tab) == "{layout} | {comma} | Column: VAT amount, column 3 of 3 | {names}"
  tab.type("Names", "None")
  expect noted_source(tab) == "{layout} | {comma} | Column: VAT amount, column 3 of 3"
  tab.type("Layout", "One amount to a line")
  expect noted_source(tab) == "Layout: One amount to a line | {comma}"
}

test "the copied note withholds what the page does" {
  tab = open_tab("/")
  paste(tab, ["12", "15", "900"])
  note = copied_note(tab)
  expect note.contains("No verdict: too few amounts.") and note.contains("Beginning with 1: 2\n")
  expect not note.contains("expected") and not note.contains("Chi-square")
}

test "many small repeats are named together, on the page and in the note" {
  (copies, title, added) = each(
    (
      20,
      "312 begin with 5, where about 90 would be expected.",
      " Together, 12 repeated values appear 240 times, which explains all of the excess.",
    ),
    (
      5,
      "132 begin with 5, where about 76 would be expected.",
      " Together, 12 repeated values appear 60 times, which explains most of the excess.",
    ),
    (4, "120 begin with 5, where about 75 would be expected.", ""),
  )
  cause = "No single repeated value explains it.{added}"
  tab = open_tab("/")
  paste(tab, small_repeats_ledger(heading: "Who", times: copies))
  expect tab.texts(css("#audit .spike strong")) == [title]
  expect tab.texts(css("#audit .cause p")) == [cause]
  expect copied_note(tab).contains("\n{title} {cause}\n")
}

test "a value that's set aside isn't counted among the small repeats" {
  tab = open_tab("/")
  paste(tab, small_repeats_ledger(heading: "Who"))
  tab.click("Leave out 505.00")
  expect tab.has_text(css("#audit .cause"), "Together, 11 repeated values appear 220 times,")
}

fn spike_text(tab: BrowserTab, digit: Int) -> Text {
  tab.texts(css("#audit .spike.digit-{digit} .cause p")).join("")
}

test "a name with most of a finding's rows gets a sentence, and changes no figure" {
  at_5 = " Cloudbooks has 120 of the 132 at 59.00, and 120 of all 1,162 tested."
  at_4 = " Dale has 30 of the 30 at 4,999.50, and 30 of all 1,162 tested."
    + " Harlow has 100 of the 106 in the crowd, and 100 of all 1,162 tested."
  names = "Names: Supplier, column 1 of 2\n"
  tab = open_tab("/")
  paste(tab, supplier_ledger())
  expect tally(tab) == "Tested 1,162, Zeros 0, Unreadable 1"
  (five, four, note) = (spike_text(tab, 5), spike_text(tab, 4), copied_note(tab))
  expect five == "59.00 appears 132 times, which explains all of the excess.{at_5}"
  expect four.ends_with("a standard price lies near there.{at_4}")
  for part in [" {five}\n", " {four}\n", "\n{names}", "\nNet total: 1,949,078.85\n"] {
    expect note.contains(part)
  }

  tab.type("Names", "None")
  expect spike_text(tab, 5) + at_5 == five and spike_text(tab, 4) + at_4 == four
  expect copied_note(tab) == note.replace(at_5, "").replace(at_4, "").replace(names, "")
}

test "just half of the rows isn't enough for a sentence" {
  (cloudbooks, ending) = each(
    (46, "of the excess."),
    (47, "Cloudbooks has 67 of the 132 at 59.00, and 67 of all 1,162 tested."),
  )
  tab = open_tab("/")
  paste(tab, supplier_ledger(cloudbooks: cloudbooks, bolt: 112 - cloudbooks))
  expect spike_text(tab, 5).ends_with(ending)
}

test "a name's count among all that's tested leaves out what's set aside, and the net total doesn't" {
  (thirty, name) = (each("Dale", "harlow"), "Harlow has 100 of the 106 in the crowd")
  tab = open_tab("/")
  paste(tab, supplier_ledger().map(line => line.replace("Dale", thirty)))
  own = if thirty == "Dale" { 100 } else { 130 }
  expect spike_text(tab, 4).ends_with("{name}, and {own} of all 1,162 tested.")
  tab.click("Set aside 4,999.50")
  expect spike_text(tab, 4).ends_with("near there. {name}, and 100 of all 1,132 tested.")
  expect copied_note(tab).contains("\nNet total: 1,949,078.85\n")
}

test "the small repeats get a sentence if they have a name" {
  said = "excess. Bolt has 240 of the 240 small repeats, and 240 of all 1,140 tested."
  tab = open_tab("/")
  paste(tab, small_repeats_ledger())
  expect spike_text(tab, 5).ends_with(said)
  paste(tab, small_repeats_ledger(name: ""))
  expect spike_text(tab, 5).ends_with("of the excess.")
  paste(tab, small_repeats_ledger(heading: "Who"))
  expect spike_text(tab, 5).ends_with("of the excess.")
  tab.type("Names", "Who")
  expect spike_text(tab, 5).ends_with(said)
}

test "a name of several lines stays on its spike's line in the note" {
  tab = open_tab("/")
  paste(tab, small_repeats_ledger(name: "\"Bolt\nLeeds\""))
  expect copied_note(tab).contains("excess. Bolt Leeds has 240 of the 240 small repeats,")
}

test "signs and names change no figure" {
  plain = supplier_ledger()
  tab = open_tab("/")
  var seen = List<List<Text>>()
  for lines in [
    plain,
    plain.map(line => line.replace("Acme,", "Zed,-").replace(",59", " Ltd,-59")),
  ] {
    paste(tab, lines)
    seen.push(
      tab.texts(
        css(
          "#audit :is(.tally, .checks, .summary, .spike strong, .statistics, .observed, .repeats tr)"
        )
      )
    )
  }

  expect seen[0] == seen[1] and seen[0].size > 15
}

// What the page says after "This leaves out every …". The note has to have the same, as the only
// line between its Set aside and Net total lines.
fn comparison(tab: BrowserTab) -> Text {
  shown = tab.texts(css("#audit .aside p + p"))
  lines = copied_note(tab).lines().map(line => Text(line))
  above = lines.find_last_where(
    it => it.starts_with("Unreadable: ") or it.starts_with("Set aside: ")
  ) else panic("the note has its counts")
  below = lines.find_where(it => it.starts_with("Net total: ")) else panic("the note has a total")
  expect lines[above + 1..below] == shown
  shown.join("\n")
}

test "the page and the note say what setting aside changed, until it's put back" {
  tab = open_tab("/")
  tab.set_frame_rate(4)
  tab.click("A year of supplier invoices")
  note = copied_note(tab)
  expect comparison(tab) == ""
  tab.click("Set aside 59.00")
  tab.click("Set aside 850.00")
  expect tab.texts(css("#audit .aside p"))[0] == "This leaves out every 59.00 and 850.00."
  expect comparison(tab)
    == "Setting aside 184 of the 1,187 takes the mean absolute deviation from 0.0291 to 0.0039. "
      + "It removes the spikes at 5 and 8."
  expect tab.has_text(css("#audit .statistics"), "Mean absolute deviation 0.0039 ")
  tab.click("Put back")
  expect comparison(tab) == "" and copied_note(tab) == note
  expect tab.has_text(css("#audit .statistics"), "Mean absolute deviation 0.0291 ")
}

test "the comparison follows edits, and goes when the value no longer repeats" {
  tab = open_tab("/")
  paste(tab, three_laps() + List.filled(130, "59.00") + List.filled(2, "(59.00)"))
  tab.click("Set aside 59.00")
  expect comparison(tab)
    == "Setting aside 132 of the 1,032 takes the mean absolute deviation from 0.0263 to 0.0013. "
      + "It removes the spike at 5."
  change(tab, "\n59.00".repeat(130), "\n59.00".repeat(98))
  expect comparison(tab)
    == "Setting aside 100 of the 1,000 takes the mean absolute deviation from 0.0206 to 0.0013. "
      + "It removes the spike at 5."
  change(tab, "\n59.00".repeat(98) + "\n(59.00)", "")
  expect comparison(tab) == "" and tally(tab) == "Tested 901, Zeros 0, Unreadable 0"
}

test "both sides of the comparison follow the column and the mark, and Undo" {
  rows = three_laps().map(line => "\t{line}\t{line}")
    + List.filled(132, "\t59\t59")
    + List.filled(40, "\t850\tn/a")
    + List.filled(3, "\t0\t0")
  tab = open_tab("/")
  paste(tab, [Text("Memo\tNet\tGross")] + rows)
  tab.type("Column", "Net")
  tab.click("Leave out 59.00")
  expect comparison(tab).starts_with(
    "Setting aside 132 of the 1,072 takes the mean absolute deviation from 0.0316 to 0.0094."
  )
  tab.type("Column", "Gross")
  gross = comparison(tab)
  expect gross.starts_with(
    "Setting aside 132 of the 1,032 takes the mean absolute deviation from 0.0263 to"
  )
  tab.click("Clear")
  tab.click("Undo")
  expect comparison(tab) == gross
  tab.type("Written as", "1.234,56")
  expect comparison(tab) == "" and tally(tab) == "Tested 0, Zeros 3, Unreadable 941, Set aside 132"
}

test "a value that's set aside from Repeated values is compared too" {
  tab = open_tab("/")
  paste(tab, three_laps() + List.filled(132, "59") + List.filled(20, "12"))
  tab.click("Leave out 12.00")
  expect comparison(tab)
    == "Setting aside 20 of the 1,052 takes the mean absolute deviation from 0.0255 to 0.0263."
}

test "the comparison is with the whole list, and the spike that stays keeps its own figures" {
  tab = open_tab("/")
  paste(tab, supplier_ledger())
  tab.click("Set aside 59.00")
  tab.click("Set aside 4,999.50")
  expect comparison(tab)
    == "Setting aside 162 of the 1,162 takes the mean absolute deviation from 0.0414 to 0.0200. "
      + "It removes the spike at 5."
  expect spike_text(tab, 4)
    .ends_with("Harlow has 100 of the 106 in the crowd, and 100 of all 1,000 tested.")
  tab.click("Rows of the spike at 4")
  expect tab.texts(css("#finding-rows .sums"))[0].starts_with("187 rows,")
}

test "no deviation is given for a list that gets no verdict, whether it's the whole or the rest" {
  (others, copies, verdict) =
    each((299, 100, "No verdict: too few amounts"), (300, 6000, "Close to Benford's law"))
  tab = open_tab("/")
  paste(tab, even_lines(others) + List.filled(copies, "59"))
  tab.click("Leave out 59.00")
  expect headline(tab, "audit") == verdict and tab.is_visible("This leaves out every 59.00.")
  expect comparison(tab) == ""
}

test "a mismatch that has no spike says so" {
  tab = open_tab("/")
  paste(tab, even_lines(600).filter(line => not line.starts_with("4")))
  expect headline(tab, "audit") == "Doesn't match Benford's law"
  expect tab.is_visible("No one digit comes first far too often, so there's no spike to trace.")
}

test "the bars and the law's marks are drawn to one scale" {
  tab = open_tab("/")
  paste(tab, even_lines(1000) + List.filled(1000, "200"))

  // The 2s have 1,176 of 2,000, and fill the chart. The 1s have 300, and the law expects 602.
  for (part, style) in [
    (".digit-2 .bar", "100%"), (".digit-1 .bar", "25.5%"), (".digit-1 .law", "51.2%"),
  ] {
    expect (tab.attribute(css("#audit {part}"), "style") else "").contains(": {style}")
  }
}

// The counts, and the note's net total.
fn figures(tab: BrowserTab) -> Text {
  net = copied_note(tab).cut_text("\nNet total: ").1 else panic("the note has a total")
  "{tally(tab)}, net {net.cut('\n').0}"
}

test "rows that fill a column which most leave off count towards the verdict" {
  lines = [Text("Supplier|Amount|Note")]
    + three_laps().map(line => "Acme|{line}")
    + List.filled(132, "Bolt|59.00|licence")
  separator = each("\t", ";")
  tab = open_tab("/")
  paste(tab, lines.map(line => line.replace("|", separator)))
  expect figures(tab) == "Tested 1,032, Zeros 0, Unreadable 1, net 1,304,379.85"
  expect headline(tab, "audit") == "Doesn't match Benford's law"
  expect tab.count(css("#audit .spike.digit-5")) == 1
  expect noted_source(tab).contains("| Column: Amount, column 2 of 3 |")
  tab.click("Rows of 59.00")
  expect tab.texts(css(".listed th")) == ["Line", "Supplier", "Amount", "Note"]
  expect tab.texts(css(".listed td:last-child")) == List.filled(10, Text("licence"))
}

test "a row may have as many cells as the headings, but no more" {
  (row, expected) = each(
    ("Bo;600.00;paid", "Tested 4, Zeros 0, Unreadable 1, net 620.00"),
    ("Bo;600.00;paid;x", "Tested 3, Zeros 0, Unreadable 2, net 20.00"),
  )
  tab = open_tab("/")
  paste(tab, ["Supplier;Amount;Note", "Ann;5.00", row, "Cy;7.00", "Di;8.00"])
  expect figures(tab) == expected
}

test "a title with a number in it is unreadable, and doesn't hide the headings" {
  dated = "Date,Amount,Supplier\n2026-01-02,100.00,Acme\n2026-01-03,250.00,Bolt"
  with_balance = "Supplier,Amount,Balance\nAcme,100.00,100.00\nBolt,250.00,350.00"
  (title, rows, names) =
    each(("Year,2026", dated, 3), ("Year,2026,", dated, 3), ("4000,Purchases,Q4", with_balance, 1))
  tab = open_tab("/")
  paste(tab, [title, rows])
  expect figures(tab) == "Tested 2, Zeros 0, Unreadable 2, net 350.00"
  expect noted_source(tab)
    .ends_with("| Column: Amount, column 2 of 3 | Names: Supplier, column {names} of 3")
}

test "a title's number doesn't make up the numbers for a verdict" {
  tab = open_tab("/")
  paste(
    tab,
    [Text("Year,2026"), "Date,Amount,Supplier"] + even_lines(299).map(it => "2026-01-02,{it},Acme"),
  )
  expect headline(tab, "audit") == "No verdict: too few amounts"
  expect tally(tab) == "Tested 299, Zeros 0, Unreadable 2"
}

test "invoices above a row that only looks like headings are still tested" {
  (text, expected) = each(
    (
      "Acme,100.00\nBolt,250.00\nCole,VOID,cancelled\nCy,7.00\nDi,8.00",
      "Tested 4, Zeros 0, Unreadable 1, net 365.00",
    ),
    ("100\n250\nTotal\n7", "Tested 3, Zeros 0, Unreadable 1, net 357.00"),
  )
  tab = open_tab("/")
  paste(tab, [text])
  expect figures(tab) == expected
}

test "one typo doesn't turn the decimal mark" {
  (thousands, typo, mark) = each((",", "12,50", "point"), (".", "12.50", "comma"))
  amounts = List.filled_by(450, i => (500 + 10 * i).with_commas().replace(",", thousands))
  tab = open_tab("/")
  paste(tab, amounts + [typo])
  expect figures(tab) == "Tested 450, Zeros 0, Unreadable 1, net 1,235,250.00"
  expect headline(tab, "audit") == "No verdict: the range is too narrow"
  expect tab.value("Written as") == mark
}

test "it takes over twenty amounts with thousands to outweigh a typo" {
  (copies, expected) = each(
    (21, "Tested 22, Zeros 0, Unreadable 1, net 105,640.00"),
    (20, "Tested 22, Zeros 0, Unreadable 0, net 962.30"),
  )
  tab = open_tab("/")
  paste(tab, [Text("850")] + List.filled(copies, "4,990") + ["12,50"])
  expect figures(tab) == expected
}

test "a point that's apart from its currency is a decimal point, and the comma can't read it" {
  (first, guessed, with_comma) = each(
    ("Rs -.50", "9.50", "Tested 1, Zeros 0, Unreadable 1, net 10.00"),
    ("Rs .50", "10.50", "Tested 1, Zeros 0, Unreadable 1, net 10.00"),
    ("Rs.50", "60.00", "Tested 2, Zeros 0, Unreadable 0, net 60.00"),
  )
  tab = open_tab("/")
  paste(tab, [first, "10"])
  expect figures(tab) == "Tested 2, Zeros 0, Unreadable 0, net {guessed}"
  tab.type("Written as", "1.234,56")
  expect figures(tab) == with_comma
}
