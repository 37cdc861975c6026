// Chapter 5's counts, verdicts, spikes and charts. The other audit_*.tests have the rest of it.
import test_tabs { BrowserTab, css, open_tab, wait }
import ../pages {
  bars, copied_note, dots_by_slice, dots_match_bars, headline, paste, spike_text, tally,
}
import ../rules/samples { even_lines, small_repeats_ledger }

with test_tabs

fn checks(tab: BrowserTab) -> List<Text> { tab.texts(css(".checks p"))[..2].list() }

test "zeros and unreadable entries are counted apart, and aren't in the chart" {
  tab = open_tab("/")
  expect tab.is_visible("What the test needs") and tab.count(css("#audit .verdict")) == 0
  paste(tab, ["0.99999999999999999999", "0.00", "n/a", "(0.031)", "", "$3,000", "-0", "12", "0"])
  expect tally(tab) == "Tested 4, Zeros 3, Unreadable 1"
  expect bars(tab, "audit") == "25.0% 0.0% 50.0% 0.0% 0.0% 0.0% 0.0% 0.0% 25.0%"
  tab.click("Clear")
  expect tab.is_visible("What the test needs") and tab.value("Your amounts") == ""
}

test "zeros don't make up the numbers for a verdict" {
  tab = open_tab("/")
  paste(tab, even_lines(299) + ["0", "0", "oops"])
  expect headline(tab, "audit") == "No verdict: too few amounts"
  expect checks(tab)[0] == "Enough amounts? No. The count is 299, and it takes 300."
  expect tab.count(css("#audit .law")) == 0 and tab.count(css(".statistics")) == 0
  paste(tab, even_lines(300))
  expect headline(tab, "audit") == "Close to Benford's law"
  expect tab.count(css("#audit .law")) == 9 and tab.count(css(".statistics")) == 1
}

test "a narrow range is explained, and gets no verdict" {
  tab = open_tab("/")
  paste(tab, List.filled_by(400, i => "{100 + i}"))
  expect headline(tab, "audit") == "No verdict: the range is too narrow"
  expect checks(tab)[1].starts_with(
    "A wide enough range? No. The middle 90% run from 120.00 to 479.00, a factor of 4.0."
  )
  expect tab.count(css("#audit .spike")) == 0
}

test "a factor of over a billion isn't written out, and its wheel labels every other lap" {
  tab = open_tab("/")
  paste(tab, ["0.01", "20000000000"])
  expect checks(tab)[1].contains(", a factor of over a billion. ")
  expect tab.texts(css("#audit .lap")) == ["0.01", "1", "100", "10,000", "1m", "100m", "10bn"]
  paste(tab, ["0.01", "9999999"])
  expect checks(tab)[1].contains(", a factor of 999,999,900. ")
}

test "a list with no amounts in it says so" {
  tab = open_tab("/")
  paste(tab, ["apples", "pears"])
  expect tally(tab) == "Tested 0, Zeros 0, Unreadable 2"
  expect checks(tab)[1] == "A wide enough range? No. There's nothing to measure."
}

test "the supplier example's two spikes are traced to their repeated values" {
  tab = open_tab("/")
  tab.set_frame_rate(4)
  tab.click("A year of supplier invoices")

  // The headings are one of the unreadable entries.
  expect tally(tab) == "Tested 1,187, Zeros 7, Unreadable 5"
  expect tab.has_text(css("#audit .advice"), "A mismatch is not proof of fraud.")
  expect tab.texts(css("#audit .callout")) == ["59.00 × 132", "850.00 × 52"]
  expect tab.has_text(css("#audit .spike.digit-5"), "59.00 appears 132 times")
  expect spike_text(tab, 8)
    .ends_with(" Spotless Cleaning has 52 of the 52 at 850.00, and 52 of all 1,187 tested.")
  tab.click("Rows of 850.00")
  expect tab.texts(css(".listed th")) == ["Line", "Date", "Invoice", "Supplier", "Amount"]
  tab.click("Sales, in euros")
  wait(2s)
  expect headline(tab, "audit") == "Close to Benford's law"
  expect dots_by_slice(tab, "audit").sum() == 1000 and dots_match_bars(tab, "audit", slack: 1)
}

test "the other examples show the two ways to get no verdict" {
  tab = open_tab("/")
  tab.click("Taxi fares")
  expect headline(tab, "audit") == "No verdict: the range is too narrow"
  tab.click("A month of petty cash")
  expect headline(tab, "audit") == "No verdict: too few amounts"
}

test "a long list is drawn as an even sample" {
  tab = open_tab("/")
  paste(tab, even_lines(4000))
  expect tally(tab) == "Tested 4,000, Zeros 0, Unreadable 0"
  expect dots_by_slice(tab, "audit").sum() == 1500 and dots_match_bars(tab, "audit", slack: 4)
}

test "many small repeats are named together, on the page and in the note" {
  (copies, title, added) = each(
    (
      20,
      "312 begin with 5, where about 90 would be expected.",
      " Together, 12 repeated values appear 240 times, which explains all of the excess.",
    ),
    (
      5,
      "132 begin with 5, where about 76 would be expected.",
      " Together, 12 repeated values appear 60 times, which explains most of the excess.",
    ),
    (4, "120 begin with 5, where about 75 would be expected.", ""),
  )
  cause = "No single repeated value explains it.{added}"
  tab = open_tab("/")
  paste(tab, small_repeats_ledger(heading: "Who", times: copies))
  expect tab.texts(css("#audit .spike strong")) == [title]
  expect tab.texts(css("#audit .cause p")) == [cause]
  expect copied_note(tab).contains("\n{title} {cause}\n")
}

test "a value that's set aside isn't counted among the small repeats" {
  tab = open_tab("/")
  paste(tab, small_repeats_ledger(heading: "Who"))
  tab.click("Leave out 505.00")
  expect tab.has_text(css("#audit .cause"), "Together, 11 repeated values appear 220 times,")
}

test "a mismatch that has no spike says so" {
  tab = open_tab("/")
  paste(tab, even_lines(600).filter(line => not line.starts_with("4")))
  expect headline(tab, "audit") == "Doesn't match Benford's law"
  expect tab.is_visible("No one digit comes first far too often, so there's no spike to trace.")
}

test "the bars and the law's marks are drawn to one scale" {
  tab = open_tab("/")
  paste(tab, even_lines(1000) + List.filled(1000, "200"))

  // The 2s have 1,176 of 2,000, and fill the chart. The 1s have 300, and the law expects 602.
  for (part, style) in [
    (".digit-2 .bar", "100%"), (".digit-1 .bar", "25.5%"), (".digit-1 .law", "51.2%"),
  ] {
    expect (tab.attribute(css("#audit {part}"), "style") else "").contains(": {style}")
  }
}
