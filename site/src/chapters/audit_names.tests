// The sentences that single out a name, at the end of a spike's text.
import test_tabs { css, open_tab }
import ../pages { copied_note, paste, spike_text, tally }
import ../rules/samples { small_repeats_ledger, supplier_ledger }

with test_tabs

test "a name with most of a finding's rows gets a sentence, and changes no figure" {
  at_5 = " Cloudbooks has 120 of the 132 at 59.00, and 120 of all 1,162 tested."
  at_4 = " Dale has 30 of the 30 at 4,999.50, and 30 of all 1,162 tested."
    + " Harlow has 100 of the 106 in the crowd, and 100 of all 1,162 tested."
  names = "Names: Supplier, column 1 of 2\n"
  tab = open_tab("/")
  paste(tab, supplier_ledger())
  expect tally(tab) == "Tested 1,162, Zeros 0, Unreadable 1"
  (five, four, note) = (spike_text(tab, 5), spike_text(tab, 4), copied_note(tab))
  expect five == "59.00 appears 132 times, which explains all of the excess.{at_5}"
  expect four.ends_with("a standard price lies near there.{at_4}")
  for part in [" {five}\n", " {four}\n", "\n{names}", "\nNet total: 1,949,078.85\n"] {
    expect note.contains(part)
  }

  tab.type("Names", "None")
  expect spike_text(tab, 5) + at_5 == five and spike_text(tab, 4) + at_4 == four
  expect copied_note(tab) == note.replace(at_5, "").replace(at_4, "").replace(names, "")
}

test "just half of the rows isn't enough for a sentence" {
  (cloudbooks, ending) = each(
    (46, "of the excess."),
    (47, "Cloudbooks has 67 of the 132 at 59.00, and 67 of all 1,162 tested."),
  )
  tab = open_tab("/")
  paste(tab, supplier_ledger(cloudbooks: cloudbooks, bolt: 112 - cloudbooks))
  expect spike_text(tab, 5).ends_with(ending)
}

test "a name's count among all that's tested leaves out what's set aside, and the net total doesn't" {
  (thirty, name) = (each("Dale", "harlow"), "Harlow has 100 of the 106 in the crowd")
  tab = open_tab("/")
  paste(tab, supplier_ledger().map(line => line.replace("Dale", thirty)))
  own = if thirty == "Dale" { 100 } else { 130 }
  expect spike_text(tab, 4).ends_with("{name}, and {own} of all 1,162 tested.")
  tab.click("Set aside 4,999.50")
  expect spike_text(tab, 4).ends_with("near there. {name}, and 100 of all 1,132 tested.")
  expect copied_note(tab).contains("\nNet total: 1,949,078.85\n")
}

test "the small repeats get a sentence if they have a name" {
  said = "excess. Bolt has 240 of the 240 small repeats, and 240 of all 1,140 tested."
  tab = open_tab("/")
  paste(tab, small_repeats_ledger())
  expect spike_text(tab, 5).ends_with(said)
  paste(tab, small_repeats_ledger(name: ""))
  expect spike_text(tab, 5).ends_with("of the excess.")
  paste(tab, small_repeats_ledger(heading: "Who"))
  expect spike_text(tab, 5).ends_with("of the excess.")
  tab.type("Names", "Who")
  expect spike_text(tab, 5).ends_with(said)
}

test "a name of several lines stays on its spike's line in the note" {
  tab = open_tab("/")
  paste(tab, small_repeats_ledger(name: "\"Bolt\nLeeds\""))
  expect copied_note(tab).contains("excess. Bolt Leeds has 240 of the 240 small repeats,")
}

test "signs and names change no figure" {
  plain = supplier_ledger()
  tab = open_tab("/")
  var seen = List<List<Text>>()
  for lines in [
    plain,
    plain.map(line => line.replace("Acme,", "Zed,-").replace(",59", " Ltd,-59")),
  ] {
    paste(tab, lines)
    seen.push(
      tab.texts(
        css(
          "#audit :is(.tally, .checks, .summary, .spike strong, .statistics, .observed, .repeats tr)"
        )
      )
    )
  }

  expect seen[0] == seen[1] and seen[0].size > 15
}
