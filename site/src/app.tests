import test_tabs { BrowserTab, css, open_tab }
import ./pages { headline, paste, spike_text, tally }
import ./rules/examples { Example }

with test_tabs

fn mentions_fraud(tab: BrowserTab) -> Bool {
  tab.screen().replace("A mismatch is not proof of fraud.", "").lower_ascii().contains("fraud")
}

test "the bar at the top links to every chapter" {
  tab = open_tab("/")
  expect tab.texts(css("h1")) == ["Why Ones Come First"]
  for label in ["Invent", "Grow", "Compare", "Disturb", "Test yours"] {
    expect tab.count(css(tab.attribute(label, "href") else "")) == 1
  }
}

test "the page speaks of fraud only to say that a mismatch isn't proof of it" {
  tab = open_tab("/")
  for control in ["Fill in the rest for me", "Monthly fee", "Approval limit", "Yen"] {
    tab.click(control)
    expect not mentions_fraud(tab)
  }

  for example in Example.all {
    tab.click(example.label)
    expect not mentions_fraud(tab)
  }

  // The search does find the word when it's there.
  paste(tab, ["fraud"])
  expect mentions_fraud(tab)
}

// A browser writes a field's text to disk, to restore the tab, unless the field opts out. And a
// spelling checker may send it away.
test "no field lets the browser keep what's typed, and no text box is sent for spelling" {
  tab = open_tab("/")
  tab.click("A year of supplier invoices")
  typed_in = "input:not([type=range]):not([type=checkbox]):not([type=file])"
  for field in [typed_in, "textarea"] {
    expect tab.count(css(field)) > 0
    expect tab.count(css("{field}[autocomplete=off]")) == tab.count(css(field))
  }

  expect tab.count(css("textarea[spellcheck=false]")) == tab.count(css("textarea"))
}

test "it fits a phone, even with absurd amounts" {
  set_time_limit(120s)
  tab = open_tab("/")
  tab.set_reduced_motion(true)
  tab.resize(340, 700)
  for control in ["Fill in the rest for me", "Monthly fee", "A year of supplier invoices"] {
    tab.click(control)
  }

  tab.type("Years", "72")
  expect not tab.overflows_horizontally(css("html"))
  paste(
    tab,
    List.filled(200, "7".repeat(400))
      + List.filled(200, "0." + "0".repeat(90) + "3")
      + ["x".repeat(99)],
  )
  expect not tab.overflows_horizontally(css("html"))
}

test "nothing that a reader does makes it panic" {
  set_time_limit(120s)
  tab = open_tab("/")
  tab.set_frame_rate(2)
  tab.run_random_steps(80)
}

test "README.md's example runs as it's shown" {
  tab = open_tab("/")
  tab.set_frame_rate(4)
  tab.click("Test yours")
  paste(tab, [
    "Supplier,Amount", "Acme,120.00", "Bolt,59.00", "Bolt,59.00", "Cole,(18.50)", "Dale,0.00",
    "Eve,n/a",
  ])
  expect tally(tab) == "Tested 4, Zeros 1, Unreadable 2"
  expect headline(tab, "audit") == "No verdict: too few amounts"
  tab.click("Show the rows of 59.00")
  expect tab.is_visible("2 rows, 0 credits and a net total of 118.00.")
  tab.click("A year of supplier invoices")
  expect headline(tab, "audit") == "Doesn't match Benford's law"
  expect tab.is_visible("206 begin with 5, where about 94 would be expected.")
  expect spike_text(tab, 5)
    .starts_with("59.00 appears 132 times, which explains all of the excess.")
  tab.click("Set aside 59.00")
  tab.click("Set aside 850.00")
  expect headline(tab, "audit") == "Close to Benford's law"
}
