import test_tabs { BrowserTab, css, open_tab, wait }
import ../pages { bars, dots_by_slice, dots_match_bars, headline }

with test_tabs

fn outcomes(tab: BrowserTab) -> List<Text> { tab.texts(css("#disturb .badge")) }

fn spikes(tab: BrowserTab) -> Text { tab.texts(css("#disturb .spike p")).join(" ") }

test "a new currency turns the wheel, and the pattern survives" {
  tab = open_tab("/")
  tab.set_frame_rate(4)
  in_dollars = bars(tab, "disturb")
  tab.click("Yen")
  wait(2s)
  expect bars(tab, "disturb") != in_dollars and dots_match_bars(tab, "disturb", slack: 1)
  expect headline(tab, "disturb") == "Close to Benford's law"
  expect outcomes(tab) == ["The pattern survives it", "Try it to find out", "Try it to find out"]
  expect tab.has_text(css("#disturb dd"), "multiplied by 150,")
}

test "a fee makes a spike, which moves with the currency and goes with the fee" {
  tab = open_tab("/")
  tab.set_frame_rate(4)
  before = bars(tab, "disturb")
  tab.click("Monthly fee")
  expect headline(tab, "disturb") == "Doesn't match Benford's law"
  expect tab.has_text(css("#disturb .advice"), "A mismatch is not proof of fraud.")
  expect spikes(tab).starts_with("79.00 appears 120 times")
  tab.click("Yen")
  wait(2s)
  expect tab.texts(css("#disturb .callout")) == ["11,850.00 × 120"]
  expect tab.is_visible("1,120 invoices in yen") and dots_by_slice(tab, "disturb").sum() == 1120
  expect outcomes(tab)[..2] == ["The pattern survives it", "Alone, it breaks the pattern"]
  tab.click("Dollars")
  tab.click("Monthly fee")
  expect bars(tab, "disturb") == before and spikes(tab) == ""
}

test "a large fee on every invoice narrows the range until the verdict is withheld" {
  tab = open_tab("/")
  tab.type("How the fee is billed", "on top of each invoice")
  tab.type("Size of the fee", "$39")
  expect tab.is_checked("Monthly fee") and headline(tab, "disturb") == "Doesn't match Benford's law"
  tab.type("Size of the fee", "$99")
  expect headline(tab, "disturb") == "No verdict: the range is too narrow" and spikes(tab) == ""
  expect outcomes(tab)[1] == "Alone, it rules out the test"
  expect tab.has_text(css("#disturb .verdict"), "It takes 100, which is two laps of the wheel.")
}

test "a limit leaves a crowd just under it, and no repeated value" {
  tab = open_tab("/")
  tab.click("Approval limit")
  expect headline(tab, "disturb") == "Doesn't match Benford's law"
  expect spikes(tab).starts_with("No single repeated value explains it.")
  expect spikes(tab).contains("that begin with 49,")
  tab.type("Size of the limit", "$1,000 needs a signature")
  expect spikes(tab).contains("that begin with 99,")
}

test "the highest limit leaves a spike in a list that's still close to the law" {
  tab = open_tab("/")
  tab.type("Size of the limit", "$5,000 needs a signature")
  expect outcomes(tab) == ["Try it to find out", "Try it to find out", "Alone, it leaves a spike"]
  expect headline(tab, "disturb") == "Close to Benford's law"
  expect tab.texts(css("#disturb .spike strong"))
    == ["141 begin with 4, where about 97 would be expected."]
}

test "the limit's label turns with the currency" {
  tab = open_tab("/")
  tab.click("Approval limit")
  tab.click("Yen")

  // 75,000 yen is seven eighths of the way round.
  expect tab.attribute(css("#disturb .callout", text: "The limit"), "transform")
    == "translate(-89.7 -89.8)"
}

test "each habit is judged alone, whatever else is on" {
  tab = open_tab("/")
  tab.type("How the fee is billed", "on top of each invoice")
  tab.type("Size of the fee", "$99")
  tab.click("Approval limit")
  tab.click("Euros")
  expect outcomes(tab)
    == ["The pattern survives it", "Alone, it rules out the test", "Alone, it breaks the pattern"]
}
