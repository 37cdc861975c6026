import test_tabs { css, open_tab, wait }
import ../pages { bars, dots_by_slice, dots_match_bars }

with test_tabs

test "a thousand 9s spread out until they're near the law" {
  tab = open_tab("/")
  tab.set_frame_rate(4)
  expect bars(tab, "compare") == "0.0% 0.0% 0.0% 0.0% 0.0% 0.0% 0.0% 0.0% 100%"
  tab.click("Grow them all")
  wait(11s)
  expect tab.is_visible("Grow them all") and tab.value("Round") == "60"
  expect dots_by_slice(tab, "compare").sum() == 1000 and dots_match_bars(tab, "compare", slack: 1)
  for digit, figure in tab.texts(css("#compare .observed")) {
    law = [30.1, 17.6, 12.5, 9.7, 7.9, 6.7, 5.8, 5.1, 4.6][digit]
    expect (figure.trim_suffix("%").to_float() else 0.0).is_near(law, 1.0)
  }
}

test "the reader's amounts are drawn beside the thousand, and can be their start" {
  tab = open_tab("/")
  expect tab.is_disabled("On your amounts") and tab.count(css(".ring")) == 0
  tab.click("Borrow twenty invented amounts")
  tab.type("Round", "30")
  tab.click("On your amounts")
  expect tab.count(css(".ring")) == 20 and tab.value("Round") == "0"
  expect bars(tab, "compare") == "5.0% 10.0% 10.0% 15.0% 15.0% 15.0% 15.0% 10.0% 5.0%"

  // Three in twenty is 15%, on a chart whose top is 35%.
  expect tab.attribute(css("#compare .digit-4 .yours"), "style")?.contains("42.9%") == true
}

test "clearing the reader's amounts in the middle of a run goes back to $95" {
  tab = open_tab("/")
  tab.set_frame_rate(4)
  tab.click("Fill in the rest for me")
  tab.click("On your amounts")
  tab.click("Grow them all")
  wait(1s)
  tab.click("Start again")
  tab.type("Round", "0")
  wait(1s)
  expect tab.attribute("All at $95", "aria-pressed") == "true"
  expect dots_by_slice(tab, "compare") == [0, 0, 0, 0, 0, 0, 0, 0, 1000]
}

test "another roll gives other invoices, and reduced motion shows them at once" {
  tab = open_tab("/")
  tab.set_reduced_motion(true)
  tab.type("Round", "60")
  first_roll = bars(tab, "compare")
  tab.click("Roll again")
  expect bars(tab, "compare") != first_roll and dots_match_bars(tab, "compare", slack: 1)
}

test "an invented amount's ring is at its own place on the spiral" {
  tab = open_tab("/")
  tab.type("Amount 1 of 20", "200")
  tab.press("enter")
  expect tab.attribute(css(".ring"), "cx") == "109.2"
    and tab.attribute(css(".ring"), "cy") == "36.3"
}

test "rounding is remarked on only when the thousand start on an amount under 0.50" {
  (least, remarks) = each(("0.49", 1), ("0.499", 1), ("0.50", 0))
  tab = open_tab("/")
  tab.type("Amount 1 of 20", least)
  tab.press("enter")
  tab.type("Amount 2 of 20", "300")
  tab.press("enter")
  tab.click("On your amounts")
  expect tab.texts(css("#compare p")).count(text => text.contains("rounding to cents")) == remarks
  tab.click("All at $95")
  expect not tab.has_text(css("#compare"), "rounding")
}
