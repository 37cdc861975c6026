import test_tabs { BrowserTab, css, open_tab, wait }
import ../pages { bars }

with test_tabs

fn price(tab: BrowserTab) -> Text { tab.texts(css("#grow .price")).join("") }

test "at 10% a year, the first lap has eight 1s and one 9" {
  tab = open_tab("/")
  expect price(tab) == "$100.00"
  tab.type("Years", "2")
  expect price(tab) == "$121.00"
  tab.type("Years", "24")
  expect bars(tab, "grow") == "8 4 3 2 2 2 1 2 1"
  expect tab.count(css(".footprint")) == 25 and tab.count(css(".footprint.digit-1")) == 8

  // 121 is 0.0828 of a lap past the top, which is 29.8 degrees, and 50.1 from the center.
  third = css(".footprint:nth-of-type(4)")
  expect tab.attribute(third, "cx") == "24.9" and tab.attribute(third, "cy") == "-43.5"
}

test "a new rate keeps the hand in place, even at the far end" {
  tab = open_tab("/")
  tab.type("Yearly rise", "2")
  tab.type("Years", "348")
  tab.type("Yearly rise", "30")
  expect tab.value("Years") == "26" and price(tab).starts_with("$91,7")
}

test "it plays to the end, can be paused, and starts again from 100" {
  tab = open_tab("/")
  tab.click("Let it grow")
  wait(1100ms)
  tab.click("Pause")
  wait(5s)
  expect tab.value("Years") == "5"
  tab.click("Let it grow")
  wait(15s)
  expect tab.value("Years") == "72"
  tab.click("Let it grow")
  expect price(tab) == "$100.00"
}

test "the hand is dragged on past the top into the next lap, and stays where it's let go" {
  tab = open_tab("/")
  tab.point_at(css(".dial"), 200.0, 0.0)
  tab.pointer_down()
  expect tab.value("Years") == "6"
  for (x, y) in [(0.0, 200.0), (-200.0, 0.0), (0.0, -200.0), (200.0, 0.0)] {
    tab.point_at(css(".dial"), x, y)
  }

  tab.pointer_up()
  tab.point_at(css(".dial"), 0.0, 200.0)
  expect tab.value("Years") == "30"
}

test "the wheel's slices, labels and knob are where the logarithms put them" {
  tab = open_tab("/")
  expect tab.texts(css("#grow .lap")) == ["100", "1,000", "10,000", "100,000"]

  // The 1s end 108.4 degrees round, on a rim whose radius is 222.
  expect (tab.attribute(css("#grow .digit-1 .wedge"), "d") else "").ends_with(" 210.7 70.0Z")
  tab.type("Years", "2")
  expect tab.attribute(css(".knob"), "cx") == "24.9"
    and tab.attribute(css(".knob"), "cy") == "-43.5"
}
