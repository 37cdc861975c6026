import test_tabs { BrowserTab, css, open_tab }
import ../pages { bars }

with test_tabs

fn invent(tab: BrowserTab, text: Str) {
  tab.type(css("#invent input"), text)
  tab.press("enter")
}

test "each invented amount is filed under its first digit" {
  tab = open_tab("/")
  for text in ["482.5", "$0.07", "4,000", "12,50"] { invent(tab, text) }
  expect tab.texts(css("#invent .written")) == ["482.50", "0.07", "4,000.00", "12.50"]
  expect tab.texts(css("#invent mark")) == ["4", "7", "4", "1"]
  expect bars(tab, "invent") == "1 0 0 2 0 0 1 0 0"
  expect tab.value("Amount 5 of 20") == ""
}

test "a mistake is explained, and stays in the field to be mended" {
  (text, message) = each(
    ("lots", "That doesn't read as an amount. Try something like 482.50."),
    ("0.00", "Zero has no first digit. Try any other amount."),
    ("1,000,000,000", "Keep it like an invoice: at least 0.01, and under a billion."),
    ("0.009", "Keep it like an invoice: at least 0.01, and under a billion."),
  )
  tab = open_tab("/")
  invent(tab, text)
  expect tab.texts(css("#invent [role=alert]")) == [message] and tab.value("Amount 1 of 20") == text
  tab.type("Amount 1 of 20", "5")
  expect tab.count(css("#invent [role=alert]")) == 0
}

test "the law is shown only once there are twenty, and gives no verdict on them" {
  tab = open_tab("/")
  for text in ["19", "150"] { invent(tab, text) }
  expect tab.count(css("#invent .law")) == 0
  tab.click("Fill in the rest for me")
  expect bars(tab, "invent") == "3 1 2 3 3 3 3 1 1"
  expect tab.texts(css("#invent .expected")).join(" ") == "6.0 3.5 2.5 1.9 1.6 1.3 1.2 1.0 0.9"
  expect tab.is_visible("3 of these twenty")
  expect tab.has_text(css("#invent"), "There's no verdict on yours.")
  expect tab.is_disabled("Add")
}

test "amounts can be removed, and outlast a reload" {
  tab = open_tab("/")
  for text in ["10", "20", "30"] { invent(tab, text) }
  tab.click("Remove 20.00")
  tab.reload()
  expect tab.texts(css("#invent .written")) == ["10.00", "30.00"]
  tab.click("Start again")
  expect bars(tab, "invent") == "0 0 0 0 0 0 0 0 0"
}

test "an amount that's typed but not yet added is kept when the rest are filled in" {
  tab = open_tab("/")
  tab.type("Amount 1 of 20", "111")
  tab.click("Fill in the rest for me")
  expect tab.texts(css("#invent .written")).first() == "111.00"
}

test "the invented amounts can be got back after Start again" {
  tab = open_tab("/")
  for text in ["10", "20"] { invent(tab, text) }
  tab.click("Start again")
  expect tab.is_visible("Undo")
  tab.click("Undo")
  expect tab.texts(css("#invent .written")) == ["10.00", "20.00"]
}

test "whatever is invented after Start again, neither it nor the earlier amounts are lost" {
  button = each("Add", "Fill in the rest for me", "Borrow twenty invented amounts")
  tab = open_tab("/")
  invent(tab, "10")
  tab.click("Start again")
  later_tab = if each(false, true) { open_tab("/") } else { tab }
  later_tab.type("Amount 1 of 20", "111")
  later_tab.click(button)
  later = tab.texts(css("#invent .written"))
  expect later.first() == "111.00" and tab.is_visible("Undo")
  tab.click("Undo")
  expect tab.texts(css("#invent .written")) == ["10.00"]
  tab.click("Undo")
  expect tab.texts(css("#invent .written")) == later
}

test "two tabs add to the same twenty" {
  (first, second) = (open_tab("/"), open_tab("/"))
  invent(first, "10")
  invent(second, "20")
  invent(first, "30")
  expect second.texts(css("#invent .written")) == ["10.00", "20.00", "30.00"]
}
