// Helpers for the page tests.
import math { tau }
import test_tabs { BrowserTab, css }

// The figures on a chapter's bars, from 1 to 9.
pub fn bars(tab: BrowserTab, chapter: Str) -> Text {
  tab.texts(css("#{chapter} .observed")).join(" ")
}

// Counts the dots in each slice of a chapter's wheel, going only by where they're drawn.
pub fn dots_by_slice(tab: BrowserTab, chapter: Str) -> List<Int> {
  var counts = List.filled(9, 0)
  for layer in List.filled_by(9, i => "digit-{i + 1}") + ["marked"] {
    path = tab.attribute(css("#{chapter} .dots.{layer}"), "d") else ""
    for dot in path.split_text("h0") {
      if dot.is_empty() { continue }
      [x, y] =
        dot[1..].split_text(" ").filter_map(it => it.to_float()) else panic("{dot} is no point")
      leading = 10.0.pow((x.atan2(-y) / tau).floor_mod(1.0))
      counts[leading.floor().to_int_clamped(1, 9) - 1] += 1
    }
  }

  counts
}

// A dot that's on the line between two slices may be counted in either, so `slack` can be astray.
pub fn dots_match_bars(tab: BrowserTab, chapter: Str, slack: Int) -> Bool {
  dots = dots_by_slice(tab, chapter)
  shares = bars(tab, chapter).words().list().filter_map(it => it.trim_suffix("%").to_float())
  9.all_below(i => (F64(dots[i]) - shares[i] / 100.0 * F64(dots.sum())).abs() <= F64(slack) + 0.6)
}

pub fn headline(tab: BrowserTab, chapter: Str) -> Text {
  tab.texts(css("#{chapter} .verdict h3")).join("")
}

pub fn paste(tab: BrowserTab, lines: [Text]) {
  tab.type("Your amounts", "")
  tab.paste("Your amounts", lines.join("\n"))
}

// The box is never empty in between, so this counts as an edit if most of the text stays.
pub fn paste_over(tab: BrowserTab, text: Str) {
  tab.press_in("Your amounts", "ctrl+a")
  tab.paste("Your amounts", text)
}

pub fn change(tab: BrowserTab, from: Str, to: Str) {
  paste_over(tab, tab.value("Your amounts").replace(from, to))
}

pub fn drop_file(tab: BrowserTab, text: Str) {
  tab.add_file("ledger.csv", "text/csv", text.bytes)
  tab.drop_files("Your amounts", ["ledger.csv"])
}

pub fn copied_note(tab: BrowserTab) -> Text {
  tab.click("Copy a note for the audit file")
  tab.copied() else ""
}

pub fn tally(tab: BrowserTab) -> Text {
  (labels, counts) = (tab.texts(css(".tally dt")), tab.texts(css(".tally dd")))
  List.filled_by(labels.size, i => "{labels[i]} {counts[i]}").join(", ")
}

pub fn spike_text(tab: BrowserTab, digit: Int) -> Text {
  tab.texts(css("#audit .spike.digit-{digit} .cause p")).join("")
}

// What the copied note has between its title and its counts.
pub fn noted_source(tab: BrowserTab) -> Text {
  copied_note(tab).split_text("\n\n")[1].replace("\n", " | ")
}
