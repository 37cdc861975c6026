// The findings as plain text, for the audit file. It uses the page's own sentences.
import ./amount { Amount }
import ./benford
import ./findings { Findings }
import ./ledger { Ledger }
import ./wording

pub fn write(tally: Ledger, set_aside: [Amount], found: Findings) -> Text {
  sections = [
    ["First-digit test"],
    population(tally, set_aside, found),
    wording.checks(found).map(check => "{check.answer()} {check.detail}"),
    conclusion(found),
    digit_lines(found),
  ]

  sections.map(lines => lines.join("\n")).join("\n\n")
}

fn population(tally: Ledger, set_aside: [Amount], found: Findings) -> List<Text> {
  var lines: List<Text> = [
    "Tested: {found.counts.total().with_commas()}, with any credits counted by their size",
    "Zeros: {tally.zeros.size.with_commas()}",
    "Unreadable: {tally.unreadable.size.with_commas()}",
  ]

  if not set_aside.is_empty() {
    count = tally.amounts.size - found.counts.total()
    lines.push("Set aside: {count.with_commas()}. {wording.set_aside_sentence(set_aside)}")
  }

  lines
}

fn conclusion(found: Findings) -> List<Text> {
  var lines: List<Text> = ["{wording.headline(found.verdict)}. {wording.advice(found.verdict)}"]
  if wording.statistics(found) is some(figures) { lines.push(figures) }
  lines + found.spikes.map(spike => "{wording.spike_title(spike)} {wording.spike_cause(spike)}")
}

fn digit_lines(found: Findings) -> List<Text> {
  benford.digits.map(digit => {
    seen = "Beginning with {digit}: {found.counts.of(digit).with_commas()}"
    expected = found.counts.expected(digit).to_fixed(1).with_commas()
    if found.verdict.is_withheld() { seen } else { "{seen} (expected {expected})" }
  })
}
