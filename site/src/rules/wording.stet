// The words in which findings are given. Every verdict on the page is worded here.
import ./amount { Amount, Digit }
import ./comparison { Comparison }
import ./findings { Findings }
import ./grid { Span }
import ./ledger { Posting }
import ./range { Range }
import ./repeats { Repeat }
import ./spikes { Spike }
import ./total
import ./trace { Finding, SingledOut }
import ./verdict { Verdict }

pub const caution = "A mismatch is not proof of fraud."

pub table headline(verdict: Verdict) -> Str {
  :too_few       => "No verdict: too few amounts"
  :too_narrow    => "No verdict: the range is too narrow"
  :follows       => "Close to Benford's law"
  :within_chance => "No further from Benford's law than chance allows"
  :differs       => "Doesn't match Benford's law"
}

table meaning(verdict: Verdict) -> Str {
  :too_few       => "In a short list, luck alone makes some digits look far too common."
  :too_narrow    => "Amounts that cover under two laps of the wheel may not have spread evenly round it."
  :follows       => "That's what grown amounts look like. It doesn't vouch for any one invoice."
  :within_chance => "The bars are uneven, but a list of this length often is. A longer one would say more."
  :differs       => "Fixed prices, fees and approval limits all do this. It tells you what to ask about."
}

// What a verdict means for the person who's reading it.
pub fn advice(verdict: Verdict) -> Text {
  claim if verdict is :differs { result.starts_with("A mismatch is not proof of fraud.") }

  if verdict is :differs { "{caution} {meaning(verdict)}" } else { meaning(verdict) }
}

// The caution is the only part of a verdict that speaks of fraud, in capitals or otherwise.
const is_fraud_unspoken = Verdict.all.all(verdict => {
  said = "{headline(verdict)} {advice(verdict)}".replace("A mismatch is not proof of fraud.", "")
  not said.lower_ascii().contains("fraud")
})

claim is_fraud_unspoken

claim every verdict: Verdict {
  not headline(verdict).contains("fraud") and not meaning(verdict).contains("fraud")
}

// A headline says "No verdict" just when there's none.
claim every verdict: Verdict {
  headline(verdict).starts_with("No verdict") == verdict.is_withheld()
}

pub fn spike_title(spike: Spike) -> Text {
  "{spike.count.with_commas()} begin with {spike.digit}, where about {rounded(spike.expected)} would be expected."
}

pub fn spike_cause(spike: Spike) -> Text {
  if not spike.together.is_empty() {
    return "{repeats_sentence(spike)} {together_sentence(spike)}"
  }

  crowd = spike.crowd else return repeats_sentence(spike)
  "{repeats_sentence(spike)} There's a crowd of {crowd.count.with_commas()} that begin with "
    + "{crowd.first_two_digits}, against about {rounded(crowd.expected)} expected. "
    + "Ask whether a limit or a standard price lies near there."
}

fn repeats_sentence(spike: Spike) -> Text {
  if spike.causes.is_empty() { return "No single repeated value explains it." }
  counted = spike.causes.map(it => "{it.amount.written()} appears {it.count.with_commas()} times")
  "{counted.join(" and ")}, which explains {extent(spike, spike.causes)} of the excess."
}

fn together_sentence(spike: Spike) -> Text {
  times = spike.together.sum(repeat => repeat.count)
  "Together, {spike.together.size} repeated values appear {times.with_commas()} times, "
    + "which explains {extent(spike, spike.together)} of the excess."
}

fn extent(spike: Spike, repeats: [Repeat]) -> Text {
  explained = spike.share_explained(repeats)
  if explained >= 1.0 { "all" } else if explained > 0.5 { "most" } else { "part" }
}

// These end a spike's text, so each has a space before it.
pub fn name_sentences(singled_out: [SingledOut]) -> Text {
  var said = ""
  for it in singled_out {
    // A quoted name may run over several lines.
    said.add(" {it.most.name.replace("\n", " ")} has {it.most.count.with_commas()} of the ")
    said.add("{it.finding_size.with_commas()} {whereabouts(it.finding)}, and ")
    said.add("{it.most.tested_count.with_commas()} of all {it.tested_size.with_commas()} tested.")
  }

  said
}

fn whereabouts(finding: Finding) -> Text {
  match finding {
    :value(amount) => "at {amount.written()}"
    :crowd(_, _) => "in the crowd"
    :small_repeats(_) => "small repeats"
    :spike(_) => panic("a spike isn't within itself")
  }
}

pub fn rows_title(finding: Finding) -> Text {
  match finding {
    :spike(digit) => "Rows of the spike at {digit}"
    :value(amount) => "Rows of {amount.written()}"
    :crowd(_, first_two_digits) => "Rows of the crowd at {first_two_digits}"
    :small_repeats(digit) => "Rows of the small repeats at {digit}"
  }
}

pub fn sums_sentence(rows: [Posting]) -> Text {
  credits = rows.count(row => row.is_credit)
  "{rows.size.with_noun("row")}, {credits.with_noun("credit")} and a net total of "
    + "{total.net(rows).written()}."
}

fn rounded(count: F64) -> Text { count.to_fixed(0).with_commas() }

// The figures that an auditor would be asked for. A verdict that's withheld has none.
pub fn statistics(findings: Findings) -> Text? {
  claim (result is none) == findings.verdict.is_withheld()

  if findings.verdict.is_withheld() { return none }
  gap = deviation(findings.counts.average_gap())
  chi_square = beside_limit(findings.counts.chi_square(), verdict.chi_square_limit, decimals: 1)
  "Mean absolute deviation {gap} (close is up to {verdict.widest_close_gap}). "
    + "Chi-square {chi_square.with_commas()} (chance seldom goes past {verdict.chi_square_limit})."
}

fn deviation(gap: F64) -> Text { beside_limit(gap, verdict.widest_close_gap, decimals: 4) }

// A figure gets more decimals if rounding would put it on the other side of its limit.
fn beside_limit(figure: F64, limit: F64, decimals: Int) -> Text {
  for shown_decimals in decimals..17 {
    shown = figure.to_fixed(shown_decimals)
    if shown.to_float() is some(rounded_figure) and (rounded_figure > limit) == (figure > limit) {
      return shown
    }
  }

  "{figure}"
}

// One of the conditions that amounts have to meet before they get a verdict.
pub data Check { key title: Text, is_met: Bool, detail: Text }

pub fn Check.answer(self) -> Text { "{@title}? {if @is_met { "Yes" } else { "No" }}." }

pub fn checks(findings: Findings) -> List<Check> {
  // The page never shows a verdict beside a check that failed, or withholds one without a reason.
  claim result.all(check => check.is_met) == not findings.verdict.is_withheld()

  total = findings.counts.total()
  [
    Check {
      title: "Enough amounts",
      is_met: total >= verdict.fewest_amounts,
      detail: "The count is {total.with_commas()}, and it takes {verdict.fewest_amounts}.",
    },
    Check {
      title: "A wide enough range",
      is_met: findings.middle?.is_wide() else false,
      detail: findings.middle.map(range_sentence) else "There's nothing to measure.",
    },
  ]
}

fn range_sentence(middle: Range) -> Text {
  "The middle 90% run from {middle.low.written()} to {middle.high.written()}, a factor of "
    + "{factor(middle)}. It takes 100, which is two laps of the wheel."
}

// The factor is a float, so it's kept on the side of 100 that the exact comparison found.
fn factor(middle: Range) -> Text {
  if middle.laps() > 9.0 { return "over a billion" }
  times = 10.0.pow(middle.laps())
  if middle.is_wide() { rounded(max(times, 100.0)) } else { min(times, 99.9).to_fixed(1) }
}

pub fn set_aside_sentence(values: [Amount]) -> Text {
  "This leaves out every {values.map(value => value.written()).join(" and ")}."
}

pub fn comparison_sentences(change: Comparison) -> Text {
  var said = "Setting aside {change.set_aside_count.with_commas()} of the "
    + "{change.whole_count.with_commas()} takes the mean absolute deviation from "
    + "{deviation(change.gap_before)} to {deviation(change.gap_after)}."
  if spikes_at(change.removed) is some(named) { said.add(" It removes {named}.") }
  if spikes_at(change.uncovered) is some(named) { said.add(" It uncovers {named}.") }
  said
}

fn spikes_at(digits: [Digit]) -> Text? {
  last = try digits.last()
  if digits.size == 1 { return "the spike at {last}" }
  "the spikes at {digits[..digits.size - 1].map(digit => "{digit}").join(", ")} and {last}"
}

pub fn long_rows_sentence(spans: [Span]) -> Text? {
  claim (result is none) == spans.is_empty()

  first = try spans.first()
  said = "Lines {first.line} to {first.last_line} count as one entry, since quotes join them."
  if spans.size == 1 { return said }
  "{said} The same goes for {(spans.size - 1).with_noun("later row")}."
}
