// A bar for each first digit, with a mark at the height that Benford's law expects.
import ../rules/amount { Digit }
import ../rules/benford { Counts }

pub type Unit = count | percent

pub view DigitChart(
  counts: Counts,
  label: Str,
  unit: Unit = :percent,
  shows_law: Bool = true,
  yours: Counts? = none,
) {
  // The scale stays still until a bar would go off the top.
  live top_share = max(largest_share(counts), yours.map(largest_share) else 0.0)
  live scale = 100.0 / max(@top_share, 0.35)

  <figure>
    <figcaption>
      <strong>{label}</strong>
      if yours is not none { <span class="key yours-key">"Your invented amounts"</span> }
      if shows_law { <span class="key law-key">"Benford's law"</span> }
    </figcaption>
    <ol>
      for digit in benford.digits {
        bar = (counts.share(digit) * @scale).round_to(1)
        law = (benford.expected_share(digit) * @scale).round_to(1)

        // The figure sits on its bar, unless the law's mark would strike it through.
        figure = if shows_law and bar < law < bar + 13.0 { law } else { bar }

        <li class="digit-{digit}">
          <span class="sr-only">"Beginning with {digit}: "</span>
          <span class="plot">
            if yours is some(invented) {
              <span
                class="yours"
                style.height="{(invented.share(digit) * @scale).round_to(1)}%"
              ></span>
            }
            <span class="bar" style.height="{bar}%"></span>
            <span class="observed" style.bottom="{figure}%">{observed(counts, digit, unit)}</span>
            if shows_law { <span class="law" style.bottom="{law}%"></span> }
          </span>
          <span class="numeral" aria-hidden="true">"{digit}"</span>
          if shows_law {
            <span class="sr-only">", where the law expects "</span>
            <span class="expected">{expected(counts, digit, unit)}</span>
          }
        </li>
      }
    </ol>
  </figure>
}

fn largest_share(counts: Counts) -> F64 {
  benford.digits.map(digit => counts.share(digit)).max() else 0.0
}

fn observed(counts: Counts, digit: Digit, unit: Unit) -> Text {
  match unit {
    :count => counts.of(digit).with_commas()
    :percent => percent(counts.share(digit))
  }
}

fn expected(counts: Counts, digit: Digit, unit: Unit) -> Text {
  match unit {
    :count => counts.expected(digit).to_fixed(1)
    :percent => percent(benford.expected_share(digit))
  }
}

fn percent(share: F64) -> Text {
  if share == 1.0 { "100%" } else { "{(share * 100.0).to_fixed(1)}%" }
}
