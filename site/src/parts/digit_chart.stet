// A bar for each first digit, with a mark at the height that Benford's law expects.
import ../rules/amount { Digit }
import ../rules/benford { Counts }

pub type Unit = count | percent

pub view DigitChart(
  counts: Counts,
  label: Str,
  unit: Unit = :percent,
  shows_law: Bool = true,
  yours: Counts? = none,
) {
  // The scale stays still until a bar would go off the top.
  live top_share = max(largest_share(counts), yours.map(largest_share) else 0.0)

  fn height(share: F64) -> F64 { (100.0 * share / max(@top_share, 0.35)).round_to(1) }

  <figure>
    <figcaption>
      <strong>{label}</strong>
      if yours is not none { <span class="key yours-key">"Your invented amounts"</span> }
      if shows_law { <span class="key law-key">"Benford's law"</span> }
    </figcaption>
    <div class="chart">
      <div class="row-names" aria-hidden="true">
        <span>"Seen"</span>
        if shows_law { <span>"Law"</span> }
      </div>
      <ol>
        for digit in benford.digits {
          <li class="digit-{digit}">
            <span class="plot">
              if yours is some(invented) {
                <span class="yours" style.height="{height(invented.share(digit))}%"></span>
              }
              <span class="bar" style.height="{height(counts.share(digit))}%"></span>
              if shows_law {
                <span class="law" style.bottom="{height(benford.expected_share(digit))}%"></span>
              }
            </span>
            <span class="numeral">"{digit}"</span>
            <span class="sr-only">" comes first in "</span>
            <span class="observed">{observed(counts, digit, unit)}</span>
            if shows_law {
              <span class="sr-only">", where the law expects "</span>
              <span class="expected">{expected(counts, digit, unit)}</span>
            }
          </li>
        }
      </ol>
    </div>
  </figure>
}

fn largest_share(counts: Counts) -> F64 {
  benford.digits.map(digit => counts.share(digit)).max() else 0.0
}

fn observed(counts: Counts, digit: Digit, unit: Unit) -> Text {
  match unit {
    :count => counts.of(digit).with_commas()
    :percent => percent(counts.share(digit))
  }
}

fn expected(counts: Counts, digit: Digit, unit: Unit) -> Text {
  match unit {
    :count => counts.expected(digit).to_fixed(1)
    :percent => percent(benford.expected_share(digit))
  }
}

fn percent(share: F64) -> Text {
  if share == 1.0 { "100%" } else { "{(share * 100.0).to_fixed(1)}%" }
}
