// All that the page has to say about one list of amounts.
import ./amount { Amount, Digit }
import ./benford { Counts }
import ./range { Range }
import ./repeats { Repeat }
import ./spikes { Spike }
import ./verdict { Verdict }

pub type Findings {
  pub readonly counts: Counts,
  pub readonly middle: Range?,
  pub readonly verdict: Verdict,
  pub readonly repeats: List<Repeat>,
  pub readonly spikes: List<Spike>,
}
  // To point out a spike would be to give a verdict by another name.
  claim if @verdict.is_withheld() { @spikes.is_empty() }

  // The count and the range that the page shows are the ones that the verdict went by.
  claim @verdict.is_withheld() == (@counts.total() < 300 or not (@middle?.is_wide() else false))

// Each count in a spike's text is true of the amounts that were tested.
pub spec fn has_true_figures(spike: Spike, amounts: [Amount]) -> Bool {
  spike.count == amounts.count(amount => amount.first == spike.digit)
    and spikes.has_true_crowd(spike, amounts)
    and (every cause in spike.causes { cause.count == amounts.count_of(cause.amount) >= 2 })
    and (every repeat in spike.together { repeat.count == amounts.count_of(repeat.amount) >= 2 })
    and spike.together.all_distinct(repeat => repeat.amount)
}

pub fn examine(amounts: [Amount]) -> Findings {
  claim result.verdict == verdict.judge(amounts)
  claim result.counts == benford.count(amounts) and result.repeats == repeats.find(amounts)
  claim result.middle == range.middle_range(amounts)

  // With a verdict, each digit that stands out is a spike once, and no other digit is.
  claim if not result.verdict.is_withheld() {
    every digit: Digit {
      result.spikes.any(spike => spike.digit == digit) == spikes.is_spike(digit, result.counts)
    }
  }

  claim result.spikes.all_distinct(spike => spike.digit)
  claim every spike in result.spikes { spikes.is_explained(spike, result.counts, result.repeats) }
  claim every spike in result.spikes { spikes.is_pooled(spike, result.repeats) }

  // A digit that's rarer than the law expects is never called a spike.
  claim every spike in result.spikes { F64(spike.count) > spike.expected }

  // No value is blamed for another digit's spike, or for more copies than the list has.
  claim every spike in result.spikes {
    every cause in spike.causes {
      cause.amount.first == spike.digit and cause.count == amounts.count_of(cause.amount)
    }
  }

  claim every spike in result.spikes {
    every repeat in spike.together {
      repeat.amount.first == spike.digit and repeat.count == amounts.count_of(repeat.amount)
    }
  }

  claim every spike in result.spikes { has_true_figures(spike, amounts) }

  counts = benford.count(amounts)
  repeated = repeats.find(amounts)
  middle = range.middle_range(amounts)
  judged = verdict.judge_measured(counts, middle)
  prove repeated.all_distinct(it => it.amount)
  found = if judged.is_withheld() { List<Spike>() } else { spikes.find(amounts, counts, repeated) }
  prove every spike in found { spike.together.all_distinct(it => it.amount) } by {
    spikes.pooled_once(spike, repeated)
  }

  Findings { counts, middle, verdict: judged, spikes: found, repeats: repeated }
}
