// All that the page has to say about one list of amounts.
import ./amount { Amount }
import ./benford { Counts }
import ./range { Range }
import ./repeats { Repeat }
import ./spikes { Spike }
import ./verdict { Verdict }

pub type Findings {
  pub readonly counts: Counts,
  pub readonly middle: Range?,
  pub readonly verdict: Verdict,
  pub readonly repeats: List<Repeat>,
  pub readonly spikes: List<Spike>,
}
  // To point out a spike would be to give a verdict by another name.
  claim if @verdict.is_withheld() { @spikes.is_empty() }

pub fn examine(amounts: [Amount]) -> Findings {
  claim result.verdict == verdict.judge(amounts)
  claim result.counts == benford.count(amounts) and result.repeats == repeats.find(amounts)

  counts = benford.count(amounts)
  repeated = repeats.find(amounts)
  judged = verdict.judge(amounts)
  Findings {
    counts,
    middle: range.middle_range(amounts),
    verdict: judged,
    spikes: if judged.is_withheld() { [] } else { spikes.find(amounts, counts, repeated) },
    repeats: repeated,
  }
}
