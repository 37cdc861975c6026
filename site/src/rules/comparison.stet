// What setting some values aside has changed, between the whole list and what's left of it.
import ./amount { Digit }
import ./benford
import ./findings { Findings }

pub data Comparison {
  set_aside_count: Int,
  whole_count: Int,
  gap_before: F64,
  gap_after: F64,
  removed: List<Digit>,
  uncovered: List<Digit>,
}

pub fn compare(whole: Findings, left: Findings) -> Comparison? {
  // A list with no verdict has no deviation to show, and lacks spikes only because none is sought.
  if whole.verdict.is_withheld() or left.verdict.is_withheld() { return none }
  set_aside_count = whole.counts.total() - left.counts.total()
  if set_aside_count == 0 { return none }
  Comparison {
    set_aside_count,
    whole_count: whole.counts.total(),
    gap_before: whole.counts.average_gap(),
    gap_after: left.counts.average_gap(),
    removed: spikes_only_in(whole, left),
    uncovered: spikes_only_in(left, whole),
  }
}

fn spikes_only_in(found: Findings, other: Findings) -> List<Digit> {
  benford.digits.filter(digit => has_spike(found, digit) and not has_spike(other, digit))
}

fn has_spike(found: Findings, digit: Digit) -> Bool {
  found.spikes.any(spike => spike.digit == digit)
}
