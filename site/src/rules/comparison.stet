// What setting some values aside has changed, between the whole list and what's left of it.
import ./amount { Amount, Digit }
import ./benford
import ./findings { Findings }
import ./repeats
import ./selection
import ./spikes
import ./verdict

pub data Comparison {
  set_aside_count: Int,
  whole_count: Int,
  gap_before: F64,
  gap_after: F64,
  removed: List<Digit>,
  uncovered: List<Digit>,
}

pub fn compare(whole: Findings, left: Findings) -> Comparison? {
  claim (result is none)
    == (whole.verdict.is_withheld()
      or left.verdict.is_withheld()
      or whole.counts.total() == left.counts.total())

  // The deviations are those that the statistics give for each list.
  claim if result is some(change) {
    identical(change.gap_before, whole.counts.average_gap())
      and identical(change.gap_after, left.counts.average_gap())
  }

  claim if result is some(change) {
    every digit: Digit {
      was = whole.spikes.any(spike => spike.digit == digit)
      is_now = left.spikes.any(spike => spike.digit == digit)
      change.removed.has(digit) == (was and not is_now)
        and change.uncovered.has(digit) == (is_now and not was)
    }
  }

  claim if result is some(change) { are_rising(change.removed) and are_rising(change.uncovered) }

  // She's never told that a spike has gone while it's still shown, or sent after one that isn't.
  claim if result is some(change) {
    (every spike in left.spikes { not change.removed.has(spike.digit) })
      and every digit in change.uncovered { left.spikes.any(spike => spike.digit == digit) }
  }

  // A list with no verdict has no deviation to show, and lacks spikes only because none is sought.
  if whole.verdict.is_withheld() or left.verdict.is_withheld() { return none }
  set_aside_count = whole.counts.total() - left.counts.total()
  if set_aside_count == 0 { return none }
  Comparison {
    set_aside_count,
    whole_count: whole.counts.total(),
    gap_before: whole.counts.average_gap(),
    gap_after: left.counts.average_gap(),
    removed: spikes_only_in(whole, left),
    uncovered: spikes_only_in(left, whole),
  }
}

spec fn are_rising(digits: [Digit]) -> Bool {
  every later in 0..digits.size {
    every earlier in 0..later { digits[earlier] < digits[later] }
  }
}

fn spikes_only_in(found: Findings, other: Findings) -> List<Digit> {
  benford.digits.filter(digit => has_spike(found, digit) and not has_spike(other, digit))
}

fn has_spike(found: Findings, digit: Digit) -> Bool {
  found.spikes.any(spike => spike.digit == digit)
}

// The comparison is true of the amounts themselves, whichever values are chosen.
pub proof fn is_of_one_list(amounts: [Amount], chosen: [Amount]) {
  spec selected = selection.select(amounts, repeats.find(amounts), chosen)
  spec compared = compare(findings.examine(amounts), findings.examine(selected.tested))
  spec before = benford.count(amounts)
  spec after = benford.count(selected.tested)
  claim (compared is none)
    == (selected.set_aside.is_empty()
      or verdict.judge(amounts).is_withheld()
      or verdict.judge(selected.tested).is_withheld())

  claim if compared is some(change) {
    change.set_aside_count == selected.set_aside_count
      and change.whole_count == selected.set_aside_count + selected.tested.size
      and identical(change.gap_before, before.average_gap())
      and identical(change.gap_after, after.average_gap())
  }

  claim if compared is some(change) {
    every digit: Digit {
      (was, is_now) = (spikes.is_spike(digit, before), spikes.is_spike(digit, after))
      change.removed.has(digit) == (was and not is_now)
        and change.uncovered.has(digit) == (is_now and not was)
    }
  }

  whole = findings.examine(amounts)
  left = findings.examine(selected.tested)
  prove whole.verdict == verdict.judge(amounts) and left.verdict == verdict.judge(selected.tested)
  prove whole.counts.total() - left.counts.total() == selected.set_aside_count
  prove every amount in selected.set_aside { amounts.count_of(amount) >= 2 }
  prove if selected.set_aside.first() is some(amount) { amounts.has(amount) }
  prove selected.set_aside.is_empty() == (selected.set_aside_count == 0)
}
