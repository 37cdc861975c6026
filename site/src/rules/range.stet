// How wide a range some amounts cover. The smallest and the largest twentieth are left out, so that
// a few stray amounts can't make a narrow list look wide.
import ./amount { Amount }

pub data Range { low: Amount, high: Amount }

pub fn middle_range(amounts: [Amount]) -> Range? {
  claim (result is none) == amounts.is_empty()
  claim if result is some(range) {
    amounts.count(amount => amount < range.low)
      <= amounts.size / 20
      < amounts.count(amount => amount <= range.low)
  }

  claim if result is some(range) {
    amounts.count(amount => amount > range.high)
      <= amounts.size / 20
      < amounts.count(amount => amount >= range.high)
  }

  if amounts.is_empty() { return none }
  in_order = amounts.sorted()
  tail = amounts.size / 20
  Range { low: in_order[tail], high: in_order[amounts.size - 1 - tail] }
}

// Whether the top is at least 100 times the bottom, which is two laps of the wheel.
pub fn Range.is_wide(self) -> Bool { @high >= Amount { ..@low, power: @low.power + 2 } }

pub fn Range.laps(self) -> F64 { @high.log10() - @low.log10() }
