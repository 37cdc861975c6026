// Sets aside the repeated values that the reader has accounted for, so that the rest can be tested.
import ./amount { Amount }
import ./ledger { Entry }
import ./notation { DecimalMark }
import ./repeats { Repeat }

pub data Selection { tested: List<Amount>, set_aside: List<Amount>, set_aside_count: Int }

// A chosen value that no longer repeats has no checkbox, so it goes back into the test.
pub fn select(amounts: [Amount], repeated: [Repeat], chosen: [Amount]) -> Selection {
  claim every amount: Amount {
    result.set_aside.has(amount) == (chosen.has(amount) and repeated.any(it => it.amount == amount))
  }

  // Every copy of a value that's set aside goes, and every copy of any other value stays.
  claim every amount: Amount {
    result.tested.count_of(amount)
      == if result.set_aside.has(amount) { 0 } else { amounts.count_of(amount) }
  }

  claim result.tested == amounts.filter(amount => not result.set_aside.has(amount))
  claim result.set_aside_count == amounts.count(amount => result.set_aside.has(amount))
  claim result.tested.size + result.set_aside_count == amounts.size

  set_aside = chosen.filter(amount => repeated.any(it => it.amount == amount))
  tested = amounts.filter(amount => not set_aside.has(amount))
  Selection { set_aside_count: amounts.size - tested.size, tested, set_aside }
}

// The four figures above the verdict add up to the entries, whatever is set aside.
pub proof fn figures_add_up(
  entries: [Entry],
  mark: DecimalMark,
  repeated: [Repeat],
  chosen: [Amount],
) {
  claim if ledger.tally(entries, mark) returns tally {
    selection = select(tally.amounts, repeated, chosen)
    selection.tested.size + selection.set_aside_count + tally.zeros.size + tally.unreadable.size
      == entries.size
  }
}
