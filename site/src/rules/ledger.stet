// Sorts pasted entries into amounts, zeros and what can't be read.
import ./amount { Amount }
import ./notation { DecimalMark }
import ./reading { read }

pub data Entry { line: Int, text: Text }

pub data Ledger { amounts: List<Amount>, zeros: List<Entry>, unreadable: List<Entry> }

fn amount_in(entry: Entry, mark: DecimalMark) -> Amount? {
  if read(entry.text, mark) is :amount(found) { found } else { none }
}

pub fn tally(entries: [Entry], mark: DecimalMark) -> Ledger {
  claim result.amounts == entries.filter_map(entry => amount_in(entry, mark))
  claim result.zeros == entries.filter(entry => read(entry.text, mark) is :zero)
  claim result.unreadable == entries.filter(entry => read(entry.text, mark) is :unreadable)

  // No entry is lost, and none is counted twice.
  claim result.amounts.size + result.zeros.size + result.unreadable.size == entries.size

  var amounts = List<Amount>(), zeros = List<Entry>(), unreadable = List<Entry>()
  for entry in entries {
    match read(entry.text, mark) {
      :amount(found) => amounts.push(found)
      :zero => zeros.push(entry)
      :unreadable => unreadable.push(entry)
    }
  }

  Ledger { amounts, zeros, unreadable }
}

// The mark under which more of the entries can be read. A tie goes to the point, unless the points
// are between thousands.
pub fn likely_mark(entries: [Entry]) -> DecimalMark {
  lead = count_readable(entries, :comma) - count_readable(entries, :point)
  if lead > 0 or (lead == 0 and has_points_for_thousands(entries)) { :comma } else { :point }
}

// Beside a whole amount such as 850, it's likelier that 1.200 is whole too than that it has three
// decimals.
fn has_points_for_thousands(entries: [Entry]) -> Bool {
  both = entries.filter_map(entry => (try amount_in(entry, :point), try amount_in(entry, :comma)))
  both.any(((with_point, with_comma)) => with_point == with_comma)
    and both.any(((with_point, with_comma)) => with_point < with_comma)
    and both.all(((with_point, with_comma)) => with_point <= with_comma)
}

fn count_readable(entries: [Entry], mark: DecimalMark) -> Int {
  entries.count(entry => notation.count_whole_digits(entry.text, mark) is not none)
}
