// Sorts pasted entries into amounts, zeros and what can't be read, and gives each amount its row
// and its sign.
import ./amount { Amount }
import ./notation { DecimalMark }
import ./reading { read }

pub data Entry { line: Int, text: Text }

pub data Ledger { amounts: List<Amount>, zeros: List<Entry>, unreadable: List<Entry> }

fn amount_in(entry: Entry, mark: DecimalMark) -> Amount? {
  if read(entry.text, mark) is :amount(found) { found } else { none }
}

pub fn tally(entries: [Entry], mark: DecimalMark) -> Ledger {
  claim result.amounts == entries.filter_map(entry => amount_in(entry, mark))
  claim result.zeros == entries.filter(entry => read(entry.text, mark) is :zero)
  claim result.unreadable == entries.filter(entry => read(entry.text, mark) is :unreadable)

  // No entry is lost, and none is counted twice.
  claim result.amounts.size + result.zeros.size + result.unreadable.size == entries.size

  var amounts = List<Amount>(), zeros = List<Entry>(), unreadable = List<Entry>()
  for entry in entries {
    match read(entry.text, mark) {
      :amount(found) => amounts.push(found)
      :zero => zeros.push(entry)
      :unreadable => unreadable.push(entry)
    }
  }

  Ledger { amounts, zeros, unreadable }
}

// An amount with its sign, and the index of the entry that it was read from.
pub data Posting { row: Size, amount: Amount, is_credit: Bool }

// The test itself never sees these, so a sign can't change its figures.
pub fn postings(entries: [Entry], mark: DecimalMark) -> List<Posting> {
  // They're the tally's amounts, each from an entry of its own, in pasted order.
  claim result.map(posting => posting.amount) == entries.filter_map(entry => amount_in(entry, mark))
  claim every posting in result {
    posting.row < entries.size
      and amount_in(entries[posting.row], mark) == some(posting.amount)
      and posting.is_credit == notation.is_credit(entries[posting.row].text)
  }

  claim are_in_order(result)

  var found = List<Posting>()
  for row, entry in entries {
    amount = amount_in(entry, mark) else continue
    found.push(Posting { row, amount, is_credit: notation.is_credit(entry.text) })
  }

  found
}

// No row comes twice, or before one that was pasted above it.
pub spec fn are_in_order(listed: [Posting]) -> Bool {
  every later in 0..listed.size {
    every earlier in 0..later { listed[earlier].row < listed[later].row }
  }
}
