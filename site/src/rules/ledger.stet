// Sorts pasted entries into amounts, zeros and what can't be read.
import ./amount { Amount }
import ./notation { DecimalMark }
import ./reading { read }

pub data Entry { line: Int, text: Text }

pub data Ledger { amounts: List<Amount>, zeros: List<Entry>, unreadable: List<Entry> }

fn amount_in(entry: Entry, mark: DecimalMark) -> Amount? {
  if read(entry.text, mark) is :amount(found) { found } else { none }
}

pub fn tally(entries: [Entry], mark: DecimalMark) -> Ledger {
  claim result.amounts == entries.filter_map(entry => amount_in(entry, mark))
  claim result.zeros == entries.filter(entry => read(entry.text, mark) is :zero)
  claim result.unreadable == entries.filter(entry => read(entry.text, mark) is :unreadable)

  // No entry is lost, and none is counted twice.
  claim result.amounts.size + result.zeros.size + result.unreadable.size == entries.size

  var amounts = List<Amount>(), zeros = List<Entry>(), unreadable = List<Entry>()
  for entry in entries {
    match read(entry.text, mark) {
      :amount(found) => amounts.push(found)
      :zero => zeros.push(entry)
      :unreadable => unreadable.push(entry)
    }
  }

  Ledger { amounts, zeros, unreadable }
}

// An amount with its sign, and the index of the entry that it was read from.
pub data Posting { row: Size, amount: Amount, is_credit: Bool }

// The test itself never sees these, so a sign can't change its figures.
pub fn postings(entries: [Entry], mark: DecimalMark) -> List<Posting> {
  // They're the tally's amounts, each from an entry of its own, in pasted order.
  claim result.map(posting => posting.amount) == entries.filter_map(entry => amount_in(entry, mark))
  claim every posting in result {
    posting.row < entries.size
      and amount_in(entries[posting.row], mark) == some(posting.amount)
      and posting.is_credit == notation.is_credit(entries[posting.row].text)
  }

  claim are_in_order(result)

  var found = List<Posting>()
  for row, entry in entries {
    amount = amount_in(entry, mark) else continue
    found.push(Posting { row, amount, is_credit: notation.is_credit(entry.text) })
  }

  found
}

// No row comes twice, or before one that was pasted above it.
pub spec fn are_in_order(listed: [Posting]) -> Bool {
  every later in 0..listed.size {
    every earlier in 0..later { listed[earlier].row < listed[later].row }
  }
}

// What an entry suggests about the decimal mark. 850 is whole under both. With the point, 4,990
// has thousands, though the comma reads it too. Only the comma reads 12,50.
type Clue = whole | thousands(DecimalMark) | only(DecimalMark)

fn clue_in(text: Str) -> Clue? {
  match (notation.count_whole_digits(text, :point), notation.count_whole_digits(text, :comma)) {
    (some(with_point), some(with_comma)) => if with_point != with_comma {
      :thousands(if with_point > with_comma { :point } else { :comma })
    } else if text.bytes.any(byte => byte is '1'..='9') {
      :whole
    } else {
      none
    }
    (some(_), none) => :only(:point)
    (none, some(_)) => :only(:comma)
    (none, none) => none
  }
}

const amounts_to_a_slip = 20

// Beside a whole amount such as 850, it's likelier that 1.200 is whole too than that it has three
// decimals, even if a few entries are in the other style. Otherwise the mark is the one that reads
// more of the entries, and a tie goes to the point.
pub fn likely_mark(entries: [Entry]) -> DecimalMark {
  clues = entries.filter_map(entry => clue_in(entry.text))
  (point, comma) = (support_for(:point, clues), support_for(:comma, clues))
  if clues.has(:whole) {
    for_point = point.thousands > comma.only * amounts_to_a_slip
    for_comma = comma.thousands > point.only * amounts_to_a_slip
    if for_point != for_comma {
      return if for_point { :point } else { :comma }
    }

    // In a tie, one such amount is enough, if none has its thousands the other way.
    if point.only == comma.only and comma.thousands > 0 and point.thousands == 0 { return :comma }
  }

  if comma.only > point.only { :comma } else { :point }
}

data Support { thousands: Int, only: Int }

fn support_for(mark: DecimalMark, clues: [Clue]) -> Support {
  Support {
    thousands: clues.count(clue => clue == :thousands(mark)),
    only: clues.count(clue => clue == :only(mark)),
  }
}
