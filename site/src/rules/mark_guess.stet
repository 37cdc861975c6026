// Guesses whether a list's decimal mark is the point or the comma.
import ./ledger { Entry }
import ./notation { DecimalMark }

// What an entry suggests about the decimal mark. 850 is whole under both. With the point, 4,990
// has thousands, though the comma reads it too. Only the comma reads 12,50.
type Clue = whole | thousands(DecimalMark) | only(DecimalMark)

fn clue_in(text: Str) -> Clue? {
  match (notation.count_whole_digits(text, :point), notation.count_whole_digits(text, :comma)) {
    (some(with_point), some(with_comma)) => if with_point != with_comma {
      :thousands(if with_point > with_comma { :point } else { :comma })
    } else if text.bytes.any(byte => byte is '1'..='9') {
      :whole
    } else {
      none
    }
    (some(_), none) => :only(:point)
    (none, some(_)) => :only(:comma)
    (none, none) => none
  }
}

const amounts_to_a_slip = 20

// Beside a whole amount such as 850, it's likelier that 1.200 is whole too than that it has three
// decimals, even if a few entries are in the other style. Otherwise the mark is the one that reads
// more of the entries, and a tie goes to the point.
pub fn likely_mark(entries: [Entry]) -> DecimalMark {
  clues = entries.filter_map(entry => clue_in(entry.text))
  (point, comma) = (support_for(:point, clues), support_for(:comma, clues))
  if clues.has(:whole) {
    for_point = point.thousands > comma.only * amounts_to_a_slip
    for_comma = comma.thousands > point.only * amounts_to_a_slip
    if for_point != for_comma {
      return if for_point { :point } else { :comma }
    }

    // In a tie, one such amount is enough, if none has its thousands the other way.
    if point.only == comma.only and comma.thousands > 0 and point.thousands == 0 { return :comma }
  }

  if comma.only > point.only { :comma } else { :point }
}

data Support { thousands: Int, only: Int }

fn support_for(mark: DecimalMark, clues: [Clue]) -> Support {
  Support {
    thousands: clues.count(clue => clue == :thousands(mark)),
    only: clues.count(clue => clue == :only(mark)),
  }
}
