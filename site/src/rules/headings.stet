// Which row of a paste has its headings, and what a heading says about its column.
import unicode
import ./notation { is_number }
import ./rows { Row }

// The headings are looked for in no more than this many rows.
pub const top_size = 20

// Headings are for money if there are several, and one that means money has a number under it.
pub data HeadingRow { index: Size, is_for_money: Bool }

// Only a row with no number can be the headings. The first of the fullest such rows is taken if
// it's for money. Otherwise it's the last such row that's fuller than every row above it.
pub fn find(pasted: [Row]) -> HeadingRow? {
  var fullest: Size? = none, last_to_lead: Size? = none
  var most_without_number = Fullness {}, most = Fullness {}
  for index, row in pasted.first_items(top_size) {
    own = fullness(row)
    if own > most_without_number and not row.cells.any(cell => is_number(cell)) {
      most_without_number = own
      fullest = index
      if own > most { last_to_lead = index }
    }

    if own > most { most = own }
  }

  index = try fullest
  if most_without_number.filled >= 2 and has_money_under(pasted[index], pasted[index + 1..]) {
    return HeadingRow { index, is_for_money: true }
  }

  HeadingRow { index: try last_to_lead, is_for_money: false }
}

// A title such as "Purchases, Q4" is split at its comma, so a cell such as " Q4" isn't counted as
// `separate`, and only breaks a tie.
data Fullness { separate: Int = 0, filled: Int = 0 }
Fullness is Ordered

fn fullness(row: Row) -> Fullness {
  filled = row.cells.filter(cell => not cell.is_blank())

  // Excel's accounting format pads a heading on both sides.
  separate = filled.count(cell => not cell.starts_with(" ") or cell.ends_with(" "))
  Fullness { separate, filled: filled.size }
}

// Whether one of the headings means money, and has a number under it.
fn has_money_under(heading_row: Row, later: [Row]) -> Bool {
  is_money = heading_row.cells.map(heading => means_money(heading))
  if not is_money.has(true) { return false }
  for row in later {
    for column, cell in row.cells.first_items(is_money.size) {
      if is_money[column] and is_number(cell) { return true }
    }
  }

  false
}

// Unlike the words below, these count even inside a longer one, such as Rechnungsbetrag.
pub fn means_money(heading: Str) -> Bool {
  words: List<Str> = ["amount", "total", "gross", "betrag", "montant", "importe"]
  words.any(word => heading.lower_ascii().contains(word))
}

pub fn means_tax_or_balance(heading: Str) -> Bool {
  words = words_of(heading)
  words is ["vat" | "tax", ..] or words.has("balance")
}

pub fn means_party(heading: Str) -> Bool {
  words_of(heading).any(word => word is "supplier" | "vendor" | "payee" | "customer")
}

// A word is a run of letters.
fn words_of(heading: Str) -> List<Text> {
  unicode
    .split_where(heading, it => not unicode.is_letter(it))
    .filter(it => not it.is_empty())
    .map(it => it.lower_ascii())
}
