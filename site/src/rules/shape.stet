// A paste's headings, and how many cells its rows should have. A row with more was split inside a
// name or an amount, as "Ann,1,200.50" is, so its columns can't be trusted.
import ./notation { is_number }
import ./rows { Row }

// `usual_size` is the number of cells in most rows. It's more than `width` if they end with a spare
// separator, and less if they leave off their empty cells. `title_count` is the number of rows
// above headings that name money. Above other headings, a row may be an invoice.
pub type Shape {
  pub readonly headings: List<Text>,
  pub readonly width: Size,
  pub readonly title_count: Size,
  usual_size: Size,
  separator: Ascii?,
}
  // Every heading has a column, however short the rows are.
  claim @headings.size <= @width

// The headings are looked for in no more than this many rows.
pub const top_size = 20

// The guesses count what they find in no more than this many rows.
pub const sample_size = 200

pub fn measure(pasted: [Row], separator: Ascii?) -> Shape {
  if pasted.is_empty() {
    return Shape { headings: [], width: 1, title_count: 0, usual_size: 1, separator }
  }

  sample = pasted.first_items(sample_size)
  at = find_headings(pasted)
  headings = at.map(index => copy sample[index].cells) else List<Text>()
  usual_size = usual_size_of(sample[(at else 0)..], separator)

  // Unquoted commas can give most rows a cell too many, so there the headings decide.
  headings_decide = separator == some(',') and headings.size > 1
  width = if headings_decide { headings.size } else { max(headings.size, usual_size) }
  Shape { headings, width, title_count: find_money_headings(pasted) else 0, usual_size, separator }
}

// The headings have no number among them. Unless they name money, they also have to fill more cells
// than any row above them.
pub fn find_headings(pasted: [Row]) -> Size? {
  if find_money_headings(pasted) is some(at) { return at }
  var found: Size? = none, fullest = (0, 0)
  for index, row in pasted.first_items(top_size) {
    if fullness(row) > fullest {
      fullest = fullness(row)
      if not has_number(row) { found = index }
    }
  }

  found
}

// The first of the fullest rows that have no number, if it fills several cells, and one of them
// names money and has a number under it.
pub fn find_money_headings(pasted: [Row]) -> Size? {
  var found: Size? = none, fullest = (0, 0)
  for index, row in pasted.first_items(top_size) {
    if fullness(row) > fullest and not has_number(row) {
      fullest = fullness(row)
      found = index
    }
  }

  at = try found
  is_money = pasted[at].cells.map(heading => names_money(heading))
  if fullest.1 < 2 or not is_money.has(true) { return none }
  for row in pasted[at + 1..] {
    for column, cell in row.cells.first_items(is_money.size) {
      if is_money[column] and is_number(cell) { return at }
    }
  }

  none
}

fn has_number(row: Row) -> Bool { row.cells.any(cell => is_number(cell)) }

pub fn names_money(heading: Str) -> Bool {
  words: List<Str> = ["amount", "total", "gross", "betrag", "montant", "importe"]
  words.any(word => heading.lower_ascii().contains(word))
}

// A title such as "Purchases, Q4" is split at its comma, so a cell such as " Q4" only breaks a tie.
// Excel's accounting format pads a heading on both sides.
fn fullness(row: Row) -> (Int, Int) {
  filled = row.cells.filter(cell => not cell.is_blank())
  (filled.count(cell => not cell.starts_with(" ") or cell.ends_with(" ")), filled.size)
}

// A row counts towards each size that it may have been meant to have. A tie goes to the earlier
// row.
fn usual_size_of(sample: [Row], separator: Ascii?) -> Size {
  sizes = sample.map(row => row.cells.size)
  meant = sample.map(row => (row.cells.size - count_doubtful(row, separator), row.cells.size))
  sizes.min_by(size => -meant.count(((fewest, most)) => fewest <= size <= most))
    else panic("the sample has rows")
}

pub fn Shape.fits(self, row: Row) -> Bool {
  size = row.cells.size
  if size > @width and not row.cells[@width..].all(cell => cell.is_blank()) { return false }

  // No name or amount has a tab in it.
  if size <= @usual_size or @separator == some('\t') { return true }

  // The row is longer than most. It may only have filled a column that they leave off.
  size <= @width and count_doubtful(row, @separator) == 0
}

// How many of the commas between a row's cells look like part of a name or an amount.
fn count_doubtful(row: Row, separator: Ascii?) -> Int {
  if separator != some(',') { return 0 }
  later = row.cells[1..]
  is_spaced_out = later.all(cell => cell.is_empty() or cell.starts_with(" "))
  var count = 0
  for before, cell in later {
    continues_name = cell.starts_with(" ") and not is_spaced_out and not is_number(cell)
    if continues_name or are_thousands(row.cells[before], cell) { count += 1 }
  }

  count
}

const digits = ascii_set("0123456789")

// As with "$1" and "200.50".
fn are_thousands(before: Str, after: Str) -> Bool {
  start = before.bytes.find_in(digits) else return false
  before.size - start <= 3
    and before.bytes.skip(start, digits) == before.size
    and after.bytes.skip(0, digits) == 3
}
