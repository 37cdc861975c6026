// A paste's headings, and how many cells its rows should have. A row with more was split inside a
// name or an amount, as "Ann,1,200.50" is, so its columns can't be trusted.
import ./headings
import ./notation { is_number }
import ./rows { Row }

// `usual_size` is the number of cells in most rows. It's more than `width` if they end with a spare
// separator, and less if they leave off their empty cells. `title_count` is the number of rows
// above headings that are for money. Above other headings, a row may be an invoice.
pub type Shape {
  pub readonly headings: List<Text>,
  pub readonly width: Size,
  pub readonly title_count: Size,
  usual_size: Size,
  separator: Ascii?,
}
  // Every heading has a column, however short the rows are.
  claim @headings.size <= @width

// The guesses count what they find in no more than this many rows.
pub const sample_size = 200

pub fn measure(pasted: [Row], separator: Ascii?) -> Shape {
  if pasted.is_empty() {
    return Shape { headings: [], width: 1, title_count: 0, usual_size: 1, separator }
  }

  sample = pasted.first_items(sample_size)
  found = headings.find(pasted)
  cells = found.map(it => copy sample[it.index].cells) else List<Text>()
  usual_size = usual_size_of(sample[(found?.index else 0)..], separator)
  title_count = if found is some(it) and it.is_for_money { it.index } else { 0 }

  // Unquoted commas can give most rows a cell too many, so there the headings decide.
  headings_decide = separator == some(',') and cells.size > 1
  width = if headings_decide { cells.size } else { max(cells.size, usual_size) }
  Shape { headings: cells, width, title_count, usual_size, separator }
}

// A row counts towards each size that it may have been meant to have. A tie goes to the earlier
// row.
fn usual_size_of(sample: [Row], separator: Ascii?) -> Size {
  sizes = sample.map(row => row.cells.size)
  meant = sample.map(row => (row.cells.size - count_doubtful(row, separator), row.cells.size))
  sizes.min_by(size => -meant.count(((fewest, most)) => fewest <= size <= most))
    else panic("the sample has rows")
}

pub fn Shape.fits(self, row: Row) -> Bool {
  size = row.cells.size
  if size > @width and not row.cells[@width..].all(cell => cell.is_blank()) { return false }

  // No name or amount has a tab in it.
  if size <= @usual_size or @separator == some('\t') { return true }

  // The row is longer than most. It may only have filled a column that they leave off.
  size <= @width and count_doubtful(row, @separator) == 0
}

// How many of the commas between a row's cells look like part of a name or an amount.
fn count_doubtful(row: Row, separator: Ascii?) -> Int {
  if separator != some(',') { return 0 }
  later = row.cells[1..]
  is_spaced_out = later.all(cell => cell.is_empty() or cell.starts_with(" "))
  var count = 0
  for before, cell in later {
    continues_name = cell.starts_with(" ") and not is_spaced_out and not is_number(cell)
    if continues_name or may_be_one_amount(row.cells[before], cell) { count += 1 }
  }

  count
}

const digits = ascii_set("0123456789")

// As with "$1" and "200.50".
fn may_be_one_amount(before: Str, after: Str) -> Bool {
  start = before.bytes.find_in(digits) else return false
  before.size - start <= 3
    and before.bytes.skip(start, digits) == before.size
    and after.bytes.skip(0, digits) == 3
}
