// Guesses which column has the amounts to test, and which says whose they are.
import ./grid { Grid }
import ./headings { means_money, means_party, means_tax_or_balance }
import ./notation { is_number }
import ./shape { sample_size }

// The best score wins, and a tie goes to the column on the right.
pub fn likely_column(cells: Grid) -> Size {
  short_headings = cells.short_headings()
  best = candidates(cells)
    .max_by(column => (score(short_headings[column], numbers_in(cells, column)), column))
  best else 0
}

// Scores are compared field by field. Invoice numbers read as amounts too, so the heading comes
// first, and then how many of the numbers are more than bare digits.
data Score { is_headed_as_money: Bool, marked_count: Int, number_count: Int }
Score is Ordered

fn score(heading: Str, numbers: [Text]) -> Score {
  Score {
    is_headed_as_money: not numbers.is_empty() and means_money(heading),
    marked_count: numbers.count(number => not number.bytes.all(byte => byte.is_digit())),
    number_count: numbers.size,
  }
}

// A tax or a balance is a candidate only if no other kind of column holds money.
fn candidates(cells: Grid) -> List<Size> {
  columns: List<Size> = List.filled_by(cells.width(), column => column)
  others = columns.filter(column => not means_tax_or_balance(cells.heading(column)))
  if others.size == columns.size { return columns }
  with_money = others.filter(column => holds_money(cells, column))
  if with_money.is_empty() { columns } else { with_money }
}

fn holds_money(cells: Grid, column: Size) -> Bool {
  is_headed = means_money(cells.heading(column))
  numbers_in(cells, column).any(number => is_headed or notation.is_written_as_money(number))
}

fn numbers_in(cells: Grid, column: Size) -> List<Text> {
  sample = cells.rows.first_items(sample_size)
  sample.map(row => cells.cell_in(row, column)).filter(cell => is_number(cell))
}

pub fn likely_names_column(cells: Grid, tested: Size) -> Size? {
  claim if result is some(column) { column != tested and column < cells.width() }

  for column in 0..cells.width() {
    if column != tested and means_party(cells.heading(column)) { return column }
  }

  none
}
