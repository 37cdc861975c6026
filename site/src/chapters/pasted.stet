// The reader's own amounts, and all that follows from them. They're never saved or sent.
import ../rules/amount { Amount }
import ../rules/findings
import ../rules/grid { Layout }
import ../rules/ledger
import ../rules/notation { DecimalMark }
import ../rules/repeats
import ../rules/selection

pub var text = ""

// Each of these is guessed until the reader chooses.
var chosen_layout: Layout? = none
var chosen_column: Size? = none
var chosen_mark: DecimalMark? = none

var chosen_aside = List<Amount>()

live tidy_text = grid.tidy(@text)
pub live layout = @chosen_layout else grid.likely_layout(@tidy_text)
live cells = grid.split(@tidy_text, @layout)
pub live column_names = @cells.names()
pub live long_rows = @cells.long_rows()

pub live column: Size = if @chosen_column is some(chosen) and chosen < @cells.width() {
  chosen
} else {
  @cells.likely_column()
}

pub live entries = @cells.entries(@column)
pub live mark = @chosen_mark else ledger.likely_mark(@entries)
pub live tally = ledger.tally(@entries, @mark)
pub live all_repeats = repeats.find(@tally.amounts)
pub live selected = selection.select(@tally.amounts, @all_repeats, @chosen_aside)
pub live found = findings.examine(@selected.tested)

pub fn edit_text(text: Str) {
  @text = text
  if text.is_blank() { forget_choices() }
}

pub fn replace_text(text: Str) {
  @text = text
  forget_choices()
}

// What was chosen for one list would silently misread the next.
pub fn forget_choices() {
  @chosen_layout = none
  @chosen_column = none
  @chosen_mark = none
  put_all_back()
}

pub fn choose_layout(layout: Layout) {
  @chosen_layout = layout
  @chosen_column = none
}

pub fn choose_column(column: Size) { @chosen_column = column }

pub fn choose_mark(mark: DecimalMark) { @chosen_mark = mark }

pub fn put_aside(amount: Amount, is_aside: Bool) {
  @chosen_aside.retain(other => other != amount)
  if is_aside { @chosen_aside.push(amount) }
}

pub fn put_all_back() { @chosen_aside = [] }
