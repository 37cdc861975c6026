// The reader's own amounts, and all that follows from them. They're never saved or sent.
import ../rules/amount { Amount }
import ../rules/column_guess
import ../rules/comparison
import ../rules/edits
import ../rules/findings
import ../rules/grid { Layout }
import ../rules/layout_guess
import ../rules/ledger
import ../rules/mark_guess
import ../rules/names { Names }
import ../rules/notation { DecimalMark }
import ../rules/pasted_text
import ../rules/repeats
import ../rules/results { Results, Source }
import ../rules/selection
import ../rules/spikes { Spike }
import ../rules/total
import ../rules/trace
import ../rules/wording

pub var text = ""

type NamesChoice = guessed | nameless | column(Size)

// All but the last are guessed until the reader chooses.
pub type Choices {
  layout: Layout? = none,
  column: Size? = none,
  names: NamesChoice = :guessed,
  mark: DecimalMark? = none,
  aside: List<Amount> = [],
}

var chosen = Choices {}

// All that the reader has put in, which is what Undo has to bring back.
pub data Work { text: Text, choices: Choices = Choices {} }

live tidy_text = pasted_text.tidy(@text)
pub live layout = @chosen.layout else layout_guess.likely_layout(@tidy_text)
pub live cells = grid.split(@tidy_text, @layout)
pub live short_headings = @cells.short_headings()
pub live long_rows = @cells.long_rows()

pub live column: Size = if @chosen.column is some(index) and index < @cells.width() {
  index
} else {
  column_guess.likely_column(@cells)
}

pub live names_column: Size? = match @chosen.names {
  :nameless => none
  :column(index) if index < @cells.width() and index != @column => index
  else => column_guess.likely_names_column(@cells, @column)
}

pub live owners = @names_column.map(index => Names(@cells.name_cells(index)))
pub live entries = @cells.entries(@column)
live likely_mark = mark_guess.likely_mark(@entries)
pub live mark = @chosen.mark else @likely_mark
pub live tally = ledger.tally(@entries, @mark)
pub live postings = ledger.postings(@entries, @mark)
pub live all_repeats = repeats.find(@tally.amounts)
pub live selected = selection.select(@tally.amounts, @all_repeats, @chosen.aside)
live whole = findings.examine(@tally.amounts)

pub live found = if @selected.set_aside.is_empty() {
  @whole
} else {
  findings.examine(@selected.tested)
}

pub live compared = comparison.compare(@whole, @found)

// The sentences that single out a name, by the digit of the spike whose text they end.
pub live name_sentences = Map.of(@found.spikes, spike => (spike.digit, sentences_for(spike)))

fn sentences_for(spike: Spike) -> Text {
  known = @owners else return ""
  wording.name_sentences(
    trace.single_out(spike, known, @postings, @selected.set_aside, @found.spikes)
  )
}

// Views read the live values one by one instead, so that a change redoes only what depends on it.
pub fn results() -> Results {
  source = Source {
    layout: @layout,
    mark: @mark,
    short_headings: @short_headings,
    column: @column,
    names_column: @names_column,
    long_rows: @long_rows,
  }

  Results {
    source,
    tally: @tally,
    net: total.net(@postings),
    selected: @selected,
    compared: @compared,
    found: @found,
    name_sentences: @name_sentences,
  }
}

pub fn edit_text(text: Str) {
  // What was chosen for one list would silently misread the next.
  if not edits.is_same_list(@text, text, :edited) { @chosen = Choices {} }
  @text = text
}

// A file may be her own list again, corrected or sorted in a spreadsheet.
pub fn work_from_file(text: Str) -> Work {
  is_same = edits.is_same_list(@text, text, :file_opened)
  Work { text, choices: if is_same { @chosen } else { Choices {} } }
}

// Returns what was there before.
pub fn replace_work(work: Work) -> Work {
  Work { text: replace(edit @text, work.text), choices: replace(edit @chosen, work.choices) }
}

pub fn choose_layout(layout: Layout) {
  @chosen.layout = layout
  @chosen.column = none
  @chosen.names = :guessed
}

pub fn choose_column(column: Size) {
  @chosen.column = column
  if @chosen.names == :column(column) { @chosen.names = :guessed }
}

pub fn choose_names(column: Size?) {
  @chosen.names = if column is some(index) { :column(index) } else { :nameless }
}

pub fn choose_mark(mark: DecimalMark) { @chosen.mark = mark }

pub fn put_aside(amount: Amount, is_aside: Bool) {
  @chosen.aside.retain(other => other != amount)
  if is_aside { @chosen.aside.push(amount) }
}

pub fn put_all_back() { @chosen.aside = [] }
