// The lists behind the figures: the values that repeat, and the entries that weren't tested.
import fields
import extra/data_table { column }
import ../parts/written { Written }
import ../rules/ledger { Entry }
import ./finding_rows { RowsButton }
import ./pasted

const rows_to_a_page = 6

// `rank` is the repeat's place in pasted.all_repeats.
data RepeatRow { rank: Int, times: Int }
RepeatRow is fields.Fields

data LeftOutRow { line: Int, text: Text, reason: Text }
LeftOutRow is fields.Fields

pub view Details() {
  <div class="pair from-top">
    <RepeatedValues/>
    <LeftOut/>
  </div>
}

view RepeatedValues() {
  var query = data_table.Query { page_size: rows_to_a_page }
  live rows = List.filled_by(pasted.all_repeats.size, rank => RepeatRow {
    rank,
    times: pasted.all_repeats[rank].count,
  })

  live columns = [
    column("amount", "Amount", has_data: false),
    column("times", "Times"),
    column("rows", "Rows", has_data: false),
    column("aside", "Set aside", has_data: false),
  ]
  live table =
    data_table.table(@rows, row => "{row.rank}", @columns, @query, on.query: @query = value)

  <div class="stack repeats">
    <h3>"Repeated values"</h3>
    if @rows.is_empty() {
      <p class="muted">"No amount appears more than once."</p>
    } else {
      <p class="muted">"Once you know why one repeats, set it aside to test the rest."</p>
      <data_table.Table table={@table} label="Repeated values" cards={false}>
        view cell(row, field) { <RepeatCell rank={row.rank} field={field}/> }
      </data_table.Table>
      if @rows.size > rows_to_a_page {
        <data_table.Footer table={@table} label="Pages of repeated values"/>
      }
    }
  </div>
}

view RepeatCell(rank: Int, field: Str) {
  repeat = pasted.all_repeats.get(rank) else return

  match field {
    "amount" => <Written amount={repeat.amount}/>
    "times" => "{repeat.count.with_commas()}"
    "rows" => <RowsButton
      finding={:value(repeat.amount)}
      aria-label="Show the rows of {repeat.amount.written()}"
    >
      "Show"
    </RowsButton>
    else => <input
      type="checkbox"
      aria-label="Leave out {repeat.amount.written()}"
      checked={pasted.selected.set_aside.has(repeat.amount)}
      on.change={pasted.put_aside(repeat.amount, checked)}
    />
  }
}

view LeftOut() {
  var query = data_table.Query { page_size: rows_to_a_page }
  live rows = pasted.tally.unreadable.map(it => left_out(it, "Unreadable"))
    + pasted.tally.zeros.map(it => left_out(it, "Zero"))
  live columns = [
    column("line", "Line"),
    column("text", "Entry", cell_class: "wrap"),
    column("reason", "Why"),
  ]
  live table =
    data_table.table(@rows, row => "{row.line}", @columns, @query, on.query: @query = value)

  <div class="stack left-out">
    <h3>"Zeros and unreadable entries"</h3>
    if @rows.is_empty() {
      <p class="muted">"There are none. Every entry has a first digit."</p>
    } else {
      <p class="muted">"A heading belongs here, but a mistyped amount is worth mending."</p>
      <data_table.Table table={@table} label="Zeros and unreadable entries" cards={false}/>
      if @rows.size > rows_to_a_page {
        <data_table.Footer table={@table} label="Pages of entries"/>
      }
    }
  </div>
}

fn left_out(entry: Entry, reason: Str) -> LeftOutRow {
  shown = entry.text.first_chars(60)
  text = if shown.is_empty() { "(empty)" } else if shown == entry.text { shown } else { "{shown}…" }
  LeftOutRow { line: entry.line, text, reason }
}
