// The lists behind the figures: the values that repeat, and the entries that weren't tested.
import fields
import extra/data_table { Column, column }
import ../parts/paged_table { PagedTable }
import ../parts/written { Written }
import ../rules/ledger { Entry }
import ../rules/repeats { Repeat }
import ./finding_rows { RowsButton }
import ./pasted

const rows_to_a_page = 6

pub view Details() {
  <div class="pair from-top">
    <RepeatedValues/>
    <LeftOut/>
  </div>
}

data RepeatKeys { times: Int }
RepeatKeys is fields.Fields

type RepeatColumn = amount | times | rows | aside

table repeat_column(kind: RepeatColumn) -> Column {
  :amount => column("amount", "Amount", has_data: false)
  :times  => column("times", "Times")
  :rows   => column("rows", "Rows", has_data: false)
  :aside  => column("aside", "Set aside", has_data: false)
}

view RepeatedValues() {
  <div class="stack repeats">
    <h3>"Repeated values"</h3>
    if pasted.all_repeats.is_empty() {
      <p class="muted">"No amount appears more than once."</p>
    } else {
      <p class="muted">"Once you know why one repeats, set it aside to test the rest."</p>
    }
    <PagedTable
      items={pasted.all_repeats}
      sort_keys={repeat => RepeatKeys { times: repeat.count }}
      kinds={RepeatColumn.all}
      column_for={repeat_column}
      page_size={rows_to_a_page}
      label="Repeated values"
      pages_label="Pages of repeated values"
      cell={RepeatCell}
    />
  </div>
}

view RepeatCell(repeat: Repeat, kind: RepeatColumn) {
  match kind {
    :amount => <Written amount={repeat.amount}/>
    :times => "{repeat.count.with_commas()}"
    :rows => <RowsButton
      finding={:value(repeat.amount)}
      aria-label="Show the rows of {repeat.amount.written()}"
    >
      "Show"
    </RowsButton>
    :aside => <input
      type="checkbox"
      aria-label="Leave out {repeat.amount.written()}"
      checked={pasted.selected.set_aside.has(repeat.amount)}
      on.change={pasted.put_aside(repeat.amount, checked)}
    />
  }
}

data LeftOutRow { line: Int, text: Text, reason: Text }
LeftOutRow is fields.Fields

type LeftOutColumn = line | text | reason

table left_out_column(kind: LeftOutColumn) -> Column {
  :line   => column("line", "Line")
  :text   => column("text", "Entry", cell_class: "wrap")
  :reason => column("reason", "Why")
}

view LeftOut() {
  live rows = pasted.tally.unreadable.map(it => left_out(it, "Unreadable"))
    + pasted.tally.zeros.map(it => left_out(it, "Zero"))

  <div class="stack left-out">
    <h3>"Zeros and unreadable entries"</h3>
    if @rows.is_empty() {
      <p class="muted">"There are none. Every entry has a first digit."</p>
    } else {
      <p class="muted">"A heading belongs here, but a mistyped amount is worth mending."</p>
    }
    <PagedTable
      items={@rows}
      sort_keys={row => row}
      kinds={LeftOutColumn.all}
      column_for={left_out_column}
      page_size={rows_to_a_page}
      label="Zeros and unreadable entries"
      pages_label="Pages of entries"
      cell={LeftOutCell}
    />
  </div>
}

view LeftOutCell(row: LeftOutRow, kind: LeftOutColumn) {
  match kind {
    :line => "{row.line}"
    :text => "{row.text}"
    :reason => "{row.reason}"
  }
}

fn left_out(entry: Entry, reason: Str) -> LeftOutRow {
  shown = entry.text.first_chars(60)
  text = if shown.is_empty() { "(empty)" } else if shown == entry.text { shown } else { "{shown}…" }
  LeftOutRow { line: entry.line, text, reason }
}
