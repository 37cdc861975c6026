// The rows behind one finding, what they come to and whose they are.
import fields
import icons { Icon }
import page
import extra/data_table { column }
import ../parts/clipboard
import ../rules/ledger { Posting }
import ../rules/names { Names, Share }
import ../rules/spreadsheet
import ../rules/total
import ../rules/trace { Finding }
import ../rules/wording
import ./pasted

const rows_to_a_page = 10

// `button_id` is where the focus goes back to.
data Opened { finding: Finding, button_id: Text }

var opened: Opened? = none

live traced = if @opened is some(it) {
  trace.rows_of(it.finding, pasted.postings, pasted.selected.set_aside, pasted.found.spikes)
} else {
  none
}

// Otherwise the table would spring open again if its finding came back.
task forget_what_has_gone {
  run while @opened is not none and @traced is none

  @opened = none
}

fn open(finding: Finding, button_id: Str) {
  @opened = Opened { finding, button_id }
  Window.focus("finding-rows")
  Window.scroll_to("finding-rows")
}

fn close() {
  if @opened.take() is some(was) { Window.focus(was.button_id) }
}

pub view RowsButton(finding: Finding, children: view(), ...button) {
  var id: HtmlName = "opener-{page.uuid()}"

  <button id={@id} class="small opener" on.click={open(finding, @id)} ...>children()</button>
}

pub view FindingRows() {
  if @opened is some(shown) and @traced is some(rows) {
    title = wording.rows_title(shown.finding)
    <Sheet key={title} title={title} rows={rows}/>
  }
}

view Sheet(title: Str, rows: [Posting]) {
  <section
    id="finding-rows"
    class="sheet"
    tabindex="-1"
    aria-label={title}
    on.keydown.escape={close()}
  >
    <div class="row top">
      <h3>{title}</h3>
      <button class="small ghost end" on.click={close()}><Icon name={icons.x}/> "Close"</button>
    </div>
    <div class="row">
      <p class="sums">{wording.sums_sentence(rows)}</p>
      <button class="small end" on.click={await copy_rows(rows)}>
        <Icon name={icons.clipboard_copy}/> "Copy these rows"
      </button>
    </div>
    <div class="tables">
      <Rows title={title} rows={rows}/>
      if pasted.owners is some(owners) { <Shares owners={owners} rows={rows}/> }
    </div>
  </section>
}

fn copy_rows(rows: [Posting]) {
  await clipboard.put(spreadsheet.write(pasted.cells, rows), notice: "The rows are copied.")
}

// `index` is the row's place in pasted.cells.
data Listed { index: Size }
Listed is fields.Fields

view Rows(title: Str, rows: [Posting]) {
  var query = data_table.Query { page_size: rows_to_a_page }
  live listed = rows.map(posting => Listed { index: posting.row })
  live headings = pasted.cells.whole_headings()
  live columns = [column("line", "Line", has_data: false)]
    + List.filled_by(@headings.size, at => column("{at}", @headings[at], has_data: false))
  live table =
    data_table.table(@listed, row => "{row.index}", @columns, @query, on.query: @query = value)

  <div class="stack listed">
    <h4>"As they were pasted"</h4>
    <data_table.Table table={@table} label={title} cards={false}>
      view cell(row, field) { <Cell index={row.index} field={field}/> }
    </data_table.Table>
    if rows.size > rows_to_a_page { <data_table.Footer table={@table} label="Pages of rows"/> }
  </div>
}

view Cell(index: Size, field: Str) {
  row = pasted.cells.rows.get(index) else return

  if field.to_int() is some(at) {
    <span class="as-written">{row.cell(at)}</span>
  } else {
    "{row.line.with_commas()}"
  }
}

// `rank` is the name's place in the order that they're listed in.
data Ranked { rank: Size }
Ranked is fields.Fields

view Shares(owners: Names, rows: [Posting]) {
  var query = data_table.Query { page_size: rows_to_a_page }
  live shares = owners.shares(rows)
  live ranked = List.filled_by(@shares.size, rank => Ranked { rank })
  live columns = [
    column("name", "Name", cell_class: "wrap", has_data: false),
    column("count", "Rows", numeric: true, has_data: false),
    column("net", "Net total", numeric: true, has_data: false),
  ]
  live table =
    data_table.table(@ranked, row => "{row.rank}", @columns, @query, on.query: @query = value)

  <div class="stack shares">
    <h4>"Whose they are"</h4>
    <data_table.Table table={@table} label="Whose they are" cards={false}>
      view cell(row, field) {
        if @shares.get(row.rank) is some(share) {
          <ShareCell owners={owners} share={share} field={field}/>
        }
      }
    </data_table.Table>
    if @shares.size > rows_to_a_page { <data_table.Footer table={@table} label="Pages of names"/> }
  </div>
}

view ShareCell(owners: Names, share: Share, field: Str) {
  match field {
    "name" => if owners.name_of(share) is some(name) {
      {name}
    } else {
      <span class="muted">"(no name)"</span>
    }
    "count" => "{share.rows.size.with_commas()}"
    else => "{total.net(share.rows).written()}"
  }
}
