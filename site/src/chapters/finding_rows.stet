// The rows behind one finding, what they come to and whose they are.
import icons { Icon }
import page
import extra/data_table { Column, column }
import ../parts/clipboard
import ../parts/paged_table { PagedTable, Unsorted }
import ../rules/ledger { Posting }
import ../rules/names { Names, Share }
import ../rules/spreadsheet
import ../rules/total
import ../rules/trace { Finding }
import ../rules/wording
import ./pasted

const rows_to_a_page = 10

// `button_id` is where the focus goes back to.
data Opened { finding: Finding, button_id: Text }

var opened: Opened? = none

live traced = if @opened is some(it) {
  trace.rows_of(it.finding, pasted.postings, pasted.selected.set_aside, pasted.found.spikes)
} else {
  none
}

// Otherwise the table would spring open again if its finding came back.
task forget_what_has_gone {
  run while @opened is not none and @traced is none

  @opened = none
}

fn open(finding: Finding, button_id: Str) {
  @opened = Opened { finding, button_id }
  Window.focus("finding-rows")
  Window.scroll_to("finding-rows")
}

fn close() {
  if @opened.take() is some(was) { Window.focus(was.button_id) }
}

pub view RowsButton(finding: Finding, children: view(), ...button) {
  var id: HtmlName = "opener-{page.uuid()}"

  <button id={@id} class="small opener" on.click={open(finding, @id)} ...>children()</button>
}

pub view FindingRows() {
  if @opened is some(shown) and @traced is some(rows) {
    title = wording.rows_title(shown.finding)
    <Sheet key={title} title={title} rows={rows}/>
  }
}

view Sheet(title: Str, rows: [Posting]) {
  <section
    id="finding-rows"
    class="sheet"
    tabindex="-1"
    aria-label={title}
    on.keydown.escape={close()}
  >
    <div class="row top">
      <h3>{title}</h3>
      <button class="small ghost end" on.click={close()}><Icon name={icons.x}/> "Close"</button>
    </div>
    <div class="row">
      <p class="sums">{wording.sums_sentence(rows)}</p>
      <button class="small end" on.click={await copy_rows(rows)}>
        <Icon name={icons.clipboard_copy}/> "Copy these rows"
      </button>
    </div>
    <div class="tables">
      <Rows title={title} rows={rows}/>
      if pasted.owners is some(owners) { <Shares owners={owners} rows={rows}/> }
    </div>
  </section>
}

fn copy_rows(rows: [Posting]) {
  await clipboard.put(spreadsheet.write(pasted.cells, rows), notice: "The rows are copied.")
}

type RowColumn = line | pasted(Size)

view Rows(title: Str, rows: [Posting]) {
  live headings = pasted.cells.whole_headings()
  live kinds = [RowColumn.line] + List.filled_by(@headings.size, at => RowColumn.pasted(at))

  fn row_column(kind: RowColumn) -> Column {
    match kind {
      :line => column("line", "Line", has_data: false)
      :pasted(at) => column("{at}", @headings[at], has_data: false)
    }
  }

  <div class="stack listed">
    <h4>"As they were pasted"</h4>
    <PagedTable
      items={rows}
      sort_keys={_ => Unsorted {}}
      kinds={@kinds}
      column_for={row_column}
      page_size={rows_to_a_page}
      label={title}
      pages_label="Pages of rows"
      cell={RowCell}
    />
  </div>
}

view RowCell(posting: Posting, kind: RowColumn) {
  row = pasted.cells.rows.get(posting.row) else return

  match kind {
    :line => "{row.line.with_commas()}"
    :pasted(at) => <span class="as-written">{row.cell(at)}</span>
  }
}

type ShareColumn = name | count | net

table share_column(kind: ShareColumn) -> Column {
  :name  => column("name", "Name", cell_class: "wrap", has_data: false)
  :count => column("count", "Rows", numeric: true, has_data: false)
  :net   => column("net", "Net total", numeric: true, has_data: false)
}

view Shares(owners: Names, rows: [Posting]) {
  live shares = owners.shares(rows)

  <div class="stack shares">
    <h4>"Whose they are"</h4>
    <PagedTable
      items={@shares}
      sort_keys={_ => Unsorted {}}
      kinds={ShareColumn.all}
      column_for={share_column}
      page_size={rows_to_a_page}
      label="Whose they are"
      pages_label="Pages of names"
    >
      view cell(share, kind) { <ShareCell owners={owners} share={share} kind={kind}/> }
    </PagedTable>
  </div>
}

view ShareCell(owners: Names, share: Share, kind: ShareColumn) {
  match kind {
    :name => if owners.name_of(share) is some(name) {
      {name}
    } else {
      <span class="muted">"(no name)"</span>
    }
    :count => "{share.rows.size.with_commas()}"
    :net => "{total.net(share.rows).written()}"
  }
}
