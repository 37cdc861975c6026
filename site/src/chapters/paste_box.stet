// Where the reader's amounts come in, and where she can correct how they're read.
import icons { Icon }
import uploads
import widgets/toasts
import ../parts/written { Written }
import ../rules/examples { Example }
import ../rules/file_text
import ../rules/grid { Layout }
import ../rules/notation { DecimalMark }
import ../rules/wording
import ./pasted { Work }

const largest_file = 5_000_000

var file_problem: Text? = none

// A browser's own Undo doesn't cover text that the page replaces.
action load(work: Work) {
  overlap if running

  before = pasted.replace_work(work)
  @file_problem = none
  if before.text.is_blank() or Example.all.any(example => example.pasted() == before.text) {
    return
  }

  notice = if work.text.is_empty() {
    "Your amounts were cleared."
  } else {
    "Your amounts were replaced."
  }

  // She may have pasted something else by then, so this can be undone too.
  if await toasts.show_with_button(notice, "Undo") { load(before) }
}

action open_file(files: List<File>) {
  restart if running

  file = files.first() else return
  if Files.size(file) > largest_file {
    @file_problem = "That file is over 5 MB. Copy just its column of amounts, and paste that."
    return
  }

  if await Files.read_bytes(file) is some(bytes) and file_text.decode(bytes) is some(text) {
    load(pasted.work_from_file(text))
  } else {
    @file_problem = "That file isn't plain text. Save it as CSV, or copy its cells and paste them."
  }
}

pub view PasteBox() {
  <uploads.DropZone class="sheet" on.files={open_file(value)}>
    <label>
      "Your amounts"
      <textarea
        autocomplete="off"
        spellcheck="false"
        wrap="off"
        placeholder="1,204.50\n$86.00\n(312.75)\n…"
        value={pasted.text}
        on.input={
          pasted.edit_text(value)
          @file_problem = none
        }
        on.paste={
          // Excel copies a picture of the cells too, which the drop zone would take for a file.
          event.stop_propagation()
        }
      ></textarea>
    </label>
    <div class="row">
      <uploads.FileButton
        class="small"
        accept=".csv,.tsv,.txt"
        multiple={false}
        on.files={open_file(value)}
      >
        <Icon name={icons.file_up}/> "Open a CSV file"
      </uploads.FileButton>
      <button
        class="small ghost"
        disabled={pasted.text.is_empty()}
        on.click={load(Work { text: "" })}
      >
        "Clear"
      </button>
    </div>
    if @file_problem is some(problem) { <p class="danger" role="alert">{problem}</p> }
    <div class="row examples" role="group" aria-label="Made-up examples">
      <span class="muted">"Or try a made-up list:"</span>
      for example in Example.all {
        <button class="small" on.click={load(Work { text: example.pasted() })}>
          {example.label}
        </button>
      }
    </div>
    if not pasted.entries.is_empty() { <ReadingChoices/> }
  </uploads.DropZone>
}

view ReadingChoices() {
  <div class="choices">
    <label>
      "Layout"
      <select value={pasted.layout} on.change={pasted.choose_layout(value)}>
        for layout in Layout.all { <option value={layout.name}>{layout.label}</option> }
      </select>
    </label>
    if pasted.short_headings.size > 1 {
      <label>
        "Column"
        <select value={pasted.column} on.change={pasted.choose_column(value)}>
          for index, heading in pasted.short_headings key index {
            <option value="{index}">{heading}</option>
          }
        </select>
      </label>
      <label>
        "Names"
        <select value={pasted.names_column} on.change={pasted.choose_names(value)}>
          <option value="">"None"</option>
          for index, heading in pasted.short_headings key index {
            if index != pasted.column { <option value="{index}">{heading}</option> }
          }
        </select>
      </label>
    }
    <label>
      "Written as"
      <select value={pasted.mark} on.change={pasted.choose_mark(value)}>
        for mark in DecimalMark.all { <option value={mark.name}>{mark.example}</option> }
      </select>
    </label>
  </div>
  if not pasted.tally.amounts.is_empty() {
    <p class="preview">
      <span class="muted">"The first are read as"</span>
      for index, amount in pasted.tally.amounts.first_items(3) key index {
        <Written amount={amount}/>
      }
    </p>
  }
  if wording.long_rows_sentence(pasted.long_rows) is some(sentence) {
    <p class="muted long-rows">{sentence}</p>
  }
}
