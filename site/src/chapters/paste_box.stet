// Where the reader's amounts come in, and where she can correct how they're read.
import ../parts/written { Written }
import ../rules/examples { Example }
import ../rules/grid { Layout }
import ../rules/notation { DecimalMark }
import ./pasted

pub view PasteBox() {
  <div class="sheet">
    <label>
      "Your amounts"
      <textarea
        spellcheck="false"
        wrap="off"
        placeholder="1,204.50\n$86.00\n(312.75)\n…"
        value={pasted.text}
        on.input={pasted.edit_text(value)}
        on.paste={pasted.forget_choices()}
      ></textarea>
    </label>
    <div class="row">
      <button
        class="small ghost"
        disabled={pasted.text.is_empty()}
        on.click={pasted.replace_text("")}
      >
        "Clear"
      </button>
    </div>
    <div class="row examples" role="group" aria-label="Made-up examples">
      <span class="muted">"Or try a made-up list:"</span>
      for example in Example.all {
        <button class="small" on.click={pasted.replace_text(example.pasted())}>
          {example.label}
        </button>
      }
    </div>
    if not pasted.entries.is_empty() { <ReadingChoices/> }
  </div>
}

view ReadingChoices() {
  <div class="choices">
    <label>
      "Layout"
      <select value={pasted.layout} on.change={pasted.choose_layout(value)}>
        for layout in Layout.all { <option value={layout.name}>{layout.label}</option> }
      </select>
    </label>
    if pasted.column_names.size > 1 {
      <label>
        "Column"
        <select value={pasted.column} on.change={pasted.choose_column(value)}>
          for index, name in pasted.column_names key index {
            <option value="{index}">{name}</option>
          }
        </select>
      </label>
    }
    <label>
      "Written as"
      <select value={pasted.mark} on.change={pasted.choose_mark(value)}>
        for mark in DecimalMark.all { <option value={mark.name}>{mark.example}</option> }
      </select>
    </label>
  </div>
  if not pasted.tally.amounts.is_empty() {
    <p class="preview">
      <span class="muted">"The first are read as"</span>
      for index, amount in pasted.tally.amounts.first_items(3) key index {
        <Written amount={amount}/>
      }
    </p>
  }
}
