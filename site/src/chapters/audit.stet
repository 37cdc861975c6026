// The test itself, on the reader's own amounts.
import icons { Icon }
import ../parts/chapter { Chapter }
import ../parts/clipboard
import ../parts/cloud { Cloud }
import ../parts/digit_chart { DigitChart }
import ../parts/verdict_card { VerdictCard }
import ../rules/scene
import ../rules/trace
import ../rules/verdict
import ../rules/wording
import ../rules/working_paper
import ./details { Details }
import ./finding_rows { FindingRows, RowsButton }
import ./paste_box { PasteBox }
import ./pasted

pub view Audit() {
  <Chapter part={:audit}>
    view intro() {
      "Paste a column of amounts, or whole rows from a spreadsheet. They stay in this tab, and "
      "nothing is sent or saved. The first question is whether the test suits them at all."
    }
    <div class="pair from-top desk">
      <PasteBox/>
      if pasted.entries.is_empty() { <Waiting/> } else { <Result/> }
      if not pasted.selected.tested.is_empty() { <OwnWheel/> }
    </div>
    <FindingRows/>
    if not pasted.entries.is_empty() { <Details/> }
  </Chapter>
}

view Waiting() {
  <div class="waiting">
    <h3>"What the test needs"</h3>
    <ul>
      <li>
        <strong>"At least {verdict.fewest_amounts} amounts,"</strong> " so that luck evens out."
      </li>
      <li>
        <strong>"Two laps of the wheel."</strong>
        " The large amounts have to be at least 100 times the small ones."
      </li>
      <li>
        <strong>"Amounts that were free to grow."</strong>
        " Invoice numbers, pay grades and set allowances were assigned, so the law says nothing about them."
      </li>
    </ul>
    <p class="muted">
      "Credits count by their size. Zeros and unreadable entries are counted, and kept out of the test."
    </p>
  </div>
}

view Result() {
  <div class="stack">
    <dl class="tally">
      <Figure label="Tested" count={pasted.selected.tested.size}/>
      <Figure label="Zeros" count={pasted.tally.zeros.size}/>
      <Figure label="Unreadable" count={pasted.tally.unreadable.size}/>
      if pasted.selected.set_aside_count > 0 {
        <Figure label="Set aside" count={pasted.selected.set_aside_count}/>
      }
    </dl>
    <Checks/>
    <OwnVerdict/>

    // Drawing the law over amounts that it doesn't suit would invite the verdict that's withheld.
    <DigitChart
      counts={pasted.found.counts}
      label="Your first digits"
      shows_law={not pasted.found.verdict.is_withheld()}
    />
    <button class="note" on.click={await copy_note()}>
      <Icon name={icons.clipboard_copy}/> "Copy a note for the audit file"
    </button>
  </div>
}

fn copy_note() {
  note = working_paper.write(pasted.results())
  await clipboard.put(note, notice: "The note is copied.")
}

view OwnVerdict() {
  <VerdictCard findings={pasted.found}>
    view after_cause(spike) { "{pasted.name_sentences.get(spike.digit) else ""}" }
    view beside_spike(spike) {
      for finding in [trace.Finding.spike(spike.digit)] + trace.findings_within(spike)
          key wording.rows_title(finding) {
        <RowsButton finding={finding}>{wording.rows_title(finding)}</RowsButton>
      }
      for cause in spike.causes key cause.amount.written() {
        <button class="small set-aside" on.click={pasted.put_aside(cause.amount, true)}>
          "Set aside {cause.amount.written()}"
        </button>
      }
    }
    if not pasted.selected.set_aside.is_empty() {
      <div class="row aside">
        <div>
          <p>{wording.set_aside_sentence(pasted.selected.set_aside)}</p>
          if pasted.compared is some(change) { <p>{wording.comparison_sentences(change)}</p> }
        </div>
        <button class="small end" on.click={pasted.put_all_back()}>"Put back"</button>
      </div>
    }
    if wording.statistics(pasted.found) is some(figures) { <p class="statistics">{figures}</p> }
  </VerdictCard>
}

view Figure(label: Str, count: Int) {
  <div><dt>{label}</dt> <dd>{count.with_commas()}</dd></div>
}

view Checks() {
  <ul class="checks" aria-label="Whether the test suits these amounts">
    for check in wording.checks(pasted.found) {
      <li class.met={check.is_met}>
        <Icon name={if check.is_met { icons.check } else { icons.x }}/>
        <p>
          <strong>{check.answer()}</strong>
          " {check.detail}"
        </p>
      </li>
    }
    <li>
      <Icon name={icons.user}/>
      <p>
        <strong>"Free to grow? Only you can tell."</strong>
        " The test doesn't suit assigned numbers or set prices."
      </p>
    </li>
  </ul>
}

view OwnWheel() {
  live causes = pasted.found.spikes.flat_map(spike => spike.causes.map(cause => cause.amount))
  live picture = scene.sample(pasted.selected.tested, @causes)

  <figure>
    <Cloud scene={@picture} label="Your amounts on the wheel">
      <cloud.Causes track={@picture.track} spikes={pasted.found.spikes}/>
    </Cloud>
    <figcaption>
      if @picture.dots.size == pasted.selected.tested.size {
        "Each dot is one of your amounts."
      } else {
        "An even sample of {@picture.dots.size.with_commas()} is drawn. The chart counts them all."
      }
    </figcaption>
  </figure>
}
