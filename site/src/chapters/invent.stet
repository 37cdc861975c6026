// The reader makes up twenty amounts, and only then sees what the law expects.
import icons { Icon }
import json { Json }
import storage
import widgets/toasts
import ../parts/chapter { Chapter }
import ../parts/digit_chart { DigitChart }
import ../parts/written { Written }
import ../rules/amount { Amount }
import ../rules/benford
import ../rules/invented { Refusal, wanted }
import ../rules/verdict

data Saved { amounts: List<Text> = [] }
Saved is Json

live saved = storage.slot("invented", Saved {})
pub live amounts = invented.restore(@saved.value.amounts)
pub live counts = benford.count(@amounts)
pub live is_complete = @amounts.size == wanted

var draft = ""
var refusal: Refusal? = none

fn keep(amounts: [Amount]) {
  @saved.set(Saved { amounts: invented.written(amounts) })
  @refusal = none
}

fn add_draft() {
  if @draft.is_blank() or @is_complete { return }
  amount = invented.read(@draft) catch problem {
    @refusal = problem
    return
  }

  keep(@amounts + [amount])
  @draft = ""
}

fn remove(index: Int) {
  var rest = copy @amounts
  if index < rest.size { _ = rest.remove(index) }
  keep(rest)
}

// She may have invented more by the time that she presses Undo, so that can be undone too.
action start_over(amounts: List<Amount>) {
  overlap if running

  before = copy @amounts
  keep(amounts)
  if before.is_empty() { return }
  notice = "Your invented amounts were {if amounts.is_empty() { "cleared" } else { "replaced" }}."
  if await toasts.show_with_button(notice, "Undo") { start_over(before) }
}

pub fn fill_up() {
  add_draft()
  keep(invented.filled_up(@amounts))
  @draft = ""
}

pub view Invent() {
  <Chapter part={:invent}>
    view intro() {
      "Imagine that you have to fill a page of a purchase ledger, and make it look real. "
      "Type whatever comes to mind, large and small. Don't overthink it."
    }
    <div class="pair from-top">
      <div class="sheet">
        <AmountForm/>
        <Slots/>
        <div class="row">
          <button class="small" disabled={@is_complete} on.click={fill_up()}>
            "Fill in the rest for me"
          </button>
          <button class="small ghost" disabled={@amounts.is_empty()} on.click={start_over([])}>
            "Start again"
          </button>
        </div>
      </div>
      <div class="stack result">
        <DigitChart
          counts={@counts}
          label="Your first digits"
          unit={:count}
          shows_law={@is_complete}
        />
        <div role="status"><Outcome/></div>
      </div>
    </div>
  </Chapter>
}

view AmountForm() {
  <form on.submit={add_draft()}>
    <label>
      if @is_complete { "That's all twenty" } else { "Amount {@amounts.size + 1} of {wanted}" }
      <input
        inputmode="decimal"
        autocomplete="off"
        maxlength="24"
        readonly={@is_complete}
        placeholder={
          if @is_complete { "Remove one to change it" } else { "Type one, and press Enter" }
        }
        aria-invalid={@refusal is not none}
        value={edit @draft}
        on.input={@refusal = none}
      />
    </label>
    <button class="primary" disabled={@is_complete}>"Add"</button>
    if @refusal is some(refusal) { <p class="danger" role="alert">{refusal.message}</p> }
  </form>
}

view Slots() {
  <ol class="slots" aria-label="Your invented amounts" tabindex="-1">
    for index, amount in @amounts key index {
      <li>
        <button class="plain" aria-label="Remove {amount.written()}" on.click={remove(index)}>
          <Written amount={amount}/>
          <Icon name={icons.x}/>
        </button>
      </li>
    }
    for index in @amounts.size..wanted { <li class="vacant" aria-hidden="true">"{index + 1}"</li> }
  </ol>
}

view Outcome() {
  if @is_complete {
    <p class="lesson">
      "A 1 leads " <strong>"{@counts.of(1)} of these twenty"</strong> ". Among amounts that have "
      "grown, it leads about 6 in twenty, and a 9 leads about 1. That lopsided pattern is "
      "Benford's law."
    </p>
    <p class="muted">
      "There's no verdict on yours. Twenty amounts can fall almost any way by luck, and this page "
      "wants {verdict.fewest_amounts} before it judges."
    </p>
  } else {
    <p class="muted">
      "Each amount is filed under its first digit that isn't a zero. Add "
      "{wanted - @amounts.size} more to see how grown amounts compare."
    </p>
  }
}
