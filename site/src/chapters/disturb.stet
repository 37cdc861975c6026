// The grown ledger meets a new currency, a monthly fee and an approval limit.
import ../parts/chapter { Chapter }
import ../parts/cloud { Cloud }
import ../parts/digit_chart { DigitChart }
import ../parts/verdict_card { VerdictCard }
import ../rules/findings { Findings }
import ../rules/growth
import ../rules/habits { Billing, Currency, Dollars, Fee, Habits, fee_lines }
import ../rules/scene { Scene }
import ../rules/spiral { Spiral }
import ../rules/wording

const limits: List<Dollars> = [250, 500, 1000, 2500, 5000]

var currency = Currency.dollars
var has_fee = false
var fee_dollars: Dollars = 79
var billing = Billing.separately
var has_limit = false
var limit_dollars: Dollars = 500

live invoices = growth.grown_ledger()
live fee: Fee? = if @has_fee { Fee { dollars: @fee_dollars, billing: @billing } } else { none }
live limit: Dollars? = if @has_limit { @limit_dollars } else { none }
live lines = Habits { currency: @currency, fee: @fee, limit: @limit }.apply(@invoices)
live found = findings.examine(@lines.map(line => line.amount))

// The spiral turns with the currency, so that the dots are seen to turn and not to grow.
live track = Spiral { low: @currency.laps(), high: @currency.laps() + 5.0 }

fn examine_alone(habit: Habits) -> Findings {
  findings.examine(habit.apply(@invoices).map(line => line.amount))
}

pub view Disturb() {
  <Chapter part={:disturb}>
    view intro() {
      "Here are a thousand fully grown invoices, and every one is honest. Now run the business as "
      "businesses are run. Before each change, guess whether the pattern will survive it."
    }
    <div class="pair">
      <Ledger/>
      <div class="stack">
        <div class="sheet controls"><CurrencyControl/> <FeeControl/> <LimitControl/></div>
        <DigitChart
          counts={@found.counts}
          label="{@lines.size.with_commas()} invoices in {@currency.name}"
        />
      </div>
    </div>
    <div class="pair from-top">
      <Lessons/>
      <VerdictCard findings={@found}>
        for check in wording.checks(@found) {
          if not check.is_met { <p class="muted">{check.detail}</p> }
        }
      </VerdictCard>
    </div>
  </Chapter>
}

view Ledger() {
  live touched = @lines.count(line => line.is_touched)

  <figure>
    <Cloud
      scene={Scene {
        track: @track,
        dots: @lines.map(it => scene.dot(it.amount, is_marked: it.is_touched)),
      }}
      label="The honest ledger on the wheel, in {@currency.name}"
    >
      <cloud.Causes track={@track} spikes={@found.spikes}/>
      if @limit is some(limit) {
        <cloud.Callout at={@track.point(F64(limit).log10() + @currency.laps())} label="The limit"/>
      }
    </Cloud>
    <figcaption>
      if @touched == 0 {
        "Each dot is an invoice."
      } else {
        "The {@touched} white dots are fees, or orders that were cut to fit."
      }
    </figcaption>
  </figure>
}

view CurrencyControl() {
  <div class="habit">
    <span>"Keep the books in"</span>
    <div class="segmented" role="group" aria-label="Currency">
      for choice in Currency.all {
        <button
          aria-label={choice.label}
          aria-pressed={choice == @currency}
          on.click={@currency = choice}
        >
          {choice.symbol}
        </button>
      }
    </div>
  </div>
}

// Adjusting a habit turns it on, since the reader must want to see what it does.
view FeeControl() {
  <div class="habit">
    <label><input type="checkbox" role="switch" checked={edit @has_fee}/> "Monthly fee"</label>
    <div class="choices">
      <select aria-label="Size of the fee" value={edit @fee_dollars} on.change={@has_fee = true}>
        for dollars in 9..=99 by 10 { <option value="{dollars}">"${dollars}"</option> }
      </select>
      <select aria-label="How the fee is billed" value={edit @billing} on.change={@has_fee = true}>
        for choice in Billing.all { <option value={choice.name}>{choice.label}</option> }
      </select>
    </div>
  </div>
}

view LimitControl() {
  <div class="habit">
    <label><input type="checkbox" role="switch" checked={edit @has_limit}/> "Approval limit"</label>
    <select
      aria-label="Size of the limit"
      value={edit @limit_dollars}
      on.change={@has_limit = true}
    >
      for dollars in limits {
        <option value="{dollars}">"${dollars.with_commas()} needs a signature"</option>
      }
    </select>
  </div>
}

view Lessons() {
  live converted = if @currency != :dollars { some(Habits { currency: @currency }) } else { none }

  <dl class="lessons">
    <Lesson title="A new currency" habit={@converted}>
      "Every amount is multiplied by {F64(@currency.per_100_dollars) / 100.0}, which only turns the "
      "wheel. An even spread is still even. A spike just moves round with it."
    </Lesson>
    <Lesson title="A monthly fee" habit={@fee.map(fee => Habits { fee })}>
      match @billing {
        :separately => "Ten offices pay the same ${@fee_dollars} each month. A fixed price never grows, so all {fee_lines} invoices land on one spot."
        :added => "Adding isn't multiplying. ${@fee_dollars} barely moves a large invoice, but it sweeps the small ones into a heap."
      }
    </Lesson>
    <Lesson title="An approval limit" habit={@limit.map(limit => Habits { limit })}>
      "Rather than wait for a signature, buyers order less, and openly trim anything under "
      "${(2 * @limit_dollars).with_commas()} until it fits. The amounts crowd just under the limit, and leave a hole above it."
    </Lesson>
  </dl>
}

// What one habit does by itself, whatever else is turned on. It's kept back until that one is
// tried.
view Lesson(title: Str, habit: Habits?, children: view()) {
  live alone = habit.map(it => examine_alone(it))

  <div>
    <dt>
      {title}
      if @alone is some(outcome) {
        <Outcome findings={outcome}/>
      } else {
        <span class="badge">"Try it to find out"</span>
      }
    </dt>
    if habit is not none { <dd>children()</dd> }
  </div>
}

view Outcome(findings: Findings) {
  match findings.verdict {
    :too_few | :too_narrow => <span class="badge">"Alone, it rules out the test"</span>
    :differs => <span class="badge warning">"Alone, it breaks the pattern"</span>
    _ if not findings.spikes.is_empty() => <span class="badge warning">
      "Alone, it leaves a spike"
    </span>
    else => <span class="badge success">"The pattern survives it"</span>
  }
}
