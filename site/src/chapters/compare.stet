// A thousand invoices grow at random, and are set beside the reader's twenty.
import icons { Icon }
import ../parts/chapter { Chapter }
import ../parts/cloud { Cloud }
import ../parts/digit_chart { DigitChart }
import ../parts/play_button { PlayButton }
import ../rules/amount { Amount }
import ../rules/benford
import ../rules/growth { Cents, largest_fall, largest_rise, last_round }
import ../rules/scene { Scene }
import ../rules/spiral { Spiral }
import ./invent

var wants_own_start = false
var seed = growth.usual_seed
var round = 0
var is_playing = false

live has_invented = not invent.amounts.is_empty()
live has_own_start = @wants_own_start and @has_invented

live starts: List<Cents> = if @has_own_start {
  invent.amounts.map(growth.as_cents)
} else {
  [growth.usual_start]
}

live rounds = growth.scatter(@starts, @seed)
live amounts = @rounds[@round].map(growth.as_amount)
live counts = benford.count(@amounts)
live track = track_from(@starts.map(cents => growth.as_amount(cents).log10()))

// There's room for the invoices to shrink by a lap, and to grow by three.
fn track_from(logs: [F64]) -> Spiral {
  Spiral { low: (logs.min() else 0.0).floor() - 1.0, high: (logs.max() else 0.0).floor() + 4.0 }
}

task play {
  run while @is_playing

  while @round < last_round {
    @round += 1

    // Most of the change comes in the first rounds, so those are slower.
    await sleep(if @round <= 8 { 400ms } else { 120ms })
  }

  @is_playing = false
}

fn toggle_playing() {
  if not @is_playing and @round == last_round { @round = 0 }
  @is_playing = not @is_playing
}

fn go_to(round: Int) {
  @is_playing = false
  @round = round.clamp(0, last_round)
}

fn choose_start(is_own: Bool) {
  @wants_own_start = is_own
  go_to(0)
}

pub view Compare() {
  <Chapter part={:compare}>
    view intro() {
      "No real invoice grows so steadily. So take a thousand, and in each round change every one by "
      "its own random percentage, from {largest_fall}% down to {largest_rise}% up. Start them all "
      "on the unlikeliest digit, or on the amounts that you made up."
    }
    <div class="pair">
      <Herd/>
      <div class="stack">
        <Controls/>
        if @has_own_start and invent.amounts.any(growth.is_tiny) {
          <p class="muted" role="note">
            "You have an amount under 0.50. Invoices grow in whole cents, and rounding to cents can "
            "keep such tiny invoices from spreading evenly."
          </p>
        }
        <DigitChart
          counts={@counts}
          label="The thousand"
          yours={if @has_invented { invent.counts } else { none }}
        />
      </div>
    </div>
    <p class="lesson">
      "Wherever they begin, the invoices smear out until they're spread "
      <strong>"evenly round the wheel"</strong>
      ". Each digit then catches as many as its slice is wide. People who invent amounts tend to "
      "use too few 1s and too many middling digits, which is why auditors are told to look."
    </p>
  </Chapter>
}

view Herd() {
  <figure>
    <Cloud
      scene={Scene { track: @track, dots: @amounts.map(amount => scene.dot(amount)) }}
      label="A thousand invoices on the wheel, after {@round.with_noun("round")}"
      glide_time={400ms}
    >
      if @round == 0 and not @has_own_start {
        <cloud.Callout at={@track.point(@amounts[0].log10())} label="All 1,000"/>
      }
      for index, amount in invent.amounts key index { <Ring amount={amount}/> }
    </Cloud>
    <figcaption>
      "Each dot is an invoice. "
      if @has_invented {
        "The white rings are the amounts that you invented."
      } else {
        <button class="link" on.click={invent.fill_up()}>"Borrow twenty invented amounts"</button>
        " to compare."
      }
    </figcaption>
  </figure>
}

view Ring(amount: Amount) {
  at = @track.point(amount.log10())

  <circle class="ring" cx={at.x.round_to(1)} cy={at.y.round_to(1)} r="6"/>
}

view Controls() {
  <div class="sheet">
    <div class="row">
      <div class="segmented" role="group" aria-label="Where the invoices start">
        <button aria-pressed={not @has_own_start} on.click={choose_start(false)}>
          "All at $95"
        </button>
        <button
          aria-pressed={@has_own_start}
          disabled={not @has_invented}
          on.click={choose_start(true)}
        >
          "On your amounts"
        </button>
      </div>
      <button class="ghost end" disabled={@round == 0} on.click={@seed = Random.below(1_000_000)}>
        <Icon name={icons.dices}/> "Roll again"
      </button>
    </div>
    <div class="transport">
      <label>
        "Round {@round} of {last_round}"
        <input
          type="range"
          aria-label="Round"
          min="0"
          max={last_round}
          value={@round}
          on.input={go_to(value)}
        />
      </label>
      <PlayButton is_playing={@is_playing} label="Grow them all" on.press={toggle_playing()}/>
    </div>
  </div>
}
