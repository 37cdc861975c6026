// One invoice grows by the same percentage each year, and so goes round the wheel in equal steps.
import ../parts/chapter { Chapter }
import ../parts/digit_chart { DigitChart }
import ../parts/play_button { PlayButton }
import ../parts/wheel { Wheel }
import ../parts/written { Written }
import ../rules/benford
import ../rules/growth { Rate }
import ../rules/spiral { Spiral, polar }

const track = Spiral { low: 2.0, high: 5.0 }
const time_for_three_laps = 15s

var rate: Rate = 10
var year = 0
var is_playing = false
var is_dragging = false

live amounts = growth.yearly_amounts(@rate)
live last_year = @amounts.size - 1
live so_far = @amounts[..@year + 1].list()
live current = @amounts[@year]

task play {
  run while @is_playing

  while @year < @last_year {
    await sleep(time_for_three_laps / @amounts.size)
    @year = min(@year + 1, @last_year)
  }

  @is_playing = false
}

fn toggle_playing() {
  if not @is_playing and @year == @last_year { @year = 0 }
  @is_playing = not @is_playing
}

fn go_to(year: Int) {
  @is_playing = false
  @year = year.clamp(0, @last_year)
}

fn year_nearest(log: F64) -> Int { @amounts.find_min_by(it => (it.log10() - log).abs()) else 0 }

// The hand stays where it is, and it's the number of years to get there that changes.
fn set_rate(rate: Rate) {
  log = @current.log10()
  @rate = rate
  @year = year_nearest(log)
}

fn turn_hand(event: PointerEvent) {
  go_to(year_nearest(wheel.pointed_at(event).log_near(@current.log10())))
}

fn grab_hand(event: PointerEvent) {
  if event.button != 0 { return }
  @is_dragging = true

  // A finger may only be starting to scroll the page.
  if not event.touch { turn_hand(event) }
}

pub view Grow() {
  <Chapter part={:grow}>
    view intro() {
      "Real amounts aren't picked. They're multiplied, by price rises, quantities and tax. On this "
      "wheel, the same percentage is always the same step, and one lap makes an amount ten times "
      "as large. Drag the hand round, or let it run."
    }
    <div class="pair">
      <Dial/>
      <div class="stack">
        <Controls/>
        <DigitChart
          counts={benford.count(@so_far)}
          label="Years spent on each first digit"
          unit={:count}
        />
      </div>
    </div>
    <p class="lesson">
      "To get from 100 to 200, an invoice has to " <strong>"double"</strong> ". To get from 900 to "
      "1,000, it needs only " <strong>"11% more"</strong> ". So the 1s take up 30.1% of the wheel "
      "and the 9s just 4.6%, on every lap. Those slices are Benford's law."
    </p>
  </Chapter>
}

view Dial() {
  live knob = track.point(@current.log10())
  live tip = polar(@current.log10(), 219.0)

  <Wheel
    class="dial"
    track={track}
    label="A number wheel, with its hand at {@current.written()} among the {@current.first}s"
    on.pointerdown={grab_hand(event)}
    on.pointermove={if @is_dragging { turn_hand(event) }}
    on.pointerup={@is_dragging = false}
    on.pointercancel={@is_dragging = false}
  >
    for index, amount in @so_far key index {
      at = track.point(amount.log10())
      <circle
        class="footprint digit-{amount.first}"
        cx={at.x.round_to(1)}
        cy={at.y.round_to(1)}
        r="4.5"
      />
    }
    <path class="hand" d="M0 0L{@tip.written()}"/>
    <circle class="hub" r="5"/>
    <circle
      class="knob digit-{@current.first}"
      cx={@knob.x.round_to(1)}
      cy={@knob.y.round_to(1)}
      r="11"
    />
  </Wheel>
}

view Controls() {
  <div class="sheet">
    <div class="headline">
      <p class="price">"$" <Written amount={@current}/></p>
      <PlayButton is_playing={@is_playing} label="Let it grow" on.press={toggle_playing()}/>
    </div>
    <div class="sliders">
      <label>
        "After {@year.with_noun("year")}"
        <input
          type="range"
          aria-label="Years"
          min="0"
          max={@last_year}
          value={@year}
          on.input={go_to(value)}
        />
      </label>
      <label>
        "At {@rate}% a year"
        <input
          type="range"
          aria-label="Yearly rise"
          min="2"
          max="30"
          value={@rate}
          on.input={set_rate(value)}
        />
      </label>
    </div>
  </div>
}
