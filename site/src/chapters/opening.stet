import icons { Icon }
import ../parts/cloud { Cloud }
import ../rules/growth
import ../rules/scene { Scene }
import ../rules/spiral { Spiral }

pub view Opening() {
  live dots = growth.grown_ledger().map(cents => scene.dot(growth.as_amount(cents)))
  var has_grown = false

  // The invoices begin on one spot, and unwind into place as the page opens.
  task unwind {
    await sleep(200ms)
    @has_grown = true
  }

  live shown = if @has_grown { @dots } else { @dots.map(dot => scene.Dot { ..dot, log: 0.5 }) }

  <header class="pair">
    <div class="words">
      <p class="kicker">"Benford's law, for your first year-end"</p>
      <h1>"Why " <em>"Ones"</em> " Come First"</h1>
      <p class="standfirst">
        "In a typical ledger, about three amounts in ten begin with a 1, and fewer than one in twenty "
        "with a 9. You've been told to check. Here's why it happens, and why an odd pattern can "
        "have an innocent cause."
      </p>
      <div class="row">
        <a class="button primary" href="#invent">
          "Try to fake a ledger" <Icon name={icons.arrow_down}/>
        </a>
        <a class="button ghost" href="#audit">"Skip to your own amounts"</a>
      </div>
    </div>
    <Cloud
      scene={Scene { track: Spiral { low: 0.5, high: 4.5 }, dots: @shown }}
      label="A thousand invoices, spread round a wheel on which 1 has the widest slice"
      glide_time={2500ms}
    />
  </header>
}
