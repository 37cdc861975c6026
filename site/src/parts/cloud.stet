// A wheel with a dot for each amount. When the amounts change, the dots glide to their new places.
import ../rules/benford
import ../rules/scene { Scene }
import ../rules/spikes { Spike }
import ../rules/spiral { Point, Spiral }
import ./wheel { Wheel }

pub view Cloud(scene: Scene, label: Str, glide_time: Duration = 900ms, children: view()) {
  var shown = scene

  task glide {
    restart on scene

    earlier = @shown
    if earlier == scene or Window.matches_media("(prefers-reduced-motion: reduce)") {
      @shown = scene
      return
    }

    start = Clock.monotonic()
    loop {
      _ = await Window.next_frame()
      time = F64((Clock.monotonic() - start).ms()) / F64(glide_time.ms())
      if time >= 1.0 { break }
      @shown = scene.arriving_from(earlier, 1.0 - (1.0 - time).powi(3))
    }

    @shown = scene
  }

  <Wheel track={@shown.track} label={label}>
    for digit in benford.digits {
      <path
        class="dots digit-{digit}"
        d={@shown.path(dot => dot.digit == digit and not dot.is_marked)}
      />
    }
    <path class="dots marked" d={@shown.path(dot => dot.is_marked)}/>
    children()
  </Wheel>
}

// Circles the repeated value that does most to cause each spike.
pub view Causes(track: Spiral, spikes: [Spike]) {
  for spike in spikes {
    cause = spike.causes.first() else continue
    label = "{cause.amount.written()} × {cause.count.with_commas()}"
    <Callout at={track.point(cause.amount.log10())} label={label}/>
  }
}

pub view Callout(at: Point, label: Str) {
  <g class="callout" key={label} transform="translate({at.x.round_to(1)} {at.y.round_to(1)})">
    <circle r="16"/>
    <text y="-23">{label}</text>
  </g>
}
