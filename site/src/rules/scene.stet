// Many amounts on the wheel, as dots.
import ./amount { Amount, Digit }
import ./spiral { Spiral }

pub data Dot { log: F64, digit: Digit, is_marked: Bool = false }

pub fn dot(amount: Amount, is_marked: Bool = false) -> Dot {
  Dot { log: amount.log10(), digit: amount.first, is_marked }
}

pub data Scene { track: Spiral, dots: List<Dot> }

const most_dots = 1500

// A scene of any amounts at all. From a long list it takes an even sample, in order of size.
pub fn sample(amounts: [Amount], marked: [Amount]) -> Scene {
  in_order = amounts.sorted()
  size = min(amounts.size, most_dots)
  chosen = List.filled_by(size, i => in_order[(2 * i + 1) * amounts.size / (2 * size)])
  dots = chosen.map(amount => dot(amount, is_marked: marked.has(amount)))

  // The spiral fits all but the last 1% at each end, so that a stray amount can't squash it.
  tail = size / 100
  Scene { track: spiral.around(dots[tail..size - tail].map(it => it.log)), dots }
}

// This scene as it looks part of the way from an earlier one. Dots travel along the spiral.
pub fn Scene.arriving_from(self, earlier: Scene, progress: F64) -> Scene {
  var dots = @dots
  for index in 0..min(dots.size, earlier.dots.size) {
    dots[index].log = between(earlier.dots[index].log, dots[index].log, progress)
  }

  low = between(earlier.track.low, @track.low, progress)
  Scene { track: Spiral { low, high: between(earlier.track.high, @track.high, progress) }, dots }
}

fn between(from: F64, to: F64, progress: F64) -> F64 { from + (to - from) * progress }

// An SVG path with a stroke of no length at each chosen dot. A round cap makes each a circle, and
// one path is far quicker to draw than a thousand elements.
pub fn Scene.path(self, is_chosen: fn(Dot) -> Bool) -> Text {
  var path = ""
  for index, one in @dots {
    if is_chosen(one) {
      path.add("M{@track.point(one.log, drift: drift(index)).written()}h0")
    }
  }

  path
}

// Equal amounts would hide each other, so each dot keeps to a lane of its own within the lap. The
// golden ratio spreads the lanes evenly.
fn drift(index: Int) -> F64 { ((F64(index) * 0.618034 + 0.5).floor_mod(1.0) - 0.5) * 0.6 }
