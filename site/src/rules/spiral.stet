// Where an amount goes on the wheel. Its logarithm is a number of laps, clockwise from the top, so
// the fraction gives its angle and its first digit. Larger amounts are further from the center.
import math { tau }

const inner_radius = 46.0
const outer_radius = 196.0
const steps = 720

pub data Point { x: F64, y: F64 }

pub fn Point.written(self) -> Text { "{@x.to_fixed(1)} {@y.to_fixed(1)}" }

pub fn polar(laps: F64, radius: F64) -> Point {
  angle = laps.floor_mod(1.0) * tau
  Point { x: radius * angle.sin(), y: -radius * angle.cos() }
}

// The logarithm that's in the direction of this point, and within half a lap of `near`.
pub fn Point.log_near(self, near: F64) -> F64 {
  turn = @x.atan2(-@y) / tau
  near + (turn - near + 0.5).floor_mod(1.0) - 0.5
}

// The logarithms at the spiral's inner and outer ends.
pub data Spiral { low: F64, high: F64 }

// The shortest spiral of whole laps that holds all of these.
pub fn around(logs: [F64]) -> Spiral {
  low = (logs.min() else 0.0).floor()
  Spiral { low, high: max((logs.max() else 0.0).floor() + 1.0, low + 2.0) }
}

pub fn Spiral.lap_width(self) -> F64 { (outer_radius - inner_radius) / (@high - @low) }

// `drift` moves the point off the line, by that part of the way to the next lap.
pub fn Spiral.point(self, log: F64, drift: F64 = 0.0) -> Point {
  polar(log, inner_radius + (log.clamp(@low, @high) - @low + drift) * @lap_width())
}

pub fn Spiral.path(self) -> Text {
  points = List.filled_by(steps + 1, i => @point(@low + (@high - @low) * F64(i) / F64(steps)))
  "M" + points.map(point => point.written()).join("L")
}
