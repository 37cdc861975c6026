// The number wheel. Its children are drawn on it, with the origin at its center.
import ../rules/amount { Digit }
import ../rules/benford
import ../rules/spiral { Point, Spiral, polar }

const half_width = 260.0
const rim_radius = 222.0
const numeral_radius = 241.0

pub view Wheel(track: Spiral, label: Str, children: view(), ...svg) {
  <svg
    viewBox="{-half_width} {-half_width} {2.0 * half_width} {2.0 * half_width}"
    role="img"
    aria-label={label}
    ...
  >
    <circle class="disc" r={half_width}/>
    for digit in benford.digits { <Wedge digit={digit}/> }
    <path class="track" d={track.path()}/>
    children()
    <LapLabels track={track}/>
  </svg>
}

// Where the pointer is, for a handler that's on the wheel.
pub fn pointed_at(event: PointerEvent) -> Point {
  scale = 2.0 * half_width / event.width
  Point { x: event.x * scale - half_width, y: event.y * scale - half_width }
}

view Wedge(digit: Digit) {
  (from, to) = (F64(digit).log10(), F64(digit + 1).log10())
  start = polar(from, rim_radius).written()
  arc = "A{rim_radius} {rim_radius} 0 0 1 {polar(to, rim_radius).written()}"
  numeral = polar((from + to) / 2.0, numeral_radius)

  <g class="digit-{digit}">
    <path class="wedge" d="M0 0L{start}{arc}Z"/>
    <path class="rim" d="M{start}{arc}"/>
    <text class="numeral" x={numeral.x} y={numeral.y}>"{digit}"</text>
  </g>
}

// Names the powers of ten, where the spiral crosses the top. A crowded spiral skips some.
view LapLabels(track: Spiral) {
  first = (track.low - 0.001).ceil().to_int_clamped(-9999, 9999)
  last = (track.high + 0.001).floor().to_int_clamped(-9999, 9999)

  for power in first..=last {
    if (power - first) % ((last - first) / 10 + 1) != 0 { continue }
    <text class="lap" x="4" y={track.point(F64(power)).y - 9.0}>{power_of_ten(power)}</text>
  }
}

fn power_of_ten(power: Int) -> Text {
  match power {
    -2 => "0.01"
    -1 => "0.1"
    0..=5 => 10.pow(power).with_commas()
    6..=8 => "{10.pow(power - 6)}m"
    9..=11 => "{10.pow(power - 9)}bn"
    else => "10^{power}"
  }
}
