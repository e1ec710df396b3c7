// The nest as it's seen from above, in a square of 100 with the egg at its middle.
import math { tau }
import ../rules/moves { Spot }
import ../rules/nest { Place, hour_of, is_inner, place_count }

pub data Point { x: F64, y: F64 }

// The distance between the middles of two places that touch.
const spacing = 18.6

pub fn middle_of(place: Place) -> Point {
  hour = hour_of(place)
  reach = spacing * if is_inner(place) { 1.0 } else if hour % 2 == 0 { 2.0 } else { F64(3).sqrt() }
  angle = tau * F64(hour) / 12.0
  Point { x: 50.0 + reach * angle.sin(), y: 50.0 - reach * angle.cos() }
}

// The jar stands in a corner, clear of the twigs.
pub const jar_middle = Point { x: 91.5, y: 90.0 }

fn Point.is_on(self, middle: Point) -> Bool { (@x - middle.x).hypot(@y - middle.y) < spacing / 2.0 }

// What's under a point, or none if that's on the egg or off the nest.
pub fn spot_at(point: Point) -> Spot? {
  for place in 0..place_count {
    if point.is_on(middle_of(place)) { return :place(place) }
  }

  if point.is_on(jar_middle) { :jar } else { none }
}

const twig_colors: List<Literal> = ["#6b4630", "#8a5c38", "#4d3128", "#a97845", "#5c3b2b"]

// The twigs are scattered by arithmetic, so that the nest looks the same each time it's drawn.
pub view Twigs() {
  <circle cx="50" cy="50" r="46" fill="#2a1a20"/>
  <g fill="none" stroke-linecap="round">
    for twig in 0..130 {
      is_rim = twig >= 46
      radius = if is_rim { 42 + twig * 7 % 6 } else { 11 + twig * 13 % 31 }
      <path
        transform="translate(50 50) rotate({twig * 137})"
        d="M{-radius / 3} {2 - radius + twig % 3}Q0 {-radius - 3} {radius / 3} {1 - radius + twig % 4}"
        stroke={twig_colors[twig % twig_colors.size]}
        stroke-width={0.6 + F64(twig % 3) * 0.3}
        opacity={if is_rim { 1.0 } else { 0.3 }}
      />
    }
  </g>
}

// The egg stands on the origin, and is 16 high.
pub view Egg() {
  <path
    fill="#ffe9c2"
    d="M0 -16C4 -16 6.4 -9.5 6.4 -6A6.4 6 0 0 1 -6.4 -6C-6.4 -9.5 -4 -16 0 -16Z"
  />
  <path
    d="M-2 -11h0M2.6 -8h0M-3.4 -5h0M1 -3h0M1.4 -13h0"
    stroke="#f0a04b"
    stroke-width="1.2"
    stroke-linecap="round"
  />
}
