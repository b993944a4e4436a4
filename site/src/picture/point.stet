// A place or a movement in the picture, with y pointing down.
pub data Point { x: F64 = 0.0, y: F64 = 0.0 }
pub Point is vector

pub fn Point.length(self) -> F64 { (@x * @x + @y * @y).sqrt() }

// The form that an SVG path or transform takes.
pub fn Point.svg(self) -> Text { "{@x.to_fixed(1)} {@y.to_fixed(1)}" }

pub fn Point.limited_to(self, length: F64) -> Point {
  if @length() <= length { self } else { self * (length / @length()) }
}

// A step of length 1, at right angles to this one.
pub fn Point.normal(self) -> Point { Point { x: @y, y: -@x } / max(@length(), 0.000001) }

pub fn line_through(points: [Point]) -> Text { "M" + points.map(point => point.svg()).join("L") }

// The closed path between two edges that run the same way.
pub fn strip_between(left: [Point], right: [Point]) -> Text {
  line_through(left + right.reversed()) + "z"
}
