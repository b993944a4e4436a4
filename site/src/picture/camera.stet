// Where things on the green appear in the picture. Its units are centimeters, and its origin is the
// foot of the pole. Angles are in radians, counterclockwise from the side that faces the viewer.
import math { pi, tau }
import ../rules/green { Spot, ticks_per_turn }
import ../rules/tether { pole_height, row_height }
import ./point { Point }

const left = -520.0
const top = -620.0
const width = 1040.0
const height = 850.0
pub const view_box = "{left} {top} {width} {height}"

// The viewer looks down a little, so a circle on the ground is this much as high as it's wide.
pub const tilt = 0.4

pub const pole_radius = 21.0

pub fn angle_of(ticks: Int) -> F64 { F64(ticks) * tau / F64(ticks_per_turn) }

pub fn on_ground(angle: F64, radius: F64) -> Point {
  Point { x: radius * angle.sin(), y: radius * angle.cos() * tilt }
}

// The same turn, made by the shorter way round.
pub fn shortest_turn(angle: F64) -> F64 { (angle + pi).floor_mod(tau) - pi }

// A point on the pole, some rows down from the top. That's nearer the viewer's eye level than the
// ground is, so its circles look flatter.
pub fn on_pole(angle: F64, rows: F64) -> Point {
  rise = F64(pole_height) - rows * F64(row_height)
  Point { x: pole_radius * angle.sin(), y: pole_radius * angle.cos() * tilt / 2.0 - rise }
}

// The spot on the ground at a point of the picture. Right by the pole there's none, since the
// slightest move would swing its bearing round.
pub fn spot_at(point: Point, turn: F64) -> Spot? {
  (x, y) = (point.x, point.y / tilt)
  if x.hypot(y) < 2.0 * pole_radius { return none }
  ticks = ((x.atan2(y) - turn) / angle_of(1)).round().to_int_clamped()
  Spot { bearing: ticks.floor_mod(ticks_per_turn), radius: x.hypot(y).round().to_int_clamped() }
}

// The picture is centered in a frame of this many pixels, as large as will fit.
pub fn from_pixels(pixel: Point, frame_width: F64, frame_height: F64) -> Point {
  scale = min(frame_width / width, frame_height / height)
  from_middle = pixel - Point { x: frame_width, y: frame_height } / 2.0
  from_middle / scale + Point { x: left + width / 2.0, y: top + height / 2.0 }
}
