// The loose length of a ribbon. It's a string that carries waves, and settles toward the curve that
// gravity, the breeze and its dancer's speed would give it.
import ./point { Point }

pub const segments = 24

// Waves would blow up if they could cross a whole segment in one step.
const longest_step = 0.003

pub type Cloth {
  pub readonly top: Point,
  pub readonly hand: Point,
  // How far each joint is from the straight line between the two ends.
  offsets: List<Point>,
  velocities: List<Point>,
  // How far its middle can hang from that line. It's 0 when the ribbon is taut.
  sag: F64,
  // How far its ripples have run, in radians.
  pub readonly phase: F64,
  // The joint that's being plucked, and where it's being pulled to.
  pinch: (Int, Point)? = none,
  // This is 1 just after a pluck, and fades to 0.
  ringing: F64 = 0.0,
}

pub fn Cloth.new(top: Point, hand: Point, sag: F64, phase: F64) -> Cloth {
  offsets = List.filled_by(segments + 1, joint => Point { y: sag * arch(joint) })
  Cloth { top, hand, offsets, velocities: List.filled(segments + 1, Point {}), sag, phase }
}

// A parabola of this length would sag farther, but the air holds a light ribbon up.
pub fn sag_of(length: F64, span: F64) -> F64 {
  0.6 * (3.0 / 8.0 * span * max(0.0, length - span)).sqrt()
}

pub fn along(joint: Int) -> F64 { F64(joint) / F64(segments) }

// This is 0 at each end and 1 in the middle.
fn arch(joint: Int) -> F64 { 4.0 * along(joint) * (1.0 - along(joint)) }

fn Cloth.on_line(self, joint: Int) -> Point { @top + (@hand - @top) * along(joint) }

pub fn Cloth.points(self) -> List<Point> {
  List.filled_by(segments + 1, joint => @on_line(joint) + @offsets[joint])
}

pub fn Cloth.nearest_joint(self, point: Point) -> Int {
  points = @points()
  var nearest = 1
  for joint in 2..segments {
    if (points[joint] - point).length() < (points[nearest] - point).length() { nearest = joint }
  }

  nearest
}

pub fn Cloth.distance_to(self, point: Point) -> F64 {
  (@points()[@nearest_joint(point)] - point).length()
}

pub fn Cloth.pull(edit self, joint: Int, to: Point) { @pinch = (joint, to) }

// A ribbon that was only touched gets a flick, so that it rings too.
pub fn Cloth.pluck(edit self) {
  if @pinch is none {
    for joint in 1..segments {
      @velocities[joint] = (@hand - @top).normal() * (900.0 * arch(joint))
    }
  }

  (@pinch, @ringing) = (none, 1.0)
}

// Moves the two ends, and lets some time pass. `breeze` goes from 0 to 1.
pub fn Cloth.advance(edit self, top: Point, hand: Point, sag: F64, breeze: F64, seconds: F64) {
  if seconds <= 0.0 { return }
  velocity = ((hand - @hand) / seconds).limited_to(400.0)
  (@top, @hand, @sag) = (top, hand, sag)
  @ringing = max(0.0, @ringing - seconds / 1.5)
  @phase += seconds * (2.2 * breeze + velocity.length() / 40.0)

  rest = List.filled_by(segments + 1, joint => @resting_offset(joint, velocity, breeze))
  steps = (seconds / longest_step).ceil()
  for _ in 0..steps.to_int_clamped() { @vibrate(rest, seconds / steps) }
}

fn Cloth.resting_offset(self, joint: Int, velocity: Point, breeze: F64) -> Point {
  gust = Point { x: breeze * 0.3 * (@phase * 0.35).sin(), y: 1.0 }
  trailing = velocity * (-0.009 * along(joint))
  flutter = (0.07 * breeze + velocity.length() / 2400.0) * (along(joint) * 11.0 - @phase).sin()
  billow = (gust + trailing).limited_to(1.5) + (@hand - @top).normal() * flutter
  billow * (@sag * arch(joint))
}

fn Cloth.vibrate(edit self, rest: [Point], seconds: F64) {
  // Waves run faster in a tighter ribbon. This is in segments a second.
  wave_speed = F64(segments) * (2.2 + 3.0 * max(0.0, 1.0 - @sag / 30.0) + 7.0 * @ringing)
  drag = if @pinch is none { 6.0 - 2.5 * @ringing } else { 16.0 }
  for joint in 1..segments {
    pull = (bend(@offsets, joint) - bend(rest, joint)) * (wave_speed * wave_speed)

    // Friction within the cloth smooths out the sharp kink that a pluck leaves.
    friction = bend(@velocities, joint) * 40.0 - @velocities[joint] * drag
    @velocities[joint] += (pull + friction) * seconds
  }

  for joint in 1..segments { @offsets[joint] += @velocities[joint] * seconds }
  if @pinch is some((joint, point)) {
    // It only comes as far as its slack allows.
    @offsets[joint] = (point - @on_line(joint)).limited_to((20.0 + 2.0 * @sag) * arch(joint).sqrt())
    @velocities[joint] = Point {}
  }
}

fn bend(curve: [Point], joint: Int) -> Point {
  curve[joint - 1] + curve[joint + 1] - curve[joint] * 2.0
}
