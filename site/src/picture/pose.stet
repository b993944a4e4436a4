// The rules move a dancer in jumps, so she's drawn in a pose that glides after her spot.
import math { pi, tau }
import ../rules/green { Spot }
import ../rules/tether
import ./camera
import ./point { Point }

// How far she goes for each skip, in centimeters.
const skip_length = 75.0
const arm_length = 30.0

pub data Pose {
  angle: F64,
  radius: F64,
  // How fast she's going round, in centimeters a second.
  speed: F64 = 0.0,
  // Where she is in a pair of skips, in radians.
  gait: F64 = 0.0,
}

pub fn Pose.at(spot: Spot) -> Pose {
  Pose { angle: camera.angle_of(spot.bearing), radius: F64(spot.radius) }
}

pub fn Pose.glide(edit self, spot: Spot, seconds: F64) {
  if seconds <= 0.0 { return }
  share = easing(14.0, seconds)
  swing = camera.shortest_turn(camera.angle_of(spot.bearing) - @angle) * share
  @angle += swing
  @radius += (F64(spot.radius) - @radius) * share
  @speed += (swing * @radius / seconds - @speed) * easing(9.0, seconds)
  @gait = (@gait + min(@speed.abs(), 300.0) * seconds * pi / skip_length).floor_mod(tau)
}

// The share of a gap to close in this time, so that things glide alike at any frame rate.
fn easing(rate: F64, seconds: F64) -> F64 { 1.0 - (-rate * seconds).exp() }

// From 0 when she's standing to 1 when she's skipping.
pub fn Pose.vigor(self) -> F64 { min(@speed.abs() / 110.0, 1.0) }

pub fn Pose.hop(self) -> F64 { @gait.sin().abs() * @vigor() * 9.0 }

// `turn` is how far the viewer has turned the pole, and the green with it.
pub fn Pose.feet(self, turn: F64) -> Point { camera.on_ground(@angle + turn, @radius) }

// She holds her ribbon out on the side that's toward the pole.
pub fn Pose.arm(self, turn: F64) -> Point {
  side = ((@angle + turn).sin() * 4.0).clamp(-1.0, 1.0)
  Point { x: -side * arm_length, y: -F64(tether.hand_height) }
}

pub fn Pose.hand(self, turn: F64) -> Point { @feet(turn) + @arm(turn) - Point { y: @hop() } }

// From -1 when she's heading left across the picture to 1 when she's heading right.
pub fn Pose.heading(self, turn: F64) -> F64 { @speed.sign() * @vigor() * (@angle + turn).cos() }
