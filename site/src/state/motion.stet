// What moves in the picture. None of it affects the plait.
import math { tau }
import ../picture/camera
import ../picture/cloth { Cloth }
import ../picture/point { Point }
import ../picture/pose { Pose, easing }
import ../rules/tether
import ./dance

// How far the pole has been turned for inspection, in radians.
pub var turn = 0.26

// Where each ribbon leaves the sleeve, in places round the pole and rows down it.
live woven_ends = List.filled_by(dance.green.spots.size, ribbon => Point {
  x: F64(ribbon + dance.green.plait.shift(ribbon)),
  y: F64(dance.green.plait.depth(ribbon)),
})

pub var poses = List<Pose>()
pub var cloths = List<Cloth>()

// These glide after the woven ends.
var ties = List<Point>()

task animate {
  restart on dance.green.spots.size

  breeze = if Window.matches_media("(prefers-reduced-motion: reduce)") { 0.0 } else { 1.0 }
  take_places()
  var last_frame = await Window.next_frame()
  loop {
    now = await Window.next_frame()

    // A hidden tab gets no frames, so a long gap counts as a short one.
    advance(breeze, min(now - last_frame, 100.0) / 1000.0)
    last_frame = now
  }
}

fn take_places() {
  @poses = dance.green.spots.map(Pose.at)
  @ties = @woven_ends
  @cloths = List.filled_by(
    @poses.size,
    dancer => Cloth(top_of(dancer), @poses[dancer].hand(@turn), sag_of(dancer), F64(dancer) * 2.4),
  )
}

fn advance(breeze: F64, seconds: F64) {
  for dancer, spot in dance.green.spots {
    @poses[dancer].glide(spot, seconds)
    @ties[dancer] += (@woven_ends[dancer] - @ties[dancer]) * easing(30.0, seconds)
    (top, hand, sag) = (top_of(dancer), @poses[dancer].hand(@turn), sag_of(dancer))
    @cloths[dancer].advance(top, hand, sag, breeze, seconds)
  }
}

// This is drawn in a little, so that a ribbon at the side of the pole doesn't jut out from it.
fn top_of(ribbon: Size) -> Point {
  tie = @ties[ribbon]
  top = camera.on_pole(tie.x * tau / F64(@ties.size) + @turn, tie.y)
  Point { x: top.x * 0.86, y: top.y - 2.0 }
}

fn sag_of(dancer: Size) -> F64 {
  depth = dance.green.plait.depth(dancer)
  span = @poses[dancer].radius.hypot(F64(tether.fall(depth)))
  cloth.sag_of(F64(tether.ribbon_left(depth)), span)
}

// The dancers on the near or the far side of the pole, in the order to draw them.
pub fn back_to_front(is_near: Bool) -> List<Size> {
  var dancers = List<Size>()
  for dancer, pose in @poses {
    if (pose.feet(@turn).y > 0.0) == is_near { dancers.push(dancer) }
  }

  dancers.sorted_by(dancer => @poses[dancer].feet(@turn).y)
}
