// What moves in the picture. None of it affects the plait.
import math { tau }
import ../picture/band { Band }
import ../picture/cloth { Cloth }
import ../picture/pose { Pose }
import ../picture/sleeve
import ../rules/tether
import ./dance
import ../picture/point { Point }

// How far a button or a key turns the pole.
pub const notch = tau / 24.0

// How far the pole has been turned for inspection, in radians.
pub var turn: F64 = notch

// The green changes with each beat, but these only change with the plait.
pub live ribbons = dance.green.spots.size
live plait = dance.green.plait
pub live pieces = sleeve.pieces_of(@plait, @ribbons)
live woven_ends = sleeve.ends_of(@pieces, @ribbons)

live tops = @woven_ends.map(end => end.wrapped(@ribbons, @turn))

pub var poses = List<Pose>()
var cloths = List<Cloth>()
pub var bands = List<Band>()

pub fn turn_by(angle: F64) { @turn += angle }

// The ribbon that comes nearest to a point, and which of its joints does.
pub fn ribbon_at(point: Point) -> (Size, Int) {
  var nearest: Size = 0
  for ribbon, other in @cloths {
    if other.distance_to(point) < @cloths[nearest].distance_to(point) { nearest = ribbon }
  }

  (nearest, @cloths[nearest].nearest_joint(point))
}

pub fn pull(ribbon: Size, joint: Int, to: Point) { @cloths[ribbon].pull(joint, to) }

// The ribbon may have gone, if the troupe was changed while it was held.
pub fn pluck(ribbon: Size) {
  if ribbon >= @cloths.size { return }
  @cloths[ribbon].pluck()
}

task animate {
  restart on @ribbons

  breeze = if Window.matches_media("(prefers-reduced-motion: reduce)") { 0.0 } else { 1.0 }
  take_places()
  var last_frame = await Window.next_frame()
  loop {
    now = await Window.next_frame()

    // A hidden tab gets no frames, so a long gap counts as a short one.
    advance(breeze, min(now - last_frame, 100.0) / 1000.0)
    last_frame = now
  }
}

fn take_places() {
  @poses = dance.green.spots.map(Pose.at)
  @cloths = List.filled_by(
    @ribbons,
    dancer => Cloth(
      @tops[dancer].middle,
      @poses[dancer].hand(@turn),
      sag_of(dancer),
      F64(dancer) * 2.4,
    ),
  )
  outline_ribbons()
}

fn advance(breeze: F64, seconds: F64) {
  for dancer, spot in dance.green.spots {
    @poses[dancer].glide(spot, seconds)
    (top, hand, sag) = (@tops[dancer].middle, @poses[dancer].hand(@turn), sag_of(dancer))
    @cloths[dancer].advance(top, hand, sag, breeze, seconds)
  }

  outline_ribbons()
}

fn outline_ribbons() {
  @bands = List.filled_by(@ribbons, ribbon => band.band_of(@cloths[ribbon], @tops[ribbon].across))
}

fn sag_of(dancer: Size) -> F64 {
  depth = dance.green.plait.depth(dancer)
  span = @poses[dancer].radius.hypot(F64(tether.fall(depth)))
  cloth.sag_of(F64(tether.ribbon_left(depth)), span)
}

// The dancers on the near or the far side of the pole, in the order to draw them.
pub fn back_to_front(is_near: Bool) -> List<Size> {
  var dancers = List<Size>()
  for dancer, pose in @poses {
    if (pose.feet(@turn).y > 0.0) == is_near { dancers.push(dancer) }
  }

  dancers.sorted_by(dancer => @poses[dancer].feet(@turn).y)
}
