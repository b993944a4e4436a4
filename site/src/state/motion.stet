// What moves in the picture. None of it affects the plait.
import ../picture/pose { Pose }
import ./dance

// How far the pole has been turned for inspection, in radians.
pub var turn = 0.26
pub var poses = dance.green.spots.map(Pose.at)

// The dancers on the near or the far side of the pole, in the order to draw them.
pub fn back_to_front(is_near: Bool) -> List<Size> {
  var dancers = List<Size>()
  for dancer, pose in @poses {
    if (pose.feet(@turn).y > 0.0) == is_near { dancers.push(dancer) }
  }

  dancers.sorted_by(dancer => @poses[dancer].feet(@turn).y)
}
