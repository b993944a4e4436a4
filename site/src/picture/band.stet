// The outline of a loose ribbon, which narrows wherever it twists from one face to the other.
import ./cloth { Cloth, along, segments }
import ./point { Point, strip_between }

const width = 10.0

// These are SVG paths: all of the ribbon, and the parts where its bright face shows.
pub data Band { whole: Text, face: Text }

// `root` is half of the edge by which it joins the sleeve.
pub fn band_of(cloth: Cloth, root: Point) -> Band {
  points = cloth.points()
  var left = List<Point>(), right = List<Point>(), bright = List<Point>()
  for joint, point in points {
    direction = points[min(joint + 1, segments)] - points[max(joint - 1, 0)]
    showing = twist(along(joint), cloth.phase).cos()
    gathered = min(1.0, 0.6 + along(joint) * 2.5)
    var across = direction.normal() * (width / 2.0 * gathered * (0.25 + 0.75 * showing.abs()))
    if joint == 0 {
      across = if root.x < 0.0 { root * -1.0 } else { root }
    }

    left.push(point - across)
    right.push(point + across)

    // The bright face rolls over to one edge as the ribbon turns away.
    bright.push(point + across * (showing * 2.5 + 0.5).clamp(-1.0, 1.0))
  }

  Band { whole: strip_between(left, right), face: strip_between(left, bright) }
}

// A ribbon leaves the pole flat, and has turned about once by the time it reaches the hand.
fn twist(distance: F64, phase: F64) -> F64 {
  distance * distance * (6.3 + 1.2 * (phase * 0.45 - distance * 3.0).sin())
}
