// One dancer walks while the rest stand still.
import ./footwork { stride, ticks_between }
import ./green { Dancer, Green, Spot, elbow_room, ticks_per_turn }
import ./plait { Way }
import ./tether { ribbon_length }
import ./trail { Trail }

// A walker starts to step round someone who's this many ticks away.
const courtesy_ticks = 8

// Walks one beat toward a spot, by the shorter way round. Returns false if a ribbon is too short to
// let her past someone.
pub fn walk_beat(edit trail: Trail, dancer: Dancer, goal: Spot) -> Bool {
  here = copy trail.green.spots[dancer]
  (way, ticks) = shorter_way(here, goal)
  beats_left = max(1, ticks.ceil_div(stride))
  wanted = goal.radius.clamp(0, ribbon_length)
  radius = here.radius + (wanted - here.radius) / beats_left
  footwork.move_to_radius(edit trail, dancer, clear_of_others(trail.green, dancer, radius))

  for _ in 0..min(ticks, stride) {
    if not advance(edit trail, dancer, way) { return false }
  }

  true
}

pub fn shorter_way(from: Spot, to: Spot) -> (Way, Int) {
  ticks = ticks_between(from.bearing, to.bearing, :counterclockwise)
  if ticks <= ticks_per_turn / 2 {
    (:counterclockwise, ticks)
  } else {
    (:clockwise, ticks_per_turn - ticks)
  }
}

// Moves a radius off a neighbor's toes, to whichever side of them it already leans.
fn clear_of_others(green: Green, dancer: Dancer, radius: Int) -> Int {
  for other, spot in green.spots {
    (_, ticks) = shorter_way(green.spots[dancer], spot)
    if other == dancer or ticks > courtesy_ticks { continue }
    if (radius - spot.radius).abs() < elbow_room {
      return spot.radius + (if radius > spot.radius { elbow_room } else { -elbow_room })
    }
  }

  radius
}

fn advance(edit trail: Trail, dancer: Dancer, way: Way) -> Bool {
  other = trail.green.just_ahead(dancer, way) else return trail.attempt(:round(dancer, way))
  is_outside = trail.green.spots[dancer].radius > trail.green.spots[other].radius
  footwork.pass(edit trail, dancer, other, way, is_outside)
}
