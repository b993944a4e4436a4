// Two rings dance opposite ways round the pole, and weave in and out as a figure tells them.
import ./figure { Figure }
import ./footwork { stride, ticks_between }
import ./green { Dancer, Green, bed_radius, elbow_room, ticks_per_turn }
import ./plait { Way }
import ./trail { Trail }

// How far apart the inner and outer dancers like to be when they pass.
const lane_gap = 80

pub type Ring = warm | cool

data Count { figure: Figure, rows_before: Int }

// The two rings alternate round the circle at the start.
pub fn ring_of(dancer: Dancer) -> Ring {
  if dancer % 2 == 0 { :warm } else { :cool }
}

// The way that a dancer goes while the warm ring goes `warm_way`.
pub fn way_of(dancer: Dancer, warm_way: Way) -> Way {
  if ring_of(dancer) == :warm { warm_way } else { warm_way.opposite() }
}

// Everyone dances one beat. If anyone has too little ribbon, nobody moves, and this returns false.
// The figure's count leaves out the `rows_before` that were woven before it began.
pub fn dance_beat(edit trail: Trail, figure: Figure, warm_way: Way, rows_before: Int = 0) -> Bool {
  claim if result { trail.continues(old trail) } else { trail == old trail }

  (before, mark) = (copy trail.green, trail.steps.size)
  (size, count) = (before.spots.size, Count { figure, rows_before })
  for dancer in 0..size { steer(edit trail, dancer, way_of(dancer, warm_way), count) }

  // One whole ring moves and then the other, which keeps each evenly spaced.
  for first in 0..2 {
    for dancer in first..size by 2 {
      way = way_of(dancer, warm_way)
      for _ in 0..pace(before, dancer, way) {
        if advance(edit trail, dancer, way, count) { continue }
        trail.retrace_to(mark)
        return false
      }
    }
  }

  true
}

// The nearest dancer of a ring that she'd come to, and how many ticks away that one is.
fn next_of(ring: Ring, green: Green, dancer: Dancer, way: Way) -> (Dancer, Int) {
  var nearest = (dancer, ticks_per_turn)
  for other, spot in green.spots {
    ticks = ticks_between(green.spots[dancer].bearing, spot.bearing, way)
    if ring_of(other) == ring and 0 < ticks < nearest.1 { nearest = (other, ticks) }
  }

  nearest
}

// A dancer who's crowding the one in front hangs back, so a ring spreads out again after a solo.
fn pace(green: Green, dancer: Dancer, way: Way) -> Int {
  (_, gap) = next_of(ring_of(dancer), green, dancer, way)
  even_gap = 2 * ticks_per_turn / green.spots.size
  if gap < even_gap - stride { stride - 1 } else { stride }
}

// Moves a dancer in or out, so that she's in her lane just as she meets her next partner.
fn steer(edit trail: Trail, dancer: Dancer, way: Way, count: Count) {
  claim trail.continues(old trail)

  green = trail.green
  (partner, gap) = next_of(ring_of(dancer + 1), green, dancer, way)
  is_outside = goes_outside(green, dancer, partner, way, count)
  reach = footwork.reach_for(green, footwork.passing_for(dancer, partner, way, is_outside))

  // The outer lane is a little within reach, which leaves the ribbons slack.
  outer_lane = max(reach * 9 / 10, bed_radius + elbow_room)
  lane = if is_outside { outer_lane } else { outer_lane - lane_gap }
  radius = green.spots[dancer].radius
  footwork.move_to_radius(edit trail, dancer, radius + (lane - radius) / gap.ceil_div(2 * stride))
}

// Two dancers unpick their crossing if they can, whichever figure laid it.
fn goes_outside(green: Green, dancer: Dancer, partner: Dancer, way: Way, count: Count) -> Bool {
  if ring_of(dancer) == :cool {
    return not goes_outside(green, partner, dancer, way.opposite(), count)
  }

  for is_outside in [true, false] {
    passing = footwork.passing_for(dancer, partner, way, is_outside)
    if green.plait.is_undone_by(passing) { return is_outside }
  }

  passed = green.plait.shift(dancer) - (if way == :clockwise { 1 } else { 0 })
  count.figure.is_warm_outside(dancer / 2, passed - count.rows_before)
}

// Goes one tick, or waits behind a dancer of her own ring.
fn advance(edit trail: Trail, dancer: Dancer, way: Way, count: Count) -> Bool {
  claim result or footwork.is_at_the_last_row(trail.green, dancer, way)
  claim trail.continues(old trail)

  other = trail.green.just_ahead(dancer, way) else return trail.attempt(:round(dancer, way))
  if ring_of(other) == ring_of(dancer) { return true }
  is_outside = goes_outside(trail.green, dancer, other, way, count)
  footwork.pass(edit trail, dancer, other, way, is_outside)
}
