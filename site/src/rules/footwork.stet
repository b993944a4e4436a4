// Small moves that the rings and the soloists share. They only propose steps, and the green refuses
// any that would break a rule.
import ./green { Bearing, Dancer, Green, Spot, bed_radius, elbow_room, ticks_per_turn }
import ./plait { Passing, Way }
import ./tether
import ./trail { Trail }

// How many ticks a dancer goes in one beat.
pub const stride = 3

pub fn ticks_between(from: Bearing, to: Bearing, way: Way) -> Int {
  ((to - from) * way.sign()).floor_mod(ticks_per_turn)
}

// How many ticks it is by the shorter way round. Counterclockwise is positive, and wins a tie.
pub fn shorter_turn(from: Int, to: Int) -> Int {
  ticks = (to - from).floor_mod(ticks_per_turn)
  if ticks <= ticks_per_turn / 2 { ticks } else { ticks - ticks_per_turn }
}

pub fn shorter_way(from: Spot, to: Spot) -> (Way, Int) {
  turn = shorter_turn(from.bearing, to.bearing)
  if turn >= 0 { (:counterclockwise, turn) } else { (:clockwise, -turn) }
}

pub fn passing_for(dancer: Dancer, other: Dancer, way: Way, is_outside: Bool) -> Passing {
  if is_outside {
    Passing { outer: dancer, inner: other, way }
  } else {
    Passing { outer: other, inner: dancer, way: way.opposite() }
  }
}

// How far out two dancers can be, both before and after they pass.
pub fn reach_for(green: Green, passing: Passing) -> Int {
  spec depth = max(green.plait.depth(passing.outer), green.plait.depth(passing.inner))
  claim result <= green.reach(passing.outer) and result <= green.reach(passing.inner)
  claim (result >= bed_radius + elbow_room)
    == (depth < 39 or (depth == 39 and green.plait.is_undone_by(passing)))

  row = max(green.plait.depth(passing.outer), green.plait.depth(passing.inner))
  lowest = if green.plait.is_undone_by(passing) { row } else { row + 1 }

  // Neither of them is tied lower than that.
  proof tether.a_lower_tie_reaches_no_farther(green.plait.depth(passing.outer), lowest)
  proof tether.a_lower_tie_reaches_no_farther(green.plait.depth(passing.inner), lowest)
  tether.reach(lowest)
}

// This is the only reason to refuse her a tick: someone's just ahead, and one of the two is tied in
// the last row.
pub spec fn is_at_the_last_row(green: Green, dancer: Dancer, way: Way) -> Bool {
  green.just_ahead(dancer, way) is some(other)
    and max(green.plait.depth(dancer), green.plait.depth(other)) == 39
}

// Moves a dancer as near to this radius as the flower bed and her ribbon allow.
pub fn move_to_radius(edit trail: Trail, dancer: Dancer, radius: Int) {
  claim trail.continues(old trail)

  spec before = old trail.green
  claim trail.green.plait == before.plait and trail.green.spots.size == before.spots.size
  claim every other, spot in before.spots {
    trail.green.spots[other].bearing == spot.bearing
      and trail.green.spots[other].radius
        == (if other == dancer {
          min(max(radius, bed_radius), before.reach(dancer))
        } else {
          spot.radius
        })
  }

  allowed = radius.clamp(bed_radius, trail.green.reach(dancer))
  distance = allowed - trail.green.spots[dancer].radius
  if distance != 0 { trail.attempt(:out(dancer, distance)) }
}

// Takes a dancer past the one who's just ahead. She steps aside if she has to, and the other only
// moves if that isn't enough. Returns false if their ribbons are too short for another crossing.
pub fn pass(edit trail: Trail, dancer: Dancer, other: Dancer, way: Way, is_outside: Bool) -> Bool {
  proved require trail.green.just_ahead(dancer, way) == other

  claim trail.continues(old trail)
  claim result == (trail.steps.size > old trail.steps.size)

  // Wherever the two stand, she gets by on the side that's asked for, unless that needs a 40th row.
  spec before = old trail.green.plait
  spec asked = passing_for(dancer, other, way, is_outside)
  claim result
    == (before.is_undone_by(asked) or max(before.depth(dancer), before.depth(other)) < 39)
  claim if result {
    trail.green.plait == Frozen.of(before.after(asked))
  } else {
    trail == old trail
  }

  passing = passing_for(dancer, other, way, is_outside)
  limit = reach_for(trail.green, passing)
  if limit < bed_radius + elbow_room { return false }

  inner = trail.green.spots[passing.inner].radius
  least = (if is_outside { inner } else { bed_radius }) + elbow_room
  outer = min(max(trail.green.spots[passing.outer].radius, least), limit)
  move_to_radius(edit trail, passing.outer, outer)
  move_to_radius(edit trail, passing.inner, min(inner, outer - elbow_room))
  prove trail.green.spots[passing.outer].radius == outer
  prove trail.green.spots[passing.inner].radius <= outer - elbow_room
  prove trail.green.just_ahead(dancer, way) == other
  trail.attempt(:round(dancer, way))
}
