// One dancer walks while the rest stand still.
import ./cue { Stroke }
import ./footwork { shorter_way, stride }
import ./green { Dancer, Green, elbow_room, next_bearing }
import ./plait { Way }
import ./route { Meeting, Route }
import ./tether { ribbon_length }
import ./trail { Trail }

// A walker starts to step round someone who's this many ticks away.
const courtesy_ticks = 8

// The kinds of cue differ in these ways, since each has to do what it did when it was saved.
pub data Manner {
  // Her route gets a gap, if she has been carried off the end of it.
  leaves_a_gap: Bool = false,
  // Off her route she passes on the pointer's side, and not on the side that her feet are on.
  goes_by_the_pointer: Bool = false,
  // She forgets the passings from before this step that she has undone.
  latest_walk: Size = 0,
}

// Walks one beat toward the end of a stroke, by the shorter way round. Returns false if a ribbon is
// too short to let her past someone.
pub fn walk_beat(
  edit trail: Trail,
  edit route: Route,
  dancer: Dancer,
  stroke: Stroke,
  manner: Manner = Manner {},
) -> Bool {
  claim trail.continues(old trail)
  claim route.continues(old route, old trail.steps.size)
  claim if result
      and trail.steps.size > old trail.steps.size
      and (old route).is_within(old trail.steps.size) {
    route.is_within(trail.steps.size)
  }

  here = copy trail.green.spots[dancer]
  is_after_a_gap = manner.leaves_a_gap and route.has_a_gap_to(here.bearing)
  route.add_waypoint(
    trail.steps.size,
    stroke.at(here.bearing),
    here.radius,
    is_after_a_gap: is_after_a_gap,
  )
  (way, ticks) = shorter_way(here, stroke.to)
  beats_left = max(1, ticks.ceil_div(stride))
  wanted = stroke.to.radius.clamp(0, ribbon_length)
  radius = here.radius + (wanted - here.radius) / beats_left
  clear = clear_of_others(trail.green, route, dancer, stroke, radius, manner)
  footwork.move_to_radius(edit trail, dancer, clear)

  for _ in 0..min(ticks, stride) {
    if not advance(edit trail, edit route, dancer, stroke, way, manner) { return false }
  }

  true
}

// Moves a radius off a neighbor's toes, to the side that she came by if she's retracing her route,
// or else to whichever side of them it already leans.
fn clear_of_others(
  green: Green,
  route: Route,
  dancer: Dancer,
  stroke: Stroke,
  radius: Int,
  manner: Manner,
) -> Int {
  for other, spot in green.spots {
    (_, ticks) = shorter_way(green.spots[dancer], spot)
    if other == dancer or ticks > courtesy_ticks { continue }
    went_outside = route.went_outside(green, dancer, other, stroke, manner.latest_walk)
    is_outside = went_outside else (radius > spot.radius)
    side = if is_outside { 1 } else { -1 }
    if (radius - spot.radius) * side < elbow_room { return spot.radius + side * elbow_room }
  }

  radius
}

fn advance(
  edit trail: Trail,
  edit route: Route,
  dancer: Dancer,
  stroke: Stroke,
  way: Way,
  manner: Manner,
) -> Bool {
  claim result or footwork.is_at_the_last_row(trail.green, dancer, way)
  claim trail.continues(old trail)
  claim route.continues(old route, old trail.steps.size)
  claim if result { trail.steps.size > old trail.steps.size }
  claim if result and (old route).is_within(old trail.steps.size + 1) {
    route.is_within(trail.steps.size)
  }

  here = copy trail.green.spots[dancer]
  route.add_waypoint(trail.steps.size, stroke.at(next_bearing(here.bearing, way)), here.radius)
  other = trail.green.just_ahead(dancer, way) else return trail.attempt(:round(dancer, way))

  went_outside = route.went_outside(trail.green, dancer, other, stroke, manner.latest_walk)
  there = copy trail.green.spots[other]
  is_pointer_outside = stroke.at(there.bearing).radius > there.radius
  is_outside = went_outside
    else if manner.goes_by_the_pointer { is_pointer_outside } else { here.radius > there.radius }
  before = copy trail.green.plait
  if not footwork.pass(edit trail, dancer, other, way, is_outside) { return false }
  route.add_passing(Meeting {
    other,
    way,
    is_outside,
    is_on_the_pointers_side: is_outside == is_pointer_outside,
    before,
    after: trail.green.plait,
  })

  true
}
