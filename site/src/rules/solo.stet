// Dances a solo, in which one dancer moves while the rest stand still.
import ./cue { Solo }
import ./footwork { shorter_way, stride }
import ./green { Green, elbow_room, next_bearing }
import ./plait { Way }
import ./route { Meeting, Route }
import ./tether { ribbon_length }
import ./trail { Trail }

// A soloist starts to step round someone who's this many ticks away.
const courtesy_ticks = 8

// Dances one beat toward the end of her stroke, by the shorter way round. Returns false if a ribbon
// is too short to let her past someone.
pub fn dance_beat(edit trail: Trail, edit route: Route, solo: Solo) -> Bool {
  claim trail.continues(old trail)
  claim route.continues(old route, old trail.steps.size)
  claim if result
      and trail.steps.size > old trail.steps.size
      and (old route).is_within(old trail.steps.size) {
    route.is_within(trail.steps.size)
  }

  Solo { dancer, stroke, manner } = solo
  here = copy trail.green.spots[dancer]
  is_after_a_gap = manner.leaves_a_gap and route.has_a_gap_to(here.bearing)
  route.add_waypoint(
    trail.steps.size,
    stroke.at(here.bearing),
    here.radius,
    is_after_a_gap: is_after_a_gap,
  )
  (way, ticks) = shorter_way(here, stroke.to)
  beats_left = max(1, ticks.ceil_div(stride))
  wanted = stroke.to.radius.clamp(0, ribbon_length)
  radius = here.radius + (wanted - here.radius) / beats_left
  clear = clear_of_others(trail.green, route, solo, radius)
  footwork.move_to_radius(edit trail, dancer, clear)

  for _ in 0..min(ticks, stride) {
    if not advance(edit trail, edit route, solo, way) { return false }
  }

  true
}

// Moves a radius off a neighbor's toes, to the side that she came by if she's retracing her route,
// or else to whichever side of them it already leans.
fn clear_of_others(green: Green, route: Route, solo: Solo, radius: Int) -> Int {
  for other, spot in green.spots {
    (_, ticks) = shorter_way(green.spots[solo.dancer], spot)
    if other == solo.dancer or ticks > courtesy_ticks { continue }
    went_outside = route.went_outside(green, solo, other)
    is_outside = went_outside else (radius > spot.radius)
    side = if is_outside { 1 } else { -1 }
    if (radius - spot.radius) * side < elbow_room { return spot.radius + side * elbow_room }
  }

  radius
}

fn advance(edit trail: Trail, edit route: Route, solo: Solo, way: Way) -> Bool {
  claim result or footwork.is_at_the_last_row(trail.green, solo.dancer, way)
  claim trail.continues(old trail)
  claim route.continues(old route, old trail.steps.size)
  claim if result { trail.steps.size > old trail.steps.size }
  claim if result and (old route).is_within(old trail.steps.size + 1) {
    route.is_within(trail.steps.size)
  }

  Solo { dancer, stroke, manner } = solo
  here = copy trail.green.spots[dancer]
  route.add_waypoint(trail.steps.size, stroke.at(next_bearing(here.bearing, way)), here.radius)
  other = trail.green.just_ahead(dancer, way) else return trail.attempt(:round(dancer, way))

  went_outside = route.went_outside(trail.green, solo, other)
  there = copy trail.green.spots[other]
  is_pointer_outside = stroke.at(there.bearing).radius > there.radius
  is_outside = went_outside
    else if manner.by_pointer { is_pointer_outside } else { here.radius > there.radius }
  before = copy trail.green.plait
  if not footwork.pass(edit trail, dancer, other, way, is_outside) { return false }
  route.add_passing(Meeting {
    other,
    way,
    is_outside,
    is_on_the_pointers_side: is_outside == is_pointer_outside,
    before,
    after: trail.green.plait,
  })

  true
}
