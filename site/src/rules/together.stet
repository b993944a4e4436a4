// Everyone walks together, straight in toward the pole or straight out from it.
import ./footwork
import ./green { Dancer, Green }
import ./trail { Trail }

// The circles that they stop at, in centimeters from the pole.
const inner_circle = 150
const outer_circle = 420

// How many centimeters a dancer goes in one beat.
const pace = 5

pub type Direction = inward | outward

// The plait, the ribbons and everyone's place round the pole are as they were.
pub spec fn only_in_or_out(before: Green, after: Green) -> Bool {
  after.plait == before.plait
    and after.spots.size == before.spots.size
    and every dancer, spot in before.spots {
      after.spots[dancer].bearing == spot.bearing
        and after.ribbon_left(dancer) == before.ribbon_left(dancer)
    }
}

// Everyone has gone 5 cm toward where she stops, or all the way if that's less.
pub spec fn have_walked(before: Green, after: Green, direction: Direction) -> Bool {
  every dancer, spot in before.spots {
    after.spots[dancer].radius == match direction {
      :inward => if spot.radius <= 150 { spot.radius } else { max(spot.radius - 5, 150) }
      :outward => if spot.radius >= 420 {
        spot.radius
      } else {
        min(spot.radius + 5, min(420, before.reach(dancer)))
      }
    }
  }
}

// Walks one beat.
pub fn walk_beat(edit trail: Trail, direction: Direction) {
  claim trail.continues(old trail)
  claim only_in_or_out(old trail.green, trail.green)
  claim have_walked(old trail.green, trail.green, direction)
  claim (trail.steps.size > old trail.steps.size) == (trail.green != old trail.green)

  spec before = old trail.green
  for dancer in 0..trail.green.spots.size {
    invariant every other, spot in before.spots {
      trail.green.spots[other].radius
        == (if other < dancer { next_radius(before, other, direction) } else { spot.radius })
    }

    footwork.move_to_radius(edit trail, dancer, next_radius(trail.green, dancer, direction))
  }
}

pub fn would_move(green: Green, dancer: Dancer, direction: Direction) -> Bool {
  next_radius(green, dancer, direction) != green.spots[dancer].radius
}

// Whoever is past the circle stays there, and whoever reaches it or the end of her ribbon stops.
fn next_radius(green: Green, dancer: Dancer, direction: Direction) -> Int {
  radius = green.spots[dancer].radius
  match direction {
    :inward => inner_circle.clamp(radius - pace, radius)
    :outward => min(outer_circle, green.reach(dancer)).clamp(radius, radius + pace)
  }
}
