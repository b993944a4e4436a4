// Everyone walks together, straight in toward the pole or straight out from it.
import ./footwork
import ./green { Dancer, Green }
import ./trail { Trail }

// The circles that they stop at, in centimeters from the pole.
const inner_circle = 150
const outer_circle = 420

// How many centimeters a dancer goes in one beat.
const pace = 5

pub type Direction = inward | outward

// Walks one beat.
pub fn walk_beat(edit trail: Trail, direction: Direction) {
  claim trail.continues(old trail)

  for dancer in 0..trail.green.spots.size {
    footwork.move_to_radius(edit trail, dancer, next_radius(trail.green, dancer, direction))
  }
}

pub fn would_move(green: Green, dancer: Dancer, direction: Direction) -> Bool {
  next_radius(green, dancer, direction) != green.spots[dancer].radius
}

// Whoever is past the circle stays there, and whoever reaches it or the end of her ribbon stops.
fn next_radius(green: Green, dancer: Dancer, direction: Direction) -> Int {
  radius = green.spots[dancer].radius
  match direction {
    :inward => inner_circle.clamp(radius - pace, radius)
    :outward => min(outer_circle, green.reach(dancer)).clamp(radius, radius + pace)
  }
}
