// Everyone walks together, straight in toward the pole or straight out from it.
import ./footwork
import ./trail { Trail }

// The circles that they stop at, in centimeters from the pole.
const inner_circle = 150
const outer_circle = 420

// How many centimeters a dancer goes in one beat.
const pace = 5

pub type Direction = inward | outward

// Walks one beat. Whoever is past the circle stays there, and whoever reaches it or the end of her
// ribbon stops.
pub fn walk_beat(edit trail: Trail, direction: Direction) {
  claim trail.continues(old trail)

  for dancer in 0..trail.green.spots.size {
    radius = next_radius(trail.green.spots[dancer].radius, direction)
    footwork.move_to_radius(edit trail, dancer, radius)
  }
}

fn next_radius(radius: Int, direction: Direction) -> Int {
  match direction {
    :inward => inner_circle.clamp(radius - pace, radius)
    :outward => outer_circle.clamp(radius, radius + pace)
  }
}
