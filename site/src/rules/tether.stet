// How much of a ribbon is left, and how far from the pole that lets its dancer go. Lengths are in
// centimeters, and a ribbon's depth is the row of its lowest crossing.

pub const pole_height = 520
pub const hand_height = 115
pub const ribbon_length = 610
pub const row_height = 8

// A ribbon slants round the pole, so a row uses more of it than the row is high.
const ribbon_per_row = 11

// The ribbons leave no room to pass after this many.
pub const most_rows = 39

pub fn ribbon_left(depth: Int) -> Int { ribbon_length - depth * ribbon_per_row }

// How far it is down to a dancer's hand, from where the ribbon leaves the sleeve.
pub fn fall(depth: Int) -> Int { pole_height - depth * row_height - hand_height }

// The farthest that a dancer can be from the pole, with the ribbon pulled straight.
pub fn reach(depth: Int) -> Int {
  claim never panics

  if not 0 <= depth <= ribbon_length / ribbon_per_row { return 0 }
  (left, down) = (ribbon_left(depth), fall(depth))
  max(0, left * left - down * down).isqrt()
}

// The straight line from the sleeve to the hand is no longer than what's left of the ribbon.
pub spec fn ribbon_allows(radius: Int, depth: Int) -> Bool {
  (left, down) = (ribbon_left(depth), fall(depth))
  left >= 0 and radius * radius + down * down <= left * left
}

pub proof fn reach_is_exact(radius: Int, depth: Int) {
  require radius > 0 and depth >= 0

  claim (radius <= reach(depth)) == ribbon_allows(radius, depth)
}

pub proof fn a_lower_tie_reaches_no_farther(higher: Int, lower: Int) {
  claim if 0 <= higher <= lower { reach(lower) <= reach(higher) }
}

// Two dancers need 150 cm to pass: 100 for the flower bed, and 50 between them.
pub proof fn there_is_room_to_pass_for_39_rows(depth: Int) {
  require depth >= 0

  claim (reach(depth) >= 150) == (depth <= 39)
}

expect reach(0) == 456
expect reach(10) == 379
expect reach(1000) == 0
