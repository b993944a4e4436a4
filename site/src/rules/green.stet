// The village green: where the dancers stand, and what their steps do to the plait. Positions are
// whole numbers, so that a step can be reversed exactly.
import ./plait { Passing, Plait, Way }
import ./tether

pub const ticks_per_turn = 720

// Dancers keep off the flower bed at the foot of the pole, and leave each other room to pass.
pub const bed_radius = 100
pub const elbow_room = 50
pub const starting_radius = 370

pub type Dancer = Size

// Each of these sizes makes two rings that can split into pairs.
pub table Troupe | size: Size {
  eight          | 8
  twelve         | 12
  sixteen        | 16
}

// Ticks counterclockwise from the front of the pole.
pub type Bearing = Int where 0 <= it < ticks_per_turn

pub data Spot { bearing: Bearing, radius: Int }

// A dancer goes one tick round the pole, or some centimeters straight out from it.
pub type Step = round(Dancer, Way) | out(Dancer, Int)

pub fn Step.reversed(self) -> Step {
  match self {
    :round(dancer, way) => :round(dancer, way.opposite())
    :out(dancer, distance) => :out(dancer, -distance)
  }
}

// Most steps leave the plait alone, so it's shared from one green to the next.
pub type Green { pub readonly spots: List<Spot>, pub readonly plait: Frozen<Plait> }
  claim every dancer in 0..@spots.size {
    @spots[dancer].radius <= tether.reach(@plait.depth(dancer))
  }
  claim every spot in @spots { spot.radius >= bed_radius }
  // Nobody is tied so low that she has no room to pass back and take the crossing out.
  claim every dancer in 0..@spots.size { @plait.depth(dancer) <= 39 }
  // No two dancers are ever level, so there's no doubt about whether they've passed.
  claim every a in 0..@spots.size {
    every b in 0..@spots.size { a == b or @spots[a].bearing != @spots[b].bearing }
  }

pub fn Green.new(troupe: Troupe) -> Green {
  claim result.plait.crossings.is_empty() and result.spots.size == troupe.size

  gap = ticks_per_turn / troupe.size
  spots =
    List.filled_by(troupe.size, dancer => Spot { bearing: dancer * gap, radius: starting_radius })
  Green { spots, plait: Frozen.of(Plait()) }
}

pub fn Green.ribbon_left(self, dancer: Dancer) -> Int { tether.ribbon_left(@plait.depth(dancer)) }
pub fn Green.reach(self, dancer: Dancer) -> Int { tether.reach(@plait.depth(dancer)) }

pub fn next_bearing(bearing: Bearing, way: Way) -> Bearing {
  (bearing + way.sign()).floor_mod(ticks_per_turn)
}

// Whoever a dancer would pass by going one tick this way.
pub fn Green.just_ahead(self, dancer: Dancer, way: Way) -> Dancer? {
  bearing = next_bearing(@spots[dancer].bearing, way)
  @spots.find_where(spot => spot.bearing == bearing)
}

// The green after a step, or none if that step isn't allowed.
pub fn Green.after(self, step: Step) -> Green? {
  match step {
    :out(dancer, distance) => @with_radius(dancer, @spots[dancer].radius + distance)
    :round(dancer, way) => {
      if @just_ahead(dancer, way) is some(other) { return @after_passing(dancer, other, way) }
      var spots = copy @spots
      spots[dancer].bearing = next_bearing(spots[dancer].bearing, way)
      Green { spots, plait: @plait }
    }
  }
}

fn Green.with_radius(self, dancer: Dancer, radius: Int) -> Green? {
  claim (result is not none) == (bed_radius <= radius <= @reach(dancer))

  if radius < bed_radius or radius > @reach(dancer) { return none }
  var spots = copy @spots
  spots[dancer].radius = radius
  Green { spots, plait: @plait }
}

// The two trade bearings. They can't if they'd collide, or if the crossing would leave either of
// them with too little ribbon.
fn Green.after_passing(self, dancer: Dancer, other: Dancer, way: Way) -> Green? {
  spec row = max(@plait.depth(dancer), @plait.depth(other)) + 1
  spec passing = @passing_of(dancer, other, way)
  spec has_room = @spots[passing.outer].radius - @spots[passing.inner].radius >= elbow_room
  spec has_ribbon =
    @plait.is_undone_by(passing) or @spots[passing.outer].radius <= tether.reach(row)
  claim (result is not none) == (has_room and has_ribbon)

  (hers, theirs) = (@spots[dancer], @spots[other])
  if (hers.radius - theirs.radius).abs() < elbow_room { return none }
  plait = @plait.after(@passing_of(dancer, other, way))
  proof tether.a_lower_tie_reaches_no_farther(plait.depth(dancer), @plait.depth(dancer))
  proof tether.a_lower_tie_reaches_no_farther(plait.depth(other), @plait.depth(other))
  if hers.radius > tether.reach(plait.depth(dancer)) { return none }
  if theirs.radius > tether.reach(plait.depth(other)) { return none }

  // The outer one is at least 150 cm out, so the crossing is in the first 39 rows.
  proof tether.there_is_room_to_pass_for_39_rows(plait.depth(passing.outer))
  Green { spots: traded(@spots, dancer, other), plait: Frozen.of(plait) }
}

fn traded(spots: [Spot], a: Dancer, b: Dancer) -> List<Spot> {
  var next: List<Spot> = copy spots
  next[a].bearing = spots[b].bearing
  next[b].bearing = spots[a].bearing
  next
}

fn Green.passing_of(self, dancer: Dancer, other: Dancer, way: Way) -> Passing {
  if @spots[dancer].radius > @spots[other].radius {
    Passing { outer: dancer, inner: other, way }
  } else {
    Passing { outer: other, inner: dancer, way: way.opposite() }
  }
}

pub proof fn nobody_is_beyond_their_ribbon(green: Green, dancer: Dancer) {
  require dancer < green.spots.size

  claim tether.ribbon_allows(green.spots[dancer].radius, green.plait.depth(dancer))

  // A green keeps each dancer within `reach`, and this says what that means for her ribbon.
  tether.reach_is_exact(green.spots[dancer].radius, green.plait.depth(dancer))
}

// Any step can be taken back, and that leaves everything exactly as it was.
pub proof fn stepping_back_restores(green: Green, step: Step, next: Green) {
  require green.after(step) == next

  claim next.after(step.reversed()) == green

  if step is :round(dancer, way) and green.just_ahead(dancer, way) is some(other) {
    prove next.just_ahead(dancer, way.opposite()) == other
    passing_back_restores(green, dancer, other, way, next)
  }
}

proof fn passing_back_restores(green: Green, dancer: Dancer, other: Dancer, way: Way, next: Green) {
  require dancer < green.spots.size and other < green.spots.size
  require green.after_passing(dancer, other, way) == next

  claim next.after_passing(dancer, other, way.opposite()) == green

  passing = green.passing_of(dancer, other, way)
  prove next.plait == Frozen.of(green.plait.after(passing))
  prove next.passing_of(dancer, other, way.opposite()) == passing.reversed()
  prove traded(next.spots, dancer, other) == green.spots
  plait.passing_back_restores(green.plait, passing)
  prove Frozen.of(next.plait.after(passing.reversed())) == green.plait
  prove next.spots[dancer].radius <= green.reach(dancer)
  prove next.spots[other].radius <= green.reach(other)
}

pub proof fn the_nearer_dancer_lays_the_lower_ribbon(green: Green, step: Step, next: Green) {
  require green.after(step) == next

  claim every crossing in next.plait.crossings {
    green.plait.crossings.has(crossing)
      or (have_traded(green, next, crossing.over, crossing.under)
        and next.spots[crossing.under].radius < next.spots[crossing.over].radius)
  }
}

// A new crossing's upper ribbon slants the way that its dancer went.
pub proof fn a_crossing_slants_after_the_outer_dancer(green: Green, step: Step, next: Green) {
  require green.after(step) == next

  claim every crossing in next.plait.crossings {
    green.plait.crossings.has(crossing)
      or (crossing.over < green.spots.size
        and is_a_tick_on(green.spots[crossing.over], next.spots[crossing.over], crossing.way))
  }
}

// Since no two dancers are level, this leaves trading bearings as the only way to pass someone.
pub proof fn nobody_goes_more_than_a_tick(green: Green, step: Step, next: Green, dancer: Dancer) {
  require green.after(step) == next and dancer < green.spots.size

  claim next.spots.size == green.spots.size
  claim (next.spots[dancer].bearing - green.spots[dancer].bearing + 1).floor_mod(ticks_per_turn)
    <= 2
}

// Each passing either adds a crossing and shortens both ribbons, or takes one out.
pub proof fn every_passing_is_woven(green: Green, step: Step, next: Green, a: Dancer, b: Dancer) {
  require green.after(step) == next and have_traded(green, next, a, b)

  spec added = next.plait.crossings.size - green.plait.crossings.size
  claim added == 1 or added == -1
  claim if added == 1 {
    next.ribbon_left(a) < green.ribbon_left(a) and next.ribbon_left(b) < green.ribbon_left(b)
  }

  // Only the dancer who stepped and the one just ahead of her can have traded.
  prove step is :round(dancer, way)
    and green.just_ahead(dancer, way) is some(other)
    and ((a == dancer and b == other) or (a == other and b == dancer))

  // A ribbon is shorter because it's tied lower.
  prove if added == 1 {
    next.plait.depth(a) > green.plait.depth(a) and next.plait.depth(b) > green.plait.depth(b)
  }
}

// A dancer may step in or out to anywhere between the flower bed and the end of her ribbon.
pub proof fn a_step_within_her_ribbon_is_allowed(green: Green, dancer: Dancer, distance: i32) {
  require dancer < green.spots.size

  spec radius = green.spots[dancer].radius + distance
  claim (green.after(:out(dancer, distance)) is not none)
    == (radius >= 100 and tether.ribbon_allows(radius, green.plait.depth(dancer)))
  claim if green.after(:out(dancer, distance)) is some(next) {
    next.spots[dancer].radius == radius and next.plait == green.plait
  }
}

pub proof fn a_step_into_a_gap_is_allowed(green: Green, dancer: Dancer, way: Way) {
  require dancer < green.spots.size
  require every spot in green.spots { not is_a_tick_on(green.spots[dancer], spot, way) }

  claim green.after(:round(dancer, way)) is some(next)
    and is_a_tick_on(green.spots[dancer], next.spots[dancer], way)
    and next.plait == green.plait
}

// Two dancers may pass just when they're 50 cm apart, and both ribbons would reach from the next
// row down. Taking a crossing out needs no ribbon.
pub proof fn a_passing_with_room_and_ribbon_is_allowed(
  green: Green,
  dancer: Dancer,
  other: Dancer,
  way: Way,
) {
  require dancer < green.spots.size and other < green.spots.size
  require is_a_tick_on(green.spots[dancer], green.spots[other], way)

  spec hers = green.spots[dancer].radius
  spec theirs = green.spots[other].radius
  spec row = max(green.plait.depth(dancer), green.plait.depth(other)) + 1
  spec has_room = hers - theirs >= 50 or theirs - hers >= 50
  spec has_ribbon = green.plait.is_undone_by(green.passing_of(dancer, other, way))
    or (tether.ribbon_allows(hers, row) and tether.ribbon_allows(theirs, row))
  claim if green.after(:round(dancer, way)) returns answer {
    (answer is not none) == (has_room and has_ribbon)
  }

  claim if green.after(:round(dancer, way)) is some(next) {
    have_traded(green, next, dancer, other)
  }

  prove green.just_ahead(dancer, way) == other

  // The code goes by `reach`, and this says what that means for each of their ribbons.
  depth = max(green.plait.depth(dancer), green.plait.depth(other))
  tether.reach_is_exact(green.spots[dancer].radius, depth + 1)
  tether.reach_is_exact(green.spots[other].radius, depth + 1)
}

spec fn is_a_tick_on(from: Spot, to: Spot, way: Way) -> Bool {
  (to.bearing - from.bearing).floor_mod(720) == (if way == :counterclockwise { 1 } else { 719 })
}

spec fn have_traded(green: Green, next: Green, a: Dancer, b: Dancer) -> Bool {
  a != b
    and max(a, b) < min(green.spots.size, next.spots.size)
    and next.spots[a].bearing == green.spots[b].bearing
    and next.spots[b].bearing == green.spots[a].bearing
}
