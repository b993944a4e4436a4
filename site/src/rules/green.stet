// The village green: where the dancers stand, and what their steps do to the plait. Positions are
// whole numbers, so that a step can be reversed exactly.
import ./plait { Passing, Plait, Way }
import ./tether

pub const ticks_per_turn = 720

// Dancers keep off the flower bed at the foot of the pole, and leave each other room to pass.
pub const bed_radius = 100
pub const elbow_room = 50
pub const starting_radius = 370

pub type Dancer = Size

// Each of these sizes makes two rings that can split into pairs.
pub table Troupe | size: Size {
  eight          | 8
  twelve         | 12
  sixteen        | 16
}

// Ticks counterclockwise from the front of the pole.
pub type Bearing = Int where 0 <= it < ticks_per_turn

pub data Spot { bearing: Bearing, radius: Int }

// A dancer goes one tick round the pole, or some centimeters straight out from it.
pub type Step = round(Dancer, Way) | out(Dancer, Int)

pub fn Step.reversed(self) -> Step {
  match self {
    :round(dancer, way) => :round(dancer, way.opposite())
    :out(dancer, distance) => :out(dancer, -distance)
  }
}

// Most steps leave the plait alone, so it's shared from one green to the next.
pub type Green { pub readonly spots: List<Spot>, pub readonly plait: Frozen<Plait> }
  claim every dancer in 0..@spots.size {
    @spots[dancer].radius <= tether.reach(@plait.depth(dancer))
  }
  claim every spot in @spots { spot.radius >= bed_radius }
  // No two dancers are ever level, so there's no doubt about whether they've passed.
  claim every a in 0..@spots.size {
    every b in 0..@spots.size { a == b or @spots[a].bearing != @spots[b].bearing }
  }

pub fn Green.new(troupe: Troupe) -> Green {
  claim result.plait.crossings.is_empty() and result.spots.size == troupe.size

  gap = ticks_per_turn / troupe.size
  spots =
    List.filled_by(troupe.size, dancer => Spot { bearing: dancer * gap, radius: starting_radius })
  Green { spots, plait: Frozen.of(Plait()) }
}

pub fn Green.ribbon_left(self, dancer: Dancer) -> Int { tether.ribbon_left(@plait.depth(dancer)) }
pub fn Green.reach(self, dancer: Dancer) -> Int { tether.reach(@plait.depth(dancer)) }

pub fn next_bearing(bearing: Bearing, way: Way) -> Bearing {
  (bearing + way.sign()).floor_mod(ticks_per_turn)
}

// Whoever a dancer would pass by going one tick this way.
pub fn Green.just_ahead(self, dancer: Dancer, way: Way) -> Dancer? {
  bearing = next_bearing(@spots[dancer].bearing, way)
  @spots.find_where(spot => spot.bearing == bearing)
}

// The green after a step, or none if that step isn't allowed.
pub fn Green.after(self, step: Step) -> Green? {
  match step {
    :out(dancer, distance) => @with_radius(dancer, @spots[dancer].radius + distance)
    :round(dancer, way) => {
      if @just_ahead(dancer, way) is some(other) { return @after_passing(dancer, other, way) }
      var spots = copy @spots
      spots[dancer].bearing = next_bearing(spots[dancer].bearing, way)
      Green { spots, plait: @plait }
    }
  }
}

fn Green.with_radius(self, dancer: Dancer, radius: Int) -> Green? {
  claim (result is not none) == (bed_radius <= radius <= @reach(dancer))

  if radius < bed_radius or radius > @reach(dancer) { return none }
  var spots = copy @spots
  spots[dancer].radius = radius
  Green { spots, plait: @plait }
}

// The two trade bearings. They can't if they'd collide, or if the crossing would leave either of
// them with too little ribbon.
fn Green.after_passing(self, dancer: Dancer, other: Dancer, way: Way) -> Green? {
  (hers, theirs) = (@spots[dancer], @spots[other])
  if (hers.radius - theirs.radius).abs() < elbow_room { return none }
  plait = @plait.after(@passing_of(dancer, other, way))
  if hers.radius > tether.reach(plait.depth(dancer)) { return none }
  if theirs.radius > tether.reach(plait.depth(other)) { return none }

  Green { spots: traded(@spots, dancer, other), plait: Frozen.of(plait) }
}

fn traded(spots: [Spot], a: Dancer, b: Dancer) -> List<Spot> {
  var next: List<Spot> = copy spots
  next[a].bearing = spots[b].bearing
  next[b].bearing = spots[a].bearing
  next
}

fn Green.passing_of(self, dancer: Dancer, other: Dancer, way: Way) -> Passing {
  if @spots[dancer].radius > @spots[other].radius {
    Passing { outer: dancer, inner: other, way }
  } else {
    Passing { outer: other, inner: dancer, way: way.opposite() }
  }
}

pub proof fn nobody_is_beyond_their_ribbon(green: Green, dancer: Dancer) {
  require dancer < green.spots.size

  claim tether.ribbon_allows(green.spots[dancer].radius, green.plait.depth(dancer))

  // A green keeps each dancer within `reach`, and this says what that means for her ribbon.
  tether.reach_is_exact(green.spots[dancer].radius, green.plait.depth(dancer))
}

// Any step can be taken back, and that leaves everything exactly as it was.
pub proof fn stepping_back_restores(green: Green, step: Step, next: Green) {
  require green.after(step) == next

  claim next.after(step.reversed()) == green

  if step is :round(dancer, way) and green.just_ahead(dancer, way) is some(other) {
    prove next.just_ahead(dancer, way.opposite()) == other
    passing_back_restores(green, dancer, other, way, next)
  }
}

proof fn passing_back_restores(green: Green, dancer: Dancer, other: Dancer, way: Way, next: Green) {
  require dancer < green.spots.size and other < green.spots.size
  require green.after_passing(dancer, other, way) == next

  claim next.after_passing(dancer, other, way.opposite()) == green

  passing = green.passing_of(dancer, other, way)
  prove next.plait == Frozen.of(green.plait.after(passing))
  prove next.passing_of(dancer, other, way.opposite()) == passing.reversed()
  prove traded(next.spots, dancer, other) == green.spots
  plait.passing_back_restores(green.plait, passing)
  prove Frozen.of(next.plait.after(passing.reversed())) == green.plait
  prove next.spots[dancer].radius <= green.reach(dancer)
  prove next.spots[other].radius <= green.reach(other)
}

pub proof fn the_nearer_dancer_lays_the_lower_ribbon(green: Green, step: Step, next: Green) {
  require green.after(step) == next

  claim every crossing in next.plait.crossings {
    green.plait.crossings.has(crossing)
      or (have_traded(green, next, crossing.over, crossing.under)
        and next.spots[crossing.under].radius < next.spots[crossing.over].radius)
  }
}

// Since no two dancers are level, this leaves trading bearings as the only way to pass someone.
pub proof fn nobody_goes_more_than_a_tick(green: Green, step: Step, next: Green, dancer: Dancer) {
  require green.after(step) == next and dancer < green.spots.size

  claim next.spots.size == green.spots.size
  claim (next.spots[dancer].bearing - green.spots[dancer].bearing + 1).floor_mod(ticks_per_turn)
    <= 2
}

// Each passing either adds a crossing and shortens both ribbons, or takes one out.
pub proof fn every_passing_is_woven(green: Green, step: Step, next: Green, a: Dancer, b: Dancer) {
  require green.after(step) == next and have_traded(green, next, a, b)

  spec added = next.plait.crossings.size - green.plait.crossings.size
  claim added == 1 or added == -1
  claim if added == 1 {
    next.ribbon_left(a) < green.ribbon_left(a) and next.ribbon_left(b) < green.ribbon_left(b)
  }
}

spec fn have_traded(green: Green, next: Green, a: Dancer, b: Dancer) -> Bool {
  a != b
    and max(a, b) < min(green.spots.size, next.spots.size)
    and next.spots[a].bearing == green.spots[b].bearing
    and next.spots[b].bearing == green.spots[a].bearing
}
