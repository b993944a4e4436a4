// A route is the path along which one dancer has been led, and the passings that she made on it.
// Where two dancers stand doesn't tell how they once passed, since they step aside for each other
// and are drawn in by their ribbons. So she finds her way back by this.
import ./cue { Solo }
import ./footwork { shorter_turn }
import ./green { Bearing, Dancer, Green, Spot, ticks_per_turn }
import ./plait { Plait, Way }

// A pointer that's this many centimeters from a path is still on it. That's 20 for a hand's wobble,
// and a little for rounding to pixels and ticks.
pub const leeway = 25

// Only the part of a path that's within this many ticks of a passing counts toward it.
const passing_ticks = 30

// The pointer asked for `spot`, and her feet were `radius` from the pole. `step` is how many steps
// the whole dance had by then. There's a gap before it if she wasn't led here from the last one.
data Waypoint { step: Size, spot: Spot, radius: Int, is_after_a_gap: Bool }

// She went by another dancer, and that changed the plait.
pub data Meeting {
  other: Dancer,
  way: Way,
  is_outside: Bool,
  is_on_the_pointers_side: Bool,
  before: Frozen<Plait>,
  after: Frozen<Plait>,
}

// Whether passing her again now, on the same side, would repeat this meeting or reverse it.
fn Meeting.recurs(self, way: Way, plait: Frozen<Plait>) -> Bool {
  plait == (if way == @way { @before } else { @after })
}

fn Meeting.reverses(self, earlier: Meeting) -> Bool {
  @other == earlier.other and @is_outside == earlier.is_outside and @way != earlier.way
}

// The meeting happened as she came to the waypoint `at`, with the pointer `radius` from the pole.
data Passed { at: Size, radius: Int, meeting: Meeting }

// All in or All out began when the whole dance had `step` steps, and she had made so many passings.
data Walk { step: Size, passings_before: Size }

pub type Route {
  waypoints: List<Waypoint> = [],
  passings: List<Passed> = [],
  walks: List<Walk> = [],
}

pub fn Route.new() -> Route { Route {} }

// All of it was danced within the dance's first `count` steps.
pub spec fn Route.is_within(self, count: Int) -> Bool {
  (every waypoint in @waypoints { waypoint.step < count })
    and (every walk in @walks { walk.step < count })
    and every passed in @passings { passed.at < @waypoints.size }
}

// This route is the earlier one, with whatever was danced after the first `count` steps.
pub spec fn Route.continues(self, earlier: Route, count: Int) -> Bool {
  earlier.waypoints.is_prefix_of(@waypoints)
    and earlier.passings.is_prefix_of(@passings)
    and earlier.walks.is_prefix_of(@walks)
    and (every i in earlier.walks.size..@walks.size { @walks[i].step >= count })
    and (every i in earlier.waypoints.size..@waypoints.size { @waypoints[i].step >= count })
    and every i in earlier.passings.size..@passings.size {
      @passings[i].at >= earlier.waypoints.size
    }
}

pub fn Route.add_waypoint(
  edit self,
  step: Size,
  spot: Spot,
  radius: Int,
  is_after_a_gap: Bool = false,
) {
  @waypoints.push(Waypoint { step, spot, radius, is_after_a_gap })
}

// Notes that All in or All out begins, which only matters to the passings that she has made.
pub fn Route.add_walk(edit self, step: Size) {
  if not @passings.is_empty() { @walks.push(Walk { step, passings_before: @passings.size }) }
}

// Leaves a gap after the latest waypoint, since she has been carried straight in or out from it.
pub fn Route.break_off(edit self, step: Size) {
  last = copy @waypoints.last() else return
  if not last.is_after_a_gap {
    @add_waypoint(step, last.spot, last.radius, is_after_a_gap: true)
  }
}

// Whether she has been carried round to this bearing from where the route leaves off.
pub fn Route.has_a_gap_to(self, bearing: Bearing) -> Bool {
  @waypoints.last() is some(last) and last.spot.bearing != bearing
}

// Notes that she passed someone as she came to the latest waypoint.
pub fn Route.add_passing(edit self, meeting: Meeting) {
  at = @waypoints.size - 1
  radius = (@waypoints[at - 1].spot.radius + @waypoints[at].spot.radius) / 2
  @passings.push(Passed { at, radius, meeting })
}

// The plait as her last passing left it, and how many steps the whole dance had by then.
pub fn Route.last_plait(self) -> Frozen<Plait>? { @passings.last()?.meeting.after }
pub fn Route.last_step(self) -> Size? { @waypoints[(try @passings.last()).at].step }

// Forgets what came after the dance's first `count` steps.
pub fn Route.retrace_to(edit self, count: Size) {
  claim every earlier: Route {
    if earlier.is_within(count) and (old self).continues(earlier, count) { self == earlier }
  }

  kept = @waypoints.partition_point(waypoint => waypoint.step < count)
  @waypoints.truncate(kept)
  @passings.truncate(@passings.partition_point(passed => passed.at < kept))
  @walks.truncate(@walks.partition_point(walk => walk.step < count))
}

// Whether she went outside a neighbor when they met at this place in the plait before. It's none
// unless the pointer is on the path that it took then.
pub fn Route.went_outside(self, green: Green, solo: Solo, other: Dancer) -> Bool? {
  if solo.stroke.from is none { return none }
  if solo.manner.forgets and @walks.last() is some(walk) {
    return @side_among(passings_that_count(@passings, walk), green, solo, other)
  }

  @side_among(@passings, green, solo, other)
}

// Pairs passings with their reversals as brackets are paired, and gives the position of each one's
// partner. One that has none still stands.
fn partners_of(passings: [Passed]) -> List<Size?> {
  var partners: List<Size?> = List.filled(passings.size, none), standing = List<Size>()
  for at, passed in passings {
    if standing.last() is some(last) and passed.meeting.reverses(passings[last].meeting) {
      (partners[last], partners[at]) = (at, last)
      _ = standing.pop()
    } else {
      standing.push(at)
    }
  }

  partners
}

// A walk moves everyone from where she met them, so a passing from before it only counts until she
// has undone it. The one that undid it goes too, unless it suited where they stand now.
fn passings_that_count(passings: [Passed], walk: Walk) -> List<Passed> {
  var counted = List<Passed>()
  for at, partner in partners_of(passings) {
    counts = match partner {
      none => true
      some(_) if at < walk.passings_before => false
      some(undone) if undone < walk.passings_before => passings[at].meeting.is_on_the_pointers_side
      some(_) => true  // The pair were both made since the walk.
    }

    if counts { counted.push(passings[at]) }
  }

  counted
}

// The pointer may be on several paths, if she has been to and fro, and then the nearest counts.
fn Route.side_among(self, passings: [Passed], green: Green, solo: Solo, other: Dancer) -> Bool? {
  Solo { dancer, stroke, .. } = solo
  (here, there) = (stroke.at(green.spots[dancer].bearing), stroke.at(green.spots[other].bearing))
  (way, _) = footwork.shorter_way(here, there)

  // The cheaper tests come first.
  var recurring = List<Passed>(), nearest: Int? = none, least = Int.max_value()
  for passed in before_turning(passings, shorter_turn(here.bearing, stroke.to.bearing)) {
    if passed.meeting.other != other { continue }
    gap = (passed.radius - (here.radius + there.radius) / 2).abs()
    if gap > least or not passed.meeting.recurs(way, green.plait) { continue }
    recurring.push(passed)
    if gap < least and @is_on_path(passed, there) { (nearest, least) = (passed.radius, gap) }
  }

  radius = try nearest
  next_to_retrace(recurring.filter(passed => passed.radius == radius)).meeting.is_outside
}

// She may have gone by on both sides with the pointer in one place. What counts then is the latest
// passing that still stands, or else the latest of all.
fn next_to_retrace(passings: [Passed]) -> read Passed {
  passings[partners_of(passings).find_last_where(it => it is none) else passings.size - 1]
}

// The passings that she made before she last turned round, if she now has `turn` ticks to go.
fn before_turning(passings: [Passed], turn: Int) -> [Passed] {
  latest = passings.last() else return passings
  if turn * latest.meeting.way.sign() < 0 { return passings }
  at = passings.find_last_where(passed => passed.meeting.way != latest.meeting.way)
    else return passings[..0]
  passings[..at + 1]
}

fn Route.is_on_path(self, passed: Passed, spot: Spot) -> Bool {
  first = @end_of_leg(passed.at, -1, passed.meeting.way.opposite())
  last = @end_of_leg(passed.at - 1, 1, passed.meeting.way)
  for at in first..last {
    if is_near(spot, @waypoints[at], @waypoints[at + 1]) { return true }
  }

  false
}

// Follows the waypoints forward or backward from a passing, to the first that's farthest along
// `way`. So a passing's path ends where she turned round, and has no part of her return in it. It
// ends at a gap too.
fn Route.end_of_leg(self, start: Int, direction: Int, way: Way) -> Int {
  var end = start, farthest = 0, at = start + direction
  while 0 <= at < @waypoints.size and farthest < passing_ticks {
    ticks = shorter_turn(@waypoints[start].spot.bearing, @waypoints[at].spot.bearing) * way.sign()
    if ticks <= 0 or @waypoints[max(at, at - direction)].is_after_a_gap { break }
    if ticks > farthest { (end, farthest) = (at, ticks) }
    at += direction
  }

  end
}

// The path between two waypoints is at most a tick long. It takes in her feet as well as the
// pointer, since her ribbon or a neighbor may have kept them apart.
fn is_near(spot: Spot, a: Waypoint, b: Waypoint) -> Bool {
  innermost = min(min(a.radius, a.spot.radius), min(b.radius, b.spot.radius))
  outermost = max(max(a.radius, a.spot.radius), max(b.radius, b.spot.radius))
  out = spot.radius - spot.radius.clamp(innermost, outermost)
  round = min(distance_round(spot, a.spot), distance_round(spot, b.spot))
  round * round + out * out <= leeway * leeway
}

// How many centimeters it is round the pole from one spot, until it's level with another.
pub fn distance_round(from: Spot, to: Spot) -> Int {
  circumference = from.radius * 628 / 100
  circumference * shorter_turn(from.bearing, to.bearing).abs() / ticks_per_turn
}
