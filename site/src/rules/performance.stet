// A performance is all that the cues so far have done: the steps, and each soloist's route. What
// the next cue does depends on nothing else.
import ./cue { Cue }
import ./green { Dancer, Troupe }
import ./rings
import ./route { Route }
import ./solo
import ./together { Direction }
import ./trail { Trail }

pub type Outcome = danced | stood_still | out_of_ribbon

// A stint is what's danced by one soloist, by the rings or in a walk. It breaks off when someone
// else is led, and its soloist can take it up again once their crossings are undone. Dancers who
// move together have no soloist, and leave no route.
data Stint { first_step: Size, soloist: Dancer?, is_a_walk: Bool, route: Route = Route() }

pub type Performance { pub readonly trail: Trail, stints: List<Stint> = [] }

pub fn Performance.new(troupe: Troupe) -> Performance { Performance { trail: Trail(troupe) } }

// This performance is the earlier one, with more danced since.
pub spec fn Performance.continues(self, earlier: Performance) -> Bool {
  @trail.continues(earlier.trail)
    and stints_continue(@stints, earlier.stints, earlier.trail.steps.size)
}

spec fn stints_continue(stints: [Stint], earlier: [Stint], count: Int) -> Bool {
  earlier.size <= stints.size
    and (every i in earlier.size..stints.size { stints[i].first_step >= count })
    and every i in 0..earlier.size { stints[i].continues(earlier[i], count) }
}

spec fn Stint.continues(self, earlier: Stint, count: Int) -> Bool {
  @first_step == earlier.first_step
    and @soloist == earlier.soloist
    and @is_a_walk == earlier.is_a_walk
    and @route.continues(earlier.route, count)
}

// Between beats, nothing has been noted for a step that's still to come.
pub spec fn Performance.is_between_beats(self) -> Bool { @is_within(@trail.steps.size) }

spec fn Performance.is_within(self, count: Int) -> Bool {
  every stint in @stints { stint.first_step < count and stint.route.is_within(count) }
}

// Dances one beat. A cue that's refused, or that moves nobody, leaves no trace.
pub fn Performance.follow(edit self, cue: Cue) -> Outcome {
  claim (result == :danced) == (@trail.steps.size > old @trail.steps.size)
  claim if result == :danced { @continues(old self) } else { @trail == old @trail }
  claim if (old self).is_between_beats() {
    if result == :danced { @is_between_beats() } else { self == old self }
  }

  mark = @trail.steps.size
  at = @stint_for(cue) else @begin_a_stint(cue)
  if cue.direction() is some(direction) { @break_off_routes(direction) }
  has_ribbon = dance_beat(edit @trail, edit @stints[at].route, cue)
  if has_ribbon and @trail.steps.size > mark { return :danced }
  @retrace_to(mark)
  if has_ribbon { :stood_still } else { :out_of_ribbon }
}

// Returns its position. The routes only hear of a walk that begins a stint, and so not of a second
// one with nothing between them but solos that were taken up again. Saved dances depend on that.
fn Performance.begin_a_stint(edit self, cue: Cue) -> Size {
  claim @continues(old self)
  claim if (old self).is_between_beats() { @is_within(@trail.steps.size + 1) }

  (first_step, is_a_walk) = (@trail.steps.size, cue.direction() is not none)
  if is_a_walk {
    for edit stint in @stints { stint.route.add_walk(first_step) }
  }

  @stints.push(Stint { first_step, soloist: cue.solo()?.dancer, is_a_walk })
  @stints.size - 1
}

// All in and All out are no part of the route of anyone who walks.
fn Performance.break_off_routes(edit self, direction: Direction) {
  claim @continues(old self)
  claim if (old self).is_within(@trail.steps.size + 1) { @is_within(@trail.steps.size + 1) }

  for edit stint in @stints {
    if stint.soloist is some(dancer) and together.would_move(@trail.green, dancer, direction) {
      stint.route.break_off(@trail.steps.size)
    }
  }
}

// The stint that a cue carries on, if it doesn't begin a new one.
fn Performance.stint_for(self, cue: Cue) -> Size? {
  if cue.solo() is some(solo) and solo.manner.resumes { return @stint_to_take_up(solo.dancer) }

  last = try @stints.last()
  is_alike = last.soloist == cue.solo()?.dancer and last.is_a_walk == (cue.direction() is not none)
  if is_alike { @stints.size - 1 } else { none }
}

// The stint in which she last left the plait as it is now, or else one in which she has passed
// nobody.
fn Performance.stint_to_take_up(self, dancer: Dancer) -> Size? {
  var found: Size? = none, latest = -1
  for at, stint in @stints {
    if stint.soloist != dancer { continue }
    if stint.route.last_plait() is some(plait) and plait != @trail.green.plait { continue }
    step: Int = stint.route.last_step() else -1
    if step >= latest { (found, latest) = (at, step) }
  }

  found
}

// Whether others have carried her off the end of the route that she'd take up.
pub fn Performance.is_off_her_route(self, dancer: Dancer) -> Bool {
  at = @stint_to_take_up(dancer) else return false
  @stints[at].route.has_a_gap_to(@trail.green.spots[dancer].bearing)
}

// What these cues do from a bare pole, or none if any of them isn't danced.
pub spec fn performed(troupe: Troupe, cues: [Cue]) -> Performance? {
  last = cues.last() else return Performance(troupe)
  before = performed(troupe, cues[..cues.size - 1]) else return none
  before.after(last)
}

// A claim can't make a call that edits, so it calls this in place of `follow`.
pub fn Performance.after(self, cue: Cue) -> Performance? {
  var next = copy self
  if next.follow(cue) == :danced { next } else { none }
}

pub proof fn each_beat_leads_to_the_last(troupe: Troupe, cues: [Cue], beat: Int) {
  require 0 <= beat <= cues.size

  claim if performed(troupe, cues) is some(whole) {
    performed(troupe, cues[..beat]) is some(earlier)
      and earlier.is_between_beats()
      and whole.continues(earlier)
  }

  if cues.size > 0 {
    each_beat_leads_to_the_last(troupe, cues[..cues.size - 1], min(beat, cues.size - 1))
  }
}

// Returns false if a ribbon is too short.
fn dance_beat(edit trail: Trail, edit route: Route, cue: Cue) -> Bool {
  if cue.solo() is some(hers) { return solo.dance_beat(edit trail, edit route, hers) }

  if cue.ring_dance() is some((figure, way)) {
    return rings.dance_beat(edit trail, figure, way, rows_before: cue.part()?.1 else 0)
  }

  if cue.direction() is some(direction) { together.walk_beat(edit trail, direction) }
  true
}

// Dances backward until only the first `count` steps are left, and forgets the routes since.
pub fn Performance.retrace_to(edit self, count: Size) {
  claim every earlier: Trail {
    if (old @trail).continues(earlier) and earlier.steps.size == count { @trail == earlier }
  }

  claim every earlier: Performance {
    if earlier.is_between_beats()
        and earlier.trail.steps.size == count
        and (old self).continues(earlier) {
      self == earlier
    }
  }

  @trail.retrace_to(count)
  @stints.truncate(@stints.partition_point(stint => stint.first_step < count))
  for edit stint in @stints { stint.route.retrace_to(count) }
}
