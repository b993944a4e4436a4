// A performance is all that the cues so far have done: the steps, and each soloist's route. What
// the next cue does depends on nothing else.
import ./green { Dancer, Troupe }
import ./rings
import ./route { Route, Stroke }
import ./score { Cue, Outcome }
import ./solo
import ./trail { Trail }

// A part of the dance lasts until someone else is led. The rings have no soloist, and leave no
// route.
data Part { first_step: Size, soloist: Dancer?, route: Route = Route() }

pub type Performance { pub readonly trail: Trail, parts: List<Part> = [] }

pub fn Performance.new(troupe: Troupe) -> Performance { Performance { trail: Trail(troupe) } }

pub fn Performance.follow(edit self, cue: Cue) -> Outcome {
  claim if result == :danced { @trail.continues(old @trail) } else { @trail == old @trail }

  mark = @trail.steps.size
  if not (@parts.last() is some(part) and part.soloist == cue.soloist()) {
    @parts.push(Part { first_step: mark, soloist: cue.soloist() })
  }

  has_ribbon = dance_beat(edit @trail, edit @parts[@parts.size - 1].route, cue)
  if has_ribbon and @trail.steps.size > mark { return :danced }
  @retrace_to(mark)
  if has_ribbon { :stood_still } else { :out_of_ribbon }
}

fn dance_beat(edit trail: Trail, edit route: Route, cue: Cue) -> Bool {
  match cue {
    :rings(figure, way) => rings.dance_beat(edit trail, figure, way)
    :solo(dancer, to) => solo.walk_beat(edit trail, edit route, dancer, Stroke { from: none, to })
    :drag(dancer, from, to) => solo.walk_beat(edit trail, edit route, dancer, Stroke { from, to })
  }
}

// Dances backward until only the first `count` steps are left, and forgets the routes since.
pub fn Performance.retrace_to(edit self, count: Size) {
  @trail.retrace_to(count)
  @parts.truncate(@parts.partition_point(part => part.first_step < count))
  if not @parts.is_empty() { @parts[@parts.size - 1].route.retrace_to(count) }
}
