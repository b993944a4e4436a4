// A drag leads a dancer by the pointer, from when she's taken hold of until she's let go.
import ./aside { Aside }
import ./figure { Figure }
import ./green { Dancer, Spot }
import ./lead { dance_out }
import ./performance { Outcome }
import ./pointer { Pointer }
import ./score { Score }
import ./turning { Turning }

pub type Drag {
  pub readonly dancer: Dancer,
  // The figure that the rings go on with, unless she's alone. Each part of a plan changes it.
  pub readonly rings: Figure? = none,
  pub readonly pointer: Pointer,
  turning: Turning = Turning(),
  has_set_aside: Bool = false,
}

pub fn Drag.new(score: Score, dancer: Dancer) -> Drag {
  Drag { dancer, pointer: Pointer(score, dancer) }
}

// She goes alone, unless there's a figure for the rings to dance with her.
pub fn Drag.move(
  edit self,
  edit score: Score,
  edit aside: Aside,
  goal: Spot,
  rings: Figure? = none,
) -> ignorable Outcome {
  // A key or the rings may have moved her while she was held.
  if score.green().spots[@dancer] != @pointer.feet { @pointer = Pointer(score, @dancer) }

  @rings = rings
  if @pointer.leap_toward(goal, is_alone: rings is none) is some(halfway) {
    @follow(edit score, edit aside, halfway)
  }

  @follow(edit score, edit aside, goal)
}

fn Drag.follow(edit self, edit score: Score, edit aside: Aside, goal: Spot) -> ignorable Outcome {
  from = copy @pointer.spot
  if not @pointer.move_to(goal) { return :out_of_ribbon }

  var replaced = Aside()
  outcome = match edit @rings {
    some(figure) => @turning.lead(edit score, edit replaced, edit figure, @dancer, goal)
    none => dance_out(edit score, edit replaced, :solo_drag(@dancer, from, goal))
  }

  // A drag sets aside only the first dance that it replaces, since it has made any others itself.
  if not @has_set_aside and replaced.line.last() is some(first) {
    aside.keep(first)
    @has_set_aside = true
  }

  @pointer.note_feet(score.green().spots[@dancer], is_out_of_ribbon: outcome == :out_of_ribbon)
  outcome
}
