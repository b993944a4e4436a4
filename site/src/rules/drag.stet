// A drag leads one dancer by the pointer, from when she's taken hold of until she's let go.
import ./green { Dancer, Green, Spot }
import ./score { Outcome, Score }

// `pointer` is where it last asked her to be, and `feet` is where that left her.
pub type Drag { pub readonly dancer: Dancer, pointer: Spot, feet: Spot }

pub fn Drag.new(green: Green, dancer: Dancer) -> Drag {
  Drag { dancer, pointer: green.spots[dancer], feet: green.spots[dancer] }
}

pub fn Drag.move(edit self, edit score: Score, goal: Spot) -> ignorable Outcome {
  // A key or the rings may have moved her while she was held.
  if score.green().spots[@dancer] != @feet { self = Drag(score.green(), @dancer) }

  outcome = score.dance_out(:drag(@dancer, @pointer, goal))
  @pointer = goal
  @feet = score.green().spots[@dancer]
  outcome
}
