// A drag leads one dancer by the pointer, from when she's taken hold of until she's let go.
import ./footwork { shorter_turn }
import ./green { Dancer, Green, Spot }
import ./score { Outcome, Score }

pub type Drag {
  pub readonly dancer: Dancer,
  // Where it last asked her to be, and where that left her.
  pointer: Spot,
  feet: Spot,
  // How many ticks counterclockwise the pointer has gone without her, since her ribbon ran out.
  ahead: Int = 0,
}

pub fn Drag.new(green: Green, dancer: Dancer) -> Drag {
  Drag { dancer, pointer: green.spots[dancer], feet: green.spots[dancer] }
}

pub fn Drag.move(edit self, edit score: Score, goal: Spot) -> ignorable Outcome {
  // A key or the rings may have moved her while she was held.
  if score.green().spots[@dancer] != @feet { self = Drag(score.green(), @dancer) }

  from = replace(edit @pointer, goal)
  @ahead += shorter_turn(from.bearing, goal.bearing)

  // If she went round the other way to meet it, she'd be a lap out when it came back.
  if @ahead != shorter_turn(@feet.bearing, goal.bearing) { return :out_of_ribbon }
  outcome = score.dance_out(:drag(@dancer, from, goal))
  @feet = score.green().spots[@dancer]
  @ahead = shorter_turn(@feet.bearing, goal.bearing)
  outcome
}
