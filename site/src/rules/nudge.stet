// A nudge leads a dancer a little way, as an arrow key does.
import ./figure { Figure }
import ./green { Dancer, Spot, ticks_per_turn }
import ./score { Outcome, Score }

pub table Nudge    | ticks: Int | centimeters: Int {
  counterclockwise | 6          | 0
  clockwise        | -6         | 0
  inward           | 0          | -20
  outward          | 0          | 20
}

fn Nudge.opposite(self) -> Nudge {
  match self {
    :counterclockwise => :clockwise
    :clockwise => :counterclockwise
    :inward => :outward
    :outward => :inward
  }
}

fn Nudge.goal_from(self, spot: Spot) -> Spot {
  Spot {
    bearing: (spot.bearing + @ticks).floor_mod(ticks_per_turn),
    radius: spot.radius + @centimeters,
  }
}

// She goes alone, unless she's going round and there's a figure for the rings to dance with her.
pub fn Nudge.lead(
  self,
  edit score: Score,
  dancer: Dancer,
  rings: Figure? = none,
) -> ignorable Outcome {
  goal = @goal_from(score.green().spots[dancer])
  if rings is some(figure) and @ticks != 0 { return score.lead_rings(dancer, goal, figure) }
  score.lead_one(dancer, goal)
}
