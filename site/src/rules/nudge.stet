// A nudge leads a dancer a little way, as an arrow key does. The opposite nudge takes it back.
import ./aside { Aside }
import ./figure { Figure }
import ./green { Dancer, Spot, ticks_per_turn }
import ./plait { Way }
import ./rings { way_of }
import ./route { Stroke }
import ./score { Outcome, Score }

pub table Nudge    | ticks: Int | centimeters: Int {
  counterclockwise | 6          | 0
  clockwise        | -6         | 0
  inward           | 0          | -20
  outward          | 0          | 20
}

fn Nudge.opposite(self) -> Nudge {
  match self {
    :counterclockwise => :clockwise
    :clockwise => :counterclockwise
    :inward => :outward
    :outward => :inward
  }
}

fn Nudge.goal_from(self, spot: Spot) -> Spot {
  Spot {
    bearing: (spot.bearing + @ticks).floor_mod(ticks_per_turn),
    radius: spot.radius + @centimeters,
  }
}

// She goes alone, unless she's going round and there's a figure for the rings to dance with her.
pub fn Nudge.lead(
  self,
  edit score: Score,
  edit aside: Aside,
  dancer: Dancer,
  rings: Figure? = none,
) -> ignorable Outcome {
  if rings is some(figure) and @ticks != 0 {
    her_way: Way = if @ticks > 0 { :counterclockwise } else { :clockwise }
    return nudge_rings(edit score, edit aside, figure, way_of(dancer, her_way))
  }

  if @opposite().take_back(edit score, dancer) { return :danced }
  score.lead_one(edit aside, dancer, @goal_from(score.green().spots[dancer]))
}

// The rings go to their next even beat, so they stop at the same places in both directions.
fn nudge_rings(edit score: Score, edit aside: Aside, figure: Figure, way: Way) -> Outcome {
  from = score.beat()
  if score.latest_beats(cue => cue.ring_dance() is not none) % 2 == 0 {
    score.turn_rings(edit aside, figure, way)
  }

  score.turn_rings(edit aside, score.figure_after(from, figure), way)
}

// Unwinds the latest beats, if they were this nudge of hers. Walking her back wouldn't do, since
// she may have been drawn in to the other side of someone.
fn Nudge.take_back(self, edit score: Score, dancer: Dancer) -> Bool {
  claim score.cues == old score.cues
  claim if not result { score == old score }

  beat = score.beat()
  cue = copy score.cues[..beat].last() else return false
  stroke = cue.stroke() else return false
  if cue.soloist() != dancer or stroke.from is not none { return false }

  score.seek(beat - score.latest_beats(other => other == cue))
  if @goal_from(score.green().spots[dancer]) == stroke.to { return true }
  score.seek(beat)
  false
}
