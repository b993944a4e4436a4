// A nudge leads a dancer a little way, as an arrow key does. The opposite nudge takes it back.
import ./aside { Aside }
import ./cue { Cue }
import ./cueing { figure_after }
import ./figure { Figure }
import ./green { Dancer, Spot, ticks_per_turn }
import ./lead { beat_to_retrace, lead_one, turn_rings }
import ./performance { Outcome }
import ./plait { Way }
import ./rings { way_of }
import ./score { Score }

pub table Nudge    | ticks: Int | centimeters: Int {
  counterclockwise | 6          | 0
  clockwise        | -6         | 0
  inward           | 0          | -20
  outward          | 0          | 20
}

fn Nudge.opposite(self) -> Nudge {
  match self {
    :counterclockwise => :clockwise
    :clockwise => :counterclockwise
    :inward => :outward
    :outward => :inward
  }
}

fn Nudge.goal_from(self, spot: Spot) -> Spot {
  Spot {
    bearing: (spot.bearing + @ticks).floor_mod(ticks_per_turn),
    radius: spot.radius + @centimeters,
  }
}

data Request { nudge: Nudge, dancer: Dancer, is_alone: Bool }

// Before it, the dance was what it still is up to `beat`, and then any cues that it has unwound.
data Press { request: Request, beat: Size, unwound: List<Cue> }

// The presses since anything else changed the score. The score alone doesn't tell how to take one
// back, since it may have been cut short, or have unwound another figure than the chosen one.
pub type Presses { made: List<Press> = [] }

pub fn Presses.new() -> Presses { Presses {} }

// Takes back the latest press if it was the opposite key, and otherwise makes a new one.
pub fn Presses.lead(
  edit self,
  edit score: Score,
  edit aside: Aside,
  nudge: Nudge,
  dancer: Dancer,
  rings: Figure? = none,
) -> Outcome {
  request = Request { nudge, dancer, is_alone: rings is none or nudge.ticks == 0 }
  if @made.last()?.request == Request { ..request, nudge: nudge.opposite() }
      and @made.pop() is some(last) {
    score.seek(last.beat)
    for cue in last.unwound { aside.perform(edit score, cue) }
    return :danced
  }

  from = score.beat()
  outcome = nudge.lead(edit score, edit aside, dancer, rings: rings)
  beat = min(from, score.beat())
  if score.beat() != from {
    @made.push(Press { request, beat, unwound: score.cues[beat..from] })
  }

  outcome
}

// She goes alone, unless she's going round and there's a figure for the rings to dance with her.
pub fn Nudge.lead(
  self,
  edit score: Score,
  edit aside: Aside,
  dancer: Dancer,
  rings: Figure? = none,
) -> ignorable Outcome {
  if rings is some(figure) and @ticks != 0 {
    her_way: Way = if @ticks > 0 { :counterclockwise } else { :clockwise }
    return nudge_rings(edit score, edit aside, figure, way_of(dancer, her_way))
  }

  if @opposite().take_back(edit score, dancer) { return :danced }
  lead_one(edit score, edit aside, dancer, @goal_from(score.green().spots[dancer]))
}

// The rings go two beats, so that the opposite key comes back even from a press that's forgotten.
// Going back, they stop after one if it was their first, or an odd one that ran the ribbons out.
fn nudge_rings(edit score: Score, edit aside: Aside, figure: Figure, way: Way) -> Outcome {
  from = score.beat()
  was_cut_short =
    score.latest_beats(cue => cue.ring_dance() is not none) % 2 == 1 and score.has_run_out()
  outcome = turn_rings(edit score, edit aside, figure, way)
  if score.beat() < from and (was_cut_short or beat_to_retrace(score, way) is none) {
    return outcome
  }

  turn_rings(edit score, edit aside, figure_after(score, from, figure), way)
}

// Unwinds the latest beats, if they were this nudge of hers. Leading her back wouldn't do, since
// she may have been drawn in to the other side of someone.
fn Nudge.take_back(self, edit score: Score, dancer: Dancer) -> Bool {
  claim score.cues == old score.cues
  claim if not result { score == old score }

  beat = score.beat()
  cue = copy score.cues[..beat].last() else return false
  solo = cue.solo() else return false
  if solo.dancer != dancer or solo.stroke.from is not none { return false }

  score.seek(beat - score.latest_beats(other => other == cue))
  if @goal_from(score.green().spots[dancer]) == solo.stroke.to { return true }
  score.seek(beat)
  false
}
