// A nudge leads a dancer a little way, as an arrow key does, with only the score to go by. The page
// asks presses.stet first, which takes back a press that it remembers, and otherwise comes here.
import ./aside { Aside }
import ./cue { Cue }
import ./cueing { figure_after }
import ./figure { Figure }
import ./green { Dancer, Spot, ticks_per_turn }
import ./lead { beat_to_retrace, lead_one, turn_rings }
import ./performance { Outcome }
import ./plait { Way }
import ./rings { way_of }
import ./score { Score }
import ./tether { most_rows }

pub table Nudge    | ticks: Int | centimeters: Int {
  counterclockwise | 6          | 0
  clockwise        | -6         | 0
  inward           | 0          | -20
  outward          | 0          | 20
}

pub fn Nudge.opposite(self) -> Nudge {
  match self {
    :counterclockwise => :clockwise
    :clockwise => :counterclockwise
    :inward => :outward
    :outward => :inward
  }
}

fn Nudge.goal_from(self, spot: Spot) -> Spot {
  Spot {
    bearing: (spot.bearing + @ticks).floor_mod(ticks_per_turn),
    radius: spot.radius + @centimeters,
  }
}

// She goes alone, unless she's going round and there's a figure for the rings to dance with her.
// Either way, a nudge unwinds the latest beats if it goes against them, and otherwise dances on.
pub fn Nudge.lead(
  self,
  edit score: Score,
  edit aside: Aside,
  dancer: Dancer,
  rings: Figure? = none,
) -> ignorable Outcome {
  if rings is some(figure) and @ticks != 0 {
    way = way_of(dancer, if @ticks > 0 { :counterclockwise } else { :clockwise })
    if unwind_rings(edit score, way) { return :danced }
    return dance_rings_on(edit score, edit aside, figure, way)
  }

  if unwind_solo(edit score, @opposite(), dancer) { return :danced }
  lead_one(edit score, edit aside, dancer, @goal_from(score.green().spots[dancer]))
}

// The rings go two beats, and the second may be in the next part of a plan.
fn dance_rings_on(edit score: Score, edit aside: Aside, figure: Figure, way: Way) -> Outcome {
  from = score.beat()
  turn_rings(edit score, edit aside, figure, way)
  turn_rings(edit score, edit aside, figure_after(score, from, figure), way)
}

// Unwinds the rings' last two beats, if going this way turns them back. It's only one if that was
// their first, or if the nudge that danced it had no ribbon for a second.
fn unwind_rings(edit score: Score, way: Way) -> Bool {
  last = beat_to_retrace(score, way) else return false
  is_only_one = has_run_out_at_an_odd_beat(score)
  score.seek(last)
  if not is_only_one and beat_to_retrace(score, way) is some(earlier) { score.seek(earlier) }
  true
}

fn has_run_out_at_an_odd_beat(score: Score) -> Bool {
  score.green().plait.rows() == most_rows
    and latest_beats(score, cue => cue.ring_dance() is not none) % 2 == 1
    and score.performance.after(score.cues[score.beat() - 1]) is none
}

// Unwinds the latest beats, if they were this nudge of hers. Leading her back wouldn't do, since
// she may have been drawn in to the other side of someone.
fn unwind_solo(edit score: Score, nudge: Nudge, dancer: Dancer) -> Bool {
  claim score.cues == old score.cues
  claim if not result { score == old score }

  beat = score.beat()
  cue = copy score.cues[..beat].last() else return false
  solo = cue.solo() else return false
  if solo.dancer != dancer or solo.stroke.from is not none { return false }

  score.seek(beat - latest_beats(score, other => other == cue))
  if nudge.goal_from(score.green().spots[dancer]) == solo.stroke.to { return true }
  score.seek(beat)
  false
}

// How many beats in a row, up to this one, have such a cue.
fn latest_beats(score: Score, is_such: fn(Cue) -> Bool) -> Int {
  danced = score.cues[..score.beat()]
  danced.size - 1 - (danced.find_last_where(cue => not is_such(cue)) else -1)
}
