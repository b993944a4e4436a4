// The moves that the pointer and the keys share. Each sets aside any dance that it replaces.
import ./aside { Aside }
import ./cue { Cue, Stroke }
import ./cueing { cue_for_rings, is_planned, next_figure, next_way }
import ./figure { Figure }
import ./green { Dancer, Spot, ticks_per_turn }
import ./performance { Outcome }
import ./plait { Way }
import ./route { distance_round, leeway }
import ./score { Score }

// No goal is more than half a turn away, and a dancer who can move goes at least a tick in a beat.
pub const most_beats_to_a_goal = ticks_per_turn / 2

// Leads one dancer as near to a spot as she can get, as a key does.
pub fn lead_one(
  edit score: Score,
  edit aside: Aside,
  dancer: Dancer,
  goal: Spot,
) -> ignorable Outcome {
  stroke = Stroke { from: none, to: goal }
  is_off = score.performance.is_off_her_route(dancer)
  cue: Cue = if is_off { :nudge_after_a_gap(dancer, stroke) } else { :solo_nudge(dancer, stroke) }
  dance_out(edit score, edit aside, cue)
}

// Repeats a soloist's cue until she comes to rest.
pub fn dance_out(edit score: Score, edit aside: Aside, cue: Cue) -> ignorable Outcome {
  for _ in 0..most_beats_to_a_goal {
    outcome = aside.perform(edit score, cue)
    if outcome != :danced { return outcome }
  }

  :danced
}

// Rings that turn back retrace their last beat, and don't add a new one.
pub fn turn_rings(
  edit score: Score,
  edit aside: Aside,
  figure: Figure,
  way: Way,
) -> ignorable Outcome {
  // Going forward through a plan with the dance's own figure replaces nothing.
  claim if old (is_planned(score, score.beat())
        and every cue in score.cues[..score.beat()] { cue.part() is not none })
      and (figure, way) == old (next_figure(score), next_way(score)) {
    score.beat() == old score.beat() + 1
      and score.cues == old score.cues
      and aside.line == old aside.line
  }

  if beat_to_retrace(score, way) is some(last) {
    score.seek(last)
    return :danced
  }

  aside.perform(edit score, cue_for_rings(score, figure, way))
}

// The rings' last beat, if going this way turns them back over it.
pub fn beat_to_retrace(score: Score, way: Way) -> Size? {
  last = try score.cues[..score.beat()].find_last_where(cue => not may_unwind_with_the_rings(cue))
  (_, last_way) = try score.cues[last].ring_dance()
  if last_way != way and is_back_at(score, last + 1) { last } else { none }
}

// All in, All out and drags that have been led back don't stand in the way of rings that turn back.
// Keys unwind their own beats.
fn may_unwind_with_the_rings(cue: Cue) -> Bool {
  cue.direction() is not none or cue.solo()?.stroke.from is not none
}

// The plait is as it was at an earlier beat, and everyone is about as far round as she was then.
fn is_back_at(score: Score, beat: Size) -> Bool {
  if beat == score.beat() { return true }
  earlier = score.green_at(beat)
  for dancer, spot in score.green().spots {
    if distance_round(spot, earlier.spots[dancer]) > leeway { return false }
  }

  score.green().plait == earlier.plait
}
