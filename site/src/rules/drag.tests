import random
import ./cue { Cue }
import ./lead { lead_one }
import ./muddles { Leg, Trip, dance_legs, muddled }
import ./nudge { Nudge }
import ./samples { chain, changes_since, circle, drag_through, hoops, listed, spot_at }

test "a dancer who's moved by a key while she's held goes on following the pointer" {
  var score = Score(:twelve), drag = Drag(score, 0), aside = Aside()
  for spot in circle(0, 50, 280) { drag.move(edit score, edit aside, spot) }
  lead_one(edit score, edit aside, 0, spot_at(106, 280))
  for spot in circle(50, 0, 280) { drag.move(edit score, edit aside, spot) }
  expect score.green().spots[0] == spot_at(0, 280) and listed(score).is_empty()
}

test "a key in the middle of a drag doesn't bring in the chosen figure, but a fresh drag does" {
  var score = Score(:twelve), aside = Aside()
  drag_through(edit score, 0, circle(0, 90, 300), rings: chain)
  cues = copy score.cues

  var drag = Drag(score, 0)
  for spot in circle(90, 30, 300) { drag.move(edit score, edit aside, spot, rings: hoops) }
  Nudge.clockwise.lead(edit score, edit aside, 0, rings: hoops)
  for spot in circle(30, 60, 300) { drag.move(edit score, edit aside, spot, rings: hoops) }
  expect score.cues == cues and score.beat() == 39

  drag_through(edit score, 0, [spot_at(123, 300)], rings: hoops)
  expect score.cues == cues[..39] + [Cue.rings(hoops, :counterclockwise)]
}

// What a change should set aside, going by the dances before and after it.
fn lost_dance(take before: Score, after: Score) -> Score? {
  before.seek(before.cues.common_prefix(after.cues).size)
  var whole = copy before
  whole.seek(whole.cues.size)
  if changes_since(whole, before.beat()).is_empty() { none } else { before }
}

test "a key sets aside any dance that it replaces, and a drag only its first, among those keys" (
  trip: Trip,
  later: Leg,
  rings: Figure?,
) {
  set_time_limit(120s)
  var score = muddled(trip.troupe, trip.earlier), rng = random.new(trip.seed)
  _ = dance_legs(edit score, [later], trip.way, trip.dancer())
  score.seek(rng.below(score.beat() + 1))

  var drag = Drag(score, trip.dancer()), aside = Aside()
  var expected = List<Score>(), has_set_aside = false
  for _ in 0..8 {
    (before, is_a_key) = (copy score, rng.chance(0.25))
    if is_a_key {
      Nudge.all[rng.below(4)].lead(edit score, edit aside, trip.dancer(), rings: rings)
    } else {
      ticks = score.green().spots[trip.dancer()].bearing + rng.between(-200, 200)
      drag.move(edit score, edit aside, spot_at(ticks, 300), rings: rings)
    }

    if (is_a_key or not has_set_aside) and lost_dance(before, score) is some(dance) {
      expected.insert(0, dance)
      has_set_aside = has_set_aside or not is_a_key
    }

    expect aside.line == expected
  }
}
