// Works out how a score goes on from its place: with which figure, and in a plan, with which count.
import ./cue { Cue, RowsBefore }
import ./figure { Classic, Figure }
import ./plait { Way }
import ./score { Score }
import ./together { Direction }

// The figure and the way that the rings dance next, or else those that they last danced. All in
// and All out don't count as coming next, and in a plan they stand for their part.
fn next_ring_dance(score: Score) -> (Figure, Way) {
  (cues, beat) = (score.cues[..], score.beat())
  walks = cues[beat..].find_where(cue => cue.direction() is none) else cues.size
  for cue in reverse cues[..min(beat + walks + 1, cues.size)] {
    if cue.ring_dance() is some(dance) { return dance }
    if cue.part() is some((figure, _)) { return (figure, :counterclockwise) }
  }

  (Classic.grand_chain.figure, :counterclockwise)
}

pub fn next_figure(score: Score) -> Figure { next_ring_dance(score).0 }
pub fn next_way(score: Score) -> Way { next_ring_dance(score).1 }

// Whether the dance has this beat, counting from 0, and the rings dance a part of a plan in it.
pub fn is_planned(score: Score, beat: Int) -> Bool { score.cues.get(beat) is some(:planned(_, _)) }

// The figure that's chosen once the dance has moved here from another beat. It only changes among
// planned beats and their walks, which always come first in a dance.
pub fn figure_after(score: Score, from: Size, chosen: Figure) -> Figure {
  beat = score.beat()
  is_in_the_plan = [min(from, beat), beat - 1].any(at => score.cues.get(at)?.part() is not none)
  if is_in_the_plan and from != beat { next_figure(score) } else { chosen }
}

// The part of a plan that's being danced: that of the next beat, or else of the last. In old saves
// a walk doesn't remember its part, so that's the one before it.
fn present_part(score: Score) -> (Figure, RowsBefore)? {
  if score.cues.get(score.beat())?.part() is some(part) { return part }
  score.cues[..score.beat()].last_where(cue => cue is not :plain_walk(_))?.part()
}

// What the rings dance from here. With a part's own figure they keep its count, even past its end.
pub fn cue_for_rings(score: Score, figure: Figure, way: Way) -> Cue {
  claim result.ring_dance() == (figure, way)
  claim if is_planned(score, score.beat())
      and (figure, way) == (next_figure(score), next_way(score)) {
    result == score.cues[score.beat()]
  }

  beat = score.beat()
  if score.cues.get(beat)?.ring_dance() == (figure, way) { return score.cues[beat] }
  if way == :counterclockwise
      and present_part(score) is some((its_figure, rows_before))
      and its_figure == figure {
    return :planned(figure, rows_before)
  }

  :rings(figure, way)
}

// A beat of All in or All out from here.
pub fn cue_for_walk(score: Score, direction: Direction) -> Cue {
  claim result.direction() == direction

  (figure, rows_before) = present_part(score) else return :plain_walk(direction)
  :planned_walk(direction, figure, rows_before)
}

// If the rings would have danced a part of a plan, they dance it with the same count after a beat
// of All in or All out has replaced the rest.
pub proof fn a_walk_keeps_the_count(
  before: Score,
  after: Score,
  direction: Direction,
  figure: Figure,
) {
  require after.cues == before.cues[..before.beat()] + [cue_for_walk(before, direction)]
  require after.beat() == after.cues.size

  spec next = cue_for_rings(before, figure, :counterclockwise)
  claim if next is :planned(_, _) { cue_for_rings(after, figure, :counterclockwise) == next }
}
