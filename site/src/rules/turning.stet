// Turns the rings to and fro for one drag. What that drag has unwound, it dances again when it
// comes forward, whichever figure is chosen.
import ./aside { Aside }
import ./cue { Cue }
import ./cueing { figure_after, is_planned }
import ./figure { Figure }
import ./footwork { shorter_way, stride }
import ./green { Dancer, Spot }
import ./lead { most_beats_to_a_goal, turn_rings }
import ./performance { Outcome }
import ./plait { Way }
import ./rings { way_of }
import ./score { Score }

pub type Turning {
  // For each way, the cues up to the latest beat of that way that this drag has unwound. The score
  // won't do, since a drag that overshoots the bare pole replaces them there.
  unwound: Map<Way, List<Cue>> = Map(),
  // The planned dance that it has replaced by overshooting the bare pole.
  overshot: Score? = none,
}

pub fn Turning.new() -> Turning { Turning {} }

// Turns both rings until a dancer is level with a spot. Each part of a plan changes the figure.
pub fn Turning.lead(
  edit self,
  edit score: Score,
  edit aside: Aside,
  edit figure: Figure,
  dancer: Dancer,
  goal: Spot,
) -> Outcome {
  (way, _) = shorter_way(score.green().spots[dancer], goal)
  for _ in 0..most_beats_to_a_goal {
    (way_left, ticks_left) = shorter_way(score.green().spots[dancer], goal)
    if way_left != way or ticks_left < stride { return :stood_still }
    from = score.beat()
    outcome = @turn(edit score, edit aside, figure, way_of(dancer, way))
    if outcome != :danced { return outcome }
    figure = figure_after(score, from, figure)
  }

  :danced
}

// The figure only counts where this drag hasn't unwound a beat.
fn Turning.turn(
  edit self,
  edit score: Score,
  edit aside: Aside,
  figure: Figure,
  way: Way,
) -> Outcome {
  if score.beat() == 0 { @leave_the_bare_pole(edit score, edit aside, way) }
  if @dance_again(edit score, edit aside, way) { return :danced }
  beat = score.beat()
  outcome = turn_rings(edit score, edit aside, figure, way)
  if score.beat() < beat {
    edit unwound = @unwound.get_or_insert(way.opposite(), [])
    if not unwound.starts_with(score.cues[..beat]) { unwound = copy score.cues[..beat] }
  }

  outcome
}

// Coming forward takes up the whole of a planned dance again, or its later parts would be missed.
fn Turning.leave_the_bare_pole(edit self, edit score: Score, edit aside: Aside, way: Way) {
  match way {
    :clockwise => if is_planned(score, 0) { @overshot = score }
    :counterclockwise => if @overshot.take() is some(planned) { aside.replace(edit score, planned) }
  }
}

// Dances the beat that was unwound from here, if it went this way, and any solo or walk that was
// unwound with it.
fn Turning.dance_again(self, edit score: Score, edit aside: Aside, way: Way) -> Bool {
  unwound = @unwound.get(way) else return false
  beat = score.beat()
  if unwound.get(beat)?.ring_dance()?.1 != way { return false }
  if not unwound.starts_with(score.cues[..beat]) { return false }

  aside.perform(edit score, unwound[beat])
  for cue in unwound[beat + 1..] {
    if cue.ring_dance() is not none { break }
    aside.perform(edit score, cue)
  }

  true
}
