// A drag leads a dancer by the pointer, from when she's taken hold of until she's let go.
import ./aside { Aside }
import ./cue { Cue }
import ./cueing { figure_after, is_planned }
import ./figure { Figure }
import ./footwork { shorter_turn, shorter_way, stride }
import ./green { Dancer, Spot, ticks_per_turn }
import ./lead { dance_out, most_beats_to_a_goal, turn_rings }
import ./performance { Outcome }
import ./plait { Way }
import ./rings { way_of }
import ./route { distance_round, leeway }
import ./score { Score }

// The pointer goes from one spot to another, which takes it `turn` ticks counterclockwise.
data Move { from: Spot, to: Spot, turn: Int }

fn Move.new(from: Spot, to: Spot) -> Move {
  Move { from, to, turn: shorter_turn(from.bearing, to.bearing) }
}

// A leap goes across the pole, so a wobble could change which way round is the shorter.
fn Move.is_leap(self) -> Bool { @turn.abs() > ticks_per_turn / 3 }

fn Move.halfway(self) -> Spot {
  bearing = (@from.bearing + @turn / 2).floor_mod(ticks_per_turn)
  Spot { bearing, radius: (@from.radius + @to.radius) / 2 }
}

// This leap, by the same side of the pole as the nearest one that it retraces or repeats, if any.
fn Move.like(self, leaps: [Move]) -> Move {
  var turn = @turn, nearest = leeway + 1
  for leap in leaps {
    for earlier in [leap, Move { from: leap.to, to: leap.from, turn: -leap.turn }] {
      distance = max(distance_round(@from, earlier.from), distance_round(@to, earlier.to))
      if distance >= nearest { continue }
      nearest = distance
      turn = Move(@from, earlier.from).turn + earlier.turn + Move(earlier.to, @to).turn
    }
  }

  Move { ..self, turn }
}

pub type Drag {
  pub readonly dancer: Dancer,
  // The figure that the rings go on with, unless she's alone. Each part of a plan changes it.
  pub readonly rings: Figure? = none,
  // Where it last asked her to be, and where that left her.
  pointer: Spot,
  feet: Spot,
  // How many ticks counterclockwise the pointer has gone without her, since her ribbon ran out.
  ahead: Int = 0,
  // The pointer's leaps, from every time that she has been led alone, and from this drag.
  leaps: List<Move>,
  // For each way, the cues up to the latest beat of that way that this drag has unwound. The score
  // won't do, since a drag that overshoots the bare pole replaces them there.
  unwound: Map<Way, List<Cue>> = Map(),
  // The planned dance that it has replaced by overshooting the bare pole.
  overshot: Score? = none,
  has_set_aside: Bool = false,
}

pub fn Drag.new(score: Score, dancer: Dancer) -> Drag {
  var leaps = List<Move>()
  for cue in reverse score.cues[..score.beat()] {
    solo = cue.solo() else continue
    if solo.dancer != dancer { continue }
    move = Move(solo.stroke.from else continue, solo.stroke.to)
    if move.is_leap() and leaps.last() != move { leaps.push(move) }
  }

  feet = score.green().spots[dancer]
  Drag { dancer, pointer: feet, feet, leaps }
}

// She goes alone, unless there's a figure for the rings to dance with her.
pub fn Drag.move(
  edit self,
  edit score: Score,
  edit aside: Aside,
  goal: Spot,
  rings: Figure? = none,
) -> ignorable Outcome {
  // A key or the rings may have moved her while she was held.
  if score.green().spots[@dancer] != @feet {
    self = Drag {
      ..Drag(score, @dancer),
      unwound: @unwound,
      overshot: @overshot,
      has_set_aside: @has_set_aside,
    }
  }

  @rings = rings
  shortest = Move(@pointer, goal)
  if not shortest.is_leap() { return @follow(edit score, edit aside, goal) }
  leap = shortest.like(@leaps)
  @leaps.push(leap)

  // She only goes by the shorter way, so the longer one takes two moves. So does any leap of the
  // rings, which can stop a tick or two from the pointer, where the other way may be the shorter.
  if leap != shortest or rings is not none { @follow(edit score, edit aside, leap.halfway()) }

  @follow(edit score, edit aside, goal)
}

fn Drag.follow(edit self, edit score: Score, edit aside: Aside, goal: Spot) -> ignorable Outcome {
  alone = Cue.solo_drag(@dancer, @pointer, goal)
  ahead = @ahead + shorter_turn(@pointer.bearing, goal.bearing)
  @pointer = goal

  // She waits for it to come back. If she set off to meet it, that would be by a path that it never
  // took, and so wouldn't retrace.
  if ahead * @ahead > 0 {
    @ahead = ahead
    return :out_of_ribbon
  }

  var replaced = Aside()
  outcome = match @rings {
    some(figure) => @lead_rings(edit score, edit replaced, goal, figure)
    none => dance_out(edit score, edit replaced, alone)
  }

  // A drag sets aside only the first dance that it replaces, since it has made any others itself.
  if not @has_set_aside and replaced.line.last() is some(first) {
    aside.keep(first)
    @has_set_aside = true
  }

  @feet = score.green().spots[@dancer]
  @ahead = if outcome == :out_of_ribbon { shorter_turn(@feet.bearing, goal.bearing) } else { 0 }
  outcome
}

// Turns both rings until she's level with a spot.
fn Drag.lead_rings(
  edit self,
  edit score: Score,
  edit aside: Aside,
  goal: Spot,
  chosen: Figure,
) -> Outcome {
  var figure = chosen
  (way, _) = shorter_way(score.green().spots[@dancer], goal)
  for _ in 0..most_beats_to_a_goal {
    (way_left, ticks_left) = shorter_way(score.green().spots[@dancer], goal)
    if way_left != way or ticks_left < stride { return :stood_still }
    from = score.beat()
    outcome = @turn_rings(edit score, edit aside, figure, way_of(@dancer, way))
    if outcome != :danced { return outcome }
    figure = figure_after(score, from, figure)
    @rings = figure
  }

  :danced
}

// The figure only counts where this drag hasn't unwound a beat.
fn Drag.turn_rings(
  edit self,
  edit score: Score,
  edit aside: Aside,
  figure: Figure,
  way: Way,
) -> Outcome {
  if score.beat() == 0 { @leave_the_bare_pole(edit score, edit aside, way) }
  if @dance_again(edit score, edit aside, way) { return :danced }
  beat = score.beat()
  outcome = turn_rings(edit score, edit aside, figure, way)
  if score.beat() < beat {
    edit unwound = @unwound.get_or_insert(way.opposite(), [])
    if not unwound.starts_with(score.cues[..beat]) { unwound = copy score.cues[..beat] }
  }

  outcome
}

// Coming forward takes up the whole of a planned dance again, or its later parts would be missed.
fn Drag.leave_the_bare_pole(edit self, edit score: Score, edit aside: Aside, way: Way) {
  match way {
    :clockwise => if is_planned(score, 0) { @overshot = score }
    :counterclockwise => if @overshot.take() is some(planned) { aside.replace(edit score, planned) }
  }
}

// Dances the beat that was unwound from here, if it went this way, and any solo or walk that was
// unwound with it.
fn Drag.dance_again(self, edit score: Score, edit aside: Aside, way: Way) -> Bool {
  unwound = @unwound.get(way) else return false
  beat = score.beat()
  if unwound.get(beat)?.ring_dance()?.1 != way { return false }
  if not unwound.starts_with(score.cues[..beat]) { return false }

  aside.perform(edit score, unwound[beat])
  for cue in unwound[beat + 1..] {
    if cue.ring_dance() is not none { break }
    aside.perform(edit score, cue)
  }

  true
}
