// What a drag knows of the pointer: where it is, whether it has gone on without its dancer, and
// which way round it goes when it leaps across the pole.
import ./footwork { shorter_turn }
import ./green { Dancer, Spot, ticks_per_turn }
import ./route { distance_round, leeway }
import ./score { Score }

// The pointer goes from one spot to another, which takes it `turn` ticks counterclockwise.
data Move { from: Spot, to: Spot, turn: Int }

fn Move.new(from: Spot, to: Spot) -> Move {
  Move { from, to, turn: shorter_turn(from.bearing, to.bearing) }
}

// A leap goes across the pole, so a wobble could change which way round is the shorter.
fn Move.is_leap(self) -> Bool { @turn.abs() > ticks_per_turn / 3 }

fn Move.halfway(self) -> Spot {
  bearing = (@from.bearing + @turn / 2).floor_mod(ticks_per_turn)
  Spot { bearing, radius: (@from.radius + @to.radius) / 2 }
}

// This leap, by the same side of the pole as the nearest one that it retraces or repeats, if any.
fn Move.like(self, leaps: [Move]) -> Move {
  var turn = @turn, nearest = leeway + 1
  for leap in leaps {
    for earlier in [leap, Move { from: leap.to, to: leap.from, turn: -leap.turn }] {
      distance = max(distance_round(@from, earlier.from), distance_round(@to, earlier.to))
      if distance >= nearest { continue }
      nearest = distance
      turn = Move(@from, earlier.from).turn + earlier.turn + Move(earlier.to, @to).turn
    }
  }

  Move { ..self, turn }
}

pub type Pointer {
  // Where it last asked her to be, and where that left her.
  pub readonly spot: Spot,
  pub readonly feet: Spot,
  // How many ticks counterclockwise it has gone without her, since her ribbon ran out.
  ahead: Int = 0,
  // Its leaps, from every time that she has been led alone, and from this drag.
  leaps: List<Move>,
}

// It starts at her feet.
pub fn Pointer.new(score: Score, dancer: Dancer) -> Pointer {
  var leaps = List<Move>()
  for cue in reverse score.cues[..score.beat()] {
    solo = cue.solo() else continue
    if solo.dancer != dancer { continue }
    move = Move(solo.stroke.from else continue, solo.stroke.to)
    if move.is_leap() and leaps.last() != move { leaps.push(move) }
  }

  feet = score.green().spots[dancer]
  Pointer { spot: feet, feet, leaps }
}

// If it takes a leap to reach a goal, this notes that, and gives any spot to stop at on the way.
pub fn Pointer.leap_toward(edit self, goal: Spot, is_alone: Bool) -> Spot? {
  shortest = Move(@spot, goal)
  if not shortest.is_leap() { return none }
  leap = shortest.like(@leaps)
  @leaps.push(leap)

  // She only goes by the shorter way, so the longer one takes two moves. So does any leap of the
  // rings, which can stop a tick or two from the pointer, where the other way may be the shorter.
  if is_alone and leap == shortest { none } else { leap.halfway() }
}

// Returns whether she should follow. Once it has gone on without her, she waits for it to come
// back. If she set off to meet it, that would be by a path that it never took, and wouldn't
// retrace.
pub fn Pointer.move_to(edit self, goal: Spot) -> Bool {
  ahead = @ahead + shorter_turn(@spot.bearing, goal.bearing)
  @spot = goal
  is_still_ahead = ahead * @ahead > 0
  if is_still_ahead { @ahead = ahead }
  not is_still_ahead
}

// Notes how far she has followed.
pub fn Pointer.note_feet(edit self, feet: Spot, is_out_of_ribbon: Bool) {
  @feet = feet
  @ahead = if is_out_of_ribbon { shorter_turn(feet.bearing, @spot.bearing) } else { 0 }
}
