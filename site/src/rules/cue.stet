// A cue says what happens in one beat. A save holds only cues, so what each does is part of the
// saved format: new behavior needs a new kind, and the old kinds stay as they are.
import json { Json }
import ./figure { Figure }
import ./footwork { shorter_turn }
import ./green { Bearing, Dancer, Spot, Troupe }
import ./plait { Way }
import ./tether { most_rows, ribbon_length }
import ./together { Direction }

pub type RowsBefore = Int where 0 <= it < most_rows

// `rings` is both rings dancing a figure, and its way is the warm ring's.
// `planned` is the rings going counterclockwise in a part of a plan, which has a count of its own.
// A walk is All in or All out, and a `planned_walk` remembers the part that it breaks in on.
// The other five are solos, and `Manner` tells how they differ.
pub type Cue =
  | rings(Figure, Way)
  | planned(Figure, RowsBefore)
  | plain_walk(Direction)
  | planned_walk(Direction, Figure, RowsBefore)
  | solo_drag(Dancer, Spot, Spot)
  | solo_nudge(Dancer, Stroke)
  | nudge_after_a_gap(Dancer, Stroke)
  | old_drag(Dancer, Spot, Spot)
  | old_nudge(Dancer, Spot)

// Saves keep the names that the cues first had. Mind that "walk" is a solo there.
pub Cue is Json {
  plain_walk as "all"
  planned_walk as "planned_all"
  solo_drag as "pointer"
  solo_nudge as "walk"
  nudge_after_a_gap as "rejoin"
  old_drag as "drag"
  old_nudge as "solo"
}

// How each kind of solo is danced. A drag writes `solo_drag`. A key writes `solo_nudge`, or
// `nudge_after_a_gap` if others have carried her off the end of her route. Only old saves have
// `old_drag` and `old_nudge`, or a nudge whose stroke has a `from`, as drags were once written.
//
// - `resumes`: she takes her route up again after others have been led, and needn't begin anew.
// - `leaves_a_gap`: wherever she was carried from the end of her route is no part of it.
// - `by_pointer`: off her route she passes on the pointer's side, and not on that of her feet.
// - `forgets`: a passing from before a walk stops leading her once she has undone it.
pub table Manner    | resumes: Bool | leaves_a_gap: Bool | by_pointer: Bool | forgets: Bool {
  solo_drag         | true          | true               | true             | true
  solo_nudge        | true          | false              | false            | false
  nudge_after_a_gap | true          | true               | false            | false
  old_drag          | false         | false              | false            | false
  old_nudge         | false         | false              | false            | false
}

// One dancer moves while the rest stand still.
pub data Solo { dancer: Dancer, stroke: Stroke, manner: Manner }

pub fn Cue.solo(self) -> Solo? {
  match self {
    :rings(_, _) | :planned(_, _) | :plain_walk(_) | :planned_walk(_, _, _) => none
    :solo_drag(dancer, from, to) => Solo { dancer, stroke: Stroke { from, to }, manner: :solo_drag }
    :solo_nudge(dancer, stroke) => Solo { dancer, stroke, manner: :solo_nudge }
    :nudge_after_a_gap(dancer, stroke) => Solo { dancer, stroke, manner: :nudge_after_a_gap }
    :old_drag(dancer, from, to) => Solo { dancer, stroke: Stroke { from, to }, manner: :old_drag }
    :old_nudge(dancer, to) => Solo { dancer, stroke: Stroke { from: none, to }, manner: :old_nudge }
  }
}

// The figure and the way, if it's the rings that dance.
pub fn Cue.ring_dance(self) -> (Figure, Way)? {
  match self {
    :rings(figure, way) => (figure, way)
    :planned(figure, _) => (figure, :counterclockwise)
    :plain_walk(_) | :planned_walk(_, _, _) => none
    :solo_drag(_, _, _) | :solo_nudge(_, _) | :nudge_after_a_gap(_, _) => none
    :old_drag(_, _, _) | :old_nudge(_, _) => none
  }
}

// Which way everyone goes, if it's a walk.
pub fn Cue.direction(self) -> Direction? {
  if self is :plain_walk(direction) | :planned_walk(direction, _, _) { direction } else { none }
}

// The part of a plan that it's in.
pub fn Cue.part(self) -> (Figure, RowsBefore)? {
  if self is :planned(figure, rows) | :planned_walk(_, figure, rows) {
    (figure, rows)
  } else {
    none
  }
}

pub fn Cue.suits(self, troupe: Troupe) -> Bool { (@solo()?.dancer else 0) < troupe.size }

// A dancer is asked to go to a spot. `from` is where the pointer was before, and a key has none.
pub data Stroke { from: Spot?, to: Spot }

// Where the stroke comes level with a bearing. Beyond an end, it has that end's radius.
pub fn Stroke.at(self, bearing: Bearing) -> Spot {
  from = @from else @to
  (first, last) = (from.radius.clamp(0, ribbon_length), @to.radius.clamp(0, ribbon_length))
  turn = shorter_turn(from.bearing, @to.bearing)
  if turn == 0 { return Spot { bearing, radius: last } }
  from_middle = shorter_turn(from.bearing + turn / 2, bearing)
  along = (turn / 2 + from_middle).clamp(min(0, turn), max(0, turn))
  Spot { bearing, radius: (first * (turn - along) + last * along) / turn }
}
