// A cue says what happens in one beat. A save holds only cues, so what each does is part of the
// saved format.
import ./figure { Figure }
import ./footwork { shorter_turn }
import ./green { Bearing, Dancer, Spot, Troupe }
import ./plait { Way }
import ./tether { most_rows, ribbon_length }
import ./together { Direction }

pub type RowsBefore = Int where 0 <= it < most_rows

// What happens in one beat. The way is the warm ring's. `solo` and `drag` only come from old saves.
// They're walks by a key and by the pointer, on a route that ends when someone else is led.
// `rejoin` is a walk that leaves a gap in her route, if she has been carried off the end of it.
// Those two pass on the side that her feet are on, which suits a key. Old saves have drags as them.
// `pointer` is a drag. It's like `rejoin`, but passes on the pointer's side, and after All in or
// All out it forgets the paths that she has come back along.
// `planned` is the rings going counterclockwise in a part of a plan, which has a count of its own.
// `all` is All in or All out. So is `planned_all`, which remembers the part that it breaks in on.
pub type Cue =
  | rings(Figure, Way)
  | solo(Dancer, Spot)
  | drag(Dancer, Spot, Spot)
  | walk(Dancer, Stroke)
  | rejoin(Dancer, Stroke)
  | planned(Figure, RowsBefore)
  | all(Direction)
  | pointer(Dancer, Spot, Spot)
  | planned_all(Direction, Figure, RowsBefore)

// The figure and the way, if it's the rings that dance.
pub fn Cue.ring_dance(self) -> (Figure, Way)? {
  match self {
    :rings(figure, way) => (figure, way)
    :planned(figure, _) => (figure, :counterclockwise)
    :solo(_, _) | :drag(_, _, _) | :walk(_, _) | :rejoin(_, _) | :pointer(_, _, _) => none
    :all(_) | :planned_all(_, _, _) => none
  }
}

// Which way everyone walks, if it's All in or All out.
pub fn Cue.direction(self) -> Direction? {
  if self is :all(direction) | :planned_all(direction, _, _) { direction } else { none }
}

// The part of a plan that it's in.
pub fn Cue.part(self) -> (Figure, RowsBefore)? {
  if self is :planned(figure, rows) | :planned_all(_, figure, rows) { (figure, rows) } else { none }
}

pub fn Cue.soloist(self) -> Dancer? {
  match self {
    :rings(_, _) | :planned(_, _) | :all(_) | :planned_all(_, _, _) => none
    :solo(dancer, _) | :walk(dancer, _) | :rejoin(dancer, _) => dancer
    :drag(dancer, _, _) | :pointer(dancer, _, _) => dancer
  }
}

// Where the soloist is asked to go.
pub fn Cue.stroke(self) -> Stroke? {
  match self {
    :rings(_, _) | :planned(_, _) | :all(_) | :planned_all(_, _, _) => none
    :solo(_, to) => Stroke { from: none, to }
    :drag(_, from, to) | :pointer(_, from, to) => Stroke { from, to }
    :walk(_, stroke) | :rejoin(_, stroke) => stroke
  }
}

pub fn Cue.suits(self, troupe: Troupe) -> Bool { (@soloist() else 0) < troupe.size }

// A dancer is asked to go to a spot. `from` is where the pointer was before, and a key has none.
pub data Stroke { from: Spot?, to: Spot }

// Where the stroke comes level with a bearing. Beyond an end, it has that end's radius.
pub fn Stroke.at(self, bearing: Bearing) -> Spot {
  from = @from else @to
  (first, last) = (from.radius.clamp(0, ribbon_length), @to.radius.clamp(0, ribbon_length))
  turn = shorter_turn(from.bearing, @to.bearing)
  if turn == 0 { return Spot { bearing, radius: last } }
  from_middle = shorter_turn(from.bearing + turn / 2, bearing)
  along = (turn / 2 + from_middle).clamp(min(0, turn), max(0, turn))
  Spot { bearing, radius: (first * (turn - along) + last * along) / turn }
}
