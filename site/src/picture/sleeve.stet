// The shape of the woven sleeve. It's laid out on a grid where x counts places round the pole and y
// counts rows down it, and can then be wrapped round the pole or left flat.
import math { pi, tau }
import ../rules/plait { Plait, Ribbon }
import ./camera
import ./point { Point }

// One row of one ribbon, as its two edges.
pub data Piece { ribbon: Ribbon, is_over: Bool, left: List<Point>, right: List<Point> }

// What a ribbon does in one row. If it crosses nothing there, it hangs straight.
data Stitch { shift: Int = 0, is_over: Bool = false, partner: Ribbon? = none }

// Each ribbon's stitches, from the top down to its lowest crossing.
type Chart { courses: List<List<Stitch>> }

pub fn pieces_of(plait: Plait, ribbons: Size) -> List<Piece> {
  chart = Chart(plait, ribbons)
  var pieces = List<Piece>()
  for ribbon, course in chart.courses {
    var place: Int = ribbon
    for row, stitch in course {
      pieces.push(chart.piece(ribbon, row, place))
      place += stitch.shift
    }
  }

  pieces
}

fn Chart.new(plait: Plait, ribbons: Size) -> Chart {
  var courses = List.filled(ribbons, List<Stitch>())
  for crossing in plait.crossings {
    for (ribbon, partner) in [(crossing.over, crossing.under), (crossing.under, crossing.over)] {
      edit course = courses[ribbon]
      while course.size < crossing.row - 1 { course.push(Stitch {}) }
      course.push(Stitch {
        shift: crossing.shift(ribbon),
        is_over: ribbon == crossing.over,
        partner,
      })
    }
  }

  Chart { courses }
}

fn Chart.piece(self, ribbon: Ribbon, row: Size, place: Int) -> Piece {
  stitch = @courses[ribbon][row]
  top = Point { x: F64(place), y: F64(row) }
  run = Point { x: F64(stitch.shift), y: 1.0 }
  (above, below) = (@half_width(ribbon, row), @half_width(ribbon, row + 1))
  midway = run.normal() * ((above.length() + below.length()) / 2.0)
  Piece {
    ribbon,
    is_over: stitch.is_over,
    left: [top - above, top + run / 2.0 - midway, top + run - below],
    right: [top + above, top + run / 2.0 + midway, top + run + below],
  }
}

// The stitches above and below a line of the grid. At either end of a course, they're the same one.
fn Chart.around(self, ribbon: Ribbon, line: Int) -> [Stitch; 2] {
  course = @courses[ribbon]
  [course[(line - 1).clamp(0, course.size - 1)], course[min(line, course.size - 1)]]
}

// A ribbon goes through a line at a slant only if it keeps its direction there.
fn Chart.slant(self, ribbon: Ribbon, line: Int) -> Int {
  [above, below] = @around(ribbon, line)
  if above.shift == below.shift { above.shift } else { 0 }
}

// From the middle of a ribbon to its right edge. It spreads out where its neighbors slant too.
fn Chart.half_width(self, ribbon: Ribbon, line: Int) -> Point {
  slant = @slant(ribbon, line)
  has_room =
    @around(ribbon, line).all(it => it.partner is some(partner) and @slant(partner, line) != 0)
  length = if slant == 0 { 0.45 } else if has_room { 0.58 } else { 0.38 }
  Point { x: F64(slant), y: 1.0 }.normal() * length
}

// Where a ribbon leaves the sleeve, as its middle and the step from there to its right edge.
pub data End { middle: Point, across: Point }

pub fn ends_of(pieces: [Piece], ribbons: Size) -> List<End> {
  var ends = List.filled_by(ribbons, ribbon => End {
    middle: Point { x: F64(ribbon) },
    across: Point { x: 0.45 },
  })

  for piece in pieces {
    across = (piece.right[2] - piece.left[2]) / 2.0
    ends[piece.ribbon] = End { middle: piece.left[2] + across, across }
  }

  ends
}

// The same end in the picture's units, when the pole is turned this far.
pub fn End.wrapped(self, ribbons: Size, turn: F64) -> End {
  (left, right) =
    (on_pole(@middle - @across, ribbons, turn), on_pole(@middle + @across, ribbons, turn))
  End { middle: (left + right) / 2.0, across: (right - left) / 2.0 }
}

fn on_pole(point: Point, ribbons: Size, turn: F64) -> Point {
  camera.on_pole(point.x * tau / F64(ribbons) + turn, point.y)
}

fn Piece.middle(self) -> Point { (@left[1] + @right[1]) / 2.0 }

pub fn Piece.moved(self, move: fn(Point) -> Point) -> Piece {
  Piece { ribbon: @ribbon, is_over: @is_over, left: @left.map(move), right: @right.map(move) }
}

// The pieces that show on the pole when it's turned this far, in the picture's units.
pub fn wrapped(pieces: [Piece], ribbons: Size, turn: F64) -> List<Piece> {
  place_angle = tau / F64(ribbons)
  pieces.filter_map(piece => {
    middle = piece.middle().x
    facing = camera.shortest_turn(middle * place_angle + turn)
    if facing.abs() > pi / 2.0 + place_angle { return none }

    some(piece.moved(point => {
      angle = facing + (point.x - middle) * place_angle
      camera.on_pole(angle.clamp(-pi / 2.0, pi / 2.0), point.y)
    }))
  })
}

// The sleeve as if it were cut open just before place 0. A piece that's cut shows on both sides.
pub fn laid_flat(pieces: [Piece], ribbons: Size) -> List<Piece> {
  width = F64(ribbons)
  var flat = List<Piece>()
  for piece in pieces {
    middle = piece.middle().x
    laps = Point { x: ((middle + 0.25) / width).floor() * width }
    flat.push(piece.moved(point => point - laps))
    if middle - laps.x > width - 0.75 {
      flat.push(piece.moved(point => point - laps - Point { x: width }))
    }
  }

  flat
}
