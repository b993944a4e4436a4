// The sleeve as if it were cut open and laid flat, with its loose ends.
import ../picture/cast
import ../picture/point { Point }
import ../picture/sleeve { Piece }
import ./weave { Weave }

// The size of a square of the sleeve's grid.
const square = 12.0

pub view FlatSleeve(pieces: [Piece], ribbons: Size, rows: Int, ...svg) {
  live flat = sleeve.laid_flat(pieces, ribbons).map(it => it.moved(point => point * square))
  live ends = sleeve.ends_of(pieces, ribbons)

  <svg
    preserveAspectRatio="xMidYMin"
    viewBox="{-square / 2.0} 0 {F64(ribbons) * square} {F64(rows + 3) * square}"
    ...
  >
    for number, end in @ends key number {
      <LooseEnd number={number} end={end.middle} ribbons={ribbons}/>
    }
    <Weave pieces={@flat}/>
  </svg>
}

view LooseEnd(number: Size, end: Point, ribbons: Size) {
  live top = Point { x: end.x.floor_mod(F64(ribbons)), y: end.y } * square

  <path
    d="M{@top.svg()}m-5 -5v31l5-4l5 4v-31z"
    fill={cast.member(number).color}
    stroke={cast.member(number).shade}
    stroke-width="0.5"
  />
}
