import ../rules/plait { Passing }

// Of eight ribbons, 0 goes clockwise over 7, and then under 6.
fn sample() -> List<Piece> {
  first = Plait().after(Passing { outer: 0, inner: 7, way: :clockwise })
  pieces_of(first.after(Passing { outer: 6, inner: 0, way: :counterclockwise }), 8)
}

fn described(piece: Piece) -> Text {
  "{piece.ribbon} at {piece.middle().svg()}{if piece.is_over { " over" } else { "" }}"
}

test "a crossing's two pieces meet, and a ribbon hangs straight until it's crossed" {
  expect laid_flat(sample(), 8).map(described) == [
    "0 at 7.5 0.5 over", "0 at -0.5 0.5 over", "0 at 6.5 1.5",
    "6 at 6.0 0.5", "6 at 6.5 1.5 over",
    "7 at 7.5 0.5", "7 at -0.5 0.5",
  ]
}

test "the pole hides the far side of the sleeve" {
  front = wrapped(sample(), 8, 0.0)
  expect front.size == 5 and front.all(piece => piece.middle().x < 0.0)
  expect wrapped(sample(), 8, 2.0).all(piece => piece.middle().x > 0.0)
  expect wrapped(sample(), 8, 4.1).is_empty()
}

test "an empty plait has no sleeve" { expect pieces_of(Plait(), 12).is_empty() }

test "a loose ribbon begins just where its woven length ends, however the pole is turned" {
  turn = each(1.0, 2.0)
  last = wrapped(sample(), 8, turn).last_where(piece => piece.ribbon == 0) else panic("it's hidden")
  end = ends_of(sample(), 8)[0].wrapped(8, turn)
  expect (end.middle - end.across - last.left[2]).length() < 0.001
  expect (end.middle + end.across - last.right[2]).length() < 0.001
}
