import ./figure { Classic, Figure }
import ./muddles { Earlier, Trip, muddled }
import ./plait { Way }
import ./samples { circle, drag_through, dragged, listed, reloaded, spot_at }

test "a dancer whose ribbon has run out can be led all the way back" {
  var score = Score(:twelve)
  expect drag_through(edit score, 0, circle(0, 1300, 250)) == :out_of_ribbon
  expect listed(score).size == 39
  expect listed(dragged(circle(0, 1300, 250) + circle(1300, 0, 250))).is_empty()
}

test "laps that the pointer makes after her ribbon has run out are retraced too" {
  (out, back) = (circle(0, 1800, 250), circle(1800, 0, 250))
  expect listed(dragged(out)).size == 39
  expect listed(dragged(out + circle(1800, 1080, 250))).size == 33
  expect listed(dragged(out + back)).is_empty()
}

test "a dancer who was left behind can be taken up where she stands, and led back from there" {
  var score = reloaded(dragged(circle(0, each(1300, 1800), 250)))
  drag_through(edit score, 0, circle(1300, 0, 250))
  expect listed(score).is_empty()
}

test "a drag straight across the pole and back goes round the same side of it both times" {
  across = [spot_at(0, 370), spot_at(0, 60), spot_at(360, 60), spot_at(360, 200)]
  back = [spot_at(360, 60), spot_at(each(0, -20, 20), 60), spot_at(0, 370)]
  expect listed(dragged(across)).size == 6 and listed(dragged(across[..] + back)).is_empty()

  var score = reloaded(dragged(across))
  drag_through(edit score, 0, back)
  expect listed(score).is_empty()
}

test "the pointer can cross the pole and come back while she's out of ribbon" {
  path = circle(0, 1500, 250) + [spot_at(2 * 1680, 250)]
  expect listed(dragged(path + path.reversed())).is_empty()
}

// She has no ribbon to twist inside someone, and could get by outside once the pointer has moved
// out.
test "a dancer who was held up while the pointer changed sides can be led back" {
  var score = Score(:twelve)
  for _ in 0..547 {
    score.perform(:rings(Classic.barbers_pole.figure, :counterclockwise))
  }

  before = listed(score)
  moves = [(216, 216), (637, 265), (307, 245), (43, 439), (183, 70), (474, 70), (276, 145)]
  path = moves.map(it => spot_at(it.0, it.1))
  drag_through(edit score, 0, path + path.reversed())
  expect listed(score) == before
}

// The rings stop a few beats before their ribbons run out, and then she's dragged there and back.
fn expect_undone_near_the_end(trip: Trip, figure: Figure, way: Way, beats_to_spare: Int) {
  var score = muddled(trip.troupe, trip.earlier)
  while score.perform(:rings(figure, way)) == :danced {}
  score.seek(score.beat() - beats_to_spare)
  (before, path) = (listed(score), trip.path(score))
  drag_through(edit score, trip.dancer(), path + path.reversed())
  expect listed(score) == before
}

test "a pointer that zigzags on without her and comes back leaves the last row as it was" {
  figure = Classic.barbers_pole.figure
  still = Earlier.rings(0, :clockwise, figure)
  trip = Trip {
    troupe: :sixteen,
    earlier: [still, still, still],
    who: 13,
    way: :clockwise,
    seed: 4,
  }

  expect_undone_near_the_end(trip, figure, :clockwise, 0)
}

test "any path from the last rows is undone through the same points" (
  trip: Trip,
  figure: Figure,
  way: Way,
  spare: u8,
) {
  set_time_limit(120s)
  expect_undone_near_the_end(trip, figure, way, spare % 40)
}
