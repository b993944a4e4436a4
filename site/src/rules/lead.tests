import ./muddles { Trip, muddled }
import ./samples { chain, circle, drag_through, dragged, listed, spot_at }

test "uneven rings are undone after a solo has been danced and undone" {
  var score = dragged(circle(0, 100, 280))
  (before, path) = (listed(score), circle(120, 170, 300))
  drag_through(edit score, 4, path, rings: chain)
  her_spot = copy score.green().spots[5]
  drag_through(edit score, 5, [spot_at(her_spot.bearing + 100, her_spot.radius - 50), her_spot])
  drag_through(edit score, 4, path.reversed(), rings: chain)
  expect listed(score) == before

  drag_through(edit score, 0, circle(100, 0, 280))
  expect listed(score).is_empty()
}

test "rings go back through the plaits that they wove, once a later solo is undone" (
  trip: Trip,
  figure: Figure,
  way: Way,
  beats: u8,
) {
  var score = muddled(trip.troupe, trip.earlier)
  var plaits = List<List<Text>>()
  var aside = Aside()
  for _ in 0..beats {
    before = listed(score)
    if score.perform(:rings(figure, way)) == :danced { plaits.push(before) }
  }

  // She's put back up to five ticks from where she stood, which is at most 20 cm.
  path = trip.path(score)
  near_home = spot_at(path[0].bearing + Int(trip.seed % 11) - 5, path[0].radius)
  woven = listed(score)
  drag_through(edit score, trip.dancer(), path + path.reversed() + [near_home])
  if listed(score) != woven {
    drag_through(edit score, trip.dancer(), [near_home, path[0]])
  }

  expect listed(score) == woven

  for before in reverse plaits {
    turn_rings(edit score, edit aside, figure, way.opposite())
    expect listed(score) == before
  }
}

test "rings that turn back keep a solo that hasn't been undone" {
  var score = Score(:twelve), aside = Aside()
  for _ in 0..4 { turn_rings(edit score, edit aside, chain, :counterclockwise) }

  // She ends up somewhere else with no crossing, or at home with a twist.
  drag_through(edit score, 0, each(circle(6, -4, 370), circle(6, 36, 200) + circle(36, 6, 450)))
  beat = score.beat()
  turn_rings(edit score, edit aside, chain, :clockwise)
  expect score.beat() == beat + 1
}
