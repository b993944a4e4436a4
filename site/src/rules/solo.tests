import ./aside { Aside }
import ./cue { Stroke }
import ./drag { Drag }
import ./figure { Figure }
import ./footwork { shorter_turn }
import ./green { Dancer, Spot, Troupe }
import ./lead { lead_one }
import ./muddles { Earlier, Trip, lead_on, muddled }
import ./samples { chain, circle, drag_through, dragged, has_kept_to, listed, spot_at, walk_all }
import ./score { Score }
import ./together { Direction }

// For each bearing, the least and the most radius at which she has been led alone. That takes in
// both the pointer and her feet.
fn paths_of(take score: Score, dancer: Dancer) -> Map<Int, (Int, Int)> {
  var paths = Map<Int, (Int, Int)>()
  for beat in reverse 0..score.beat() {
    (cue, after) = (copy score.cues[beat], copy score.green().spots[dancer])
    score.seek(beat)
    solo = cue.solo() else continue
    if solo.dancer != dancer { continue }
    (stroke, before) = (solo.stroke, score.green().spots[dancer])
    for ticks in -3..=3 {
      bearing = (before.bearing + ticks).floor_mod(720)
      edit span = paths.get_or_insert(bearing, (before.radius, before.radius))
      for radius in [before.radius, after.radius, stroke.at(bearing).radius] {
        span = (min(span.0, radius), max(span.1, radius))
      }
    }
  }

  paths
}

// A stroke keeps more than 25 cm from those paths. She steps round someone who's 8 ticks off, so it
// counts as that much longer.
fn is_away_from(paths: Map<Int, (Int, Int)>, from: Spot, to: Spot) -> Bool {
  turn = shorter_turn(from.bearing, to.bearing)
  for along in min(0, turn) - 8..=max(0, turn) + 8 {
    spot = Stroke { from, to }.at((from.bearing + along).floor_mod(720))

    // There are 115 ticks to a radian.
    most_ticks = 26 * 115 / spot.radius
    for ticks in -most_ticks..=most_ticks {
      (least, most) = paths.get((spot.bearing + ticks).floor_mod(720)) else continue
      if least - 25 <= spot.radius <= most + 25 { return false }
    }
  }

  true
}

// She passes on the pointer's side, and by just the steps of a key's cue if that has the same side.
fn expect_plain_steps_away_from_her_paths(take score: Score, dancer: Dancer, path: [Spot]) {
  paths = paths_of(score, dancer)
  var drag = Drag(score, dancer), aside = Aside()
  for spot in path {
    is_away = is_away_from(paths, drag.pointer.spot, spot)
    (first, stroke) = (score.beat(), Stroke { from: drag.pointer.spot, to: spot })
    var plain = copy score
    outcome = drag.move(edit score, edit aside, spot)
    if is_away {
      expect has_kept_to(score, first, dancer, stroke)
      plain_outcome = lead_one(edit plain, edit aside, dancer, spot)

      // In the last row, the key's side may be refused where the pointer's takes a crossing out.
      has_outrun_it = plain_outcome == :out_of_ribbon and score.beat() > plain.beat()
      if has_kept_to(plain, first, dancer, stroke) and not has_outrun_it {
        expect outcome == plain_outcome
        expect score.green() == plain.green() and score.beat() == plain.beat()
      }
    }

    if outcome == :out_of_ribbon { break }
  }
}

test "away from her paths she passes on the pointer's side, however short her ribbon is" (
  trip: Trip,
  figure: Figure,
  rows: u8,
  walk: Direction?,
) {
  set_time_limit(120s)
  var score = muddled(trip.troupe, trip.earlier)
  while score.green().plait.rows() < rows % 35 { score.perform(:rings(figure, trip.way)) }
  if walk is some(direction) { walk_all(edit score, direction) }
  expect_plain_steps_away_from_her_paths(score, trip.dancer(), trip.path(score))
}

fn expect_plain_steps_on_the_way_out(trip: Trip) {
  var score = muddled(trip.troupe, trip.earlier)
  for way in Way.all { score.perform(:rings(chain, way)) }
  expect_plain_steps_away_from_her_paths(score, trip.dancer(), trip.path(score))
}

test "on the way out, a drag takes just the steps that lead to each of its spots" (trip: Trip) {
  expect_plain_steps_on_the_way_out(trip)
}

test "where the rings have carried her doesn't hold her to the side that she has just passed on" {
  earlier: [Earlier; 3] = [:solo(0, 0, 0), :solo(0, 0, 0), :solo(4, 0, 0)]
  expect_plain_steps_on_the_way_out(Trip {
    troupe: :twelve,
    earlier,
    who: 4,
    way: :counterclockwise,
    seed: 2,
  })
}

// She goes by her neighbors at a steady radius and may come back, so she meets them again on a
// plait that she knows.
test "after a solo of her own, a drag away from its path passes on the pointer's side" (
  trip: Trip,
  way: Way,
  radius: u8,
  comes_back: Bool,
  meanwhile: Earlier?,
) {
  set_time_limit(120s)
  var score = muddled(trip.troupe, trip.earlier)
  home = score.green().spots[trip.dancer()].bearing / 2
  out = circle(home, home + 100 * way.sign(), 100 + Int(radius) * 3 / 2)
  drag_through(edit score, trip.dancer(), if comes_back { out + out.reversed() } else { out })
  if meanwhile is some(lead) { lead_on(edit score, lead) }
  expect_plain_steps_away_from_her_paths(score, trip.dancer(), trip.path(score))
}

test "her own earlier solo, on the other side of someone, doesn't draw her to that side" {
  var score = dragged(circle(0, 50, 280) + circle(50, 0, 280))
  drag_through(edit score, 6, circle(180, 230, 280))
  drag_through(edit score, 0, circle(0, 50, 430))
  expect listed(score) == ["0/1", "7/6"]
}

test "she comes back on the side that she's on, though the rings have carried her on a beat" {
  var score = dragged([spot_at(0, 280), spot_at(62, 280)])
  score.perform(:rings(chain, :counterclockwise))
  drag_through(edit score, 0, [spot_at(score.green().spots[0].bearing, 430), spot_at(20, 430)])
  expect listed(score) == ["1/0", "0/1"]
}

test "however she's carried on between two drags, that's no part of her path" (
  troupe: Troupe,
  way: Way,
  radii: (u8, u8),
  beyond: u8,
  carried: [(Way, Figure)?; 3],
) {
  (first, second) = (100 + Int(radii.0) * 37 % 350, 450 - Int(radii.1) * 37 % 350)

  // She's let go just after passing a neighbor, and steps in or out before she comes back.
  var score = Score(troupe)
  stop = way.sign() * (720 / troupe.size + Int(beyond % 8))
  drag_through(edit score, 0, [spot_at(0, first), spot_at(stop, first)])
  for beat in carried {
    if beat is some((rings_way, figure)) { score.perform(:rings(figure, rings_way)) }
  }

  back = [spot_at(score.green().spots[0].bearing, second), spot_at(0, second)]
  expect_plain_steps_away_from_her_paths(score, 0, back)
}

test "All in and All out are no part of her path, wherever by a neighbor she was let go" {
  (direction, before, after) = each((Direction.inward, 300, 100), (Direction.outward, 200, 450))
  var score = Score(:twelve)
  stop = each(52..68)
  drag_through(edit score, 0, [spot_at(0, before), spot_at(stop, before)])
  walk_all(edit score, direction)
  drag_through(edit score, 0, [spot_at(stop, after), spot_at(90, after)])

  // She comes back across the line that she walked with the others, and passes as a key would.
  var plain = copy score, aside = Aside()
  back = [90, 0].map(ticks => spot_at(ticks, (before + after) / 2))
  for spot in back { lead_one(edit plain, edit aside, 0, spot) }
  drag_through(edit score, 0, back)
  expect listed(score) == listed(plain)
}
