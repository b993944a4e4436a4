import random
import ./cue { Cue, Stroke }
import ./cueing { next_way }
import ./figure { Classic }
import ./footwork { shorter_turn }
import ./green { Troupe }
import ./lead { lead_one, turn_rings }
import ./muddles { Earlier, Leg, Trip, dance_legs, lead_on, muddled }
import ./nudge { Nudge }
import ./plait { Way }
import ./samples {
  chain, chain_of, changes_since, circle, drag_through, dragged, has_kept_to, hoops, listed,
  reloaded, spot_at, walk_all,
}
import ./together { Direction }

test "two laps are undone by two laps back, with a wobble or after a reload" {
  (out, back) = (circle(0, 720, 300), circle(720, 0, each(300, 285, 315)))
  expect listed(dragged(out)).size == 22 and dragged(out).green().plait.rows() == 22
  expect listed(dragged(out + back)).is_empty()

  var score = reloaded(dragged(out))
  drag_through(edit score, 0, back)
  expect listed(score).is_empty()
  for dancer in 0..12 { expect score.green().ribbon_left(dancer) == 610 }
}

test "three laps are undone last first, a lap at a time" {
  (radius, laps_left) = (each(250, 430), each(0..3))
  out = circle(0, 1080, radius)
  woven = listed(dragged(out))
  expect woven.size == 33
  expect listed(dragged(out + circle(1080, laps_left * 360, radius))) == woven[..laps_left * 11]
}

test "a dancer whose ribbon has run out can be led all the way back" {
  var score = Score(:twelve)
  expect drag_through(edit score, 0, circle(0, 1300, 250)) == :out_of_ribbon
  expect listed(score).size == 39
  expect listed(dragged(circle(0, 1300, 250) + circle(1300, 0, 250))).is_empty()
}

test "laps that the pointer makes after her ribbon has run out are retraced too" {
  (out, back) = (circle(0, 1800, 250), circle(1800, 0, 250))
  expect listed(dragged(out)).size == 39
  expect listed(dragged(out + circle(1800, 1080, 250))).size == 33
  expect listed(dragged(out + back)).is_empty()
}

test "a dancer who was left behind can be taken up where she stands, and led back from there" {
  var score = reloaded(dragged(circle(0, each(1300, 1800), 250)))
  drag_through(edit score, 0, circle(1300, 0, 250))
  expect listed(score).is_empty()
}

test "a dancer who's moved by a key while she's held goes on following the pointer" {
  var score = Score(:twelve), drag = Drag(score, 0), aside = Aside()
  for spot in circle(0, 50, 280) { drag.move(edit score, edit aside, spot) }
  lead_one(edit score, edit aside, 0, spot_at(106, 280))
  for spot in circle(50, 0, 280) { drag.move(edit score, edit aside, spot) }
  expect score.green().spots[0] == spot_at(0, 280) and listed(score).is_empty()
}

test "a lap and a half and back leaves a grand chain as it was" {
  var score = chain_of(178)
  woven = listed(score)
  expect woven.size == 54 and score.green().spots[0].bearing == 2 * 270
  drag_through(edit score, 0, circle(270, 810, 290) + circle(810, 270, 290))
  expect listed(score) == woven
}

test "a slant past someone is undone through the same points" {
  slant = List.filled_by(11, move => spot_at(45 + 3 * move, 318 + 12 * move))
  expect listed(dragged(slant)).size == 1
  expect listed(dragged(slant + slant.reversed())).is_empty()
}

test "a return that's clearly on the other side twists, however soon she turns" {
  turn = each(30, 40, 50)
  expect listed(dragged(circle(0, turn, 280) + circle(turn, 0, 430))) == ["1/0", "0/1"]
  expect listed(dragged(circle(0, turn, 430) + circle(turn, 0, 280))) == ["0/1", "1/0"]
}

test "a return is on the same path up to 25 cm from it, and then goes by whichever side it's on" {
  expect listed(dragged(circle(0, 50, 360) + circle(50, 0, 385))).is_empty()
  expect listed(dragged(circle(0, 50, 360) + circle(50, 0, 386))) == ["1/0", "0/1"]
  expect listed(dragged(circle(0, 50, 360) + circle(50, 0, 150))).is_empty()
}

test "circling someone twists each time, and circling back untwists" {
  once = circle(20, 40, 280) + circle(40, 20, 430)
  expect listed(dragged(once + once)) == ["1/0", "0/1", "1/0", "0/1"]
  expect listed(dragged(once + once + once.reversed() + once.reversed())).is_empty()
}

test "steep or tangled paths, which run near each other on both sides of someone, are undone" {
  paths: List<List<(Int, Int)>> = [
    [(60, 321), (57, 591)],
    [(60, 376), (65, 250), (57, 276), (66, 70)],
    [(248, 394), (126, 411), (81, 381), (268, 365), (378, 370)],
  ]

  for moves in paths {
    path = [spot_at(0, 370), spot_at(50, 370)] + moves.map(it => spot_at(it.0, it.1))
    expect listed(dragged(path + path.reversed())).is_empty()
  }
}

// Each point of the return is 19 cm to one side, so it goes by Iris 47 cm farther in or out.
test "a wobble is measured across a slanting path, and not just out from the pole" {
  aside = each(-3, 3)
  out = List.filled_by(11, move => spot_at(50 + 2 * move, 220 + 31 * move))
  back = out.reversed().map(spot => spot_at(spot.bearing + aside, spot.radius))
  expect listed(dragged(out)).size == 1 and listed(dragged(out + back)).is_empty()
}

test "a drag straight across the pole and back goes round the same side of it both times" {
  across = [spot_at(0, 370), spot_at(0, 60), spot_at(360, 60), spot_at(360, 200)]
  back = [spot_at(360, 60), spot_at(each(0, -20, 20), 60), spot_at(0, 370)]
  expect listed(dragged(across)).size == 6 and listed(dragged(across[..] + back)).is_empty()

  var score = reloaded(dragged(across))
  drag_through(edit score, 0, back)
  expect listed(score).is_empty()
}

test "the pointer can cross the pole and come back while she's out of ribbon" {
  path = circle(0, 1500, 250) + [spot_at(2 * 1680, 250)]
  expect listed(dragged(path + path.reversed())).is_empty()
}

// She has no ribbon to twist inside someone, and could get by outside once the pointer has moved
// out.
test "a dancer who was held up while the pointer changed sides can be led back" {
  var score = Score(:twelve)
  for _ in 0..547 {
    score.perform(:rings(Classic.barbers_pole.figure, :counterclockwise))
  }

  before = listed(score)
  moves = [(216, 216), (637, 265), (307, 245), (43, 439), (183, 70), (474, 70), (276, 145)]
  path = moves.map(it => spot_at(it.0, it.1))
  drag_through(edit score, 0, path + path.reversed())
  expect listed(score) == before
}

test "the path of one lap isn't the way back from another" {
  out = circle(0, 360, 150) + circle(360, 400, 430)
  expect listed(dragged(out + circle(400, 370, 150)))[11..] == ["0/1", "1/0"]
}

// Sloe has been drawn in to 288 cm by the second lap, so the pointer is now outside her.
test "on her way back she keeps to the old side of someone from well before to well after" {
  var score = dragged(circle(0, 720, 300) + circle(720, 340, 300))
  for ticks in reverse 653..=665 {
    drag_through(edit score, 0, [spot_at(ticks + 1, 300), spot_at(ticks, 300)])
    expect (score.green().spots[0].radius, score.green().spots[11].radius) == (238, 288)
  }
}

test "she can be led back from any beat that the slider has gone to" {
  var score = dragged(circle(0, 1080, 300))
  score.seek(each(0, score.beat()))
  score.seek(dragged(circle(0, 720, 300)).beat())
  drag_through(edit score, 0, circle(720, 0, 300))
  expect listed(score).is_empty()
}

// Drags used to be saved as these cues too.
test "a key's cues go by where the dancers stand, but a drag can retrace them" {
  var score = Score(:twelve), aside = Aside()
  for spot in circle(0, 720, 300) { dance_out(edit score, edit aside, :old_nudge(0, spot)) }
  var by_pointer = reloaded(score)
  drag_through(edit by_pointer, 0, circle(720, 0, 300))
  expect listed(by_pointer).is_empty()

  for spot in circle(720, 0, 300) { lead_one(edit score, edit aside, 0, spot) }
  expect listed(reloaded(score))[10..14] == ["11/0", "0/11", "0/10", "9/0"]
}

test "a return within 20 cm of any path undoes its crossings, last first" (
  trip: Trip,
  is_wobbly: Bool,
  is_reloaded: Bool,
) {
  start = muddled(trip.troupe, trip.earlier)
  path = trip.path(start)
  var score = copy start, rng = random.new(trip.seed), aside = Aside()
  var drag = Drag(score, trip.dancer())
  var has_kept_up = true
  for spot in path {
    has_kept_up = drag.move(edit score, edit aside, spot) != :out_of_ribbon
  }

  (turned, changes) = (score.beat(), changes_since(score, start.beat()))
  if is_reloaded { score = reloaded(score) }

  // She can only be taken up again where the pointer left off if she has kept up with it.
  if is_reloaded and has_kept_up { drag = Drag(score, trip.dancer()) }

  var back = path.reversed()
  if is_wobbly {
    for edit spot in back { spot.radius += rng.below(41) - 20 }
  }

  for spot in back { drag.move(edit score, edit aside, spot) }
  expect score.green().plait == start.green().plait
  expect changes_since(score, turned) == changes.reversed()
}

fn expect_her_footsteps_to_undo(trip: Trip) {
  start = muddled(trip.troupe, trip.earlier)
  var score = copy start, footsteps = List<Spot>()
  drag_through(edit score, trip.dancer(), trip.path(start))
  turned = score.beat()
  for beat in reverse start.beat()..turned {
    score.seek(beat)
    footsteps.push(score.green().spots[trip.dancer()])
  }

  score.seek(turned)
  drag_through(edit score, trip.dancer(), footsteps)
  expect score.green().plait == start.green().plait
}

test "a path is undone by leading her back in her own footsteps" (trip: Trip) {
  expect_her_footsteps_to_undo(trip)
}

test "a path from before someone else's crossing doesn't draw her off her latest one" {
  earlier: [Earlier; 3] = [:solo(0, 0, 0), :solo(3, 5, 0), :solo(1, 1, 0)]
  expect_her_footsteps_to_undo(Trip { troupe: :sixteen, earlier, who: 3, way: :clockwise, seed: 2 })
}

test "a path that goes to and fro is undone through the same points" (trip: Trip) {
  start = muddled(trip.troupe, trip.earlier)
  var score = copy start, rng = random.new(trip.seed), aside = Aside()
  (longest, swerve) = ([10, 40, 200][rng.below(3)], [10, 40, 300][rng.below(3)])
  var path: List<Spot> = [start.green().spots[trip.dancer()]]
  var drag = Drag(score, trip.dancer())
  for at in 0..rng.below(60) {
    is_across_the_pole = rng.chance(0.1)
    ticks = path[at].bearing
      + (if is_across_the_pole { rng.between(358, 362) } else { rng.between(-longest, longest) })
    path.push(spot_at(ticks, (path[at].radius + rng.between(-swerve, swerve)).clamp(70, 600)))

    // A pointer that goes to and fro without her isn't on a path by which she came.
    if drag.move(edit score, edit aside, path[at + 1]) == :out_of_ribbon { break }
  }

  for spot in path.reversed() { drag.move(edit score, edit aside, spot) }
  expect score.green().plait == start.green().plait
  expect reloaded(score) == score
}

// For each bearing, the least and the most radius at which she has been led alone. That takes in
// both the pointer and her feet.
fn paths_of(take score: Score, dancer: Dancer) -> Map<Int, (Int, Int)> {
  var paths = Map<Int, (Int, Int)>()
  for beat in reverse 0..score.beat() {
    (cue, after) = (copy score.cues[beat], copy score.green().spots[dancer])
    score.seek(beat)
    solo = cue.solo() else continue
    if solo.dancer != dancer { continue }
    (stroke, before) = (solo.stroke, score.green().spots[dancer])
    for ticks in -3..=3 {
      bearing = (before.bearing + ticks).floor_mod(720)
      edit span = paths.get_or_insert(bearing, (before.radius, before.radius))
      for radius in [before.radius, after.radius, stroke.at(bearing).radius] {
        span = (min(span.0, radius), max(span.1, radius))
      }
    }
  }

  paths
}

// A stroke keeps more than 25 cm from those paths. She steps round someone who's 8 ticks off, so it
// counts as that much longer.
fn is_away_from(paths: Map<Int, (Int, Int)>, from: Spot, to: Spot) -> Bool {
  turn = shorter_turn(from.bearing, to.bearing)
  for along in min(0, turn) - 8..=max(0, turn) + 8 {
    spot = Stroke { from, to }.at((from.bearing + along).floor_mod(720))

    // There are 115 ticks to a radian.
    most_ticks = 26 * 115 / spot.radius
    for ticks in -most_ticks..=most_ticks {
      (least, most) = paths.get((spot.bearing + ticks).floor_mod(720)) else continue
      if least - 25 <= spot.radius <= most + 25 { return false }
    }
  }

  true
}

// She passes on the pointer's side, and by just the steps of a key's cue if that has the same side.
fn expect_plain_steps_away_from_her_paths(take score: Score, dancer: Dancer, path: [Spot]) {
  paths = paths_of(score, dancer)
  var drag = Drag(score, dancer), aside = Aside()
  for spot in path {
    is_away = is_away_from(paths, drag.pointer.spot, spot)
    (first, stroke) = (score.beat(), Stroke { from: drag.pointer.spot, to: spot })
    var plain = copy score
    outcome = drag.move(edit score, edit aside, spot)
    if is_away {
      expect has_kept_to(score, first, dancer, stroke)
      plain_outcome = lead_one(edit plain, edit aside, dancer, spot)

      // In the last row, the key's side may be refused where the pointer's takes a crossing out.
      has_outrun_it = plain_outcome == :out_of_ribbon and score.beat() > plain.beat()
      if has_kept_to(plain, first, dancer, stroke) and not has_outrun_it {
        expect outcome == plain_outcome
        expect score.green() == plain.green() and score.beat() == plain.beat()
      }
    }

    if outcome == :out_of_ribbon { break }
  }
}

test "away from her paths she passes on the pointer's side, however short her ribbon is" (
  trip: Trip,
  figure: Figure,
  rows: u8,
  walk: Direction?,
) {
  set_time_limit(120s)
  var score = muddled(trip.troupe, trip.earlier)
  while score.green().plait.rows() < rows % 35 { score.perform(:rings(figure, trip.way)) }
  if walk is some(direction) { walk_all(edit score, direction) }
  expect_plain_steps_away_from_her_paths(score, trip.dancer(), trip.path(score))
}

fn expect_plain_steps_on_the_way_out(trip: Trip) {
  var score = muddled(trip.troupe, trip.earlier)
  for way in Way.all { score.perform(:rings(chain, way)) }
  expect_plain_steps_away_from_her_paths(score, trip.dancer(), trip.path(score))
}

test "on the way out, a drag takes just the steps that lead to each of its spots" (trip: Trip) {
  expect_plain_steps_on_the_way_out(trip)
}

test "where the rings have carried her doesn't hold her to the side that she has just passed on" {
  earlier: [Earlier; 3] = [:solo(0, 0, 0), :solo(0, 0, 0), :solo(4, 0, 0)]
  expect_plain_steps_on_the_way_out(Trip {
    troupe: :twelve,
    earlier,
    who: 4,
    way: :counterclockwise,
    seed: 2,
  })
}

// She goes by her neighbors at a steady radius and may come back, so she meets them again on a
// plait that she knows.
test "after a solo of her own, a drag away from its path passes on the pointer's side" (
  trip: Trip,
  way: Way,
  radius: u8,
  comes_back: Bool,
  meanwhile: Earlier?,
) {
  set_time_limit(120s)
  var score = muddled(trip.troupe, trip.earlier)
  home = score.green().spots[trip.dancer()].bearing / 2
  out = circle(home, home + 100 * way.sign(), 100 + Int(radius) * 3 / 2)
  drag_through(edit score, trip.dancer(), if comes_back { out + out.reversed() } else { out })
  if meanwhile is some(lead) { lead_on(edit score, lead) }
  expect_plain_steps_away_from_her_paths(score, trip.dancer(), trip.path(score))
}

test "her own earlier solo, on the other side of someone, doesn't draw her to that side" {
  var score = dragged(circle(0, 50, 280) + circle(50, 0, 280))
  drag_through(edit score, 6, circle(180, 230, 280))
  drag_through(edit score, 0, circle(0, 50, 430))
  expect listed(score) == ["0/1", "7/6"]
}

test "she comes back on the side that she's on, though the rings have carried her on a beat" {
  var score = dragged([spot_at(0, 280), spot_at(62, 280)])
  score.perform(:rings(chain, :counterclockwise))
  drag_through(edit score, 0, [spot_at(score.green().spots[0].bearing, 430), spot_at(20, 430)])
  expect listed(score) == ["1/0", "0/1"]
}

test "however she's carried on between two drags, that's no part of her path" (
  troupe: Troupe,
  way: Way,
  radii: (u8, u8),
  beyond: u8,
  carried: [(Way, Figure)?; 3],
) {
  (first, second) = (100 + Int(radii.0) * 37 % 350, 450 - Int(radii.1) * 37 % 350)

  // She's let go just after passing a neighbor, and steps in or out before she comes back.
  var score = Score(troupe)
  stop = way.sign() * (720 / troupe.size + Int(beyond % 8))
  drag_through(edit score, 0, [spot_at(0, first), spot_at(stop, first)])
  for beat in carried {
    if beat is some((rings_way, figure)) { score.perform(:rings(figure, rings_way)) }
  }

  back = [spot_at(score.green().spots[0].bearing, second), spot_at(0, second)]
  expect_plain_steps_away_from_her_paths(score, 0, back)
}

test "All in and All out are no part of her path, wherever by a neighbor she was let go" {
  (direction, before, after) = each((Direction.inward, 300, 100), (Direction.outward, 200, 450))
  var score = Score(:twelve)
  stop = each(52..68)
  drag_through(edit score, 0, [spot_at(0, before), spot_at(stop, before)])
  walk_all(edit score, direction)
  drag_through(edit score, 0, [spot_at(stop, after), spot_at(90, after)])

  // She comes back across the line that she walked with the others, and passes as a key would.
  var plain = copy score, aside = Aside()
  back = [90, 0].map(ticks => spot_at(ticks, (before + after) / 2))
  for spot in back { lead_one(edit plain, edit aside, 0, spot) }
  drag_through(edit score, 0, back)
  expect listed(score) == listed(plain)
}

test "she can be led back along her path after All in or All out" {
  (radius, direction) = (each(250, 430), each(Direction.all))
  path = circle(0, each(40, 400), radius)
  var score = dragged(path)
  walk_all(edit score, direction)
  score = reloaded(score)
  drag_through(edit score, 0, path.reversed())
  expect listed(score).is_empty()
}

// She goes out along a path, and comes some or all of the way back with a wobble. Everyone walks at
// some point of her return, and then she sets off along the path again.
test "after a walk, only the part of a path that she hasn't come back along still leads her" (
  trip: Trip,
  direction: Direction,
  is_all_the_way: Bool,
) {
  set_time_limit(120s)

  // If she had a solo of her own, this path could be her way back from that.
  dancer = trip.dancer()
  others =
    trip.earlier.filter(it => not (it is :solo(who, _, _) and who % trip.troupe.size == dancer))
  start = muddled(trip.troupe, others)
  var score = copy start, rng = random.new(trip.seed), aside = Aside(), path = List<Spot>()
  var drag = Drag(score, dancer)
  for spot in trip.path(start) {
    beat = score.beat()
    if drag.move(edit score, edit aside, spot) == :out_of_ribbon {
      score.seek(beat)
      break
    }

    path.push(spot)
  }

  turn = if is_all_the_way { 0 } else { rng.below(path.size) }
  back =
    path[turn..].reversed().map(spot => Spot { ..spot, radius: spot.radius + rng.between(-20, 20) })
  pause = if rng.chance(0.5) { back.size - 1 } else { rng.below(back.size) }
  drag_through(edit score, dancer, back[..pause + 1])
  if walk_all(edit score, direction) == 0 { return }
  drag_through(edit score, dancer, back[pause..])

  drag = Drag(score, dancer)
  for spot in path[turn..] {
    (first, stroke) = (score.beat(), Stroke { from: drag.pointer.spot, to: spot })
    drag.move(edit score, edit aside, spot)

    // What she did of her return after the walk is a new path, which she may be retracing.
    if pause == back.size - 1 { expect has_kept_to(score, first, dancer, stroke) }
  }

  for spot in path.reversed() { drag.move(edit score, edit aside, spot) }
  expect score.green().plait == start.green().plait
}

test "a path from before a walk stops counting as soon as she has come back along it" {
  (direction, radius, is_over) =
    each((Direction.inward, 250, true), (Direction.outward, 375, false))
  (turn, is_reloaded) = (each(0, 50), each(false, true))
  var score = dragged(circle(0, 110, radius))
  out = listed(score)
  walk_all(edit score, direction)
  drag_through(edit score, 0, circle(110, turn, radius))
  if is_reloaded { score = reloaded(score) }
  drag_through(edit score, 0, circle(turn, 110, radius))

  expected: List<Text> = if is_over { ["0/1", "0/2", "0/3"] } else { ["1/0", "2/0", "3/0"] }
  expect listed(score) == out[..turn / 30] + expected[turn / 30..] and out != expected
  drag_through(edit score, 0, circle(110, 0, radius))
  expect listed(score).is_empty()
}

test "a drag that undoes a crossing from before a walk by the pointer's side can be reversed" {
  earlier: [Earlier; 3] = [:solo(0, 0, 0), :solo(1, 0, 0), :walk(:outward)]
  turns: List<(u8, Way, u32)> = [
    (22, :counterclockwise, 0), (0, :counterclockwise, 0), (0, :clockwise, 0), (0, :clockwise, 0),
  ]
  var score = Score(:eight)
  for lead in earlier { lead_on(edit score, lead) }
  expect_turns_to_undo(score, earlier, turns, is_reloaded: false)
}

test "after a walk, neither path counts if she came back by another on the same side" {
  var score = dragged(circle(0, 50, 280) + circle(50, 0, 200))
  walk_all(edit score, :inward)
  drag_through(edit score, 0, circle(0, 50, each(280, 200)))
  expect listed(score) == ["0/1"]
}

test "a walk in which only the others move makes her forget a path too" {
  var score = dragged(circle(0, 50, 170) + circle(50, 0, 170) + [spot_at(0, 120)])
  walk_all(edit score, :inward)
  drag_through(edit score, 0, circle(0, 50, 170))
  expect listed(score) == ["0/1"]
}

// The path may cross the pole, and go on for laps after the ribbons have run out.
test "rings that are dragged back along any path are within a beat of where they were" (
  troupe: Troupe,
  figure: Figure,
  who: u8,
  seed: u32,
) {
  dancer = who % troupe.size
  var score = Score(troupe), rng = random.new(seed), aside = Aside()
  drift = rng.between(-150, 150)
  var path: List<Spot> = [score.green().spots[dancer]]
  for at in 0..rng.below(60) {
    turn = if rng.chance(0.1) { rng.between(358, 362) } else { drift + rng.between(-80, 80) }
    path.push(spot_at(path[at].bearing + turn, 70 + rng.below(450)))
  }

  var drag = Drag(score, dancer), places = List<Int>()
  for spot in path {
    drag.move(edit score, edit aside, spot, rings: figure)
    places.push(score.beat() * next_way(score).sign())
  }

  for at, spot in reverse path {
    drag.move(edit score, edit aside, spot, rings: figure)
    expect (score.beat() * next_way(score).sign() - places[at]).abs() <= 1
  }

  expect score.green() == Score(troupe).green()
}

test "two laps are undone after someone else has been led out and back" {
  var score = dragged(circle(0, 720, 300))
  her_spot = copy score.green().spots[5]
  drag_through(edit score, 5, [spot_at(her_spot.bearing + 10, her_spot.radius), her_spot])
  drag_through(edit score, 0, circle(720, 0, 300))
  expect listed(score).size == 0
}

fn expect_turns_to_undo(
  take score: Score,
  earlier: [Earlier; 3],
  turns: [(u8, Way, u32)],
  is_reloaded: Bool,
) {
  var aside = Aside()
  var legs = List<(Dancer, List<Spot>, List<Text>)>()
  for (who, way, seed) in turns {
    // There are few enough of them that someone has a second turn.
    trip = Trip { troupe: score.troupe, earlier, who: who % 3, way, seed }
    before = listed(score)
    var drag = Drag(score, trip.dancer()), path = List<Spot>()
    for spot in trip.path(score) {
      if drag.move(edit score, edit aside, spot) == :out_of_ribbon {
        // Her way back begins where the pointer left her.
        path.push(Stroke { from: path.last(), to: spot }.at(drag.pointer.feet.bearing))
        break
      }

      path.push(spot)
    }

    legs.push((trip.dancer(), path, before))
  }

  if is_reloaded { score = reloaded(score) }
  for (dancer, path, before) in reverse legs {
    drag_through(edit score, dancer, path.reversed())
    expect listed(score) == before
  }
}

test "dancers who are led in turn can be led back in the opposite order" (
  troupe: Troupe,
  earlier: [Earlier; 3],
  turns: [(u8, Way, u32); 4],
  is_reloaded: Bool,
) {
  set_time_limit(120s)
  expect_turns_to_undo(muddled(troupe, earlier), earlier, turns, is_reloaded)
}

test "a twist from before someone else's turn is undone by the nearer of its two paths" {
  still = Earlier.rings(0, :clockwise, chain)
  turns: List<(u8, Way, u32)> = [
    (0, :clockwise, 0), (0, :counterclockwise, 2), (1, :clockwise, 0), (0, :clockwise, 0),
  ]
  expect_turns_to_undo(Score(:eight), [still, still, still], turns, is_reloaded: false)
}

test "uneven rings are undone after a solo has been danced and undone" {
  var score = dragged(circle(0, 100, 280))
  (before, path) = (listed(score), circle(120, 170, 300))
  drag_through(edit score, 4, path, rings: chain)
  her_spot = copy score.green().spots[5]
  drag_through(edit score, 5, [spot_at(her_spot.bearing + 100, her_spot.radius - 50), her_spot])
  drag_through(edit score, 4, path.reversed(), rings: chain)
  expect listed(score) == before

  drag_through(edit score, 0, circle(100, 0, 280))
  expect listed(score).is_empty()
}

test "rings go back through the plaits that they wove, once a later solo is undone" (
  trip: Trip,
  figure: Figure,
  way: Way,
  beats: u8,
) {
  var score = muddled(trip.troupe, trip.earlier)
  var plaits = List<List<Text>>()
  var aside = Aside()
  for _ in 0..beats {
    before = listed(score)
    if score.perform(:rings(figure, way)) == :danced { plaits.push(before) }
  }

  // She's put back up to five ticks from where she stood, which is at most 20 cm.
  path = trip.path(score)
  near_home = spot_at(path[0].bearing + Int(trip.seed % 11) - 5, path[0].radius)
  woven = listed(score)
  drag_through(edit score, trip.dancer(), path + path.reversed() + [near_home])
  if listed(score) != woven {
    drag_through(edit score, trip.dancer(), [near_home, path[0]])
  }

  expect listed(score) == woven

  for before in reverse plaits {
    turn_rings(edit score, edit aside, figure, way.opposite())
    expect listed(score) == before
  }
}

test "rings that turn back keep a solo that hasn't been undone" {
  var score = Score(:twelve), aside = Aside()
  for _ in 0..4 { turn_rings(edit score, edit aside, chain, :counterclockwise) }

  // She ends up somewhere else with no crossing, or at home with a twist.
  drag_through(edit score, 0, each(circle(6, -4, 370), circle(6, 36, 200) + circle(36, 6, 450)))
  beat = score.beat()
  turn_rings(edit score, edit aside, chain, :clockwise)
  expect score.beat() == beat + 1
}

// The rings stop a few beats before their ribbons run out, and then she's dragged there and back.
fn expect_undone_near_the_end(trip: Trip, figure: Figure, way: Way, beats_to_spare: Int) {
  var score = muddled(trip.troupe, trip.earlier)
  while score.perform(:rings(figure, way)) == :danced {}
  score.seek(score.beat() - beats_to_spare)
  (before, path) = (listed(score), trip.path(score))
  drag_through(edit score, trip.dancer(), path + path.reversed())
  expect listed(score) == before
}

test "a pointer that zigzags on without her and comes back leaves the last row as it was" {
  figure = Classic.barbers_pole.figure
  still = Earlier.rings(0, :clockwise, figure)
  trip = Trip {
    troupe: :sixteen,
    earlier: [still, still, still],
    who: 13,
    way: :clockwise,
    seed: 4,
  }

  expect_undone_near_the_end(trip, figure, :clockwise, 0)
}

test "any path from the last rows is undone through the same points" (
  trip: Trip,
  figure: Figure,
  way: Way,
  spare: u8,
) {
  set_time_limit(120s)
  expect_undone_near_the_end(trip, figure, way, spare % 40)
}

test "rings that go to and fro over what they've unwound replace nothing, whatever is chosen" (
  trip: Trip,
  legs: [Leg; 3],
  later: Leg?,
  chosen: Figure,
) {
  var score = muddled(trip.troupe, trip.earlier), rng = random.new(trip.seed), aside = Aside()
  length = dance_legs(edit score, legs, trip.way, trip.dancer())
  began = score.beat()
  if later is some(leg) { _ = dance_legs(edit score, [leg], trip.way, trip.dancer()) }
  score.seek(began)

  (cues, home) = (copy score.cues, score.green().spots[trip.dancer()].bearing)
  var drag = Drag(score, trip.dancer()), ticks = 0
  for _ in 0..20 {
    longest = [8, 100, 340][rng.below(3)]
    ticks = (ticks + rng.between(-longest, longest)).clamp(min(0, -length), max(0, -length))
    drag.move(edit score, edit aside, spot_at(home + ticks, 300), rings: chosen)
    expect score.cues == cues and score.beat() <= began and aside.line.is_empty()

    // They've kept up with the pointer.
    expect shorter_turn(score.green().spots[trip.dancer()].bearing, home + ticks).abs() < 3
  }
}

test "rings come forward by the beats that they unwound, and go on with the chosen figure" (
  troupe: Troupe,
  who: u8,
  way: Way,
  legs: [Leg; 3],
  chosen: Figure,
  overshoot: u8?,
) {
  dancer = who % troupe.size
  var score = Score(troupe)
  length = dance_legs(edit score, legs, way, dancer)
  (cues, home) = (copy score.cues, score.green().spots[dancer].bearing)

  // The pointer goes back to the bare pole or past it, and then on to 12 ticks past its start.
  forward = length.sign()
  var path = List<Spot>()
  for ticks in 0..=length.abs() + (overshoot else 0) by 2 {
    path.push(spot_at(home - forward * ticks, 300))
  }

  beyond = spot_at(home + forward * 12, 300)
  drag_through(edit score, dancer, path + path.reversed() + [beyond], rings: chosen)
  expect score.cues.size > cues.size and score.beat() == score.cues.size
  expect score.cues == cues + List.filled(score.cues.size - cues.size, Cue.rings(chosen, way))
  expect shorter_turn(score.green().spots[dancer].bearing, beyond.bearing).abs() < 3
}

test "a key in the middle of a drag doesn't bring in the chosen figure, but a fresh drag does" {
  var score = Score(:twelve), aside = Aside()
  drag_through(edit score, 0, circle(0, 90, 300), rings: chain)
  cues = copy score.cues

  var drag = Drag(score, 0)
  for spot in circle(90, 30, 300) { drag.move(edit score, edit aside, spot, rings: hoops) }
  Nudge.clockwise.lead(edit score, edit aside, 0, rings: hoops)
  for spot in circle(30, 60, 300) { drag.move(edit score, edit aside, spot, rings: hoops) }
  expect score.cues == cues and score.beat() == 39

  drag_through(edit score, 0, [spot_at(123, 300)], rings: hoops)
  expect score.cues == cues[..39] + [Cue.rings(hoops, :counterclockwise)]
}

// What a change should set aside, going by the dances before and after it.
fn lost_dance(take before: Score, after: Score) -> Score? {
  before.seek(before.cues.common_prefix(after.cues).size)
  var whole = copy before
  whole.seek(whole.cues.size)
  if changes_since(whole, before.beat()).is_empty() { none } else { before }
}

test "a key sets aside any dance that it replaces, and a drag only its first, among those keys" (
  trip: Trip,
  later: Leg,
  rings: Figure?,
) {
  set_time_limit(120s)
  var score = muddled(trip.troupe, trip.earlier), rng = random.new(trip.seed)
  _ = dance_legs(edit score, [later], trip.way, trip.dancer())
  score.seek(rng.below(score.beat() + 1))

  var drag = Drag(score, trip.dancer()), aside = Aside()
  var expected = List<Score>(), has_set_aside = false
  for _ in 0..8 {
    (before, is_a_key) = (copy score, rng.chance(0.25))
    if is_a_key {
      Nudge.all[rng.below(4)].lead(edit score, edit aside, trip.dancer(), rings: rings)
    } else {
      ticks = score.green().spots[trip.dancer()].bearing + rng.between(-200, 200)
      drag.move(edit score, edit aside, spot_at(ticks, 300), rings: rings)
    }

    if (is_a_key or not has_set_aside) and lost_dance(before, score) is some(dance) {
      expected.insert(0, dance)
      has_set_aside = has_set_aside or not is_a_key
    }

    expect aside.line == expected
  }
}
