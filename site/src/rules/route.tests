import random
import ./aside { Aside }
import ./cue { Stroke }
import ./drag { Drag }
import ./green { Troupe }
import ./lead { dance_out, lead_one }
import ./muddles { Earlier, Trip, lead_on, muddled }
import ./samples {
  chain, chain_of, changes_since, circle, drag_through, dragged, has_kept_to, listed, reloaded,
  spot_at, walk_all,
}
import ./score { Score }
import ./together { Direction }

test "two laps are undone by two laps back, with a wobble or after a reload" {
  (out, back) = (circle(0, 720, 300), circle(720, 0, each(300, 285, 315)))
  expect listed(dragged(out)).size == 22 and dragged(out).green().plait.rows() == 22
  expect listed(dragged(out + back)).is_empty()

  var score = reloaded(dragged(out))
  drag_through(edit score, 0, back)
  expect listed(score).is_empty()
  for dancer in 0..12 { expect score.green().ribbon_left(dancer) == 610 }
}

test "three laps are undone last first, a lap at a time" {
  (radius, laps_left) = (each(250, 430), each(0..3))
  out = circle(0, 1080, radius)
  woven = listed(dragged(out))
  expect woven.size == 33
  expect listed(dragged(out + circle(1080, laps_left * 360, radius))) == woven[..laps_left * 11]
}

test "a lap and a half and back leaves a grand chain as it was" {
  var score = chain_of(178)
  woven = listed(score)
  expect woven.size == 54 and score.green().spots[0].bearing == 2 * 270
  drag_through(edit score, 0, circle(270, 810, 290) + circle(810, 270, 290))
  expect listed(score) == woven
}

test "a slant past someone is undone through the same points" {
  slant = List.filled_by(11, move => spot_at(45 + 3 * move, 318 + 12 * move))
  expect listed(dragged(slant)).size == 1
  expect listed(dragged(slant + slant.reversed())).is_empty()
}

test "a return that's clearly on the other side twists, however soon she turns" {
  turn = each(30, 40, 50)
  expect listed(dragged(circle(0, turn, 280) + circle(turn, 0, 430))) == ["1/0", "0/1"]
  expect listed(dragged(circle(0, turn, 430) + circle(turn, 0, 280))) == ["0/1", "1/0"]
}

test "a return is on the same path up to 25 cm from it, and then goes by whichever side it's on" {
  expect listed(dragged(circle(0, 50, 360) + circle(50, 0, 385))).is_empty()
  expect listed(dragged(circle(0, 50, 360) + circle(50, 0, 386))) == ["1/0", "0/1"]
  expect listed(dragged(circle(0, 50, 360) + circle(50, 0, 150))).is_empty()
}

test "circling someone twists each time, and circling back untwists" {
  once = circle(20, 40, 280) + circle(40, 20, 430)
  expect listed(dragged(once + once)) == ["1/0", "0/1", "1/0", "0/1"]
  expect listed(dragged(once + once + once.reversed() + once.reversed())).is_empty()
}

test "steep or tangled paths, which run near each other on both sides of someone, are undone" {
  paths: List<List<(Int, Int)>> = [
    [(60, 321), (57, 591)],
    [(60, 376), (65, 250), (57, 276), (66, 70)],
    [(248, 394), (126, 411), (81, 381), (268, 365), (378, 370)],
  ]

  for moves in paths {
    path = [spot_at(0, 370), spot_at(50, 370)] + moves.map(it => spot_at(it.0, it.1))
    expect listed(dragged(path + path.reversed())).is_empty()
  }
}

// Each point of the return is 19 cm to one side, so it goes by Iris 47 cm farther in or out.
test "a wobble is measured across a slanting path, and not just out from the pole" {
  aside = each(-3, 3)
  out = List.filled_by(11, move => spot_at(50 + 2 * move, 220 + 31 * move))
  back = out.reversed().map(spot => spot_at(spot.bearing + aside, spot.radius))
  expect listed(dragged(out)).size == 1 and listed(dragged(out + back)).is_empty()
}

test "the path of one lap isn't the way back from another" {
  out = circle(0, 360, 150) + circle(360, 400, 430)
  expect listed(dragged(out + circle(400, 370, 150)))[11..] == ["0/1", "1/0"]
}

// Sloe has been drawn in to 288 cm by the second lap, so the pointer is now outside her.
test "on her way back she keeps to the old side of someone from well before to well after" {
  var score = dragged(circle(0, 720, 300) + circle(720, 340, 300))
  for ticks in reverse 653..=665 {
    drag_through(edit score, 0, [spot_at(ticks + 1, 300), spot_at(ticks, 300)])
    expect (score.green().spots[0].radius, score.green().spots[11].radius) == (238, 288)
  }
}

test "she can be led back from any beat that the slider has gone to" {
  var score = dragged(circle(0, 1080, 300))
  score.seek(each(0, score.beat()))
  score.seek(dragged(circle(0, 720, 300)).beat())
  drag_through(edit score, 0, circle(720, 0, 300))
  expect listed(score).is_empty()
}

// Drags used to be saved as these cues too.
test "a key's cues go by where the dancers stand, but a drag can retrace them" {
  var score = Score(:twelve), aside = Aside()
  for spot in circle(0, 720, 300) { dance_out(edit score, edit aside, :old_nudge(0, spot)) }
  var by_pointer = reloaded(score)
  drag_through(edit by_pointer, 0, circle(720, 0, 300))
  expect listed(by_pointer).is_empty()

  for spot in circle(720, 0, 300) { lead_one(edit score, edit aside, 0, spot) }
  expect listed(reloaded(score))[10..14] == ["11/0", "0/11", "0/10", "9/0"]
}

test "a return within 20 cm of any path undoes its crossings, last first" (
  trip: Trip,
  is_wobbly: Bool,
  is_reloaded: Bool,
) {
  start = muddled(trip.troupe, trip.earlier)
  path = trip.path(start)
  var score = copy start, rng = random.new(trip.seed), aside = Aside()
  var drag = Drag(score, trip.dancer())
  var has_kept_up = true
  for spot in path {
    has_kept_up = drag.move(edit score, edit aside, spot) != :out_of_ribbon
  }

  (turned, changes) = (score.beat(), changes_since(score, start.beat()))
  if is_reloaded { score = reloaded(score) }

  // She can only be taken up again where the pointer left off if she has kept up with it.
  if is_reloaded and has_kept_up { drag = Drag(score, trip.dancer()) }

  var back = path.reversed()
  if is_wobbly {
    for edit spot in back { spot.radius += rng.below(41) - 20 }
  }

  for spot in back { drag.move(edit score, edit aside, spot) }
  expect score.green().plait == start.green().plait
  expect changes_since(score, turned) == changes.reversed()
}

fn expect_her_footsteps_to_undo(trip: Trip) {
  start = muddled(trip.troupe, trip.earlier)
  var score = copy start, footsteps = List<Spot>()
  drag_through(edit score, trip.dancer(), trip.path(start))
  turned = score.beat()
  for beat in reverse start.beat()..turned {
    score.seek(beat)
    footsteps.push(score.green().spots[trip.dancer()])
  }

  score.seek(turned)
  drag_through(edit score, trip.dancer(), footsteps)
  expect score.green().plait == start.green().plait
}

test "a path is undone by leading her back in her own footsteps" (trip: Trip) {
  expect_her_footsteps_to_undo(trip)
}

test "a path from before someone else's crossing doesn't draw her off her latest one" {
  earlier: [Earlier; 3] = [:solo(0, 0, 0), :solo(3, 5, 0), :solo(1, 1, 0)]
  expect_her_footsteps_to_undo(Trip { troupe: :sixteen, earlier, who: 3, way: :clockwise, seed: 2 })
}

test "a path that goes to and fro is undone through the same points" (trip: Trip) {
  start = muddled(trip.troupe, trip.earlier)
  var score = copy start, rng = random.new(trip.seed), aside = Aside()
  (longest, swerve) = ([10, 40, 200][rng.below(3)], [10, 40, 300][rng.below(3)])
  var path: List<Spot> = [start.green().spots[trip.dancer()]]
  var drag = Drag(score, trip.dancer())
  for at in 0..rng.below(60) {
    is_across_the_pole = rng.chance(0.1)
    ticks = path[at].bearing
      + (if is_across_the_pole { rng.between(358, 362) } else { rng.between(-longest, longest) })
    path.push(spot_at(ticks, (path[at].radius + rng.between(-swerve, swerve)).clamp(70, 600)))

    // A pointer that goes to and fro without her isn't on a path by which she came.
    if drag.move(edit score, edit aside, path[at + 1]) == :out_of_ribbon { break }
  }

  for spot in path.reversed() { drag.move(edit score, edit aside, spot) }
  expect score.green().plait == start.green().plait
  expect reloaded(score) == score
}

test "she can be led back along her path after All in or All out" {
  (radius, direction) = (each(250, 430), each(Direction.all))
  path = circle(0, each(40, 400), radius)
  var score = dragged(path)
  walk_all(edit score, direction)
  score = reloaded(score)
  drag_through(edit score, 0, path.reversed())
  expect listed(score).is_empty()
}

// She goes out along a path, and comes some or all of the way back with a wobble. Everyone walks at
// some point of her return, and then she sets off along the path again.
test "after a walk, only the part of a path that she hasn't come back along still leads her" (
  trip: Trip,
  direction: Direction,
  is_all_the_way: Bool,
) {
  set_time_limit(120s)

  // If she had a solo of her own, this path could be her way back from that.
  dancer = trip.dancer()
  others =
    trip.earlier.filter(it => not (it is :solo(who, _, _) and who % trip.troupe.size == dancer))
  start = muddled(trip.troupe, others)
  var score = copy start, rng = random.new(trip.seed), aside = Aside(), path = List<Spot>()
  var drag = Drag(score, dancer)
  for spot in trip.path(start) {
    beat = score.beat()
    if drag.move(edit score, edit aside, spot) == :out_of_ribbon {
      score.seek(beat)
      break
    }

    path.push(spot)
  }

  turn = if is_all_the_way { 0 } else { rng.below(path.size) }
  back =
    path[turn..].reversed().map(spot => Spot { ..spot, radius: spot.radius + rng.between(-20, 20) })
  pause = if rng.chance(0.5) { back.size - 1 } else { rng.below(back.size) }
  drag_through(edit score, dancer, back[..pause + 1])
  if walk_all(edit score, direction) == 0 { return }
  drag_through(edit score, dancer, back[pause..])

  drag = Drag(score, dancer)
  for spot in path[turn..] {
    (first, stroke) = (score.beat(), Stroke { from: drag.pointer.spot, to: spot })
    drag.move(edit score, edit aside, spot)

    // What she did of her return after the walk is a new path, which she may be retracing.
    if pause == back.size - 1 { expect has_kept_to(score, first, dancer, stroke) }
  }

  for spot in path.reversed() { drag.move(edit score, edit aside, spot) }
  expect score.green().plait == start.green().plait
}

test "a path from before a walk stops counting as soon as she has come back along it" {
  (direction, radius, is_over) =
    each((Direction.inward, 250, true), (Direction.outward, 375, false))
  (turn, is_reloaded) = (each(0, 50), each(false, true))
  var score = dragged(circle(0, 110, radius))
  out = listed(score)
  walk_all(edit score, direction)
  drag_through(edit score, 0, circle(110, turn, radius))
  if is_reloaded { score = reloaded(score) }
  drag_through(edit score, 0, circle(turn, 110, radius))

  expected: List<Text> = if is_over { ["0/1", "0/2", "0/3"] } else { ["1/0", "2/0", "3/0"] }
  expect listed(score) == out[..turn / 30] + expected[turn / 30..] and out != expected
  drag_through(edit score, 0, circle(110, 0, radius))
  expect listed(score).is_empty()
}

test "a drag that undoes a crossing from before a walk by the pointer's side can be reversed" {
  earlier: [Earlier; 3] = [:solo(0, 0, 0), :solo(1, 0, 0), :walk(:outward)]
  turns: List<(u8, Way, u32)> = [
    (22, :counterclockwise, 0), (0, :counterclockwise, 0), (0, :clockwise, 0), (0, :clockwise, 0),
  ]
  var score = Score(:eight)
  for lead in earlier { lead_on(edit score, lead) }
  expect_turns_to_undo(score, earlier, turns, is_reloaded: false)
}

test "after a walk, neither path counts if she came back by another on the same side" {
  var score = dragged(circle(0, 50, 280) + circle(50, 0, 200))
  walk_all(edit score, :inward)
  drag_through(edit score, 0, circle(0, 50, each(280, 200)))
  expect listed(score) == ["0/1"]
}

test "a walk in which only the others move makes her forget a path too" {
  var score = dragged(circle(0, 50, 170) + circle(50, 0, 170) + [spot_at(0, 120)])
  walk_all(edit score, :inward)
  drag_through(edit score, 0, circle(0, 50, 170))
  expect listed(score) == ["0/1"]
}

test "two laps are undone after someone else has been led out and back" {
  var score = dragged(circle(0, 720, 300))
  her_spot = copy score.green().spots[5]
  drag_through(edit score, 5, [spot_at(her_spot.bearing + 10, her_spot.radius), her_spot])
  drag_through(edit score, 0, circle(720, 0, 300))
  expect listed(score).size == 0
}

fn expect_turns_to_undo(
  take score: Score,
  earlier: [Earlier; 3],
  turns: [(u8, Way, u32)],
  is_reloaded: Bool,
) {
  var aside = Aside()
  var legs = List<(Dancer, List<Spot>, List<Text>)>()
  for (who, way, seed) in turns {
    // There are few enough of them that someone has a second turn.
    trip = Trip { troupe: score.troupe, earlier, who: who % 3, way, seed }
    before = listed(score)
    var drag = Drag(score, trip.dancer()), path = List<Spot>()
    for spot in trip.path(score) {
      if drag.move(edit score, edit aside, spot) == :out_of_ribbon {
        // Her way back begins where the pointer left her.
        path.push(Stroke { from: path.last(), to: spot }.at(drag.pointer.feet.bearing))
        break
      }

      path.push(spot)
    }

    legs.push((trip.dancer(), path, before))
  }

  if is_reloaded { score = reloaded(score) }
  for (dancer, path, before) in reverse legs {
    drag_through(edit score, dancer, path.reversed())
    expect listed(score) == before
  }
}

test "dancers who are led in turn can be led back in the opposite order" (
  troupe: Troupe,
  earlier: [Earlier; 3],
  turns: [(u8, Way, u32); 4],
  is_reloaded: Bool,
) {
  set_time_limit(120s)
  expect_turns_to_undo(muddled(troupe, earlier), earlier, turns, is_reloaded)
}

test "a twist from before someone else's turn is undone by the nearer of its two paths" {
  still = Earlier.rings(0, :clockwise, chain)
  turns: List<(u8, Way, u32)> = [
    (0, :clockwise, 0), (0, :counterclockwise, 2), (1, :clockwise, 0), (0, :clockwise, 0),
  ]
  expect_turns_to_undo(Score(:eight), [still, still, still], turns, is_reloaded: false)
}
