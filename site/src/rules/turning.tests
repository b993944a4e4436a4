import random
import ./cueing { next_way }
import ./drag { Drag }
import ./footwork { shorter_turn }
import ./green { Troupe }
import ./muddles { Leg, Trip, dance_legs, muddled }
import ./samples { drag_through, spot_at }

// The path may cross the pole, and go on for laps after the ribbons have run out.
test "rings that are dragged back along any path are within a beat of where they were" (
  troupe: Troupe,
  figure: Figure,
  who: u8,
  seed: u32,
) {
  dancer = who % troupe.size
  var score = Score(troupe), rng = random.new(seed), aside = Aside()
  drift = rng.between(-150, 150)
  var path: List<Spot> = [score.green().spots[dancer]]
  for at in 0..rng.below(60) {
    turn = if rng.chance(0.1) { rng.between(358, 362) } else { drift + rng.between(-80, 80) }
    path.push(spot_at(path[at].bearing + turn, 70 + rng.below(450)))
  }

  var drag = Drag(score, dancer), places = List<Int>()
  for spot in path {
    drag.move(edit score, edit aside, spot, rings: figure)
    places.push(score.beat() * next_way(score).sign())
  }

  for at, spot in reverse path {
    drag.move(edit score, edit aside, spot, rings: figure)
    expect (score.beat() * next_way(score).sign() - places[at]).abs() <= 1
  }

  expect score.green() == Score(troupe).green()
}

test "rings that go to and fro over what they've unwound replace nothing, whatever is chosen" (
  trip: Trip,
  legs: [Leg; 3],
  later: Leg?,
  chosen: Figure,
) {
  var score = muddled(trip.troupe, trip.earlier), rng = random.new(trip.seed), aside = Aside()
  length = dance_legs(edit score, legs, trip.way, trip.dancer())
  began = score.beat()
  if later is some(leg) { _ = dance_legs(edit score, [leg], trip.way, trip.dancer()) }
  score.seek(began)

  (cues, home) = (copy score.cues, score.green().spots[trip.dancer()].bearing)
  var drag = Drag(score, trip.dancer()), ticks = 0
  for _ in 0..20 {
    longest = [8, 100, 340][rng.below(3)]
    ticks = (ticks + rng.between(-longest, longest)).clamp(min(0, -length), max(0, -length))
    drag.move(edit score, edit aside, spot_at(home + ticks, 300), rings: chosen)
    expect score.cues == cues and score.beat() <= began and aside.line.is_empty()

    // They've kept up with the pointer.
    expect shorter_turn(score.green().spots[trip.dancer()].bearing, home + ticks).abs() < 3
  }
}

test "rings come forward by the beats that they unwound, and go on with the chosen figure" (
  troupe: Troupe,
  who: u8,
  way: Way,
  legs: [Leg; 3],
  chosen: Figure,
  overshoot: u8?,
) {
  dancer = who % troupe.size
  var score = Score(troupe)
  length = dance_legs(edit score, legs, way, dancer)
  (cues, home) = (copy score.cues, score.green().spots[dancer].bearing)

  // The pointer goes back to the bare pole or past it, and then on to 12 ticks past its start.
  forward = length.sign()
  var path = List<Spot>()
  for ticks in 0..=length.abs() + (overshoot else 0) by 2 {
    path.push(spot_at(home - forward * ticks, 300))
  }

  beyond = spot_at(home + forward * 12, 300)
  drag_through(edit score, dancer, path + path.reversed() + [beyond], rings: chosen)
  expect score.cues.size > cues.size and score.beat() == score.cues.size
  expect score.cues == cues + List.filled(score.cues.size - cues.size, Cue.rings(chosen, way))
  expect shorter_turn(score.green().spots[dancer].bearing, beyond.bearing).abs() < 3
}
