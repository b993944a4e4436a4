// What the rules' tests share to draw dances, paths and keys at random.
import random
import ./figure { Figure }
import ./footwork { shorter_turn }
import ./green { Bearing, Dancer, Spot, Troupe }
import ./nudge { Nudge }
import ./plait { Way }
import ./samples { drag_through, spot_at, walk_all }
import ./score { Score }
import ./together { Direction }

pub type Earlier = rings(u8, Way, Figure) | solo(u8, Bearing, u8) | walk(Direction)

pub fn lead_on(edit score: Score, lead: Earlier) {
  match lead {
    :rings(beats, way, figure) => for _ in 0..beats { score.perform(:rings(figure, way)) }
    :solo(who, bearing, radius) =>
      drag_through(edit score, who % score.troupe.size, [spot_at(bearing, 50 + Int(radius) * 2)])
    :walk(direction) => walk_all(edit score, direction)
  }
}

// This leaves out any walk that follows a solo. A drag could happen to come back along that solo's
// path, which then no longer counts, so that reversing the drag would pass on the pointer's side.
pub fn muddled(troupe: Troupe, earlier: [Earlier]) -> Score {
  var score = Score(troupe)
  for at, lead in earlier {
    if lead is :walk(_) and earlier[..at].any(it => it is :solo(_, _, _)) { continue }
    lead_on(edit score, lead)
  }

  score
}

// A trip is a path that's drawn at random, for any dancer on top of any plait.
pub data Trip { troupe: Troupe, earlier: [Earlier; 3], who: u8, way: Way, seed: u32 }

pub fn Trip.dancer(self) -> Dancer { @who % @troupe.size }

// The path goes one way round, in short or long moves, on anything from a circle to a zigzag. It
// may go on long after her ribbon has run out.
pub fn Trip.path(self, score: Score) -> List<Spot> {
  var rng = random.new(@seed)
  (longest, swerve) = ([4, 25, 200][rng.below(3)], [0, 15, 300][rng.below(3)])
  var path: List<Spot> = [score.green().spots[@dancer()]]
  var ticks: Int = path[0].bearing, radius = 70 + rng.below(450)
  for _ in 0..rng.below(150) {
    ticks += @way.sign() * rng.below(longest)
    radius = (radius + rng.below(2 * swerve + 1) - swerve).clamp(70, 600)
    path.push(spot_at(ticks, radius))
  }

  path
}

// The rings dance a figure, and then someone may be dragged out and back.
pub data Leg { figure: Figure, beats: u8, soloist: u8? }

// The legs all go one way, so a drag can unwind them. Returns how many ticks a dancer has gone.
pub fn dance_legs(edit score: Score, legs: [Leg], way: Way, dancer: Dancer) -> Int {
  var ticks = 0
  for leg in legs {
    for _ in 0..=leg.beats % 60 {
      before = score.green().spots[dancer].bearing
      score.perform(:rings(leg.figure, way))
      ticks += shorter_turn(before, score.green().spots[dancer].bearing)
    }

    soloist = (leg.soloist else continue) % score.troupe.size
    home = copy score.green().spots[soloist]
    drag_through(edit score, soloist, [spot_at(home.bearing + 70, 200), home])
  }

  ticks
}

// A key is held down, for one dancer or for the rings.
pub data Burst { who: u8, nudge: Nudge, presses: u8, is_alone: Bool }
