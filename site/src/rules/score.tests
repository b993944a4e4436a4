import ./aside { Aside }
import ./figure { Figure }
import ./green { Bearing, Dancer, Spot }
import ./lead { lead_one, turn_rings }
import ./plait { Way }
import ./samples { chain, hoops, listed, reloaded }

fn Score.lead_to(edit self, dancer: Dancer, bearing: Bearing, radius: Int) -> ignorable Outcome {
  var aside = Aside()
  outcome = lead_one(edit self, edit aside, dancer, Spot { bearing, radius })

  // She has to come to rest, and not dither until the beats run out.
  expect outcome != :danced
  outcome
}

fn Score.turn(edit self, beats: Int, way: Way, figure: Figure = chain) {
  var aside = Aside()
  for _ in 0..beats { turn_rings(edit self, edit aside, figure, way) }
}

test "a soloist weaves in and out by the path that she's given" {
  var score = Score(:twelve)
  score.lead_to(0, 90, 250)
  score.lead_to(0, 90, 430)
  expect score.lead_to(0, 150, 430) == :stood_still
  expect listed(score) == ["1/0", "0/2"]
  expect score.green().spots[0] == Spot { bearing: 150, radius: 430 }
}

test "a soloist takes the shorter way, and steps inside someone who's right in her path" {
  var score = Score(:twelve)
  score.lead_to(0, 630, 370)
  expect listed(score) == ["11/0"]
}

test "a soloist stops at the end of her ribbon, and when she has none left to weave" {
  var score = Score(:twelve)
  score.lead_to(0, 0, 2000)
  expect score.green().spots[0].radius == 456

  // A lap passes eleven dancers, so she runs out in the fourth.
  var outcome = Outcome.danced
  for leg in 1..=14 { outcome = score.lead_to(0, leg * 200 % 720, 100) }
  expect outcome == :out_of_ribbon and score.green().plait.crossings.size == 39
}

test "turning the rings back retraces them, and the dance can be replayed until it's changed" {
  var score = Score(:twelve)
  score.turn(60, :counterclockwise)
  score.turn(60, :clockwise)
  expect score.green() == Green(:twelve) and score.beat() == 0

  score.turn(5, :counterclockwise)
  expect score.cues.size == 60
  score.turn(5, :counterclockwise, figure: hoops)
  expect score.cues.size == 10
}

type Lead = turn(u8, Way, Figure) | solo(u8, Bearing, u8)

fn Score.lead(edit self, leads: [Lead]) {
  for lead in leads {
    match lead {
      :turn(beats, way, figure) => @turn(beats, way, figure: figure)
      :solo(dancer, bearing, radius) => @lead_to(dancer % @troupe.size, bearing, Int(radius) * 2)
    }
  }
}

test "any dance unwinds to nothing, and replays and reloads the same" (
  troupe: Troupe,
  leads: [Lead; 8],
) {
  var score = Score(troupe)
  score.lead(leads)
  danced = copy score

  score.seek(0)
  expect score.green() == Green(troupe)
  score.seek(danced.beat())
  expect score == danced
  expect reloaded(score) == danced
}

test "the slider stops at either end, and a refused cue doesn't drop the rest of the dance" {
  var score = Score(:twelve)
  score.turn(20, :counterclockwise)
  one_row = copy score.green()
  score.turn(40, :counterclockwise)
  for (asked, reached) in [(Int.min_value(), 0), (Int.max_value(), 60), (20, 20)] {
    score.seek(asked)
    expect score.beat() == reached
  }

  expect score.perform(:old_nudge(0, one_row.spots[0])) == :stood_still
  expect score.green() == one_row and score.cues.size == 60
}

test "after any muddle, the rings can weave to the last row" (troupe: Troupe, leads: [Lead; 4]) {
  var score = Score(troupe)
  score.lead(leads)
  while score.perform(:rings(chain, :counterclockwise)) == :danced {}
  expect score.green().plait.rows() == 39
}
