import ./aside { Aside }
import ./cue { Cue }
import ./cueing { next_figure, next_way }
import ./drag { Drag }
import ./figure { Figure }
import ./green { Spot, Troupe }
import ./lead { dance_out, lead_one, turn_rings }
import ./muddles { Earlier, muddled }
import ./nudge { Nudge }
import ./plait { Way }
import ./samples { chain, chain_of, hoops, reloaded, walk_all }
import ./score { Score }

fn radii(score: Score) -> List<Int> { score.green().spots.map(spot => spot.radius) }

test "everyone stops at the circle, and whoever is past it stays where she is" {
  var score = Score(:eight), aside = Aside()
  for dancer, radius in [100, 149, 150, 151, 419, 420, 421, 456] {
    lead_one(edit score, edit aside, dancer, Spot { ..score.green().spots[dancer], radius })
  }

  (direction, expected) = each(
    (Direction.inward, [100, 149, 150, 150, 150, 150, 150, 150]),
    (Direction.outward, [420, 420, 420, 420, 420, 420, 421, 456]),
  )

  walk_all(edit score, direction)
  expect radii(score) == expected
}

test "from the fifth row on, All out stops at the end of the ribbons" {
  (rows, radius) = each((4, 420), (5, 418), (9, 387), (39, 155))
  var score = chain_of(rows * 20 - 5)
  expect score.green().plait.rows() == rows
  walk_all(edit score, :outward)
  expect radii(score) == List.filled(12, radius)
}

test "a short ribbon holds back only its own dancer" {
  var score = Score(:eight), aside = Aside()

  // She passes the next five, and each is tied a row lower than the last.
  for bearing in [0, 250, 480] {
    lead_one(edit score, edit aside, 0, Spot { bearing, radius: 200 })
  }

  walk_all(edit score, :outward)
  expect radii(score) == [418, 420, 420, 420, 420, 418, 420, 420]
}

test "after any dance, walks move dancers only in and out, and unwind and reload like any beats" (
  troupe: Troupe,
  earlier: [Earlier; 3],
  directions: [Direction; 3],
) {
  var score = muddled(troupe, earlier)
  for direction in directions {
    before = copy score.green()
    expect walk_all(edit score, direction) <= 64
    expect score.green().plait == before.plait
    for dancer, spot in before.spots {
      radius = match direction {
        :inward => min(spot.radius, 150)
        :outward => max(spot.radius, min(420, before.reach(dancer)))
      }

      expect score.green().spots[dancer] == Spot { bearing: spot.bearing, radius }
    }
  }

  expect reloaded(score) == score
  score.seek(0)
  expect score.green() == Green(troupe)
}

test "a walk replaces the rest, unless nobody would move or it was next anyway" {
  var score = Score(:twelve), aside = Aside()
  beats = walk_all(edit score, :inward)
  for _ in 0..20 { score.perform(:rings(chain, :counterclockwise)) }
  cues = copy score.cues
  for beat in [0, beats] {
    score.seek(beat)
    dance_out(edit score, edit aside, :plain_walk(:inward))
    expect score.cues == cues and score.beat() == beats and aside.line.is_empty()
  }

  before = copy score
  dance_out(edit score, edit aside, :plain_walk(:outward))
  expect score.cues == cues[..beats] + List.filled(54, Cue.plain_walk(:outward))
  expect aside.line == [before]
}

test "the rings weave the same plait after a walk at any beat, even in the middle of a passing" {
  (beat, direction) = (each(0..22), each(Direction.all))
  var score = chain_of(beat)
  walk_all(edit score, direction)
  for _ in beat..60 { score.perform(:rings(chain, :counterclockwise)) }
  expect score.green().plait == chain_of(60).green().plait
}

test "rings that turn back go through a walk to the plaits that they wove, and replace nothing" (
  troupe: Troupe,
  earlier: [Earlier; 3],
  legs: [(u8, Direction); 3],
  figure: Figure,
  way: Way,
) {
  var score = muddled(troupe, earlier), greens = List<Green>(), aside = Aside()
  for (beats, direction) in legs {
    for _ in 0..beats % 50 {
      before = copy score.green()
      if score.perform(:rings(figure, way)) == :danced { greens.push(before) }
    }

    walk_all(edit score, direction)
  }

  cues = copy score.cues
  for before in reverse greens {
    turn_rings(edit score, edit aside, figure, way.opposite())
    expect score.green() == before and score.cues == cues
  }
}

test "a drag that has unwound a walk comes forward through it again" {
  var score = chain_of(20), aside = Aside()
  walk_all(edit score, :inward)
  for _ in 0..each(0, 20) { score.perform(:rings(chain, :counterclockwise)) }
  before = copy score
  start = before.green().spots[0]
  var drag = Drag(score, 0)
  drag.move(edit score, edit aside, Spot { ..start, bearing: 9 }, rings: hoops)
  expect score.beat() == 3
  drag.move(edit score, edit aside, start, rings: hoops)
  expect score == before and aside.line.is_empty()
}

test "after a walk of any length, the opposite key takes the rings back to where it ended" {
  var score = chain_of(each(20, 21)), aside = Aside()
  for _ in 0..each(1, 2) { score.perform(:plain_walk(:inward)) }
  before = copy score.green()
  for nudge in [Nudge.counterclockwise, Nudge.clockwise] {
    nudge.lead(edit score, edit aside, 0, rings: chain)
  }

  expect score.green() == before
}

test "a dance that opens with a walk has the figure that comes after it" {
  var score = Score(:twelve)
  walk_all(edit score, :inward)
  walk_all(edit score, :outward)
  score.perform(:rings(hoops, :clockwise))
  score.seek(each(0, 50, 98, 99))
  expect (next_figure(score), next_way(score)) == (hoops, Way.clockwise)
}
