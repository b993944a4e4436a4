import random
import ./aside { Aside }
import ./cueing { cue_for_rings, cue_for_walk, figure_after, next_figure }
import ./drag { Drag }
import ./green { Green, Spot }
import ./lead { turn_rings }
import ./nudge { Nudge }
import ./plait { Crossing }
import ./samples { FewRows, chain, hoops, plan_from, plan_of, reloaded, walk_all }
import ./together { Direction }

fn Plan.counts(self) -> List<Int> { @parts.map(part => Int(part.rows)) }

test "a new part goes last, with 6 rows or as many as are left" {
  var plan = plan_of([(chain, 30)])
  plan.add(hoops)
  plan.add(chain)
  expect plan.add(hoops) fails Refusal.full
  expect plan.counts() == [30, 6, 3] and plan.parts.map(it => it.figure) == [chain, hoops, chain]
}

test "rows that aren't whole, or don't fit, are refused with the reason" {
  (typed, refusal) = each(
    ("31", Refusal.too_many(30)),
    ("1e30", Refusal.too_many(30)),
    ("0", Refusal.too_few),
    ("-4", Refusal.too_few),
    ("2.5", Refusal.not_whole),
    ("40.5", Refusal.not_whole),
    ("", Refusal.not_whole),
    ("three", Refusal.not_whole),
    ("NaN", Refusal.not_whole),
  )

  var plan = plan_of([(chain, 30), (hoops, 9)])
  _ = plan.set_rows(0, read_rows(typed)) catch found {
    expect found == refusal and plan.counts() == [30, 9]
    return
  }

  panic("it wasn't refused")
}

expect ["1", " 39 ", "07", "3.0"].map(text => read_rows(text)) == [1, 39, 7, 3]

test "parts are moved either way, changed and removed, and a new one has an id of its own" {
  var plan = plan_of([(chain, 1), (chain, 2), (chain, 3), (chain, 4)])
  plan.move(0, 2)
  expect plan.counts() == [2, 3, 1, 4]
  plan.move(3, 1)
  plan.remove(0)
  plan.add(chain)
  plan.set_figure(1, hoops)
  expect plan.counts() == [4, 3, 1, 6] and plan.parts.find_where(it => it.figure == hoops) == 1
  expect Set.of(plan.parts.map(it => it.id)).size == 4
}

fn saved_as(parts: [(Int, Int)]) -> Plan? {
  figure = `{"outs":1,"ins":1}`
  texts = parts.map(((id, rows)) => "\{\"id\":{id},\"figure\":{figure},\"rows\":{rows}\}")
  json.try_decode<Plan>("\{\"parts\":[{texts.join(",")}]\}")
}

test "a saved plan that breaks a rule can't be read" {
  expect saved_as([(0, 30), (1, 9)]) == plan_of([(chain, 30), (chain, 9)])
  expect saved_as([(0, 30), (1, 10)]) is none
  expect saved_as([(0, 0)]) is none
  expect saved_as([(0, 3), (0, 5)]) is none
}

// The plait as a teacher would work it out on paper, reading each part's sentence from its start.
fn on_paper(plan: Plan, dancers: Size) -> List<Crossing> {
  var crossings = List<Crossing>(), row = 0
  for part in plan.parts {
    width = if part.figure.is_in_pairs { 2 } else { 1 }
    sides = "o".repeat(part.figure.outs * width) + "u".repeat(part.figure.ins * width)
    for passing in 0..part.rows {
      row += 1
      for warm in 0..dancers by 2 {
        cool = (warm + 2 * row - 1) % dancers

        // The second of a pair is one call on.
        crossings.push(
          if sides[(passing + warm / 2 % width) % sides.size] == 'o' {
            Crossing { row, over: warm, under: cool, way: :counterclockwise }
          } else {
            Crossing { row, over: cool, under: warm, way: :clockwise }
          }
        )
      }
    }
  }

  crossings.sorted_by(crossing => (crossing.row, crossing.over))
}

test "a planned dance weaves the plan's rows, each part counted afresh, and unwinds to nothing" (
  troupe: Troupe,
  parts: List<(Figure, FewRows)>,
) {
  set_time_limit(120s)
  plan = plan_from(parts)
  var score = plan.score(troupe)
  expect score.green().plait.crossings == on_paper(plan, troupe.size)
  expect reloaded(score) == score

  score.seek(0)
  expect score.green() == Green(troupe)
}

test "every figure counts afresh in parts of one row or of many, down to the last row" {
  set_time_limit(120s)
  figure = Figure { outs: each(1..5), ins: each(0..5), is_in_pairs: each(false, true) }
  for troupe in Troupe.all {
    for plan in [plan_of(List.filled(39, (figure, 1))), plan_of([(hoops, 7), (figure, 32)])] {
      expect plan.score(troupe).green().plait.crossings == on_paper(plan, troupe.size)
    }
  }
}

test "a planned dance of any length ends clear of its last passing, and before another" {
  set_time_limit(120s)
  (troupe, rows) = (each(Troupe.all), each(1..40))
  green = copy plan_of([(hoops, rows)]).score(troupe).green()
  expect green.plait.crossings.size == rows * troupe.size / 2

  // Nobody is within half of an even gap of anybody else.
  for dancer, spot in green.spots {
    for other in green.spots[..dancer] {
      expect footwork.shorter_turn(spot.bearing, other.bearing).abs() > 360 / troupe.size
    }
  }
}

// The figure of the part that has this row, or the last part's for any row past the end.
fn figure_of_row(plan: Plan, row: Int) -> Figure {
  figures = plan.parts.flat_map(part => List.filled(part.rows, part.figure))
  figures[min(row, figures.size) - 1]
}

// The plan as it would be if its last part went on to the end of the ribbons.
fn carried_on(take plan: Plan) -> Plan {
  last = plan.parts.size - 1
  plan.set_rows(last, plan.parts[last].rows + 39 - plan.rows())
  plan
}

test "any keys and drags keep to the plan, with the next passing's figure, and on past its end" (
  troupe: Troupe,
  parts: [(Figure, FewRows); 3],
  seed: u32,
) {
  set_time_limit(120s)
  plan = plan_from(parts)
  var score = plan.score(troupe), rng = random.new(seed), aside = Aside()
  (planned, pattern) = (copy score.cues, on_paper(carried_on(plan), troupe.size))
  score.seek(rng.below(planned.size + 1))
  var figure = next_figure(score), drag = Drag(score, 0)
  for _ in 0..30 {
    // None of these goes back past the bare pole.
    from = score.beat()
    if rng.chance(0.5) {
      nudge: Nudge = if from > 0 and rng.chance(0.3) { :clockwise } else { :counterclockwise }
      nudge.lead(edit score, edit aside, 0, rings: figure)
      figure = figure_after(score, from, figure)
    } else {
      if rng.chance(0.5) { drag = Drag(score, 0) }
      drag.move(
        edit score,
        edit aside,
        ahead(score, rng.between(-min(3 * from, 250), 340)),
        rings: figure,
      )
      figure = drag.rings else panic("she was led alone")
    }

    rows = score.green().plait.rows()
    expect score.cues.starts_with(planned) and aside.line.is_empty()
    expect score.green().plait.crossings == pattern[..rows * troupe.size / 2]
    expect figure == figure_of_row(plan, rows + 1)
  }
}

// The plan without the parts that come after this row's.
fn as_far_as(take plan: Plan, row: Int) -> Plan {
  while plan.rows() - plan.parts[plan.parts.size - 1].rows >= row {
    plan.remove(plan.parts.size - 1)
  }

  plan
}

test "whatever walks break in on a part, the rings go on to weave it, and on past its end" (
  troupe: Troupe,
  parts: [(Figure, FewRows); 3],
  walks: [Direction; 4],
  seed: u32,
) {
  set_time_limit(120s)
  plan = plan_from(parts)
  var score = plan.score(troupe), rng = random.new(seed), aside = Aside()

  // Half of the time, the first walk comes just where a part begins, or at the end.
  score.seek(rng.below(score.cues.size + 1))
  if rng.chance(0.5) {
    while score.cues.get(score.beat()) is some(next) and score.cues[..score.beat()].last() == next {
      score.seek(score.beat() + 1)
    }
  }

  row = score.green().plait.rows() + 1
  pattern = on_paper(carried_on(as_far_as(plan, row)), troupe.size)
  for direction in walks {
    from = score.beat()
    for _ in 0..=rng.below(70) { score.perform(cue_for_walk(score, direction)) }
    if score.beat() == from { continue }
    score = reloaded(score)

    // The rings may set off from anywhere in the walk, or follow it at once with another.
    score.seek(rng.between(from, score.beat()))
    expect next_figure(score) == figure_of_row(plan, row)
    for _ in 0..rng.below(2) * rng.below(200) {
      turn_rings(edit score, edit aside, next_figure(score), :counterclockwise)
    }

    expect score.green().plait.crossings == pattern[..score.green().plait.rows() * troupe.size / 2]
  }
}

// The spot that's so many ticks counterclockwise of the first dancer.
fn ahead(score: Score, ticks: Int) -> Spot {
  Spot { bearing: (score.green().spots[0].bearing + ticks).floor_mod(720), radius: 300 }
}

const may = plan_of([(chain, 3), (hoops, 5)])

test "a drag that overshoots the bare pole and comes forward has all the parts still to come" {
  var score = may.score(:twelve), aside = Aside()
  planned = copy score.cues
  score.seek(each(0, 20, 70))
  var figure = next_figure(score), drag = Drag(score, 0)
  for bearing in [10, each(715, 600), 30] {
    drag.move(edit score, edit aside, Spot { bearing, radius: 300 }, rings: figure)
    figure = drag.rings else panic("she was led alone")
    expect figure == chain
  }

  expect score.cues == planned and score.beat() == 10
  expect aside.line.map(it => (it.cues, it.beat())) == [(planned, 0)]
}

test "another figure replaces the rest of a plan, and counts from the top of the pole" {
  // The third row is woven in beat 50, so Grand chain is another figure from then on.
  (beat, figure) = each((20, hoops), (50, chain), (159, chain))
  var score = may.score(:twelve), aside = Aside()
  score.seek(beat)
  before = copy score
  for _ in 0..3 {
    turn_rings(edit score, edit aside, figure, :counterclockwise)
  }

  expect score.cues == before.cues[..beat] + List.filled(3, Cue.rings(figure, :counterclockwise))
  expect aside.line == (if beat < 159 { [before] } else { [] })
}

test "keys come forward out of the planned beats into what replaced the rest, and keep that too" {
  var score = may.score(:twelve), aside = Aside(), figure = chain
  score.seek(each(20, 21))
  for _ in 0..30 { score.perform(:rings(hoops, :counterclockwise)) }
  cues = copy score.cues
  score.seek(10)
  for _ in 0..10 {
    from = score.beat()
    Nudge.counterclockwise.lead(edit score, edit aside, 0, rings: figure)
    figure = figure_after(score, from, figure)
  }

  expect score.cues == cues and score.beat() == 30 and figure == hoops
}

test "after a walk, another figure or a solo still counts from the top of the pole" {
  var score = may.score(:twelve), aside = Aside()
  score.seek(each(50, 60, 159))
  walk_all(edit score, :inward)
  expect cue_for_rings(score, hoops, :counterclockwise) == :planned(hoops, 3)
  expect cue_for_rings(score, chain, :counterclockwise) == :rings(chain, :counterclockwise)

  Nudge.outward.lead(edit score, edit aside, 0)
  if each(false, true) { walk_all(edit score, :outward) }
  expect cue_for_rings(score, hoops, :counterclockwise) == :rings(hoops, :counterclockwise)
}

test "an old save that ends with a walk goes on with the count of the part before it" {
  var score = may.score(:twelve)
  for _ in 0..10 { score.perform(:plain_walk(:inward)) }
  if each(false, true) { walk_all(edit score, :outward) }
  expect cue_for_rings(score, hoops, :counterclockwise) == :planned(hoops, 3)
}

test "rings turn back through a walk in a plan, and the same drag comes forward through it" {
  var score = may.score(:twelve), aside = Aside(), figure = hoops
  score.seek(50)
  walk_all(edit score, :inward)
  for _ in 0..each(0, 20) { turn_rings(edit score, edit aside, hoops, :counterclockwise) }
  before = copy score
  var drag = Drag(score, 0)
  for (ticks, expected) in [(30, chain), (before.green().spots[0].bearing, hoops)] {
    drag.move(edit score, edit aside, Spot { bearing: ticks, radius: 300 }, rings: figure)
    figure = drag.rings else panic("she was led alone")
    expect figure == expected
  }

  expect score == before and aside.line.is_empty()
}
