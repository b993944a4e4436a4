import ./figure { Classic }
import ./green { Green }
import ./notation { Notation }
import ./plait { Crossing }

const chain = Classic.grand_chain.figure
const hoops = Classic.hoops.figure

// The parts, cut short where they'd pass the last row.
pub fn plan_of(parts: [(Figure, Int)]) -> Plan {
  var plan = Plan()
  for (figure, rows) in parts {
    room = 39 - plan.rows()
    if room == 0 { break }
    plan.add(figure)
    plan.set_rows(plan.parts.size - 1, min(rows, room))
  }

  plan
}

fn Plan.counts(self) -> List<Int> { @parts.map(part => Int(part.rows)) }

test "a new part goes last, with 6 rows or as many as are left" {
  var plan = plan_of([(chain, 30)])
  plan.add(hoops)
  plan.add(chain)
  expect plan.add(hoops) fails Refusal.full
  expect plan.counts() == [30, 6, 3] and plan.parts.map(it => it.figure) == [chain, hoops, chain]
}

test "rows that aren't whole, or don't fit, are refused with the reason" {
  (typed, refusal) = each(
    ("31", Refusal.too_many(30)),
    ("1e30", Refusal.too_many(30)),
    ("0", Refusal.too_few),
    ("-4", Refusal.too_few),
    ("2.5", Refusal.not_whole),
    ("40.5", Refusal.not_whole),
    ("", Refusal.not_whole),
    ("three", Refusal.not_whole),
    ("NaN", Refusal.not_whole),
  )

  var plan = plan_of([(chain, 30), (hoops, 9)])
  _ = plan.set_rows(0, read_rows(typed)) catch found {
    expect found == refusal and plan.counts() == [30, 9]
    return
  }

  panic("it wasn't refused")
}

expect ["1", " 39 ", "07", "3.0"].map(text => read_rows(text)) == [1, 39, 7, 3]

test "parts are moved either way, changed and removed, and a new one has an id of its own" {
  var plan = plan_of([(chain, 1), (chain, 2), (chain, 3), (chain, 4)])
  plan.move(0, 2)
  expect plan.counts() == [2, 3, 1, 4]
  plan.move(3, 1)
  plan.remove(0)
  plan.add(chain)
  plan.set_figure(1, hoops)
  expect plan.counts() == [4, 3, 1, 6] and plan.parts.find_where(it => it.figure == hoops) == 1
  expect Set.of(plan.parts.map(it => it.id)).size == 4
}

fn saved_as(parts: [(Int, Int)]) -> Plan? {
  figure = `{"outs":1,"ins":1}`
  texts = parts.map(((id, rows)) => "\{\"id\":{id},\"figure\":{figure},\"rows\":{rows}\}")
  json.try_decode<Plan>("\{\"parts\":[{texts.join(",")}]\}")
}

test "a saved plan that breaks a rule can't be read" {
  expect saved_as([(0, 30), (1, 9)]) == plan_of([(chain, 30), (chain, 9)])
  expect saved_as([(0, 30), (1, 10)]) is none
  expect saved_as([(0, 0)]) is none
  expect saved_as([(0, 3), (0, 5)]) is none
}

// The plait as a teacher would work it out on paper, reading each part's sentence from its start.
fn on_paper(plan: Plan, dancers: Size) -> List<Crossing> {
  var crossings = List<Crossing>(), row = 0
  for part in plan.parts {
    width = if part.figure.is_in_pairs { 2 } else { 1 }
    sides = "o".repeat(part.figure.outs * width) + "u".repeat(part.figure.ins * width)
    for passing in 0..part.rows {
      row += 1
      for warm in 0..dancers by 2 {
        cool = (warm + 2 * row - 1) % dancers

        // The second of a pair is one call on.
        crossings.push(
          if sides[(passing + warm / 2 % width) % sides.size] == 'o' {
            Crossing { row, over: warm, under: cool, way: :counterclockwise }
          } else {
            Crossing { row, over: cool, under: warm, way: :clockwise }
          }
        )
      }
    }
  }

  crossings.sorted_by(crossing => (crossing.row, crossing.over))
}

pub type FewRows = Int where 1 <= it <= 12

pub fn plan_from(parts: [(Figure, FewRows)]) -> Plan {
  plan_of(parts.map(((figure, rows)) => (figure, Int(rows))))
}

test "a planned dance weaves the plan's rows, each part counted afresh, and unwinds to nothing" (
  troupe: Troupe,
  parts: List<(Figure, FewRows)>,
) {
  set_time_limit(120s)
  plan = plan_from(parts)
  var score = plan.score(troupe)
  expect score.green().plait.crossings == on_paper(plan, troupe.size)
  expect json.decode<Notation>(json.encode(Notation.of_score(score))).score() == score

  score.seek(0)
  expect score.green() == Green(troupe)
}

test "every figure counts afresh in parts of one row or of many, down to the last row" {
  set_time_limit(120s)
  figure = Figure { outs: each(1..5), ins: each(0..5), is_in_pairs: each(false, true) }
  for troupe in Troupe.all {
    for plan in [plan_of(List.filled(39, (figure, 1))), plan_of([(hoops, 7), (figure, 32)])] {
      expect plan.score(troupe).green().plait.crossings == on_paper(plan, troupe.size)
    }
  }
}

test "a planned dance of any length ends clear of its last passing, and before another" {
  set_time_limit(120s)
  (troupe, rows) = (each(Troupe.all), each(1..40))
  green = copy plan_of([(hoops, rows)]).score(troupe).green()
  expect green.plait.crossings.size == rows * troupe.size / 2

  // Nobody is within half of an even gap of anybody else.
  for dancer, spot in green.spots {
    for other in green.spots[..dancer] {
      expect footwork.shorter_turn(spot.bearing, other.bearing).abs() > 360 / troupe.size
    }
  }
}
