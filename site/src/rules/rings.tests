import ./figure { Classic }
import ./green { Troupe }
import ./plait { Crossing }

fn danced(figure: Figure, beats: Int, way: Way = :counterclockwise) -> Trail {
  var trail = Trail(:twelve)
  for _ in 0..beats { expect dance_beat(edit trail, figure, way) }
  trail
}

// A ribbon's crossings from the top down, with "o" for over and "u" for under.
fn course(trail: Trail, dancer: Dancer) -> Text {
  hers = trail.green.plait.crossings.filter(it => it.holds(dancer))
  hers.map(it => if it.over == dancer { "o" } else { "u" }).join("")
}

// Twelve dancers first meet after 10 beats, and then about every 20, so 120 beats make six rows.
test "the grand chain goes over one and under one" {
  trail = danced(Classic.grand_chain.figure, 120)
  expect trail.green.plait.crossings.size == 36
  for dancer in 0..12 {
    expect course(trail, dancer) == (if dancer % 2 == 0 { "ououou" } else { "uououo" })
  }
}

test "the basket takes pairs over two and under two" {
  trail = danced(Classic.basket.figure, 120)
  expect [0, 2, 4, 6].map(it => course(trail, it)) == ["oouuoo", "ouuoou", "oouuoo", "ouuoou"]
  expect [1, 3].map(it => course(trail, it)) == ["uoouuo", "uuoouu"]
}

test "other figures follow their counts" {
  expect course(danced(Classic.hoops.figure, 120), 4) == "ooouuu"
  expect course(danced(Classic.barbers_pole.figure, 120), 4) == "oooooo"
  expect course(danced(Figure { outs: 2, ins: 1 }, 120), 4) == "oouoou"
  expect course(danced(Figure { outs: 2, ins: 1 }, 120, way: :clockwise), 4) == "uoouoo"
}

test "rings that turn back unpick the plait, even with another figure in mind" {
  var trail = danced(Classic.basket.figure, 120)
  for _ in 0..120 {
    expect dance_beat(edit trail, Classic.hoops.figure, :clockwise)
  }

  expect trail.green.plait.crossings.is_empty()
}

// In row 39 a ribbon reaches 155 cm, and in row 40 only 147, where two dancers need 150.
test "the dance ends with 39 full rows" {
  troupe = each(Troupe.eight, Troupe.twelve, Troupe.sixteen)
  var trail = Trail(troupe)
  while dance_beat(edit trail, Classic.grand_chain.figure, :counterclockwise) {}
  expect trail.green.plait.crossings.size == 39 * troupe.size / 2

  finished = copy trail
  expect not dance_beat(edit trail, Classic.grand_chain.figure, :counterclockwise)
  expect trail == finished
}

// A row of the plait, as a teacher would work it out on paper from the figure's sentence.
fn row_on_paper(dancers: Size, figure: Figure, way: Way, row: Int) -> List<Crossing> {
  width = if figure.is_in_pairs { 2 } else { 1 }
  calls = "o".repeat(figure.outs * width) + "u".repeat(figure.ins * width)
  var crossings = List<Crossing>()
  for warm in 0..dancers by 2 {
    // Clockwise, the calls are read backward from their end.
    (ahead, call, cool_way) = match way {
      :counterclockwise => (2 * row - 1, row - 1, Way.clockwise)
      :clockwise => (1 - 2 * row, -row, Way.counterclockwise)
    }

    // The second of a pair stands a place farther round, and so is one call on.
    head_start = warm / 2 % width
    cool = (warm + ahead).floor_mod(dancers)
    crossings.push(
      if calls[(call + head_start).floor_mod(calls.size)] == 'o' {
        Crossing { row, over: warm, under: cool, way }
      } else {
        Crossing { row, over: cool, under: warm, way: cool_way }
      }
    )
  }

  crossings.sorted_by(crossing => crossing.over)
}

test "every figure weaves its pattern for all 39 rows and unweaves it, in any troupe, either way" {
  set_time_limit(120s)
  figure = Figure { outs: each(1..5), ins: each(0..5), is_in_pairs: each(false, true) }
  for troupe in Troupe.all {
    for way in Way.all {
      var trail = Trail(troupe), beats = 0, pattern = List<Crossing>()
      for row in 1..=39 { pattern.extend(row_on_paper(troupe.size, figure, way, row)) }
      while dance_beat(edit trail, figure, way) { beats += 1 }
      expect trail.green.plait.crossings == pattern

      for _ in 0..beats { expect dance_beat(edit trail, figure, way.opposite()) }
      expect trail.green.plait.crossings.is_empty()
    }
  }
}

test "a figure that's chosen partway weaves the rows that it would have from the top" (
  troupe: Troupe,
  way: Way,
  figures: [Figure; 13],
) {
  var trail = Trail(troupe), pattern = List<Crossing>()
  for row in 1..=39 {
    figure = figures[(row - 1) / 3]
    pattern.extend(row_on_paper(troupe.size, figure, way, row))
    while trail.green.plait.rows() < row { expect dance_beat(edit trail, figure, way) }
    expect trail.green.plait.crossings == pattern
  }
}
