import ./figure { Figure }
import ./samples { FewRows, hoops, plan_from, plan_of }

// A dancer's sides in each part, with "o" for outside and "i" for inside.
fn sides(sheet: Sheet, dancer: Dancer) -> List<Text> {
  sheet.cards[dancer].map(verse => {
    verse.calls.map(call => if call is :outside(_) { "o" } else { "i" }).join("")
  })
}

test "a part starts its count afresh, even after the same figure" {
  twice = Sheet(plan_of([(hoops, 2), (hoops, 4)]), :eight)
  expect sides(twice, 0) == ["oo", "oooi"] and twice.cards[0][1].calls[3] == :inside(3)
  expect sides(Sheet(plan_of([(hoops, 6)]), :eight), 0) == ["oooiii"]
}

test "two who meet are never told the same side, and each part is called as if it came first" (
  troupe: Troupe,
  parts: [(Figure, FewRows); 5],
) {
  set_time_limit(120s)
  plan = plan_from(parts)
  sheet = Sheet(plan, troupe)
  for at, part in plan.parts {
    alone = Sheet(plan_of([(part.figure, Int(part.rows))]), troupe)
    for warm in 0..troupe.size by 2 {
      expect sides(sheet, warm)[at] == sides(alone, warm)[0]
      for row, call in sheet.cards[warm][at].calls {
        match call {
          :outside(cool) => expect sheet.cards[cool][at].calls[row] == :inside(warm)
          :inside(cool) => expect sheet.cards[cool][at].calls[row] == :outside(warm)
        }
      }
    }
  }
}
