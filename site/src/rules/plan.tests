import ./figure { Classic }

const chain = Classic.grand_chain.figure
const hoops = Classic.hoops.figure

// The parts, cut short where they'd pass the last row.
pub fn plan_of(parts: [(Figure, Int)]) -> Plan {
  var plan = Plan()
  for (figure, rows) in parts {
    room = 39 - plan.rows()
    if room == 0 { break }
    plan.add(figure)
    plan.set_rows(plan.parts.size - 1, min(rows, room))
  }

  plan
}

fn Plan.counts(self) -> List<Int> { @parts.map(part => Int(part.rows)) }

test "a new part goes last, with 6 rows or as many as are left" {
  var plan = plan_of([(chain, 30)])
  plan.add(hoops)
  plan.add(chain)
  expect plan.add(hoops) fails Refusal.full
  expect plan.counts() == [30, 6, 3] and plan.parts.map(it => it.figure) == [chain, hoops, chain]
}

test "rows that aren't whole, or don't fit, are refused with the reason" {
  (typed, refusal) = each(
    ("31", Refusal.too_many(30)),
    ("1e30", Refusal.too_many(30)),
    ("0", Refusal.too_few),
    ("-4", Refusal.too_few),
    ("2.5", Refusal.not_whole),
    ("40.5", Refusal.not_whole),
    ("", Refusal.not_whole),
    ("three", Refusal.not_whole),
    ("NaN", Refusal.not_whole),
  )

  var plan = plan_of([(chain, 30), (hoops, 9)])
  _ = plan.set_rows(0, read_rows(typed)) catch found {
    expect found == refusal and plan.counts() == [30, 9]
    return
  }

  panic("it wasn't refused")
}

expect ["1", " 39 ", "07", "3.0"].map(text => read_rows(text)) == [1, 39, 7, 3]

test "parts are moved either way, changed and removed, and a new one has an id of its own" {
  var plan = plan_of([(chain, 1), (chain, 2), (chain, 3), (chain, 4)])
  plan.move(0, 2)
  expect plan.counts() == [2, 3, 1, 4]
  plan.move(3, 1)
  plan.remove(0)
  plan.add(chain)
  plan.set_figure(1, hoops)
  expect plan.counts() == [4, 3, 1, 6] and plan.parts.find_where(it => it.figure == hoops) == 1
  expect Set.of(plan.parts.map(it => it.id)).size == 4
}

fn saved_as(parts: [(Int, Int)]) -> Plan? {
  figure = `{"outs":1,"ins":1}`
  texts = parts.map(((id, rows)) => "\{\"id\":{id},\"figure\":{figure},\"rows\":{rows}\}")
  json.try_decode<Plan>("\{\"parts\":[{texts.join(",")}]\}")
}

test "a saved plan that breaks a rule can't be read" {
  expect saved_as([(0, 30), (1, 9)]) == plan_of([(chain, 30), (chain, 9)])
  expect saved_as([(0, 30), (1, 10)]) is none
  expect saved_as([(0, 0)]) is none
  expect saved_as([(0, 3), (0, 5)]) is none
}
