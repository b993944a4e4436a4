fn pass(outer: Ribbon, inner: Ribbon, way: Way = :clockwise) -> Passing {
  Passing { outer, inner, way }
}

fn woven(passings: [Passing]) -> Plait {
  var plait = Plait()
  for passing in passings { plait = plait.after(passing) }
  plait
}

fn listed(passings: [Passing]) -> Text {
  woven(passings).crossings.map(it => "{it.row}: {it.over}/{it.under}").join(", ")
}

test "a crossing lies just below the last one on either of its ribbons" {
  expect listed([pass(2, 3), pass(1, 2), pass(5, 4), pass(0, 1)])
    == "1: 2/3, 1: 5/4, 2: 1/2, 3: 0/1"
}

test "going back on the same side undoes a crossing, whatever other ribbons have done since" {
  expect listed([pass(0, 1), pass(2, 3), pass(0, 1, way: :counterclockwise)]) == "1: 2/3"
}

test "going back on the other side twists the two ribbons together" {
  expect listed([pass(0, 1), pass(1, 0)]) == "1: 0/1, 2: 1/0"
}

test "a crossing that another has pinned down stays in" {
  passings = [pass(0, 1), pass(1, 2), pass(2, 1), pass(0, 1, way: :counterclockwise)]
  expect listed(passings) == "1: 0/1, 2: 1/2, 3: 2/1, 4: 0/1"
}
