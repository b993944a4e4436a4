import ./plait { Way }

// A dancer moves in or out, and then goes round the pole until she's stopped or has gone far
// enough.
data Wander { dancer: u8, distance: i8, way: Way, ticks: u8 }

fn Trail.wander(edit self, wander: Wander) {
  dancer = wander.dancer % 12
  @attempt(:out(dancer, wander.distance))
  for _ in 0..wander.ticks { @attempt(:round(dancer, wander.way)) }
}

test "one lap on the inside lays eleven crossings, and retracing it takes them out in turn" {
  var trail = Trail(:twelve)
  expect trail.attempt(:out(0, -150))
  for _ in 0..720 { expect trail.attempt(:round(0, :counterclockwise)) }
  expect trail.green.plait.crossings.map(it => it.over) == [1, 2, 3, 4, 5, 6, 7, 8, 9, 10, 11]

  trail.retrace_to(200)
  expect trail.green.plait.crossings.map(it => it.over) == [1, 2, 3]
  trail.retrace_to(0)
  expect trail.green == Green(:twelve)
}

test "a step that's refused leaves no trace" {
  var trail = Trail(:twelve)
  expect not trail.attempt(:out(0, 500))
  expect trail == Trail(:twelve)
}

test "any wandering can be retraced to any point" (early: List<Wander>, late: List<Wander>) {
  var trail = Trail(:twelve)
  for wander in early { trail.wander(wander) }
  midway = copy trail
  for wander in late { trail.wander(wander) }

  trail.retrace_to(midway.steps.size)
  expect trail == midway
  trail.retrace_to(0)
  expect trail.green == Green(:twelve)
}
