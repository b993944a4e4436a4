import ./plait { Crossing }

// Eight dancers stand 90 ticks apart. This takes dancer 0 up to dancer 1, at these radii.
fn about_to_pass(first: Int, second: Int) -> Green {
  var green = Green(:eight)
  green = green.after(:out(0, first - starting_radius)) else panic("too far")
  green = green.after(:out(1, second - starting_radius)) else panic("too far")
  for _ in 0..89 {
    green = green.after(:round(0, :counterclockwise)) else panic("blocked")
  }

  green
}

fn crossings_from(first: Int, second: Int) -> List<Crossing>? {
  about_to_pass(first, second).after(:round(0, :counterclockwise))?.plait.crossings
}

test "whoever is nearer the pole goes under, whether she's walking or standing" {
  expect about_to_pass(300, 370).plait.crossings.is_empty()
  expect crossings_from(300, 370) == some([Crossing { row: 1, over: 1, under: 0, way: :clockwise }])
  expect crossings_from(370, 300)
    == some([Crossing { row: 1, over: 0, under: 1, way: :counterclockwise }])
}

test "two dancers need elbow room to pass, so there's never a tie" {
  expect crossings_from(370, 370) is none
  expect crossings_from(321, 370) is none
  expect crossings_from(320, 370) is not none
}

test "a passing is refused if the shorter ribbon wouldn't reach" {
  // One row down, 599 cm of ribbon fall 397 cm, and so reach 448 cm.
  expect crossings_from(449, 300) is none and crossings_from(300, 449) is none
  expect crossings_from(448, 300) is not none and crossings_from(300, 448) is not none
}

test "a dancer stays between the flower bed and the end of her ribbon" {
  green = Green(:twelve)
  expect green.after(:out(3, 86)) is not none and green.after(:out(3, 87)) is none
  expect green.after(:out(3, -270)) is not none and green.after(:out(3, -271)) is none
}

test "bearings wrap round at the front of the pole" {
  expect Green(:twelve).after(:round(0, :clockwise))?.spots[0].bearing == 719
}
