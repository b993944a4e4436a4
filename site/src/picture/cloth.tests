const top = Point { y: -400.0 }

fn middle(cloth: Cloth) -> Point { cloth.points()[segments / 2] }

test "a slack ribbon trails behind its dancer, and a taut one stays straight" {
  var slack = Cloth(top, Point {}, 50.0, 0.0), taut = Cloth(top, Point {}, 0.0, 0.0)
  for frame in 1..=100 {
    hand = Point { x: F64(frame) * 4.0 }
    slack.advance(top, hand, 50.0, 0.0, 0.02)
    taut.advance(top, hand, 0.0, 1.0, 0.02)
  }

  expect middle(taut) == Point { x: 200.0, y: -200.0 }
  expect middle(slack).x < 170.0 and middle(slack).y > -170.0
  expect slack.points().first() == top and slack.points().last() == Point { x: 400.0 }
}
