const top = Point { y: -400.0 }

fn middle(cloth: Cloth) -> Point { cloth.points()[segments / 2] }

test "a slack ribbon trails behind its dancer, and a taut one stays straight" {
  var slack = Cloth(top, Point {}, 50.0, 0.0), taut = Cloth(top, Point {}, 0.0, 0.0)
  for frame in 1..=100 {
    hand = Point { x: F64(frame) * 4.0 }
    slack.advance(top, hand, 50.0, 0.0, 0.02)
    taut.advance(top, hand, 0.0, 1.0, 0.02)
  }

  expect middle(taut) == Point { x: 200.0, y: -200.0 }
  expect middle(slack).x < 170.0 and middle(slack).y > -170.0
  expect slack.points().first() == top and slack.points().last() == Point { x: 400.0 }
}

test "a plucked ribbon swings past its rest and settles, at any frame rate" {
  (sag, rate) = (each(0.0, 120.0), each(10, 60, 333))
  hand = Point { x: 300.0 }
  var cloth = Cloth(top, hand, sag, 0.0)
  rest = middle(cloth)
  cloth.pull(segments / 2, Point { x: 9000.0 })
  for _ in 0..rate { cloth.advance(top, hand, sag, 0.0, 1.0 / F64(rate)) }
  expect 19.0 < middle(cloth).x - rest.x < 261.0

  cloth.pluck()
  var leftmost = rest.x
  for _ in 0..4 * rate {
    cloth.advance(top, hand, sag, 0.0, 1.0 / F64(rate))
    leftmost = min(leftmost, middle(cloth).x)
  }

  expect -261.0 < leftmost - rest.x < -5.0
  expect (middle(cloth) - rest).length() < 0.1
}
