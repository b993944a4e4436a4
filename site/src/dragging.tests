import test_tabs { css, wait }
import ./helpers {
  bare_pole, crossings, dance_for, drag_round, drag_through, feet_of, green, is_at, opening_plait,
  place, take_hold, tally, waist,
}

with test_tabs

test "dragging a dancer turns the two rings opposite ways, and dragging her back unweaves them" {
  tab = bare_pole()
  take_hold(tab, 0.0)
  drag_through(tab, [(30.0, 370.0), (60.0, 370.0)])
  expect tally(tab) == "12 crossings in 2 rows"
  wait(1s)
  expect is_at(tab, "Poppy", 60.0) and is_at(tab, "Iris", -30.0)

  drag_through(tab, [(0.0, 370.0)])
  tab.pointer_up()
  expect tally(tab) == "0 crossings in 0 rows" and tab.is_disabled("Unwind")
}

test "a dancer of the cool ring follows the pointer too, and Dance carries on her way" {
  tab = bare_pole()
  take_hold(tab, 30.0)
  drag_through(tab, [(60.0, 370.0)])
  tab.pointer_up()
  wait(1s)
  expect is_at(tab, "Iris", 60.0) and is_at(tab, "Poppy", -30.0)
  dance_for(tab, 700ms)
  expect tally(tab) == "12 crossings in 2 rows"
}

test "a soloist goes under on the inside and over on the outside, and her path back undoes both" {
  tab = bare_pole()
  tab.click("One dancer")
  tab.click("In order")
  path = [(0.0, 370.0), (15.0, 280.0), (45.0, 280.0), (45.0, 430.0), (75.0, 430.0)]
  take_hold(tab, 0.0)
  drag_through(tab, path)
  expect tab.texts(css(".crossings li")) == ["Row 1 Iris over Poppy", "Row 2 Poppy over Primrose"]
  drag_through(tab, path.reversed())
  expect tally(tab) == "0 crossings in 0 rows"
}

test "coming back on the wrong side twists two ribbons, which Unwind takes apart" {
  tab = bare_pole()
  tab.click("One dancer")
  take_hold(tab, 0.0)
  drag_through(tab, [(15.0, 280.0), (45.0, 280.0), (45.0, 430.0), (0.0, 430.0)])
  tab.pointer_up()
  expect crossings(tab) == ["Row 1 Iris over Poppy", "Row 2 Poppy over Iris"]
  tab.click("Unwind")
  wait(2s)
  expect tally(tab) == "0 crossings in 0 rows"
}

test "a dancer can't be dragged past the end of her ribbon, which is marked on the grass" {
  tab = bare_pole()
  tab.click("One dancer")
  take_hold(tab, 0.0)
  drag_through(tab, [(0.0, 600.0)])
  wait(1s)
  expect feet_of(tab, "Poppy").1.is_near(456.0, 1.0)
  expect tab.attribute(css(".reach"), "r") == "456"
}

test "a click on a dancer keeps the rest of the dance, and she stays put once she's let go" {
  tab = bare_pole()
  dance_for(tab, 700ms)
  tab.type("Place in the dance", "0")
  tab.click("One dancer")
  wait(1s)
  take_hold(tab, 0.0)
  drag_through(tab, [(0.3, 371.0)])
  tab.pointer_up()
  drag_through(tab, [(60.0, 250.0)])
  expect tab.is_disabled("Unwind") and tab.is_enabled("Replay")
}

test "a second finger is ignored, and a touch that's interrupted lets go" {
  set_time_limit(120s)
  tab = bare_pole()
  tab.click("One dancer")
  (poppy, sloe, goal) = (waist(0.0, 370.0), waist(-30.0, 370.0), waist(45.0, 250.0))
  tab.finger_down(green, poppy.x, poppy.y)
  tab.finger_down(green, sloe.x, sloe.y, finger: 2)
  tab.finger_move(green, -400.0, 0.0, finger: 2)
  tab.finger_up(finger: 2)
  tab.finger_move(green, goal.x, goal.y)
  tab.cancel_touch()
  expect crossings(tab) == ["Row 1 Iris over Poppy"]

  tab.finger_down(green, sloe.x, sloe.y)
  tab.finger_move(green, poppy.x, poppy.y)
  wait(1s)
  expect is_at(tab, "Sloe", 0.0) and is_at(tab, "Poppy", 45.0)
}

test "turning the pole shows its other side, and leaves the plait alone" {
  tab = bare_pole()
  dance_for(tab, 700ms)
  (poppy, amber) =
    (css("#close-up .upper [data-name=Poppy]"), css("#close-up .upper [data-name=Amber]"))
  expect tab.count(poppy) == 1 and tab.count(amber) == 0

  tab.point_at(green, -480.0, 210.0)
  tab.pointer_down()
  tab.point_at(green, 420.0, 210.0)
  tab.pointer_up()
  expect tab.count(poppy) == 0 and tab.count(amber) == 1

  tab.point_at(css("#close-up"), 45.0, -500.0)
  tab.pointer_down()
  tab.point_at(css("#close-up"), -45.0, -500.0)
  tab.pointer_up()
  expect tab.count(poppy) == 1 and tab.count(amber) == 0
  expect tally(tab) == "6 crossings in 1 row"
}

test "a dancer still follows the pointer once the pole has been turned" {
  tab = bare_pole()
  tab.click("One dancer")
  for _ in 0..3 { tab.click("Turn the pole right") }
  tab.click("Turn the pole left")
  take_hold(tab, 30.0)
  drag_through(tab, [(75.0, 250.0)])
  wait(1s)
  expect is_at(tab, "Poppy", 75.0) and tally(tab) == "1 crossing in 1 row"
}

// Each row takes 11 cm of 610. Primrose is tied down in the second row, by her only crossing.
test "a crossing shortens its own two ribbons" {
  tab = bare_pole()
  tab.click("One dancer")
  take_hold(tab, 0.0)
  drag_through(tab, [(75.0, 250.0)])
  tab.pointer_up()
  lengths = tab.texts(css(".roster button"))
  expect lengths[..4] == ["Poppy 5.88 m", "Iris 5.99 m", "Primrose 5.88 m", "Brook 6.10 m"]
  expect lengths.count(it => it.ends_with("6.10 m")) == 9

  expect (tab.attribute(css(".roster [aria-pressed=true] .length"), "style") else "").contains(
    "96%"
  )

  tab.click("Iris 5.99 m")
  expect tab.attribute(css(".reach"), "r") == "448"
}

test "a drag ends even if its picture goes away, or a dialog opens over it" {
  set_time_limit(120s)
  tab = bare_pole()
  tab.point_at(css("#close-up"), 0.0, -500.0)
  tab.pointer_down()
  tab.press_in(each("Laid flat", "How it works"), "enter")
  tab.pointer_up()
  tab.press("escape")

  take_hold(tab, 0.0)
  drag_through(tab, [(30.0, 370.0)])
  expect tally(tab) == "6 crossings in 1 row"
}

test "a wobble forward keeps the dance that's being unwound, though another figure is chosen" {
  set_time_limit(120s)
  tab = opening_plait()
  opening = crossings(tab)
  tab.click("Hoops")
  drag_round(tab, "Poppy", [180.0, 90.0, 94.0])
  tab.pointer_up()
  expect tally(tab) == "18 crossings in 3 rows" and place(tab) == "61 of 178"
  expect not tab.is_visible("Bring back")
  tab.click("Replay")
  wait(4s)
  expect crossings(tab) == opening
}
