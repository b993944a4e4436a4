import test_tabs { css, role, wait }
import ./helpers {
  bare_pole, begin_with, chosen, crossings, drag_through, feet_of, green, is_at, notices,
  opening_plait, place, play_out, take_hold, tally,
}

with test_tabs

test "the arrow keys lead the rings there and back" {
  tab = bare_pole()
  tab.focus(green)
  for _ in 0..8 { tab.press("right") }
  expect tally(tab) == "6 crossings in 1 row"
  for _ in 0..8 { tab.press("left") }
  expect tally(tab) == "0 crossings in 0 rows"
}

test "the opposite key neither loses nor gains a row, from a beat beside a passing" {
  set_time_limit(120s)
  tab = opening_plait()
  tab.type("Place in the dance", "169")
  for key in ["right", "left"] { tab.press_in(green, key) }
  expect tally(tab) == "54 crossings in 9 rows"
  expect tab.texts(css(".roster .muted")) == List.filled(12, "5.11 m")

  tab.type("Place in the dance", "9")
  for key in ["left", "right"] { tab.press_in(green, key) }
  expect tally(tab) == "0 crossings in 0 rows"
}

// The second row is woven in beat 30, and Hoops weaves it the other way up.
test "the opposite key puts a row back as it was, unless a figure has been chosen since" {
  set_time_limit(120s)
  tab = opening_plait()
  tab.click("Hoops")
  tab.type("Place in the dance", "30")
  for key in ["left", "right"] { tab.press_in(green, key) }
  expect crossings(tab).has("Row 2 Brook over Poppy") and place(tab) == "30 of 178"

  tab.press_in(green, "left")
  tab.click("Hoops")
  tab.press_in(green, "right")
  expect crossings(tab).has("Row 2 Poppy over Brook") and place(tab) == "30 of 30"
}

test "a key doesn't take back a press from before the slider, a walk or another tab's dance" {
  set_time_limit(120s)
  tab = opening_plait()
  tab.press_in(green, "left")
  tab.type("Place in the dance", "40")
  tab.press_in(green, "right")
  expect place(tab) == "42 of 178"

  play_out(tab, "All in")
  tab.press_in(green, "left")
  expect tab.value("Place in the dance") == "40"

  wait(1s)
  begin_with(opening_plait(), 8)
  tab.press_in(green, "right")
  expect place(tab) == "2 of 2"
}

test "a dancer who's picked by name can be led outside her neighbor, and then unwound" {
  tab = bare_pole()
  tab.click("One dancer")
  tab.click("Sloe 6.10 m")
  for key in ["n", "n", "down", "down", "up"] { tab.press(key) }
  for _ in 0..12 { tab.press("left") }
  expect crossings(tab) == ["Row 1 Iris over Poppy"]

  tab.press_in(green, "u")
  tab.press("t")
  wait(1s)
  expect tally(tab) == "0 crossings in 0 rows" and is_at(tab, "Iris", 45.0)
}

test "the slider and the tabs keep their own arrow keys" {
  tab = bare_pole()
  tab.press_in("On the pole", "right")
  expect tab.is_visible(css("#flat")) and tab.is_disabled("Unwind")
  tab.press_in(green, "right")
  tab.press_in("Place in the dance", "left")
  expect tab.value("Place in the dance") == "1"
}

test "the help lists the keys" {
  tab = bare_pole()
  tab.click("How it works")
  expect tab.has_text(role(:dialog), "Pluck her ribbon")
  tab.press("escape")
  expect tab.count(role(:dialog)) == 0
}

// Primrose is first twisted far down the pole with Brook, so that passing her draws Poppy in.
test "a dancer who's drawn in on her way out is brought back by the opposite keys" {
  set_time_limit(120s)
  tab = bare_pole()
  tab.click("One dancer")
  take_hold(tab, 60.0)
  for _ in 0..7 {
    drag_through(tab, [(75.0, 150.0), (105.0, 150.0), (105.0, 450.0), (75.0, 450.0)])
  }

  tab.pointer_up()
  expect tally(tab) == "14 crossings in 14 rows"

  tab.click("Poppy 6.10 m")
  tab.press("down")
  for _ in 0..26 { tab.press("right") }
  expect tally(tab) == "16 crossings in 15 rows"
  for _ in 0..26 { tab.press("left") }
  expect tally(tab) == "14 crossings in 14 rows"
}

test "Left unwinds a whole walk along with the rings, and Right walks it again" {
  set_time_limit(120s)
  tab = opening_plait()
  play_out(tab, "All in")
  expect place(tab) == "211 of 211"
  tab.press_in(green, "left")
  expect place(tab) == "176 of 211" and tally(tab) == "54 crossings in 9 rows"
  tab.press_in(green, "right")
  wait(1s)
  expect place(tab) == "211 of 211" and feet_of(tab, "Poppy").1.is_near(150.0, 0.5)
}

test "a key doesn't take back a press from before Bring back" {
  set_time_limit(120s)
  tab = opening_plait()
  tab.type("Place in the dance", "40")
  tab.click("Hoops")
  tab.press_in(green, "right")
  expect place(tab) == "42 of 42"
  tab.click("Bring back")
  tab.press_in(green, "left")
  expect place(tab) == "38 of 178" and chosen(tab) == "Grand chain"
  expect notices(tab) == ["1 dance set aside"]
}

test "the same key unwinds the rings once a dancer of the other ring is taken" {
  set_time_limit(120s)
  tab = opening_plait()
  for _ in 0..10 { tab.press_in(green, "right") }
  expect tally(tab) == "60 crossings in 10 rows"
  tab.press("n")
  for _ in 0..10 { tab.press("right") }
  expect tally(tab) == "54 crossings in 9 rows" and place(tab) == "178 of 198"
  expect notices(tab).is_empty()
}

test "after All out, keys pass outside only someone who has been led in, and come back either way" {
  set_time_limit(120s)
  (is_led_in, crossing) = each((false, "Row 10 Sky over Poppy"), (true, "Row 10 Poppy over Sky"))
  tab = opening_plait()
  tab.click("One dancer")
  play_out(tab, "All out")
  if is_led_in {
    tab.click("Sky 5.11 m")
    tab.press("up")
  }

  tab.click("Poppy 5.11 m")
  for _ in 0..15 { tab.press("right") }
  expect crossings(tab).last() == crossing
  for _ in 0..15 { tab.press_in(green, "left") }
  expect tally(tab) == "54 crossings in 9 rows"
}
