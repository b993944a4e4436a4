import test_tabs { BrowserTab, becomes_true, css, open_blank_tab, wait }
import ./helpers {
  bare_pole, begin_with, card, chosen, crossings, drag_round, drag_through, feet_of, green, is_at,
  may_plan, notices, opening_plait, parts, place, play_out, take_hold, tally, waist,
}

with test_tabs

const names: List<Text> = [
  "Poppy", "Iris", "Primrose", "Brook", "Rose", "Violet", "Amber", "Sky", "Daisy", "Ivy", "Ruby",
  "Sloe",
]

// How many centimeters from the pole each dancer is drawn.
fn distances(tab: BrowserTab) -> List<Int> {
  troupe = names[..tab.count(css(".dancer"))]
  troupe.map(name => feet_of(tab, name).1.round().to_int_clamped())
}

fn all_at(radius: Int) -> List<Int> { List.filled(12, radius) }

// No walk may take longer than this.
fn walk(tab: BrowserTab, button: Str) {
  tab.click(button)
  wait(3s)
  expect not tab.is_visible("Pause")
}

test "everyone walks in and out, and Unwind, Replay and the slider go through it" {
  set_time_limit(120s)
  tab = bare_pole()
  walk(tab, "All in")
  expect distances(tab) == all_at(150) and tally(tab) == "0 crossings in 0 rows"
  walk(tab, "All out")
  expect distances(tab) == all_at(420) and is_at(tab, "Iris", 30.0)
  walk(tab, "Unwind")
  expect distances(tab) == all_at(370)

  tab.click("Replay")
  expect becomes_true(2s, () => feet_of(tab, "Poppy").1 < 190.0)
  wait(3s)
  expect distances(tab) == all_at(420) and place(tab) == "98 of 98"
  tab.type("Place in the dance", "44")
  wait(1s)
  expect distances(tab) == all_at(150)
}

test "All in leaves the opening plait as it was, is saved, and records nothing a second time" {
  set_time_limit(120s)
  tab = opening_plait()
  woven = crossings(tab)
  walk(tab, "All in")
  end = place(tab)
  for _ in 0..2 {
    expect distances(tab) == all_at(150) and notices(tab).is_empty()
    expect tally(tab) == "54 crossings in 9 rows" and crossings(tab) == woven
    expect tab.texts(css(".roster .muted")) == List.filled(12, "5.11 m")
    tab.reload()
  }

  tab.click("All in")
  expect not tab.is_visible("Pause")
  wait(1s)
  expect place(tab) == end

  // These ribbons don't reach 4.20 m.
  walk(tab, "All out")
  expect distances(tab) == all_at(387) and crossings(tab) == woven
  expect not tab.has_text(css(".advice"), "too little")
}

test "the rings dance on from All in" {
  set_time_limit(120s)
  tab = opening_plait()
  begin_with(tab, 8)
  tab.click("Grand chain")
  walk(tab, "All in")
  tab.click("Dance")
  expect becomes_true(5s, () => tally(tab) == "8 crossings in 2 rows")
  walk(tab, "All out")
  expect distances(tab) == List.filled(8, 420) and tally(tab) == "8 crossings in 2 rows"
  listed = crossings(tab)
  expect listed.has("Row 1 Poppy over Iris") and listed.has("Row 2 Brook over Poppy")
}

test "a walk from the middle replaces the rest, which Bring back has" {
  set_time_limit(120s)
  tab = opening_plait()
  tab.type("Place in the dance", "40")
  walk(tab, "All in")
  expect tally(tab) == "12 crossings in 2 rows" and tab.is_disabled("Replay")
  expect notices(tab) == ["1 dance set aside"]
  tab.click("Bring back")
  expect place(tab) == "40 of 178"
}

test "a dancer who's past the circle stays where she is" {
  set_time_limit(120s)
  tab = bare_pole()
  tab.click("One dancer")
  take_hold(tab, 0.0)
  drag_through(tab, [(0.0, 80.0)])
  tab.pointer_up()
  walk(tab, "All in")
  expect distances(tab) == [100] + List.filled(11, 150)

  // Rose is taken by the head, since Iris now stands in front of her waist.
  (from, to) = (waist(120.0, 150.0), waist(120.0, 440.0))
  tab.point_at(green, from.x, from.y - 65.0)
  tab.pointer_down()
  tab.point_at(green, to.x, to.y - 65.0)
  tab.pointer_up()

  // Poppy has the longest walk that there is.
  walk(tab, "All out")
  expect distances(tab) == List.filled(4, 420) + [440] + List.filled(7, 420)
}

test "Pause stops them on the way, and the other button turns them round" {
  set_time_limit(120s)
  tab = bare_pole()
  tab.click("All in")
  wait(700ms)
  walk(tab, "Pause")
  stopped = distances(tab)
  expect 250 <= stopped[0] <= 290 and stopped == all_at(stopped[0])
  expect tab.is_disabled("Replay")

  tab.click("All in")
  wait(300ms)
  walk(tab, "All out")
  expect distances(tab) == all_at(420)
}

test "a press by the keyboard ends a drag, whoever is being led" {
  set_time_limit(120s)
  tab = bare_pole()
  tab.click(each("Two rings", "One dancer"))
  drag_round(tab, "Poppy", [6.0])
  tab.press_in("All in", "enter")
  drag_through(tab, [(80.0, 300.0)])
  wait(3s)
  expect distances(tab) == all_at(150) and tally(tab) == "0 crossings in 0 rows"
}

test "a press that moves nobody still ends any playing, and replaces nothing" {
  set_time_limit(120s)
  tab = bare_pole()
  walk(tab, "All in")
  walk(tab, "All out")
  tab.type("Place in the dance", "44")
  tab.click("Replay")
  walk(tab, "All in")
  expect place(tab) == "44 of 98"
}

test "a walk replaces the rest of a planned dance, and leaves the figure, the plan and its calls" {
  set_time_limit(120s)
  tab = may_plan()
  tab.click("Dance the plan")
  tab.type("Place in the dance", "50")
  figure = each("Hoops", "Basket")
  if figure != "Hoops" { tab.click(css(".controls button", text: figure)) }
  walk(tab, "All in")
  expect tally(tab) == "18 crossings in 3 rows" and tab.is_disabled("Replay")
  expect notices(tab) == ["2 dances set aside"] and chosen(tab) == figure
  expect parts(tab) == ["Grand chain 3", "Hoops 5"]
  tab.click("Calls")
  expect card(tab, "Poppy")[3] == "outside Iris, inside Brook, outside Violet"
}

test "on a phone, both buttons are in view with the green, and can be tapped" {
  set_time_limit(120s)
  tab = open_blank_tab()
  tab.resize(390, 700)
  tab.add_touch_screen()
  tab.visit("/")
  tab.set_frame_rate(10)
  for (button, radius) in [("All in", 150), ("All out", 387)] {
    box = tab.bounding_box(button)
    expect tab.bounding_box(green).y == 0.0 and box.y + box.height <= 700.0
    tab.tap(button)
    wait(3s)
    expect distances(tab) == all_at(radius)
  }
}
