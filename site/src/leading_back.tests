import test_tabs { BrowserTab, css, wait }
import ./helpers {
  bare_pole, crossings, drag_through, feet_of, opening_plait, play_out, take_hold, take_hold_of,
  tally,
}

with test_tabs

fn holding_poppy() -> BrowserTab {
  tab = bare_pole()
  tab.click("One dancer")
  tab.click("In order")
  take_hold(tab, 0.0)
  tab
}

// Drags round a circle from one bearing to another, in long moves, since each is slow in a browser.
fn circle(tab: BrowserTab, from: Int, to: Int, radius: F64) {
  step = if from < to { 60 } else { -60 }
  for move in 0..=(to - from) / step { drag_through(tab, [(F64(from + move * step), radius)]) }
}

// Takes Poppy wherever she has come to rest, drags her round a circle, and lets go.
fn lead_poppy(tab: BrowserTab, from: Int, to: Int, radius: F64) {
  wait(1s)
  take_hold_of(tab, "Poppy")
  circle(tab, from, to, radius)
  drag_through(tab, [(F64(to), radius)])
  tab.pointer_up()
}

// Reads the crossings without a click, which would end the drag.
fn listed(tab: BrowserTab) -> List<Text> { tab.texts(css(".crossings li")) }

fn is_bare(tab: BrowserTab) -> Bool {
  tally(tab) == "0 crossings in 0 rows"
    and tab.texts(css(".roster button")).count(it => it.ends_with("6.10 m")) == 12
}

test "two laps are undone after she's let go and the page is reloaded" {
  set_time_limit(120s)
  tab = holding_poppy()
  circle(tab, 0, 720, 300.0)
  tab.pointer_up()
  tab.reload()
  tab.click("One dancer")
  expect tally(tab) == "22 crossings in 22 rows"

  take_hold_of(tab, "Poppy")
  circle(tab, 720, 0, 300.0)
  expect is_bare(tab)
}

test "a dancer whose ribbon has run out can dance back the way she came" {
  set_time_limit(120s)
  tab = holding_poppy()
  circle(tab, 0, 1560, 250.0)
  expect tally(tab) == "39 crossings in 39 rows"
  expect tab.has_text(css(".advice"), "too little ribbon")
  circle(tab, 1560, 0, 250.0)
  expect is_bare(tab) and not tab.has_text(css(".advice"), "too little ribbon")
}

test "a lap and a half and back leaves the opening plait as it was" {
  set_time_limit(120s)
  tab = opening_plait()
  tab.click("One dancer")
  opening = crossings(tab)
  expect opening.size == 54

  take_hold_of(tab, "Poppy")
  circle(tab, 270, 810, 290.0)
  expect listed(tab).size > 54
  circle(tab, 810, 270, 290.0)
  expect listed(tab) == opening
}

test "a path that slants past someone is undone through the same points" {
  set_time_limit(120s)
  tab = holding_poppy()
  path = List.filled_by(11, move => (22.5 + 1.5 * F64(move), 318.0 + 12.0 * F64(move)))
  drag_through(tab, path)
  expect tally(tab) == "1 crossing in 1 row"
  drag_through(tab, path.reversed())
  expect is_bare(tab)
}

test "coming back clearly on the other side twists the two ribbons" {
  tab = holding_poppy()
  drag_through(tab, [(0.0, 280.0), (50.0, 280.0), (50.0, 430.0), (0.0, 430.0)])
  expect listed(tab) == ["Row 1 Iris over Poppy", "Row 2 Poppy over Iris"]
}

test "away from her earlier path, she passes on whichever side she's on" {
  set_time_limit(120s)
  tab = holding_poppy()
  drag_through(tab, [(0.0, 280.0), (50.0, 280.0), (0.0, 280.0)])
  tab.pointer_up()
  take_hold(tab, 180.0)
  drag_through(tab, [(180.0, 280.0), (230.0, 280.0)])
  tab.pointer_up()
  wait(1s)

  take_hold_of(tab, "Poppy")
  drag_through(tab, [(0.0, 430.0), (50.0, 430.0)])
  expect listed(tab) == ["Row 1 Poppy over Iris", "Row 1 Sky over Amber"]
}

test "after All out she goes over everyone from the outside, and can be led back after a reload" {
  set_time_limit(120s)
  tab = opening_plait()
  opening = crossings(tab)
  tab.click("One dancer")
  play_out(tab, "All out")
  lead_poppy(tab, 270, 620, 450.0)
  expect tally(tab) == "65 crossings in 20 rows"
  expect listed(tab)[54..] == [
    "Row 10 Poppy over Sky", "Row 11 Poppy over Primrose", "Row 12 Poppy over Ivy",
    "Row 13 Poppy over Rose", "Row 14 Poppy over Sloe", "Row 15 Poppy over Amber",
    "Row 16 Poppy over Iris", "Row 17 Poppy over Daisy", "Row 18 Poppy over Brook",
    "Row 19 Poppy over Ruby", "Row 20 Poppy over Violet",
  ]

  // Her ribbon holds her well short of the pointer.
  wait(1s)
  expect feet_of(tab, "Poppy").1.is_near(303.0, 1.0)

  tab.reload()
  tab.click("One dancer")
  lead_poppy(tab, 620, 270, 450.0)
  expect tally(tab) == "54 crossings in 9 rows" and crossings(tab) == opening
}

test "two laps round the outside go over everyone, though her ribbon draws her in" {
  set_time_limit(120s)
  tab = holding_poppy()
  circle(tab, 0, 720, 450.0)
  expect tally(tab) == "22 crossings in 22 rows"
  expect listed(tab).all(it => it.contains("Poppy over"))
  expect listed(tab)[12] == "Row 13 Poppy over Primrose"
}

test "after All in, a lap that she has come back along doesn't draw her under everyone" {
  set_time_limit(120s)
  tab = holding_poppy()
  circle(tab, 0, 360, 250.0)
  tab.pointer_up()
  is_led_back_first = each(true, false)
  if is_led_back_first { lead_poppy(tab, 360, 0, 250.0) }
  play_out(tab, "All in")
  if not is_led_back_first { lead_poppy(tab, 360, 0, 250.0) }
  expect is_bare(tab)

  lead_poppy(tab, 0, 360, 250.0)
  expect tally(tab) == "11 crossings in 11 rows" and listed(tab)[0] == "Row 1 Poppy over Iris"
  expect listed(tab).all(it => it.contains("Poppy over"))
}

test "rings that are dragged on past the end of their ribbons wait, and then unweave to nothing" {
  set_time_limit(120s)
  tab = bare_pole()
  take_hold(tab, 0.0)
  circle(tab, 0, 1380, 250.0)
  expect tally(tab) == "234 crossings in 39 rows"
  expect tab.has_text(css(".advice"), "too little ribbon")
  circle(tab, 1380, 0, 250.0)
  expect is_bare(tab)
}

test "rings that are dragged straight across the pole and back leave it bare" {
  set_time_limit(120s)
  tab = bare_pole()
  take_hold(tab, 0.0)
  drag_through(tab, [(0.0, 60.0), (179.0, 60.0), (181.0, 200.0)])
  expect tally(tab) == "36 crossings in 6 rows"
  drag_through(tab, [(181.0, 60.0), (0.0, 60.0), (0.0, 370.0)])
  expect tally(tab) == "0 crossings in 0 rows"
}
