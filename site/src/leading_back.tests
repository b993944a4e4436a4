import test_tabs { BrowserTab, css, open_tab, wait }
import ./helpers { bare_pole, crossings, drag_through, feet_of, take_hold, tally }

with test_tabs

fn holding_poppy() -> BrowserTab {
  tab = bare_pole()
  tab.click("One dancer")
  tab.click("In order")
  take_hold(tab, 0.0)
  tab
}

// Drags round a circle from one bearing to another, in long moves, since each is slow in a browser.
fn circle(tab: BrowserTab, from: Int, to: Int, radius: F64) {
  step = if from < to { 60 } else { -60 }
  for move in 0..=(to - from) / step { drag_through(tab, [(F64(from + move * step), radius)]) }
}

// Reads the crossings without a click, which would end the drag.
fn listed(tab: BrowserTab) -> List<Text> { tab.texts(css(".crossings li")) }

fn is_bare(tab: BrowserTab) -> Bool {
  tally(tab) == "0 crossings in 0 rows"
    and tab.texts(css(".roster button")).count(it => it.ends_with("6.10 m")) == 12
}

test "two laps are undone after she's let go and the page is reloaded" {
  set_time_limit(120s)
  tab = holding_poppy()
  circle(tab, 0, 720, 300.0)
  tab.pointer_up()
  tab.reload()
  tab.click("One dancer")
  expect tally(tab) == "22 crossings in 22 rows"

  drag_through(tab, [feet_of(tab, "Poppy")])
  tab.pointer_down()
  circle(tab, 720, 0, 300.0)
  expect is_bare(tab)
}

test "a dancer whose ribbon has run out can dance back the way she came" {
  set_time_limit(120s)
  tab = holding_poppy()
  circle(tab, 0, 1560, 250.0)
  expect tally(tab) == "39 crossings in 39 rows"
  expect tab.has_text(css(".advice"), "too little ribbon")
  circle(tab, 1560, 0, 250.0)
  expect is_bare(tab) and not tab.has_text(css(".advice"), "too little ribbon")
}

test "a lap and a half and back leaves the opening plait as it was" {
  set_time_limit(120s)
  tab = open_tab("/")
  tab.set_frame_rate(10)
  tab.click("One dancer")
  opening = crossings(tab)
  expect opening.size == 54

  drag_through(tab, [feet_of(tab, "Poppy")])
  tab.pointer_down()
  circle(tab, 270, 810, 290.0)
  expect listed(tab).size > 54
  circle(tab, 810, 270, 290.0)
  expect listed(tab) == opening
}

test "a path that slants past someone is undone through the same points" {
  set_time_limit(120s)
  tab = holding_poppy()
  path = List.filled_by(11, move => (22.5 + 1.5 * F64(move), 318.0 + 12.0 * F64(move)))
  drag_through(tab, path)
  expect tally(tab) == "1 crossing in 1 row"
  drag_through(tab, path.reversed())
  expect is_bare(tab)
}

test "coming back clearly on the other side twists the two ribbons" {
  tab = holding_poppy()
  drag_through(tab, [(0.0, 280.0), (50.0, 280.0), (50.0, 430.0), (0.0, 430.0)])
  expect listed(tab) == ["Row 1 Iris over Poppy", "Row 2 Poppy over Iris"]
}

test "away from her earlier path, she passes on whichever side she's on" {
  set_time_limit(120s)
  tab = holding_poppy()
  drag_through(tab, [(0.0, 280.0), (50.0, 280.0), (0.0, 280.0)])
  tab.pointer_up()
  take_hold(tab, 180.0)
  drag_through(tab, [(180.0, 280.0), (230.0, 280.0)])
  tab.pointer_up()
  wait(1s)

  drag_through(tab, [feet_of(tab, "Poppy")])
  tab.pointer_down()
  drag_through(tab, [(0.0, 430.0), (50.0, 430.0)])
  expect listed(tab) == ["Row 1 Poppy over Iris", "Row 1 Sky over Amber"]
}

test "rings that are dragged on past the end of their ribbons wait, and then unweave to nothing" {
  set_time_limit(120s)
  tab = bare_pole()
  take_hold(tab, 0.0)
  circle(tab, 0, 1380, 250.0)
  expect tally(tab) == "234 crossings in 39 rows"
  expect tab.has_text(css(".advice"), "too little ribbon")
  circle(tab, 1380, 0, 250.0)
  expect is_bare(tab)
}

test "rings that are dragged straight across the pole and back leave it bare" {
  set_time_limit(120s)
  tab = bare_pole()
  take_hold(tab, 0.0)
  drag_through(tab, [(0.0, 60.0), (179.0, 60.0), (181.0, 200.0)])
  expect tally(tab) == "36 crossings in 6 rows"
  drag_through(tab, [(181.0, 60.0), (0.0, 60.0), (0.0, 370.0)])
  expect tally(tab) == "0 crossings in 0 rows"
}
