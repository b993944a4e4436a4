import test_tabs { BrowserTab, becomes_true, css, open_blank_tab, wait }
import ./helpers {
  bare_pole, begin_with, crossings, dance_for, drag_round, drag_through, feet_of, green, notices,
  opening_plait, place, saved, tally,
}

with test_tabs

test "a dance that's replaced by overshooting the bare pole can be brought back" {
  set_time_limit(120s)
  tab = opening_plait()
  opening = crossings(tab)
  drag_round(tab, "Poppy", [170.0, 70.0, -30.0])
  tab.pointer_up()
  expect tally(tab) == "6 crossings in 1 row"

  tab.click("Bring back")
  expect tally(tab) == "0 crossings in 0 rows" and place(tab) == "0 of 178"
  tab.reload()
  expect not tab.is_visible("Bring back")
  tab.click("Replay")
  wait(5s)
  expect crossings(tab) == opening
}

type Slip = key | drag | dance

test "whatever replaces the rest of a dance, Bring back swaps the two exactly, and saves that" {
  set_time_limit(120s)
  (slip, leading, beat) = (each(Slip.all), each("Two rings", "One dancer"), each(0, 100))
  tab = opening_plait()
  tab.set_frame_rate(4)
  tab.click("Hoops")
  tab.click(leading)
  tab.type("Place in the dance", "{beat}")
  wait(1s)
  first = (saved(tab), crossings(tab))

  match slip {
    :key => tab.press_in(green, "right")
    :dance => dance_for(tab, 1s)
    :drag => {
      drag_round(tab, "Poppy", [feet_of(tab, "Poppy").0 + 40.0])
      tab.pointer_up()
    }
  }

  wait(1s)
  second = (saved(tab), crossings(tab))
  expect second.0.runs != first.0.runs

  for dance in [first, second, first] {
    tab.click("Bring back")
    wait(1s)
    expect (saved(tab), crossings(tab)) == dance
  }
}

fn step_in_at(tab: BrowserTab, beat: Int) {
  tab.type("Place in the dance", "{beat}")
  tab.press_in(green, "up")
}

// Presses Bring back so many times, and gives the place after each.
fn places_brought_back(tab: BrowserTab, presses: Int) -> List<Text> {
  var places = List<Text>()
  for _ in 0..presses {
    tab.click("Bring back")
    places.push(place(tab))
  }

  places
}

test "pressing on comes round to each dance again, until a new one is begun" {
  set_time_limit(120s)
  tab = opening_plait()
  tab.click("One dancer")
  step_in_at(tab, 100)
  expect notices(tab) == ["1 dance set aside"]
  step_in_at(tab, 40)
  expect place(tab) == "41 of 41" and notices(tab) == ["2 dances set aside"]
  expect places_brought_back(tab, 4) == ["40 of 101", "100 of 178", "41 of 41", "40 of 101"]

  begin_with(tab, 12)
  expect not tab.is_visible("Bring back") and notices(tab).is_empty()
}

test "Bring back stops the dancers, and chooses the figure that comes next" {
  set_time_limit(120s)
  tab = opening_plait()
  tab.click("Hoops")
  tab.click("Dance")
  expect becomes_true(10s, () => tally(tab) == "90 crossings in 15 rows")
  tab.click("Pause")
  woven = crossings(tab)
  expect woven.size == 90

  tab.type("Place in the dance", "40")
  tab.click("Dance")
  wait(1s)
  tab.click("Bring back")
  wait(1s)
  expect tab.value("Place in the dance") == "40" and tally(tab) == "12 crossings in 2 rows"
  expect tab.attribute("Grand chain", "aria-pressed") == "true"
  tab.click("Replay")
  wait(7s)
  expect crossings(tab) == woven
}

test "an eleventh dance drops the oldest" {
  set_time_limit(120s)
  tab = opening_plait()
  tab.set_frame_rate(4)
  tab.click("Dance")
  expect becomes_true(40s, () => tab.is_visible("Dance"))
  expect place(tab) == "783 of 783"
  tab.click("One dancer")
  for turn in 0..11 { step_in_at(tab, 600 - 50 * turn) }

  expect places_brought_back(tab, 12) == [
    "100 of 151", "150 of 201", "200 of 251", "250 of 301", "300 of 351", "350 of 401",
    "400 of 451", "450 of 501", "500 of 551", "550 of 601", "101 of 101", "100 of 151",
  ]
}

test "beats in which nobody passed aren't set aside" {
  set_time_limit(120s)
  tab = bare_pole()
  tab.click("One dancer")
  for key in ["up", "down", "right"] { tab.press_in(green, key) }
  expect place(tab) == "2 of 2" and not tab.is_visible("Bring back")
}

test "the line is one tab's own, and outlasts another's new dance with a different troupe" {
  set_time_limit(120s)
  (tab, other) = (opening_plait(), opening_plait())
  tab.click("Sloe 5.11 m")
  step_in_at(tab, 100)
  wait(1s)
  expect place(other) == "101 of 101" and not other.is_visible("Bring back")

  begin_with(other, 8)
  expect tab.count(css(".dancer")) == 8
  expect places_brought_back(tab, 1) == ["100 of 178"] and tab.count(css(".dancer")) == 12
  tab.click("Sloe 5.55 m")
  tab.click("Hoops")
  expect places_brought_back(tab, 1) == ["0 of 0"] and tab.count(css(".dancer")) == 8
  expect tab.attribute("Grand chain", "aria-pressed") == "true"
}

test "a drag that's still held doesn't go on to replace the dance that's brought back" {
  set_time_limit(120s)
  tab = opening_plait()
  drag_round(tab, "Poppy", [170.0, 70.0, -30.0])
  tab.press_in("Bring back", "enter")
  drag_through(tab, [(-40.0, 300.0)])
  expect place(tab) == "0 of 178"
}

test "on a phone, Bring back is in view, and nothing moves to make room for it" {
  set_time_limit(120s)
  tab = open_blank_tab()
  tab.resize(320, 568)
  tab.add_touch_screen()
  tab.visit("/")
  tab.set_frame_rate(10)
  before = (tab.bounding_box(green), tab.bounding_box(css(".timeline")))
  step_in_at(tab, 100)
  expect (tab.bounding_box(green), tab.bounding_box(css(".timeline"))) == before

  notice = tab.bounding_box(css(".notice"))
  expect notice.x >= 0.0 and notice.x + notice.width <= 320.0
  expect notice.y >= 0.0 and notice.y + notice.height <= 568.0
  tab.tap("Bring back")
  expect place(tab) == "100 of 178"
}
