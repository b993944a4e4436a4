import test_tabs { becomes_true, css, open_blank_tab, open_tab, role, wait }
import ./helpers {
  bare_pole, begin_with, card, crossings, dance_for, give_rows, notices, opening_plait, play_out,
  tally,
}

with test_tabs

test "twelve dancers stand round the pole, each with a ribbon" {
  tab = open_tab("/")
  expect tab.count(css(".dancer")) == 12 and tab.count(css("#green .ribbon")) == 12
}

test "the grand chain is listed crossing by crossing" {
  set_time_limit(120s)
  tab = bare_pole()
  dance_for(tab, 1400ms)
  expect tally(tab) == "12 crossings in 2 rows"
  expect crossings(tab) == [
    "Row 1 Poppy over Iris", "Row 1 Primrose over Brook", "Row 1 Rose over Violet",
    "Row 1 Amber over Sky", "Row 1 Daisy over Ivy", "Row 1 Ruby over Sloe",
    "Row 2 Iris over Ruby", "Row 2 Brook over Poppy", "Row 2 Violet over Primrose",
    "Row 2 Sky over Rose", "Row 2 Ivy over Amber", "Row 2 Sloe over Daisy",
  ]
}

test "Unwind empties the plait, and Replay weaves the same one again" {
  set_time_limit(120s)
  tab = bare_pole()
  expect tab.is_disabled("Unwind") and tab.is_disabled("Replay")
  dance_for(tab, 1400ms)
  tab.click("Basket")
  dance_for(tab, 1400ms)
  woven = crossings(tab)
  expect woven.size == 24

  tab.click("Unwind")
  wait(2s)
  expect tally(tab) == "0 crossings in 0 rows" and tab.is_disabled("Unwind")
  expect tab.has_text(css(".crossings"), "Nothing is woven yet.")

  tab.click("Replay")
  wait(3s)
  expect crossings(tab) == woven and tab.is_disabled("Replay")
}

test "the slider stops the dance, and goes to any beat of it" {
  tab = bare_pole()
  tab.click("Dance")
  wait(3s)
  tab.type("Place in the dance", "20")
  wait(1s)
  expect tally(tab) == "6 crossings in 1 row"
  tab.type("Place in the dance", "60")
  expect tally(tab) == "18 crossings in 3 rows"
}

test "a figure of one's own is danced as its sentence says" {
  tab = bare_pole()
  tab.type("Warm colors go over", "2")
  expect tab.attribute("Grand chain", "aria-pressed") == "false"
  dance_for(tab, 2700ms)
  expect crossings(tab).filter(it => it.contains("Poppy")) == [
    "Row 1 Poppy over Iris",
    "Row 2 Poppy over Brook",
    "Row 3 Violet over Poppy",
    "Row 4 Poppy over Sky",
  ]

  tab.type("Warm colors go over", "1")
  tab.type("and under", "0")
  expect tab.attribute("Barber's pole", "aria-pressed") == "true"
  tab.type("and under", "1")
  tab.click("in pairs")
  expect tab.attribute("Basket", "aria-pressed") == "true"
}

test "every count is offered, and the largest are danced by another troupe" {
  set_time_limit(120s)
  tab = bare_pole()
  begin_with(tab, 16)
  expect tab.texts(css(".counts option")) == ["1", "2", "3", "4", "0", "1", "2", "3", "4"]
  tab.type("Warm colors go over", "4")
  tab.type("and under", "4")
  dance_for(tab, 4600ms)
  poppys = crossings(tab).filter(it => it.contains("Poppy"))
  expect poppys.map(it => if it.ends_with("Poppy") { "u" } else { "o" }).join("") == "oooouuuuo"
}

test "a new dance can be canceled, or begun in the middle of another with a troupe of any size" {
  set_time_limit(120s)
  tab = bare_pole()
  dance_for(tab, 700ms)
  tab.click("New dance")
  tab.click("Cancel")
  expect tally(tab) == "6 crossings in 1 row"

  for size in [16, 8] {
    tab.click("Dance")
    wait(1s)
    begin_with(tab, size)
    expect tab.count(css(".dancer")) == size and tally(tab) == "0 crossings in 0 rows"
  }
}

test "the dance stops by itself when the ribbons run out" {
  set_time_limit(120s)
  tab = bare_pole()
  tab.set_frame_rate(4)
  tab.click("Dance")
  expect becomes_true(40s, () => tab.is_visible("Dance"))
  expect tally(tab) == "234 crossings in 39 rows"
  expect tab.has_text(css(".advice"), "too little ribbon")
  tab.type("Place in the dance", "700")
  expect not tab.has_text(css(".advice"), "too little ribbon")
}

test "each picture of the sleeve has the outer dancer's ribbon on top" {
  tab = bare_pole()
  tab.click("Laid flat")
  expect tab.count(css(".weave .cloth")) == 0
  dance_for(tab, 700ms)
  for picture in ["#green", "#flat"] {
    expect tab.count(css("{picture} .upper [data-name=Poppy], {picture} .lower [data-name=Iris]"))
      == 2
    expect tab.count(css("{picture} .lower [data-name=Poppy], {picture} .upper [data-name=Iris]"))
      == 0
    expect tab.count(css("{picture} .lower ~ .upper")) == 1
  }
}

test "the page fits a phone, with the end of the sleeve in view" {
  set_time_limit(120s)
  tab = open_blank_tab()
  tab.resize(360, 740)
  tab.visit("/")
  tab.set_frame_rate(10)
  begin_with(tab, 12)
  dance_for(tab, 6s)
  expect not tab.overflows_horizontally(css("html"))
  (frame, picture) = (tab.bounding_box(css(".frame")), tab.bounding_box(css("#close-up")))
  expect (frame.y + frame.height).is_near(picture.y + picture.height, 1.0)
}

test "nothing that's pressed at random breaks the page" {
  set_time_limit(120s)
  tab = open_tab("/")
  tab.set_frame_rate(4)
  tab.run_random_steps(40)
}

test "laid flat, the loose ends hang where the dance has carried them" {
  tab = open_tab("/")
  tab.click("Laid flat")

  // After nine rows, Poppy has gone from place 0 to 9, and Iris from 1 round the back to 4.
  expect (tab.attribute(css("#flat > path:nth-child(1)"), "d") else "").starts_with("M108.0 108.0")
  expect (tab.attribute(css("#flat > path:nth-child(2)"), "d") else "").starts_with("M48.0 108.0")
}

test "README.md's first dance goes as it says" {
  set_time_limit(120s)
  tab = opening_plait()
  tab.click("Add a part")
  give_rows(tab, 1, "3")
  tab.click(role(:button, "Hoops"))
  tab.click("Add a part")
  give_rows(tab, 2, "5")
  expect tab.is_visible("8 rows, 5.22 m of ribbon left")

  play_out(tab, "Dance the plan")
  expect tally(tab) == "48 crossings in 8 rows" and notices(tab) == ["1 dance set aside"]

  tab.click("Calls")
  expect tab.texts(css("article h3"))[0] == "Poppy"
  expect card(tab, "Poppy")[1..] == [
    "Red ribbon, counterclockwise",
    "Grand chain, 3 rows",
    "outside Iris, inside Brook, outside Violet",
    "Hoops, 5 rows",
    "outside Sky, outside Ivy, outside Sloe, inside Iris, inside Brook",
  ]

  tab.click("Close")
  play_out(tab, "Unwind")
  expect tally(tab) == "0 crossings in 0 rows"
  expect tab.texts(css(".roster .muted")) == List.filled(12, "6.10 m")
  play_out(tab, "Replay")
  expect tally(tab) == "48 crossings in 8 rows"
}
