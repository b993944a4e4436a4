import test_tabs { css, open_blank_tab, wait }
import ./helpers {
  add_parts, begin_with, chosen, crossings, drag_round, drag_through, green, may_plan, notices,
  opening_plait, parts, place, play_out, tally,
}

with test_tabs

test "the May plan is recorded at once, played, and stops by itself, with the old dance set aside" {
  set_time_limit(120s)
  tab = may_plan()
  tab.click("Dance the plan")
  expect place(tab) == "0 of 159" and chosen(tab) == "Grand chain"
  wait(1s)
  tab.click("Pause")
  expect tally(tab) == "12 crossings in 2 rows"

  for _ in 0..2 {
    play_out(tab, "Dance the plan")
    expect tally(tab) == "48 crossings in 8 rows" and chosen(tab) == "Hoops"
    expect crossings(tab).has("Row 4 Poppy over Sky") and notices(tab) == ["1 dance set aside"]
  }

  tab.click("Bring back")
  expect tally(tab) == "54 crossings in 9 rows" and place(tab) == "178 of 178"
  expect parts(tab) == ["Grand chain 3", "Hoops 5"]
}

test "a bare pole isn't set aside, and the plan is danced by the present troupe" {
  set_time_limit(120s)
  tab = opening_plait()
  begin_with(tab, 8)
  add_parts(tab, [("Barber's pole", 1), ("Basket", 4)])
  play_out(tab, "Dance the plan")
  expect tally(tab) == "20 crossings in 5 rows" and notices(tab).is_empty()
}

test "the longest plan leaves every ribbon 1.81 m" {
  set_time_limit(120s)
  tab = opening_plait()
  tab.set_frame_rate(4)
  add_parts(tab, [("Grand chain", 30), ("Grand chain", 6), ("Grand chain", 3)])
  begin_with(tab, 16)
  play_out(tab, "Dance the plan")
  expect tally(tab) == "312 crossings in 39 rows" and not tab.has_text(css(".advice"), "too little")
  expect tab.texts(css(".roster .muted")) == List.filled(16, "1.81 m")
}

test "a planned dance outlasts its plan, which has no dance or calls once it's empty" {
  set_time_limit(120s)
  tab = may_plan()
  play_out(tab, "Dance the plan")
  woven = crossings(tab)
  for _ in 0..2 { tab.click("Remove part 1") }
  expect tab.is_disabled("Dance the plan") and tab.is_disabled("Calls")
  expect woven.size == 48 and crossings(tab) == woven

  play_out(tab, "Unwind")
  expect tally(tab) == "0 crossings in 0 rows"
  play_out(tab, "Replay")
  expect crossings(tab) == woven
}

test "a drag that's still held doesn't go on to replace the planned dance" {
  set_time_limit(120s)
  tab = may_plan()
  drag_round(tab, "Poppy", [200.0])
  tab.press_in("Dance the plan", "enter")
  drag_through(tab, [(-40.0, 300.0)])
  wait(4s)
  expect place(tab) == "159 of 159"
}

test "on a phone, dancing the plan brings the green back into view" {
  set_time_limit(120s)
  tab = open_blank_tab()
  tab.resize(360, 640)
  tab.visit("/")
  tab.set_frame_rate(10)
  tab.click("Add a part")
  expect tab.bounding_box(green).y < 0.0
  tab.click("Dance the plan")
  wait(1s)
  expect tab.bounding_box(green).y == 0.0
}
