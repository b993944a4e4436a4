import test_tabs { BrowserTab, becomes_true, wait }
import ./helpers {
  add_parts, begin_with, card, chosen, crossings, crossings_of, drag_round, drag_through, green,
  may_plan, notices, opening_plait, place, play_out, saved, tally,
}

with test_tabs

// The May plan's dance, paused at a beat. Its rows are woven in beats 10, 30, 50 and so on.
fn may_dance_at(beat: Int) -> BrowserTab {
  tab = may_plan()
  tab.click("Dance the plan")
  tab.click("Pause")
  tab.type("Place in the dance", "{beat}")
  wait(1s)
  tab
}

fn dance_to(tab: BrowserTab, rows: Int) {
  tab.click("Dance")
  expect becomes_true(20s, () => tally(tab).ends_with(" in {rows} rows"))
  tab.click("Pause")
}

fn press_right_to(tab: BrowserTab, rows: Int) {
  for _ in 0..10 * rows {
    if not tally(tab).ends_with(" in {rows} rows") { tab.press_in(green, "right") }
  }
}

test "drags lead the rings through the parts, and the last part's count carries on past the end" {
  set_time_limit(120s)
  tab = may_plan()
  play_out(tab, "Dance the plan")
  play_out(tab, "Unwind")
  wait(1s)
  expect tally(tab) == "0 crossings in 0 rows" and chosen(tab) == "Grand chain"

  drag_round(tab, "Poppy", [90.0])
  tab.pointer_up()
  wait(1s)
  expect tally(tab) == "18 crossings in 3 rows" and chosen(tab) == "Hoops"

  drag_round(tab, "Poppy", [200.0, 300.0])
  tab.pointer_up()
  expect tally(tab) == "60 crossings in 10 rows" and notices(tab) == ["1 dance set aside"]
  listed = crossings(tab)
  expect listed.has("Row 9 Violet over Poppy") and listed.has("Row 10 Poppy over Sky")
}

test "the slider, a reload and Bring back each choose the figure of the next passing" {
  set_time_limit(120s)
  tab = may_dance_at(0)
  for (beat, rows, figure) in [
    (159, 8, "Hoops"),
    (0, 0, "Grand chain"),
    (49, 2, "Grand chain"),
    (50, 3, "Hoops"),
  ] {
    tab.click("Basket")
    tab.type("Place in the dance", "{beat}")
    expect tally(tab).ends_with(" in {rows} rows") and chosen(tab) == figure
  }

  for _ in 0..2 { tab.click("Bring back") }
  expect place(tab) == "50 of 159" and chosen(tab) == "Hoops"
  tab.reload()
  expect place(tab) == "50 of 159" and chosen(tab) == "Hoops"
}

test "keys and Dance go from one part into the next, and replace nothing" {
  set_time_limit(120s)
  tab = may_dance_at(47)
  planned = saved(tab).runs
  for (key, figure) in [("right", "Grand chain"), ("right", "Hoops"), ("left", "Grand chain")] {
    tab.press_in(green, key)
    expect chosen(tab) == figure
  }

  dance_to(tab, 5)
  wait(1s)
  expect chosen(tab) == "Hoops" and saved(tab).runs == planned
  dance_to(tab, 10)
  expect crossings(tab).has("Row 10 Poppy over Sky") and notices(tab) == ["1 dance set aside"]
}

test "a planned dance is kept through an edit of the plan, a reload, and another figure" {
  set_time_limit(120s)
  tab = may_dance_at(159)
  woven = crossings(tab)
  tab.type("Place in the dance", "20")
  tab.focus("Move Hoops, 5 rows")
  for key in ["space", "up", "space"] { tab.press(key) }
  tab.reload()
  play_out(tab, "Replay")
  expect woven.size == 48 and crossings(tab) == woven
  tab.click("Calls")
  expect card(tab, "Poppy")[3]
    == "outside Iris, outside Brook, outside Violet, inside Sky, inside Ivy"
  tab.click("Close")

  tab.type("Place in the dance", "20")
  tab.click("Barber's pole")
  dance_to(tab, 2)
  expect crossings(tab).has("Row 2 Poppy over Brook") and chosen(tab) == "Barber's pole"

  // Outside the plan, the slider leaves the choice alone.
  tab.click("Basket")
  tab.type("Place in the dance", "25")
  expect chosen(tab) == "Basket"

  tab.click("Bring back")
  play_out(tab, "Replay")
  expect crossings(tab) == woven
}

test "leading one dancer replaces the rest of a planned dance, and leaves the choice alone" {
  set_time_limit(120s)
  tab = may_dance_at(20)
  tab.click("Basket")
  tab.click("One dancer")
  tab.press_in(green, "up")
  expect place(tab) == "21 of 21" and notices(tab) == ["2 dances set aside"]
  expect chosen(tab) == "Basket"
}

test "after All in and All out, keys and Dance still weave what the calls say" {
  set_time_limit(120s)
  (beat, is_by_keys) = each((60, true), (90, true), (60, false))
  tab = may_dance_at(beat)
  tab.set_frame_rate(4)
  for walk in ["All in", "All out"] { play_out(tab, walk) }
  if is_by_keys { press_right_to(tab, 8) } else { dance_to(tab, 8) }
  expect crossings_of(tab, "Poppy")[3..] == [
    "Row 4 Poppy over Sky", "Row 5 Poppy over Ivy", "Row 6 Poppy over Sloe",
    "Row 7 Iris over Poppy", "Row 8 Brook over Poppy",
  ]
}

test "a walk between two parts keeps the later one's figure and count, through a reload" {
  set_time_limit(120s)
  tab = may_dance_at(50)
  play_out(tab, "All in")
  tab.reload()
  expect chosen(tab) == "Hoops"
  dance_to(tab, 4)
  expect crossings_of(tab, "Poppy")[3..] == ["Row 4 Poppy over Sky"]
}

test "after a closing All in and a reload, the last part's count carries on" {
  set_time_limit(120s)
  tab = opening_plait()
  add_parts(tab, [("Grand chain", 3), ("Hoops", 2)])
  for button in ["Dance the plan", "All in"] { play_out(tab, button) }
  tab.reload()
  press_right_to(tab, 9)
  expect crossings_of(tab, "Poppy")[5..] == [
    "Row 6 Poppy over Sloe",
    "Row 7 Iris over Poppy",
    "Row 8 Brook over Poppy",
    "Row 9 Violet over Poppy",
  ]
}

test "a drag that overshoots the bare pole takes up the plan again, though a key has moved her" {
  set_time_limit(120s)
  tab = may_dance_at(20)
  drag_round(tab, "Poppy", [-30.0])
  tab.press_in(green, "left")
  drag_through(tab, [(60.0, 370.0), (150.0, 370.0)])
  tab.pointer_up()
  expect tally(tab) == "30 crossings in 5 rows" and crossings(tab).has("Row 4 Poppy over Sky")
  expect place(tab).ends_with(" of 159") and chosen(tab) == "Hoops"
  expect notices(tab) == ["2 dances set aside"]
}

test "a figure in pairs keeps its count through a walk and a reload, as the cards say" {
  set_time_limit(120s)
  tab = opening_plait()
  tab.set_frame_rate(4)
  begin_with(tab, 16)
  add_parts(tab, [("Hoops", 1), ("Basket", 4)])
  play_out(tab, "Dance the plan")
  tab.type("Place in the dance", "30")
  play_out(tab, "All in")
  tab.reload()
  expect chosen(tab) == "Basket"
  press_right_to(tab, 5)
  expect tally(tab) == "40 crossings in 5 rows"
  expect crossings_of(tab, "Primrose") == [
    "Row 1 Primrose over Brook", "Row 2 Primrose over Violet", "Row 3 Sky over Primrose",
    "Row 4 Ivy over Primrose", "Row 5 Primrose over Sloe",
  ]

  tab.click("Calls")
  expect card(tab, "Primrose")[2..] == [
    "Hoops, 1 row",
    "outside Brook",
    "Basket, 4 rows",
    "outside Violet, inside Sky, inside Ivy, outside Sloe",
  ]
}
