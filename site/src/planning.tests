import json
import test_tabs { BrowserTab, css, open_blank_tab, wait }
import ./helpers {
  add_parts, begin_with, dance_for, give_rows, may_plan, opening_plait, parts, place, tally,
}
import ./rules/figure { Classic }
import ./rules/samples { plan_of }

with test_tabs

fn totals(tab: BrowserTab) -> Text { tab.texts(css(".totals")).join("") }
fn refusal(tab: BrowserTab) -> Text { tab.texts(css(".refusal")).join("") }

test "a plan starts empty, shows its rows and the ribbon left, and doesn't touch the dance" {
  set_time_limit(120s)
  tab = opening_plait()
  expect parts(tab).is_empty() and totals(tab) == "0 rows, 6.10 m of ribbon left"
  add_parts(tab, [("Grand chain", 3), ("Hoops", 5)])
  wait(1s)
  expect parts(tab) == ["Grand chain 3", "Hoops 5"]
  expect totals(tab) == "8 rows, 5.22 m of ribbon left"
  expect tally(tab) == "54 crossings in 9 rows" and place(tab) == "178 of 178"
  expect tab.stored(:local, "dance") is none
}

test "a part can have one's own counts, be changed to any figure, and be removed" {
  set_time_limit(120s)
  tab = may_plan()
  tab.type("Warm colors go over", "2")
  tab.type("and under", "1")
  tab.click("in pairs")
  tab.click("Add a part")
  tab.type("Figure of part 1", "Over 4, under 0")
  tab.click("Remove part 2")
  expect parts(tab) == ["Over 4, under 0 3", "Over 2, under 1, in pairs 6"]
  expect tab.value("Warm colors go over") == "2"
}

test "a plan fills up to 39 rows, and any other change is refused with the reason" {
  set_time_limit(120s)
  tab = opening_plait()
  add_parts(tab, [("Grand chain", 30)])
  for _ in 0..2 { tab.click("Add a part") }
  expect refusal(tab) == "" and totals(tab) == "39 rows, 1.81 m of ribbon left"
  tab.click("Add a part")
  expect refusal(tab) == "A plan has at most 39 rows, so there's no room for another part."

  for (typed, reason) in [
    ("31", "A plan has at most 39 rows, so this part has room for 30."),
    ("0", "A part needs at least 1 row."),
    ("2.5", "A part needs a whole number of rows."),
    ("", "A part needs a whole number of rows."),
  ] {
    give_rows(tab, 1, typed)
    expect refusal(tab) == reason
    expect parts(tab) == ["Grand chain 30", "Grand chain 6", "Grand chain 3"]
  }

  give_rows(tab, 1, "29")
  expect refusal(tab) == "" and totals(tab) == "38 rows, 1.92 m of ribbon left"
}

test "parts are reordered by the keys or by the pointer" {
  set_time_limit(120s)
  tab = may_plan()
  add_parts(tab, [("Basket", 1)])
  tab.focus("Move Grand chain, 3 rows")
  for key in ["space", "down", "down", "space"] { tab.press(key) }
  expect parts(tab) == ["Hoops 5", "Basket 1", "Grand chain 3"]
  expect tab.is_focused("Move Grand chain, 3 rows")

  wait(1s)
  tab.drag("Move Basket, 1 row", "Move Hoops, 5 rows")
  expect parts(tab) == ["Basket 1", "Hoops 5", "Grand chain 3"]
}

test "on a phone, the plan fits, and is made and reordered by touch" {
  set_time_limit(120s)
  tab = open_blank_tab()
  tab.resize(360, 740)
  tab.add_touch_screen()
  tab.visit("/")
  tab.set_frame_rate(10)
  for control in ["Add a part", "Hoops", "Add a part", "Add a part", "Remove part 3"] {
    tab.tap(control)
  }

  tab.type("Figure of part 1", "Over 2, under 1, in pairs")
  tab.tap("Move Hoops, 6 rows")
  tab.tap("Move Over 2, under 1, in pairs, 6 rows")
  expect parts(tab) == ["Hoops 6", "Over 2, under 1, in pairs 6"]
  expect not tab.overflows_horizontally(css("html"))
  expect not tab.overflows_horizontally(css(".scroller"))
}

test "the plan outlasts a new dance and a reload, and tabs take turns with it" {
  set_time_limit(120s)
  (tab, other) = (may_plan(), opening_plait())
  begin_with(tab, 8)
  tab.reload()
  expect parts(tab) == ["Grand chain 3", "Hoops 5"] and parts(other) == parts(tab)

  add_parts(other, [("Basket", 2)])
  tab.click("Remove part 1")
  expect parts(tab) == ["Hoops 5", "Basket 2"] and parts(other) == parts(tab)
}

test "a tab that was frozen while the plan changed catches up when it's shown" {
  set_time_limit(120s)
  tab = may_plan()
  tab.hide()
  tab.store(:local, "plan", `{"parts":[]}`, is_heard: false)
  tab.show()
  expect parts(tab).is_empty()
}

test "a plan that couldn't be saved stays, and is saved on leaving unless there's a newer one" {
  set_time_limit(120s)
  is_overtaken = each(false, true)
  tab = may_plan()
  tab.set_storage_full(true)
  tab.click("Remove part 1")
  expect tab.has_text(css("body"), "couldn't be saved")
  tab.set_storage_full(false)
  if is_overtaken { tab.store(:local, "plan", `{"parts":[]}`) }
  expect parts(tab) == ["Hoops 5"]
  tab.reload()
  expect parts(tab) == (if is_overtaken { [] } else { ["Hoops 5"] })
}

const unread = "The saved plan couldn't be read."

const unreadable_plans: List<Text> = [
  "[1, 2",
  `{}`,
  `{"parts":[{"id":0,"figure":{"outs":1,"ins":1},"rows":40}]}`,
  `{"parts":[{"id":0,"figure":{"outs":9,"ins":1},"rows":4}]}`,
]

test "a plan that can't be read is announced until it's changed, opens empty, and costs no dance" {
  set_time_limit(120s)
  text = each(unreadable_plans)
  tab = may_plan()
  dance_for(tab, 700ms)
  danced = place(tab)
  expect not tab.is_visible(unread)

  // A page that's open keeps its own.
  tab.store(:local, "plan", text)
  expect tab.is_visible(unread) and parts(tab) == ["Grand chain 3", "Hoops 5"]

  tab.reload()
  expect tab.is_visible(unread) and parts(tab).is_empty() and place(tab) == danced
  expect not tab.is_visible("The saved dance couldn't be read.")
  tab.click("Add a part")
  expect not tab.is_visible(unread) and tab.stored(:local, "plan.unread") == text
}

test "a dance that can't be read costs no plan" {
  set_time_limit(120s)
  tab = may_plan()
  tab.store(:local, "dance", "[1, 2")
  tab.reload()
  expect parts(tab) == ["Grand chain 3", "Hoops 5"] and not tab.is_visible(unread)
}

test "in a long plan, a new part is brought into view, and removing one scrolls nowhere" {
  set_time_limit(120s)
  tab = opening_plait()
  tab.resize(1280, 600)
  tab.store(:local, "plan", json.encode(plan_of(List.filled(20, (Classic.hoops.figure, 1)))))
  tab.click("Add a part")
  expect is_in_view(tab, 21) and not is_in_view(tab, 1)
  tab.click("Remove part 2")
  expect is_in_view(tab, 2) and not is_in_view(tab, 20)
}

fn is_in_view(tab: BrowserTab, part: Int) -> Bool {
  tab.bounding_box("Rows of part {part}").overlaps(tab.bounding_box(css(".scroller")))
}
