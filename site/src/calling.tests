import json
import test_tabs { BrowserTab, css, open_blank_tab, role, wait }
import ./helpers { add_parts, begin_with, card, may_plan, opening_plait, place, tally }
import ./rules/figure { Figure }
import ./rules/samples { plan_of }

with test_tabs

test "the sheet has the parts, the finished sleeve and a card each, and doesn't touch the dance" {
  set_time_limit(120s)
  tab = may_plan()
  tab.click("Calls")
  expect tab.texts(css(".overview li")) == ["Grand chain, 3 rows", "Hoops, 5 rows"]
  expect tab.count(css("article")) == 12
  expect card(tab, "Poppy") == [
    "Poppy",
    "Red ribbon, counterclockwise",
    "Grand chain, 3 rows",
    "outside Iris, inside Brook, outside Violet",
    "Hoops, 5 rows",
    "outside Sky, outside Ivy, outside Sloe, inside Iris, inside Brook",
  ]

  expect card(tab, "Iris") == [
    "Iris",
    "Blue ribbon, clockwise",
    "Grand chain, 3 rows",
    "inside Poppy, outside Ruby, inside Daisy",
    "Hoops, 5 rows",
    "inside Amber, inside Rose, inside Primrose, outside Poppy, outside Ruby",
  ]

  // After eight rows, Poppy's loose end hangs in place 8. On the pole, it's in place 9.
  expect (tab.attribute(css(".sleeve > path:first-child"), "d") else "").starts_with("M96.0 96.0")
  expect tab.attribute(css("article[data-name=Iris] path"), "fill") == "#2f5fc4"

  tab.click("Close")
  wait(1s)
  expect tally(tab) == "54 crossings in 9 rows" and place(tab) == "178 of 178"
  expect tab.stored(:local, "dance") is none
}

test "the calls are for the present troupe, and the second of a pair has her own" {
  set_time_limit(120s)
  tab = opening_plait()
  begin_with(tab, 8)
  add_parts(tab, [("Barber's pole", 1), ("Basket", 4)])
  tab.click("Calls")
  expect tab.count(css("article")) == 8
  expect card(tab, "Poppy")[2..] == [
    "Barber's pole, 1 row",
    "outside Iris",
    "Basket, 4 rows",
    "outside Brook, outside Violet, inside Sky, inside Iris",
  ]

  expect card(tab, "Primrose")[5] == "outside Violet, inside Sky, inside Iris, outside Brook"
}

test "two parts of one figure aren't called like one part of their length" {
  set_time_limit(120s)
  tab = opening_plait()
  begin_with(tab, 8)
  add_parts(tab, [("Hoops", 2), ("Hoops", 4)])
  tab.click("Calls")
  expect card(tab, "Poppy")[2..] == [
    "Hoops, 2 rows",
    "outside Iris, outside Brook",
    "Hoops, 4 rows",
    "outside Violet, outside Sky, outside Iris, inside Brook",
  ]

  tab.click("Close")
  for _ in 0..2 { tab.click("Remove part 1") }
  tab.click("Add a part")
  tab.click("Calls")
  expect card(tab, "Poppy")[3]
    == "outside Iris, outside Brook, outside Violet, inside Sky, inside Iris, inside Brook"
}

test "an open sheet follows another tab's troupe and plan, and closes if the plan is emptied" {
  set_time_limit(120s)
  (tab, other) = (may_plan(), opening_plait())
  tab.click("Calls")
  begin_with(other, 8)
  other.type("Figure of part 1", "Over 2, under 1, in pairs")
  expect tab.count(css("article")) == 8
  expect card(tab, "Poppy")[2..4]
    == ["Over 2, under 1, in pairs, 3 rows", "outside Iris, outside Brook, outside Violet"]

  for _ in 0..2 { other.click("Remove part 1") }
  expect tab.count(role(:dialog)) == 0
}

test "the sheet fits a phone" {
  set_time_limit(120s)
  tab = open_blank_tab()
  tab.resize(360, 740)
  tab.visit("/")
  tab.set_frame_rate(10)
  add_parts(tab, [("Hoops", 39)])
  tab.click("Calls")
  expect not tab.overflows_horizontally(role(:dialog))
}

test "on a phone, Close is beside Print, and no line breaks inside a call" {
  set_time_limit(120s)
  tab = may_plan()
  tab.resize(each(390, 320), 800)
  tab.click("Calls")
  wait(1s)
  (print, close) = (tab.bounding_box("Print"), tab.bounding_box("Close"))
  expect close.y.is_near(print.y, 1.0) and close.x >= print.x + print.width
  expect not tab.overflows_horizontally(role(:dialog))

  // A call that ran over two lines would be at least 28 px high.
  calls = tab.bounding_boxes(css(".call"))
  expect calls.size == 12 * 8 and calls.all(box => 0.0 < box.height < 24.0)
  expect tab.texts(css("article[data-name=Poppy] .call"))[6] == "inside Iris"
}

// What an A4 sheet and a Letter one both have room for, in pixels.
const paper_width = 718
const paper_height = 980

const controls = css("button, input, select, #green, h1")

fn print_calls(tab: BrowserTab) {
  begin_with(tab, 16)
  tab.click("Calls")
  tab.click("Print")
  expect tab.is_visible(controls)
  tab.resize(paper_width, paper_height)
  tab.set_printing(true)
}

test "a printout has sixteen whole cards of 39 calls, and none of the controls" {
  set_time_limit(120s)
  tab = opening_plait()
  add_parts(tab, [("Grand chain", 30)])
  for _ in 0..2 { tab.click("Add a part") }
  print_calls(tab)

  calls = tab.texts(css("article dl")).map(text => text.split_text("side ").list().size - 1)
  expect calls == List.filled(16, 39)
  expect not tab.is_visible(controls) and tab.is_visible(css(".sleeve"))

  // No box that scrolls has cut off the last card.
  (sheet, last) = (tab.bounding_box(role(:dialog)), tab.bounding_box(css("article:last-of-type")))
  expect last.y + last.height <= sheet.y + sheet.height
  expect not tab.overflows_horizontally(css("html"))
}

test "even a card with 39 parts fits on a page" {
  set_time_limit(120s)
  tab = opening_plait()
  longest = Figure { outs: 4, ins: 4, is_in_pairs: true }
  tab.store(:local, "plan", json.encode(plan_of(List.filled(39, (longest, 1)))))
  print_calls(tab)
  cards = tab.bounding_boxes(css("article"))
  expect cards.size == 16 and cards.all(box => box.height < F64(paper_height))
}
