// Each save here was taken from the browser's storage, under a build that did as its name says.
// What's expected is what that build showed. Someone may have such a save, so never write one
// afresh.
import test_tabs { BrowserTab }
import ../helpers { crossings, crossings_of, opening_plait, place, tally }

with test_tabs

// Both were made by the same gestures. After the opening dance, Poppy was dragged two thirds of a
// lap and halfway back. Then the rings danced a basket, and the slider was moved back a little.
const before_routes: [u8] = embed "before_routes.json"
const with_routes: [u8] = embed "with_routes.json"

// After All out on the opening plait, Poppy was dragged past all eleven at 4.50 m.
const under_from_outside: [u8] = embed "under_from_outside.json"

// The May plan had All in and All out at beat 60, and then keys led the rings on to 8 rows.
const recounted_after_a_walk: [u8] = embed "recounted_after_a_walk.json"

// The May plan had All out at beat 60, and then Poppy was dragged past three dancers at 4.50 m.
const over_after_a_planned_walk: [u8] = embed "over_after_a_planned_walk.json"

fn opened_on(save: [u8]) -> BrowserTab {
  tab = opening_plait()
  tab.store(:local, "dance", save.utf8_lossy())
  tab.reload()
  tab
}

test "a dance that an earlier build saved opens on the plait that it had then" {
  set_time_limit(120s)

  // The two builds took Poppy by Sloe on different sides, and each save has to keep its own.
  (save, row_14) =
    each((before_routes, "Row 14 Sloe over Poppy"), (with_routes, "Row 14 Poppy over Sloe"))

  tab = opened_on(save)
  expect tally(tab) == "70 crossings in 16 rows"
  expect tab.value("Place in the dance") == "455"
  expect tab.attribute("Place in the dance", "max") == "478"
  expect crossings(tab)[54..] == [
    "Row 10 Poppy over Sky", "Row 10 Iris over Amber", "Row 10 Violet over Ruby",
    "Row 10 Daisy over Brook", "Row 11 Primrose over Poppy", "Row 11 Brook over Amber",
    "Row 11 Violet over Daisy", "Row 11 Sky over Ruby", "Row 12 Ivy over Poppy",
    "Row 13 Primrose over Ivy", "Row 13 Rose over Poppy", row_14, "Row 15 Iris over Poppy",
    "Row 15 Rose over Sloe", "Row 16 Rose over Iris", "Row 16 Sloe over Primrose",
  ]
}

test "a drag that was saved going under from the outside still goes under" {
  set_time_limit(120s)
  tab = opened_on(under_from_outside)
  expect tally(tab) == "65 crossings in 20 rows" and place(tab) == "435 of 435"
  expect crossings(tab)[54..] == [
    "Row 10 Sky over Poppy", "Row 11 Primrose over Poppy", "Row 12 Ivy over Poppy",
    "Row 13 Rose over Poppy", "Row 14 Sloe over Poppy", "Row 15 Amber over Poppy",
    "Row 16 Iris over Poppy", "Row 17 Daisy over Poppy", "Row 18 Brook over Poppy",
    "Row 19 Ruby over Poppy", "Row 20 Violet over Poppy",
  ]
}

test "rings that were saved counting from the top after a walk still do" {
  set_time_limit(120s)
  tab = opened_on(recounted_after_a_walk)
  expect tally(tab) == "48 crossings in 8 rows" and place(tab) == "252 of 252"
  expect crossings_of(tab, "Poppy")[3..] == [
    "Row 4 Sky over Poppy", "Row 5 Ivy over Poppy", "Row 6 Sloe over Poppy",
    "Row 7 Poppy over Iris", "Row 8 Poppy over Brook",
  ]
}

test "a drag that was saved going over everyone after a walk in a plan still does" {
  set_time_limit(120s)
  tab = opened_on(over_after_a_planned_walk)
  expect tally(tab) == "21 crossings in 6 rows" and place(tab) == "152 of 152"
  expect crossings(tab)[18..]
    == ["Row 4 Poppy over Sky", "Row 5 Poppy over Primrose", "Row 6 Poppy over Ivy"]
}
