// Each save here was taken from the browser's storage, under the build that it's named for. What's
// expected is what that build showed. Someone may have such a save, so never write one afresh.
import test_tabs { BrowserTab, open_tab }
import ../helpers { crossings, tally }

with test_tabs

// Both were made by the same gestures. After the opening dance, Poppy was dragged two thirds of a
// lap and halfway back. Then the rings danced a basket, and the slider was moved back a little.
const before_routes: [u8] = embed "before_routes.json"
const with_routes: [u8] = embed "with_routes.json"

fn opened_on(save: [u8]) -> BrowserTab {
  tab = open_tab("/")
  tab.set_frame_rate(10)
  tab.store(:local, "dance", save.utf8_lossy())
  tab.reload()
  tab
}

test "a dance that an earlier build saved opens on the plait that it had then" {
  set_time_limit(120s)

  // The two builds took Poppy by Sloe on different sides, and each save has to keep its own.
  (save, row_14) =
    each((before_routes, "Row 14 Sloe over Poppy"), (with_routes, "Row 14 Poppy over Sloe"))

  tab = opened_on(save)
  expect tally(tab) == "70 crossings in 16 rows"
  expect tab.value("Place in the dance") == "455"
  expect tab.attribute("Place in the dance", "max") == "478"
  expect crossings(tab)[54..] == [
    "Row 10 Poppy over Sky", "Row 10 Iris over Amber", "Row 10 Violet over Ruby",
    "Row 10 Daisy over Brook", "Row 11 Primrose over Poppy", "Row 11 Brook over Amber",
    "Row 11 Violet over Daisy", "Row 11 Sky over Ruby", "Row 12 Ivy over Poppy",
    "Row 13 Primrose over Ivy", "Row 13 Rose over Poppy", row_14, "Row 15 Iris over Poppy",
    "Row 15 Rose over Sloe", "Row 16 Rose over Iris", "Row 16 Sloe over Primrose",
  ]
}
