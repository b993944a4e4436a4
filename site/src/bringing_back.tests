import test_tabs { css, wait }
import ./helpers { crossings, drag_round, opening_plait, place, tally }

with test_tabs

test "a dance that's replaced by overshooting the bare pole can be brought back" {
  set_time_limit(120s)
  tab = opening_plait()
  opening = crossings(tab)
  drag_round(tab, "Poppy", [170.0, 70.0, -30.0])
  tab.pointer_up()
  expect tally(tab) == "6 crossings in 1 row"

  tab.click("Bring back")
  expect tally(tab) == "0 crossings in 0 rows" and place(tab) == "0 of 178"
  tab.reload()
  expect not tab.is_visible("Bring back")
  tab.click("Replay")
  wait(5s)
  expect crossings(tab) == opening
}
