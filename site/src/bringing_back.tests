import test_tabs { css, wait }
import ./helpers {
  crossings, dance_for, drag_round, feet_of, green, opening_plait, place, saved, tally,
}

with test_tabs

test "a dance that's replaced by overshooting the bare pole can be brought back" {
  set_time_limit(120s)
  tab = opening_plait()
  opening = crossings(tab)
  drag_round(tab, "Poppy", [170.0, 70.0, -30.0])
  tab.pointer_up()
  expect tally(tab) == "6 crossings in 1 row"

  tab.click("Bring back")
  expect tally(tab) == "0 crossings in 0 rows" and place(tab) == "0 of 178"
  tab.reload()
  expect not tab.is_visible("Bring back")
  tab.click("Replay")
  wait(5s)
  expect crossings(tab) == opening
}

type Slip = key | drag | dance

test "whatever replaces the rest of a dance, Bring back swaps the two exactly, and saves that" {
  set_time_limit(120s)
  (slip, leading, beat) = (each(Slip.all), each("Two rings", "One dancer"), each(0, 100))
  tab = opening_plait()
  tab.set_frame_rate(4)
  tab.click("Hoops")
  tab.click(leading)
  tab.type("Place in the dance", "{beat}")
  wait(1s)
  first = (saved(tab), crossings(tab))

  match slip {
    :key => tab.press_in(green, "right")
    :dance => dance_for(tab, 1s)
    :drag => {
      drag_round(tab, "Poppy", [feet_of(tab, "Poppy").0 + 40.0])
      tab.pointer_up()
    }
  }

  wait(1s)
  second = (saved(tab), crossings(tab))
  expect second.0.runs != first.0.runs

  for dance in [first, second, first] {
    tab.click("Bring back")
    wait(1s)
    expect (saved(tab), crossings(tab)) == dance
  }
}
