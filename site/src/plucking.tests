import test_tabs { wait }
import ./helpers { bare_pole, green, ribbon_middle }
import ./picture/point { Point }

with test_tabs

test "a ribbon can be pulled aside, and springs back without moving its dancer" {
  tab = bare_pole()

  // This stills the breeze, which would otherwise move the ribbon too.
  tab.set_reduced_motion(true)
  tab.reload()
  rest = ribbon_middle(tab)
  tab.point_at(green, rest.x + 4.0, rest.y)
  tab.pointer_down()
  pulled = rest + Point { x: 70.0, y: -70.0 }
  tab.point_at(green, pulled.x, pulled.y)
  wait(500ms)
  expect (ribbon_middle(tab) - pulled).length() < 8.0

  tab.pointer_up()
  wait(3s)
  expect (ribbon_middle(tab) - rest).length() < 1.0
  expect tab.is_disabled("Unwind")
}
