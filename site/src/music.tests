import test_tabs { wait }
import ./helpers { bare_pole, dance_for, green, ribbon_middle }
import ./sound/speaker { Speaker, Voice }

type Silence {}

Silence is Speaker {
  fn play(self, _voice: Voice, _note: Int) {}
}

test "a pluck sounds a string and each row rings a bell, unless the sound is off"
    with test_tabs, Speaker = Silence {} {
  set_time_limit(120s)
  tab = bare_pole()
  middle = ribbon_middle(tab)
  tab.point_at(green, middle.x + 4.0, middle.y)
  tab.pointer_down()
  tab.pointer_up()
  dance_for(tab, 4s)
  tab.press_in(green, "p")

  tab.click("Sound")
  tab.click("Unwind")
  wait(3s)
  expect Speaker.play.calls.map(call => "{call.args.voice.name} {call.args.note}")
    == ["string 4", "bell 24", "bell 24", "bell 24", "bell 24", "bell 28", "bell 31", "string 2"]
}
