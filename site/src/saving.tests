import json
import test_tabs { css, open_tab, wait }
import ./helpers {
  bare_pole, begin_with, crossings, dance_for, drag_through, green, opening_plait, parts, place,
  saved, take_hold, take_hold_of, tally,
}
import ./rules/cue { Cue }
import ./rules/figure { Figure }
import ./rules/notation { Notation, Run }
import ./rules/plait { Way }

with test_tabs

test "a first visit opens on a plait, which unwinds to nothing" {
  tab = opening_plait()
  expect tally(tab) == "54 crossings in 9 rows"
  tab.click("Unwind")
  wait(4s)
  expect tally(tab) == "0 crossings in 0 rows"
}

test "a reload keeps the whole dance and the place in it, even straight after a move" {
  tab = bare_pole()
  tab.click("One dancer")
  take_hold(tab, 0.0)
  drag_through(tab, [(75.0, 250.0)])
  tab.pointer_up()
  dance_for(tab, 1400ms)
  woven = crossings(tab)
  tab.type("Place in the dance", "30")

  tab.reload()
  expect crossings(tab) == ["Row 1 Iris over Poppy"]
  tab.click("Replay")
  wait(2s)
  expect crossings(tab) == woven
}

test "a tab that only watched doesn't save over another's dance" {
  set_time_limit(120s)
  idle = open_tab("/")
  idle.set_frame_rate(1)
  busy = bare_pole()
  begin_with(busy, 8)
  idle.reload()
  expect idle.count(css(".dancer")) == 8
}

test "a save that can't be read gives the opening dance" {
  tab = bare_pole()
  tab.store(:local, "dance", "[1, 2")
  tab.reload()
  expect tally(tab) == "54 crossings in 9 rows"
}

test "touching the slider in a tab that was left open doesn't lose a newer dance" {
  set_time_limit(120s)
  idle = open_tab("/")
  idle.set_frame_rate(1)
  busy = bare_pole()
  dance_for(busy, 2s)
  busy.close()

  idle.type("Place in the dance", "40")
  idle.reload()
  idle.click("Replay")
  wait(20s)
  expect tally(idle) == "18 crossings in 3 rows"
}

test "tabs that take turns add to one dance, whether or not they're hidden in between" {
  set_time_limit(120s)
  is_hidden = each(false, true)
  tabs = [open_tab("/"), open_tab("/")]
  for tab in tabs { tab.set_frame_rate(2) }

  // The first has hold of a dancer whom the new troupe hasn't got.
  tabs[0].click("Sloe 5.11 m")
  begin_with(tabs[1], 8)
  for turn in 0..4 {
    tab = tabs[turn % 2]
    tab.show()
    tab.press_in(green, "right")
    expect tab.value("Place in the dance") == "{2 * turn + 2}" and tab.count(css(".dancer")) == 8
    if is_hidden { tab.hide() } else { wait(1s) }
  }
}

test "of two tabs that dance at once, both end up with the dance that stopped last" {
  set_time_limit(120s)
  (first, second) = (bare_pole(), bare_pole())
  first.click("Dance")
  second.press_in(green, "left")
  wait(2s)
  first.click("Pause")
  wait(1s)
  expect tally(first) == "18 crossings in 3 rows" and tally(second) == tally(first)
}

test "a dance stays on the page if another tab clears the save, or writes one that can't be read" {
  set_time_limit(120s)
  tab = bare_pole()
  dance_for(tab, 700ms)
  wait(1s)
  tab.store(:local, "dance", each(none, some("[1, 2")))
  wait(1s)
  expect tally(tab) == "6 crossings in 1 row"
}

test "a tab that was frozen while another saved catches up when it's shown" {
  set_time_limit(120s)
  tab = bare_pole()
  tab.hide()
  tab.store(:local, "dance", `{"troupe":"eight","runs":[],"beat":0}`, is_heard: false)
  tab.show()
  wait(1s)
  expect tab.count(css(".dancer")) == 8
}

test "a dance that couldn't be saved is saved on leaving, if there's room by then" {
  set_time_limit(120s)
  tab = bare_pole()
  tab.set_storage_full(true)
  dance_for(tab, 700ms)
  wait(1s)
  expect tab.has_text(css("body"), "couldn't be saved")
  tab.set_storage_full(false)
  tab.reload()
  expect tally(tab) == "6 crossings in 1 row"
}

test "while there's room, the save is within five seconds of the dance, and level on leaving" {
  set_time_limit(120s)
  was_full = each(false, true)
  tab = bare_pole()
  tab.click("Dance")

  // There are 30 beats a second, and the first few frames have none.
  for second in 1..=12 {
    wait(1s)
    expect saved(tab).beat >= 30 * (second - 5) - 10
  }

  tab.set_storage_full(was_full)
  wait(1s)
  tab.click("Pause")
  tab.hide()
  tab.show()
  tab.set_storage_full(false)
  tab.hide()
  expect saved(tab).beat > 380 and "{saved(tab).beat}" == tab.value("Place in the dance")
}

test "a figure of one's own is still chosen after a reload" {
  set_time_limit(120s)
  tab = bare_pole()
  tab.type("Warm colors go over", "3")
  dance_for(tab, 700ms)
  tab.reload()
  expect tab.value("Warm colors go over") == "3"
}

test "after a reload, Dance carries a figure on from any beat, and drops none of it" {
  set_time_limit(120s)
  (way, beat) = (each(Way.all), each(0, 30, 60))
  cue = Cue.rings(Figure { outs: 2, ins: 3, is_in_pairs: true }, way)
  tab = opening_plait()
  tab.store(:local, "dance", json.encode(Notation {
    troupe: :eight,
    runs: [Run { cue, beats: 60 }],
    beat,
  }))

  tab.reload()
  dance_for(tab, 700ms)
  wait(1s)
  expect saved(tab).beat > beat
  expect saved(tab).runs == [Run { cue, beats: max(60, saved(tab).beat) }]
}

test "a failed save isn't tried again over a newer dance, and stays on its own page" {
  set_time_limit(120s)
  newer = `{"troupe":"eight","runs":[],"beat":0}`
  tab = bare_pole()
  tab.set_storage_full(true)
  dance_for(tab, 700ms)
  tab.hide()
  tab.set_storage_full(false)
  tab.store(:local, "dance", newer, is_heard: each(true, false))
  if each(true, false) { tab.show() }
  expect tally(tab) == "6 crossings in 1 row"
  tab.reload()
  expect tab.stored(:local, "dance") == newer
}

const unread = "The saved dance couldn't be read."

test "the page says that a save couldn't be read, until a key changes the dance" {
  set_time_limit(120s)
  tab = opening_plait()
  expect not tab.is_visible(unread)
  tab.store(:local, "dance", "[1, 2")
  tab.reload()
  expect tally(tab) == "54 crossings in 9 rows" and tab.is_visible(unread)

  tab.press_in(green, "right")
  expect not tab.is_visible(unread)
  wait(1s)
  expect tab.stored(:local, "dance.unread") == "[1, 2"
}

const unreadable_saves: List<Text> = [
  "",
  "null",
  `{"troupe":"twenty","runs":[],"beat":0}`,
  `{"troupe":"eight","runs":[{"cue":{"a_later_kind":[0]},"beats":1}],"beat":1}`,
]

test "any save that can't be read is announced, whether it's found on opening or comes later" {
  set_time_limit(120s)
  (text, is_reloaded) = (each(unreadable_saves), each(true, false))
  tab = opening_plait()
  tab.store(:local, "dance", text)
  if is_reloaded { tab.reload() }
  wait(1s)
  expect tab.is_visible(unread) and tab.stored(:local, "dance") == text
}

type Change = slider | unwind | dance | new_dance | other_tab

test "an unread save is announced through anything that leaves the dance alone, and no longer" {
  set_time_limit(120s)
  tab = opening_plait()
  tab.store(:local, "dance", "[1, 2")
  tab.reload()
  for control in ["Hoops", "One dancer", "Iris 5.11 m"] { tab.click(control) }

  // Taking hold of a dancer moves nobody, and nor does a drag of the rings straight outward.
  tab.click("Two rings")
  take_hold_of(tab, "Poppy")
  drag_through(tab, [(270.0, 450.0)])
  tab.pointer_up()
  wait(1s)
  expect place(tab) == "178 of 178" and tab.is_visible(unread)

  match each(Change.all) {
    :slider => tab.type("Place in the dance", "177")
    :unwind => tab.click("Unwind")
    :dance => tab.click("Dance")
    :new_dance => begin_with(tab, 12)
    :other_tab => tab.store(:local, "dance", `{"troupe":"eight","runs":[],"beat":0}`)
  }

  wait(500ms)
  expect not tab.is_visible(unread)
}

test "a dance and a plan that both failed to save are each tried again, unless it's overtaken" {
  set_time_limit(120s)
  is_overtaken = each(false, true)
  tab = opening_plait()
  tab.set_storage_full(true)
  tab.click("Add a part")
  tab.type("Place in the dance", "40")
  wait(1s)
  tab.set_storage_full(false)
  if is_overtaken { tab.store(:local, "plan", `{"parts":[]}`) }
  tab.reload()
  expect place(tab) == "40 of 178"
  expect parts(tab) == (if is_overtaken { [] } else { ["Grand chain 6"] })
}
