import json
import test_tabs { BrowserTab, becomes_true, css, open_tab, role, wait }

import ./picture/point { Point }
import ./rules/notation { Notation }

pub const green = css("#green")

// The page opens with the green turned this many degrees.
const first_turn = 15.0

// A first visit, which opens on a grand chain with Poppy at 270 degrees. Ten frames a second are
// enough for a test.
pub fn opening_plait() -> BrowserTab {
  tab = open_tab("/")
  tab.set_frame_rate(10)
  tab
}

// A page with twelve dancers and a bare pole.
pub fn bare_pole() -> BrowserTab {
  tab = opening_plait()
  begin_with(tab, 12)
  tab
}

pub fn begin_with(tab: BrowserTab, dancers: Int) {
  tab.click("New dance")
  tab.click("{dancers} dancers")
  wait(1s)
}

// Twelve dancers finish their first row in a third of a second, and another every two thirds.
pub fn dance_for(tab: BrowserTab, time: Duration) {
  tab.click("Dance")
  wait(time)
  tab.click("Pause")
}

pub fn tally(tab: BrowserTab) -> Text { tab.texts(css(".tally")).join("") }

pub fn crossings(tab: BrowserTab) -> List<Text> {
  tab.click("In order")
  tab.texts(css(".crossings li"))
}

pub fn crossings_of(tab: BrowserTab, name: Str) -> List<Text> {
  crossings(tab).filter(crossing => crossing.contains(name))
}

// Where a dancer's waist is drawn, if she's this many degrees round from where Poppy begins.
pub fn waist(degrees: F64, radius: F64) -> Point {
  angle = (degrees + first_turn).to_radians()
  Point { x: radius * angle.sin(), y: 0.4 * radius * angle.cos() - 60.0 }
}

// Presses on the dancer who begins at this bearing.
pub fn take_hold(tab: BrowserTab, degrees: F64) {
  drag_through(tab, [(degrees, 370.0)])
  tab.pointer_down()
}

pub fn drag_through(tab: BrowserTab, path: [(F64, F64)]) {
  for (degrees, radius) in path {
    point = waist(degrees, radius)
    tab.point_at(green, point.x, point.y)
  }
}

// The degrees and the radius at which a dancer is drawn.
pub fn feet_of(tab: BrowserTab, name: Str) -> (F64, F64) {
  transform = tab.attribute(css(".dancer[data-name={name}]"), "transform") else ""
  feet = parse_point(transform.replace("translate(", "").replace(")", ""))
  (feet.x.atan2(feet.y / 0.4).to_degrees() - first_turn, feet.x.hypot(feet.y / 0.4))
}

// The rings move in beats of a degree and a half.
pub fn is_at(tab: BrowserTab, name: Str, degrees: F64) -> Bool {
  feet_of(tab, name).0.is_near(degrees, 1.6)
}

pub fn parse_point(text: Str) -> Point {
  [x, y] = text.words().list().filter_map(word => word.to_float()) else panic("not a point")
  Point { x, y }
}

// A point halfway down the left edge of Primrose's ribbon, which is at the right of the picture.
pub fn ribbon_middle(tab: BrowserTab) -> Point {
  path = tab.attribute(css("#green .ribbon[data-name=Primrose] path:first-child"), "d") else ""
  parse_point(path.split('L').list()[12])
}

// Where the slider is, and where it ends.
pub fn place(tab: BrowserTab) -> Text {
  "{tab.value("Place in the dance")} of {tab.attribute("Place in the dance", "max") else ""}"
}

// Presses on a dancer wherever she stands.
pub fn take_hold_of(tab: BrowserTab, name: Str) {
  drag_through(tab, [feet_of(tab, name)])
  tab.pointer_down()
}

// Takes hold of a dancer, and drags her round to each of these bearings.
pub fn drag_round(tab: BrowserTab, name: Str, bearings: [F64]) {
  (_, radius) = feet_of(tab, name)
  take_hold_of(tab, name)
  drag_through(tab, bearings.map(degrees => (degrees, radius)))
}

pub fn saved(tab: BrowserTab) -> Notation {
  json.decode<Notation>(tab.stored(:local, "dance") else "")
}

// Adds parts to the plan, each of them a classic figure's title and its rows.
pub fn add_parts(tab: BrowserTab, parts: [(Text, Int)]) {
  for (figure, rows) in parts {
    tab.click(role(:button, figure))
    tab.click("Add a part")
    give_rows(tab, tab.count(css(".planner li")), "{rows}")
  }
}

pub fn give_rows(tab: BrowserTab, part: Int, typed: Str) {
  tab.type("Rows of part {part}", typed)
  tab.press("enter")
}

// A first visit, with the May plan made.
pub fn may_plan() -> BrowserTab {
  tab = opening_plait()
  add_parts(tab, [("Grand chain", 3), ("Hoops", 5)])
  tab
}

// The plan's parts as their fields show them, such as "Hoops 5".
pub fn parts(tab: BrowserTab) -> List<Text> {
  List.filled_by(tab.count(css(".planner li")), at => {
    chosen = tab.value("Figure of part {at + 1}")
    figure = tab.texts(css(".planner option[value='{chosen}']"))[0]
    "{figure} {tab.value("Rows of part {at + 1}")}"
  })
}

// Presses Dance the plan or Replay, and waits for the dancers to stop.
pub fn play_out(tab: BrowserTab, button: Str) {
  tab.click(button)
  expect becomes_true(20s, () => not tab.is_visible("Pause"))
}

pub fn notices(tab: BrowserTab) -> List<Text> { tab.texts(css(".notice span")) }

// The classic figure that's chosen, if any.
pub fn chosen(tab: BrowserTab) -> Text {
  tab.texts(css(".controls .segmented [aria-pressed=true]")).join("")
}

// The lines of a dancer's card on the sheet of calls.
pub fn card(tab: BrowserTab, name: Str) -> List<Text> {
  tab.texts(css("article[data-name={name}] :is(h3, p, dt, dd)"))
}
