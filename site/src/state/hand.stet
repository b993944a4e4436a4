// What the teacher's pointer is holding, and what moving it does.
import page
import ../picture/camera
import ../picture/point { Point }
import ../rules/drag { Drag }
import ../rules/green { Dancer }
import ./dance
import ./motion
import ./music

// A press has to move this many pixels to become a drag, so that a click changes nothing.
const slop = 4.0

// A dancer is held at some offset from her feet, and the pole by something this many pixels from
// its axis.
pub type Hold = dancer(Drag, offset: Point) | ribbon(Dancer, joint: Int) | pole(lever: F64)

data Grip { hold: Hold, pointer: Int, last: Point, is_dragging: Bool = false }

var grip: Grip? = none

pub live hold: Hold? = @grip?.hold

// A second finger and the other mouse buttons are ignored.
fn grab(hold: Hold, event: PointerEvent) -> ignorable Bool {
  if @grip is not none or event.button != 0 { return false }
  @grip = Grip { hold, pointer: event.id, last: on_screen(event) }
  true
}

pub fn grab_dancer(dancer: Dancer, event: PointerEvent) {
  spot = dance.green.spots[dancer]
  feet = camera.on_ground(camera.angle_of(spot.bearing) + motion.turn, F64(spot.radius))
  if not grab(:dancer(Drag(dance.score, dancer), in_picture(event) - feet), event) { return }
  dance.take_by_the_hand(dancer)
}

pub fn grab_ribbon(event: PointerEvent) {
  (ribbon, joint) = motion.ribbon_at(in_picture(event))
  grab(:ribbon(ribbon, joint), event)
}

pub fn grab_pole(event: PointerEvent) { grab(:pole(event.width / 4.0), event) }

pub fn move(event: PointerEvent) {
  held = copy @grip else return
  if held.pointer != event.id { return }
  if not held.is_dragging and (on_screen(event) - held.last).length() < slop { return }
  @grip = Grip { ..held, last: on_screen(event), is_dragging: true }

  match held.hold {
    :ribbon(ribbon, joint) => motion.pull(ribbon, joint, in_picture(event))
    :pole(lever) => motion.turn_by((event.client_x - held.last.x) / lever)
    :dancer(before, offset) => {
      goal = camera.spot_at(in_picture(event) - offset, motion.turn) else return
      var drag = before
      dance.follow_pointer(edit drag, goal)
      if edit @grip is some(grip) { grip.hold = :dancer(drag, offset) }
    }
  }
}

pub fn release(event: PointerEvent) {
  if @grip?.pointer == event.id { let_go() }
}

pub fn let_go() {
  if @hold is some(:ribbon(ribbon, _)) {
    motion.pluck(ribbon)
    music.pluck(ribbon)
  }

  @grip = none
}

// A release in another window is never reported, and a new troupe may not have whoever was held.
task let_go_when_interrupted {
  restart on motion.ribbons

  loop {
    let_go()
    await Window.wait_for(["blur"])
  }
}

fn on_screen(event: PointerEvent) -> Point { Point { x: event.client_x, y: event.client_y } }

fn in_picture(event: PointerEvent) -> Point {
  frame = page.rect("#green") else panic("the green isn't drawn")
  camera.from_pixels(on_screen(event) - Point { x: frame.x, y: frame.y }, frame.width, frame.height)
}
