// The mown circle that the dancers stand on. It turns with the pole.
import ../picture/camera
import ../picture/cast
import ../rules/green { bed_radius }
import ../state/dance
import ../state/motion

const lawn_radius = 485.0

// Steps of this angle scatter things evenly round a circle, without lining them up.
const golden_angle = 2.39996

pub view Ground() {
  <g transform="scale(1 {camera.tilt})">
    <circle class="lawn" r={lawn_radius}/>
    for radius in [190, 320, 450] { <circle class="stripe" r={radius}/> }
    <circle class="bed" r={bed_radius - 25}/>
    if dance.picked is some(dancer) {
      <circle class="reach" r={dance.green.reach(dancer)} stroke={cast.member(dancer).color}/>
    }
  </g>
  <path class="daisies" d={scattered(70, lawn_radius + 150.0, motion.turn)}/>
  for kind in 0..5 {
    <path
      class="flowers"
      stroke={cast.member(kind * 2).color}
      d={scattered(9, 70.0 - F64(kind) * 3.0, motion.turn + F64(kind * kind) * 0.93)}
    />
  }
}

// A path of dots, spread over a disc.
fn scattered(count: Int, radius: F64, turn: F64) -> Text {
  var dots = ""
  for i in 1..=count {
    place = camera.on_ground(F64(i) * golden_angle + turn, radius * (F64(i) / F64(count)).sqrt())
    dots.add("M{place.svg()}h0")
  }

  dots
}
