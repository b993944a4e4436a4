// The village behind the green. It never changes, so it has a picture of its own, which runs far
// past the view box to fill a window of any shape.
import ../picture/camera

// Each is an x, a y and a scale.
const clouds = [
  (-820, -400, 1.0), (150, -500, 0.5), (300, -425, 0.8), (720, -450, 1.2), (-60, -800, 1.0),
]

const trees = [
  (-980, -236, 1.3), (-800, -244, 0.9), (-615, -232, 1.25), (-520, -246, 0.8), (-215, -254, 0.55),
  (190, -254, 0.6), (455, -248, 0.75), (600, -230, 1.3), (790, -242, 0.95), (1010, -236, 1.2),
]

const cottages = [(-710, -248, 0.9), (-410, -250, 0.9), (-300, -254, 0.7), (700, -250, 0.85)]

pub view Scenery() {
  <svg class="scenery" viewBox={camera.view_box} aria-hidden="true">
    <circle class="halo" cx="370" cy="-470" r="66"/>
    <circle class="sun" cx="370" cy="-470" r="40"/>
    for i, place in clouds key i {
      <path
        class="cloud"
        transform={placed(place)}
        d="M-80 0a22 22 0 0 1 16-36a34 34 0 0 1 60-16a28 28 0 0 1 48 14a20 20 0 0 1 14 38z"
      />
    }
    <path
      class="far-hills"
      d="M-3000-300Q-1500-420-900-330Q-600-420-300-345T260-350T800-345Q1500-420 3000-300V0H-3000z"
    />
    <path
      class="near-hills"
      d="M-3000-280Q-1100-350-620-300T-60-295T520-305T1200-300L3000-280V0H-3000z"
    />
    <Church/>
    for i, place in cottages key i { <Cottage place={place}/> }
    <path class="meadow" d="M-3000-200Q0-310 3000-200V3000H-3000z"/>
    for i, place in trees key i { <Hawthorn place={place}/> }
  </svg>
}

fn placed(place: (Int, Int, F64)) -> Text { "translate({place.0} {place.1}) scale({place.2})" }

view Church() {
  <g transform="translate(300 -250)">
    <path class="wall" d="M0 0V-84H32V-38H104V0z"/>
    <path class="slate" d="M-3-84L16-142L35-84zM32-36V-62H96L109-36z"/>
    <path
      class="window"
      d="M11-56v-12a5 5 0 0 1 10 0v12zM50-12v-11a5 5 0 0 1 10 0v11zM78-12v-11a5 5 0 0 1 10 0v11z"
    />
  </g>
}

view Cottage(place: (Int, Int, F64)) {
  <g transform={placed(place)}>
    <path class="wall" d="M-46 0V-36H46V0zM20-60V-78H31V-60z"/>
    <path class="thatch" d="M-54-32Q-48-66-34-68H34Q48-66 54-32z"/>
    <path class="window" d="M-34-24h14v12h-14zM20-24h14v12h-14zM-6 0V-24H6V0z"/>
  </g>
}

// A line with round caps and long gaps between its dashes scatters the blossom.
view Hawthorn(place: (Int, Int, F64)) {
  <g transform={placed(place)}>
    <path class="trunk" d="M-8 0L-5-50H5L8 0z"/>
    <path
      class="leaves"
      d="M-34-34a28 28 0 0 1-14-50a32 32 0 0 1 42-32a32 32 0 0 1 52 28a29 29 0 0 1-10 54z"
    />
    <path class="blossom" d="M-44-56Q-20-80-30-98T16-108T38-66T-4-48T8-86"/>
  </g>
}
