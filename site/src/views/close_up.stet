// Two large pictures of the sleeve. Each grows with the plait, and keeps its newest row in view.
import icons { Icon }
import ../picture/cast
import ../picture/point { Point }
import ../picture/sleeve
import ../rules/tether { pole_height, row_height }
import ../state/dance
import ../state/hand
import ../state/motion
import ./pole { Crown, Pole }
import ./ribbon { Ribbon }
import ./weave { Weave }

// The size of a square of the sleeve's grid, when it's laid flat.
const square = 12.0

live rows = dance.green.plait.rows()

pub view CloseUp() {
  <div class="frame sky" tabindex="0" role="img" aria-label="The pole, close up" follow={@rows}>
    <svg
      preserveAspectRatio="xMidYMin"
      viewBox="-58 {-pole_height - 64} 116 {110 + @rows * row_height}"
      id="close-up"
      on.pointerdown={hand.grab_pole(event)}
      on.pointermove={hand.move(event)}
    >
      for number in motion.back_to_front(false) { <Ribbon number={number}/> }
      <Pole/>
      for number in motion.back_to_front(true) { <Ribbon number={number}/> }
      <Crown/>
    </svg>
  </div>
  <div class="turner">
    <button
      class="ghost icon small"
      aria-label="Turn the pole left"
      on.click={motion.turn_by(-motion.nudge)}
    >
      <Icon name={icons.chevron_left}/>
    </button>
    <small class="muted">"Drag the pole to turn it"</small>
    <button
      class="ghost icon small"
      aria-label="Turn the pole right"
      on.click={motion.turn_by(motion.nudge)}
    >
      <Icon name={icons.chevron_right}/>
    </button>
  </div>
}

pub view LaidFlat() {
  live pieces =
    sleeve.laid_flat(motion.pieces, motion.ribbons).map(it => it.moved(point => point * square))

  <div
    class="frame linen"
    tabindex="0"
    role="img"
    aria-label="The sleeve, laid flat"
    follow={@rows}
  >
    <svg
      id="flat"
      preserveAspectRatio="xMidYMin"
      viewBox="{-square / 2.0} 0 {F64(motion.ribbons) * square} {F64(@rows + 3) * square}"
    >
      for number, end in motion.woven_ends key number {
        <LooseEnd number={number} end={end.middle}/>
      }
      <Weave pieces={@pieces}/>
    </svg>
  </div>
}

view LooseEnd(number: Size, end: Point) {
  live top = Point { x: end.x.floor_mod(F64(motion.ribbons)), y: end.y } * square

  <path
    d="M{@top.svg()}m-5 -5v31l5-4l5 4v-31z"
    fill={cast.member(number).color}
    stroke={cast.member(number).shade}
    stroke-width="0.5"
  />
}
