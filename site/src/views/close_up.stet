// Two large pictures of the sleeve. Each grows with the plait, and keeps its newest row in view.
import icons { Icon }
import ../rules/tether { pole_height, row_height }
import ../state/dance
import ../state/hand
import ../state/motion
import ./flat_sleeve { FlatSleeve }
import ./pole { Crown, Pole }
import ./ribbon { Ribbon }

live rows = dance.green.plait.rows()

pub view CloseUp() {
  <div class="frame sky" tabindex="0" role="img" aria-label="The pole, close up" follow={@rows}>
    <svg
      preserveAspectRatio="xMidYMin"
      viewBox="-58 {-pole_height - 64} 116 {110 + @rows * row_height}"
      id="close-up"
      on.pointerdown={hand.grab_pole(event)}
      on.pointermove={hand.move(event)}
    >
      for number in motion.back_to_front(false) { <Ribbon number={number}/> }
      <Pole/>
      for number in motion.back_to_front(true) { <Ribbon number={number}/> }
      <Crown/>
    </svg>
  </div>
  <div class="turner">
    <button
      class="ghost icon small"
      aria-label="Turn the pole left"
      on.click={motion.turn_by(-motion.notch)}
    >
      <Icon name={icons.chevron_left}/>
    </button>
    <small class="muted">"Drag the pole to turn it"</small>
    <button
      class="ghost icon small"
      aria-label="Turn the pole right"
      on.click={motion.turn_by(motion.notch)}
    >
      <Icon name={icons.chevron_right}/>
    </button>
  </div>
}

pub view LaidFlat() {
  <div
    class="frame linen"
    tabindex="0"
    role="img"
    aria-label="The sleeve, laid flat"
    follow={@rows}
  >
    <FlatSleeve
      id="flat"
      class="flat"
      pieces={motion.pieces}
      ribbons={motion.ribbons}
      rows={@rows}
    />
  </div>
}
