// The green, with everything on it drawn from the back to the front.
import ../picture/camera
import ../state/hand
import ../state/keys
import ../state/motion
import ./dancer { Dancer }
import ./ground { Ground }
import ./pole { Crown, Pole, Roundness }
import ./ribbon { Ribbon, RibbonTargets }
import ./scenery { Scenery }

// A press reaches whatever it lands on first, so it only takes the pole if nothing else is held.
pub view Stage() {
  <div class="stage">
    <Scenery/>
    <svg
      id="green"
      viewBox={camera.view_box}
      role="application"
      aria-label="The green. Lead a dancer with the arrow keys."
      tabindex="0"
      on.keydown={keys.press(event)}
      class.is-held={hand.hold is not none}
      on.pointerdown={hand.grab_pole(event)}
      on.pointermove={hand.move(event)}
    >
      <defs><Roundness/></defs>
      <Ground/>
      <RibbonTargets/>
      <Dancers is_near={false}/>
      <g pointer-events="none"><Pole/></g>
      <Crown/>
      <Dancers is_near={true}/>
    </svg>
  </div>
}

// A ribbon runs toward the pole, so it's behind a near dancer and in front of a far one.
view Dancers(is_near: Bool) {
  for number in motion.back_to_front(is_near) {
    pose = motion.poses.get(number) else continue
    if is_near { <Ribbon number={number}/> }
    <Dancer number={number} pose={pose}/>
    if not is_near { <Ribbon number={number}/> }
  }
}
