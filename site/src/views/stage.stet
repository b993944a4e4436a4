// The green, with everything on it drawn from the back to the front.
import ../picture/camera
import ../state/motion
import ./dancer { Dancer }
import ./ground { Ground }
import ./pole { Crown, Pole, Roundness }
import ./scenery { Scenery }

pub view Stage() {
  <div class="stage">
    <Scenery/>
    <svg id="green" viewBox={camera.view_box} role="img" aria-label="Dancers round a maypole">
      <defs><Roundness/></defs>
      <Ground/>
      <Dancers is_near={false}/>
      <Pole/>
      <Crown/>
      <Dancers is_near={true}/>
    </svg>
  </div>
}

view Dancers(is_near: Bool) {
  for number in motion.back_to_front(is_near) {
    pose = motion.poses.get(number) else continue
    <Dancer number={number} pose={pose}/>
  }
}
