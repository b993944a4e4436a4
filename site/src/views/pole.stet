// The pole, with its sleeve and its crown.
import math { tau }
import ../picture/camera
import ../picture/cast
import ../picture/sleeve
import ../rules/tether { pole_height }
import ../state/motion
import ./weave { Weave }

const radius = camera.pole_radius
const crown_radius = 36.0
const crown_flowers = 14

const shaft =
  "M{-radius} {-pole_height - 10}V0a{radius} 7 0 0 0 {2.0 * radius} 0V{-pole_height - 10}z"

live showing = sleeve.wrapped(motion.pieces, motion.ribbons, motion.turn)

pub view Pole() {
  <path class="wood" d={shaft}/>
  <Weave pieces={@showing}/>
  <path fill="url(#roundness)" d={shaft}/>
}

// Light and shade, to lay over the pole.
pub view Roundness() {
  <linearGradient id="roundness">
    <stop offset="0" stop-color="#2a1606" stop-opacity="0.35"/>
    <stop offset="0.18" stop-color="#2a1606" stop-opacity="0"/>
    <stop offset="0.34" stop-color="#fff" stop-opacity="0.18"/>
    <stop offset="0.62" stop-color="#2a1606" stop-opacity="0"/>
    <stop offset="1" stop-color="#2a1606" stop-opacity="0.5"/>
  </linearGradient>
}

pub view Crown() {
  <g transform="translate(0 {-pole_height - 15})">
    <ellipse class="garland" rx={crown_radius} ry={crown_radius * camera.tilt}/>
    <Blooms is_near={false}/>
    <path class="gilt" d="M-22 4Q-20-12-4-17V-22a9 9 0 1 1 8 0V-17Q20-12 22 4Q0 16-22 4z"/>
    <Blooms is_near={true}/>
  </g>
}

view Blooms(is_near: Bool) {
  for i in 0..crown_flowers {
    place = camera.on_ground(F64(i) * tau / F64(crown_flowers) + motion.turn, crown_radius)
    if (place.y > 0.0) != is_near { continue }
    <g transform="translate({place.svg()})">
      <circle class="bloom" r="3.6" stroke={cast.member(i % 3 * 4).color}/>
      <circle class="gilt" r="2"/>
    </g>
  }
}
