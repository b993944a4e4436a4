// The pole and its crown.
import math { tau }
import ../picture/camera
import ../picture/cast
import ../rules/tether { pole_height }
import ../state/motion

const radius = camera.pole_radius
const crown_radius = 36.0
const crown_flowers = 14

pub view Pole() {
  <path
    class="wood"
    d="M{-radius} {-pole_height - 20}V0a{radius} 7 0 0 0 {2.0 * radius} 0V{-pole_height - 20}z"
  />
  <path
    fill="url(#roundness)"
    d="M{-radius} {-pole_height - 20}V0a{radius} 7 0 0 0 {2.0 * radius} 0V{-pole_height - 20}z"
  />
}

// Light and shade, to lay over the pole.
pub view Roundness() {
  <linearGradient id="roundness">
    <stop offset="0" stop-color="#2a1606" stop-opacity="0.35"/>
    <stop offset="0.18" stop-color="#2a1606" stop-opacity="0"/>
    <stop offset="0.34" stop-color="#fff" stop-opacity="0.18"/>
    <stop offset="0.62" stop-color="#2a1606" stop-opacity="0"/>
    <stop offset="1" stop-color="#2a1606" stop-opacity="0.5"/>
  </linearGradient>
}

pub view Crown() {
  <g transform="translate(0 {-pole_height - 22})">
    <ellipse class="garland" rx={crown_radius} ry={crown_radius * camera.tilt}/>
    <Blooms is_near={false}/>
    <path class="gilt" d="M-19 4Q-16-14-4-24a12 12 0 1 1 8 0Q16-14 19 4Q0 14-19 4z"/>
    <Blooms is_near={true}/>
  </g>
}

view Blooms(is_near: Bool) {
  for i in 0..crown_flowers {
    place = camera.on_ground(F64(i) * tau / F64(crown_flowers) + motion.turn, crown_radius)
    if (place.y > 0.0) != is_near { continue }
    <g transform="translate({place.svg()})">
      <circle class="bloom" r="3.6" stroke={cast.member(i % 3 * 4).color}/>
      <circle class="gilt" r="2"/>
    </g>
  }
}
