// The loose lengths of ribbon, between the pole and the dancers' hands.
import ../picture/cast
import ../state/hand
import ../state/motion

pub view Ribbon(number: Size) {
  outline = motion.bands.get(number) else return
  member = cast.member(number)

  <g class="ribbon" data-name={member.title}>
    <path d={outline.whole} fill={member.shade} stroke={member.shade} stroke-width="0.5"/>
    <path d={outline.face} fill={member.color}/>
  </g>
}

// These invisible, wider ribbons take the presses. They go behind the dancers, so that a dancer can
// be grabbed through any ribbon that's in front of her.
pub view RibbonTargets() {
  <g class="targets" on.pointerdown={hand.grab_ribbon(event)}>
    for number, outline in motion.bands key number { <path d={outline.whole}/> }
  </g>
}
