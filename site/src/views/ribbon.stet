// The loose lengths of ribbon, between the pole and the dancers' hands.
import ../picture/cast
import ../state/motion

pub view Ribbon(number: Size) {
  outline = motion.bands.get(number) else return
  member = cast.member(number)

  <g class="ribbon" data-name={member.title}>
    <path d={outline.whole} fill={member.shade} stroke={member.shade} stroke-width="0.5"/>
    <path d={outline.face} fill={member.color}/>
  </g>
}
