// One dancer, drawn with her feet at the origin.
import ../picture/cast { Member }
import ../picture/pose { Pose }
import ../state/dance
import ../state/hand
import ../state/motion

pub view Dancer(number: Size, pose: Pose) {
  live member = cast.member(number)
  live heading = pose.heading(motion.turn)
  live arm = pose.arm(motion.turn)
  live kick = pose.gait.sin() * pose.vigor() * 16.0

  <g
    class="dancer"
    data-name={@member.title}
    transform="translate({pose.feet(motion.turn).svg()})"
    on.pointerdown={hand.grab_dancer(number, event)}
  >
    <ellipse class="target" cy="-66" rx="36" ry="80"/>
    <ellipse class="shadow" class.is-picked={dance.picked == number} rx="27" ry="9"/>
    <g transform="translate(0 {-pose.hop()})">
      <path class="limb" stroke={@member.skin} d="M-6-44L{-7.0 + @kick}-4M6-44L{7.0 - @kick}-4"/>
      <path class="shoes" d="M{-9.0 + @kick}-3h4M{5.0 - @kick}-3h4"/>
      <path
        class="limb"
        stroke={@member.skin}
        d="M0-101Q{@arm.x * 0.9}-94 {@arm.svg()}M0-102Q{-@arm.x * 0.7}-98 {-@arm.x * 0.95} {-74.0 - @kick.abs()}"
      />
      <Dress member={@member} sway={-@heading * 9.0}/>
      <Head member={@member} heading={@heading}/>
      <path
        class="tail"
        stroke={@member.color}
        d="M{@arm.svg()}q{@arm.x * 0.3 + @kick * 0.3} 10 {@arm.x * 0.2 - @heading * 9.0} 19t{-@heading * 12.0} 16"
      />
    </g>
  </g>
}

view Dress(member: Member, sway: F64) {
  <path class="blouse" d="M-10-78L-13-100Q0-112 13-100L10-78z"/>
  <path
    fill={member.color}
    d="M-10-82Q-20-62 {sway - 28.0}-36Q{sway}-24 {sway + 28.0}-36Q20-62 10-82z"
  />
  <path class="hem" d="M{sway - 23.0}-42Q{sway}-32 {sway + 23.0}-42"/>
  <path class="sash" stroke={member.shade} d="M-10-81H10M-9-103L8-82"/>
}

view Head(member: Member, heading: F64) {
  <g transform="translate({heading * 2.0} -121)">
    <ellipse fill={member.hair} cx={-heading * 3.0} rx="16" ry="16"/>
    <circle fill={member.skin} cx={heading * 2.0} cy="3" r="12"/>
    <path
      class="face"
      transform="translate({heading * 5.0} 0)"
      d="M-4.5 2v1M4.5 2v1M-3 8q3 2.5 6 0"
    />
    <path class="wreath" d="M-15-5Q0-14 15-5"/>
    <path class="petals" d="M-15-5Q0-14 15-5"/>
  </g>
}
