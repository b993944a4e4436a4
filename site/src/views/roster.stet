// The dancers, with how much ribbon each has left. Each ring has a column.
import ../picture/cast
import ../rules/tether { ribbon_length }
import ../state/dance
import ../state/keys

pub view Roster() {
  <section class="roster" aria-labelledby="roster-title" on.keydown={keys.press(event)}>
    <h3 id="roster-title">"Ribbon left"</h3>
    for dancer in 0..dance.green.spots.size {
      <Entry dancer={dancer} left={dance.green.ribbon_left(dancer)}/>
    }
  </section>
}

view Entry(dancer: Size, left: Int) {
  live member = cast.member(dancer)

  <button class="plain" aria-pressed={dance.picked == dancer} on.click={dance.pick(dancer)}>
    <span>"{@member.title} "</span>
    <span
      class="length"
      style.width="{left * 100 / ribbon_length}%"
      style.background-color={@member.color}
      style.border-color={@member.shade}
    ></span>
    <span class="muted">{meters(left)}</span>
  </button>
}

pub fn meters(centimeters: Int) -> Text { "{(F64(centimeters) / 100.0).to_fixed(2)} m" }
