// The plait in words, from the top of the pole down.
import ../picture/cast
import ../state/dance

pub view CrossingList() {
  <div
    class="crossings"
    tabindex="0"
    role="group"
    aria-label="Crossings"
    follow={dance.green.plait.rows()}
  >
    if dance.green.plait.crossings.is_empty() {
      <p class="empty">
        "Nothing is woven yet. Lead one dancer past another to make the first crossing."
      </p>
    }
    <ol>
      for i, crossing in dance.green.plait.crossings key i {
        <li>
          <small>"Row {crossing.row} "</small>
          <Name number={crossing.over}/>" over "<Name number={crossing.under}/>
        </li>
      }
    </ol>
  </div>
}

view Name(number: Size) {
  <b style.border-color={cast.member(number).color}>{cast.member(number).title}</b>
}
