// The panel beside the green, for a close look at the plait.
import ../state/dance
import ./crossing_list { CrossingList }

pub view Inspector() {
  live plait = dance.green.plait

  <aside aria-label="The plait">
    <header>
      <h2>"The plait"</h2>
      <p class="tally">
        "{@plait.crossings.size.with_noun("crossing", "crossings")} in {@plait.rows().with_noun("row", "rows")}"
      </p>
    </header>
    <CrossingList/>
  </aside>
}
