// The panel beside the green, for a close look at the plait.
import widgets/tabs
import ../state/dance
import ./close_up { CloseUp, LaidFlat }
import ./crossing_list { CrossingList }
import ./roster { Roster }

table Look | title: Str {
  pole     | "On the pole"
  flat     | "Laid flat"
  list     | "In order"
}

pub view Inspector() {
  var look = Look.pole
  live plait = dance.green.plait

  <aside aria-label="The plait">
    <header>
      <h2>"The plait"</h2>
      <p class="tally">
        "{@plait.crossings.size.with_noun("crossing", "crossings")} in {@plait.rows().with_noun("row", "rows")}"
      </p>
    </header>
    <tabs.Tabs
      id="looks"
      aria-label="Ways to look"
      items={Look.all}
      selected={@look}
      on.select={@look = value}
    >
      view label(item) { {item.title} }
    </tabs.Tabs>
    <tabs.Panel id="looks" class="look">
      match @look {
        :pole => <CloseUp/>
        :flat => <LaidFlat/>
        :list => <CrossingList/>
      }
    </tabs.Panel>
    <Roster/>
  </aside>
}
