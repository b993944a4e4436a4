// The panel for planning a dance in parts.
import icons { Icon }
import extra/sortable { Sortable }
import ../rules/figure { Classic, Figure }
import ../rules/plan { Part, Refusal }
import ../rules/tether { most_rows }
import ../state/dance
import ../state/hand
import ../state/planning
import ./call_sheet { Calls }
import ./roster { meters }

pub view Planner() {
  live parts = planning.plan.parts
  live rows = planning.plan.rows()

  fn add_part() {
    planning.add(dance.figure)
    if planning.refusal is none { Window.scroll_into_view("part-{planning.plan.parts.size}") }
  }

  fn dance_plan() {
    // A drag that went on would stop this dance, or replace it.
    hand.let_go()
    dance.dance_plan(planning.plan)

    // On a small screen, the green is above the plan and out of sight.
    Window.scroll_into_view("green")
  }

  <section class="planner" aria-labelledby="plan-title" tabindex="-1">
    <header>
      <h2 id="plan-title">"The plan"</h2>
      <p class="totals">
        "{@rows.with_noun("row", "rows")}, {meters(tether.ribbon_left(@rows))} of ribbon left"
      </p>
    </header>
    <button on.click={add_part()}><Icon name={icons.plus}/>"Add a part"</button>
    <div class="scroller">
      if @parts.is_empty() {
        <p class="empty">"No parts yet. Choose a figure below the green, and add it."</p>
      }
      <Sortable
        items={@parts}
        id={part => part.id}
        name={part => part.title()}
        label="Parts"
        by_handle_only
        on.move={planning.move(value.from.index, value.to.index)}
      >
        view row(part) {
          if @parts.find_where(it => it.id == part.id) is some(at) { <Fields at={at} part={part}/> }
        }
      </Sortable>
    </div>
    <p class="refusal danger" role="status">
      if planning.refusal is some(refusal) { {reason(refusal)} }
    </p>
    <footer>
      <button disabled={@parts.is_empty()} on.click={dance_plan()}>
        <Icon name={icons.play}/>"Dance the plan"
      </button>
      <Calls/>
    </footer>
  </section>
}

const figures = figure.every_figure()

view Fields(at: Size, part: Part) {
  live name = "part {at + 1}"
  live chosen: Int = figures.find(part.figure) else panic("a figure isn't offered")

  <div class="fields" id="part-{at + 1}">
    <select
      aria-label="Figure of {@name}"
      value={@chosen}
      on.change={planning.set_figure(at, figures[value])}
    >
      for number, it in figures key number { <option value={number}>{it.title()}</option> }
    </select>
    <div>
      <input
        type="number"
        inputmode="numeric"
        aria-label="Rows of {@name}"
        value={"{part.rows}"}
        on.change={planning.set_rows(at, value)}
      />
      <span class="unit" aria-hidden="true">
        if part.rows == 1 { "row" } else { "rows" }
      </span>
      <button class="ghost icon small" aria-label="Remove {@name}" on.click={planning.remove(at)}>
        <Icon name={icons.x}/>
      </button>
    </div>
  </div>
}

fn reason(refusal: Refusal) -> Text {
  match refusal {
    :not_whole => "A part needs a whole number of rows."
    :too_few => "A part needs at least 1 row."
    :too_many(room) => "A plan has at most {most_rows} rows, so this part has room for {room}."
    :full => "A plan has at most {most_rows} rows, so there's no room for another part."
  }
}
