// The button that shows every dancer's calls, on a sheet that can be printed.
import icons { Icon }
import widgets/dialog
import ../picture/cast
import ../picture/sleeve
import ../rules/calls { Call, Sheet, Verse }
import ../rules/green { Dancer, Troupe }
import ../rules/plan { Plan }
import ../rules/rings { way_of }
import ../state/dance
import ../state/planning
import ./flat_sleeve { FlatSleeve }

pub view Calls() {
  var is_open = false
  live is_empty = planning.plan.parts.is_empty()

  // The score changes with each beat, but the sheet only changes with the troupe.
  live troupe = dance.score.troupe

  // Another tab may empty the plan.
  task close_when_empty {
    run while @is_empty

    @is_open = false
  }

  <button disabled={@is_empty} on.click={@is_open = true}>
    <Icon name={icons.scroll_text}/>"Calls"
  </button>
  if @is_open {
    <dialog.Dialog class="calls" aria-labelledby="calls-title" on.close={@is_open = false}>
      <header class="heading">
        <h2 id="calls-title" tabindex="-1" autofocus>"Calls for {@troupe.size} dancers"</h2>
        <button class="primary" on.click={Window.print()}>
          <Icon name={icons.printer}/>"Print"
        </button>
        <button class="ghost" on.click={@is_open = false}>"Close"</button>
      </header>
      <CallSheet plan={planning.plan} troupe={@troupe}/>
    </dialog.Dialog>
  }
}

view CallSheet(plan: Plan, troupe: Troupe) {
  live sheet = Sheet(plan, troupe)
  live pieces = sleeve.pieces_of(@sheet.plait, troupe.size)

  <div class="overview">
    <div>
      <p>"{plan.rows().with_noun("row", "rows")} in all, from a bare pole"</p>
      <ol>
        for part in plan.parts { <li>{part.title()}</li> }
      </ol>
    </div>
    <FlatSleeve
      class="sleeve"
      width={troupe.size * 14}
      role="img"
      aria-label="The finished sleeve, laid flat"
      pieces={@pieces}
      ribbons={troupe.size}
      rows={@sheet.plait.rows()}
    />
  </div>
  for dancer, verses in @sheet.cards key dancer { <Card dancer={dancer} verses={verses}/> }
}

view Card(dancer: Dancer, verses: [Verse]) {
  live member = cast.member(dancer)

  <article data-name={@member.title}>
    <header>
      // A background wouldn't be printed.
      <svg class="swatch" viewBox="-1 -1 34 14" aria-hidden="true">
        <path d="M0 0h32l-5 6l5 6h-32z" fill={@member.color} stroke={@member.shade}/>
      </svg>
      <h3>{@member.title}</h3>
      <p>"{@member.color_name} ribbon, {way_of(dancer, :counterclockwise).name}"</p>
    </header>
    <dl class.is-long={verses.size > 8}>
      for verse in verses key verse.part.id {
        <div>
          <dt>{verse.part.title()}</dt>
          <dd>
            for at, call in verse.calls key at {
              if at > 0 { ", " }
              <span class="call">{in_words(call)}</span>
            }
          </dd>
        </div>
      }
    </dl>
  </article>
}

fn in_words(call: Call) -> Text {
  match call {
    :outside(other) => "outside {cast.member(other).title}"
    :inside(other) => "inside {cast.member(other).title}"
  }
}
