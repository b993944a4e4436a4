// A maypole to dance round, whose ribbons weave a plait.
import icons { Icon }
import ./sound/speaker { Speaker, WebAudio }
import ./state/hand
import ./state/music
import ./views/controls { Controls }
import ./views/help { Help }
import ./views/inspector { Inspector }
import ./views/leading { LeadingChoice }
import ./views/new_dance { NewDance }
import ./views/notices { Notices }
import ./views/planner { Planner }
import ./views/stage { Stage }

with Speaker = WebAudio {}

view Page() {
  // A release is heard here, since whatever was pressed may have gone by then.
  <main on.pointerup={hand.release(event)} on.pointercancel={hand.release(event)}>
    <Stage/>
    <header>
      <h1>"Maypole Ribbons"</h1>
      <NewDance/>
      <button
        class="ghost icon"
        aria-label="Sound"
        aria-pressed={music.is_on}
        on.click={music.toggle()}
      >
        <Icon name={if music.is_on { icons.volume_2 } else { icons.volume_x }}/>
      </button>
      <Help/>
    </header>
    <Notices/>
    <LeadingChoice/>
    <Controls/>
    <Planner/>
    <Inspector/>
  </main>
}
