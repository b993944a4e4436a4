// A maypole to dance round, whose ribbons weave a plait.
import ./views/controls { Controls }
import ./views/inspector { Inspector }
import ./views/leading { LeadingChoice }
import ./views/new_dance { NewDance }
import ./views/stage { Stage }

view Page() {
  <main>
    <Stage/>
    <header>
      <h1>"Maypole Ribbons"</h1>
      <NewDance/>
    </header>
    <LeadingChoice/>
    <Controls/>
    <Inspector/>
  </main>
}
