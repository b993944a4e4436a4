// A maypole to dance round, whose ribbons weave a plait.
import ./views/controls { Controls }
import ./views/inspector { Inspector }
import ./views/new_dance { NewDance }
import ./views/stage { Stage }

view Page() {
  <main>
    <Stage/>
    <header>
      <h1>"Maypole Ribbons"</h1>
      <NewDance/>
    </header>
    <Controls/>
    <Inspector/>
  </main>
}
