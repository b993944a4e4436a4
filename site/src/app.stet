// A maypole to dance round, whose ribbons weave a plait.
import ./views/stage { Stage }

view Page() {
  <main>
    <Stage/>
    <header>
      <h1>"Maypole Ribbons"</h1>
    </header>
  </main>
}
