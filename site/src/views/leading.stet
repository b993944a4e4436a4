// The choice of whom a drag moves, with a word of advice.
import ../state/dance { Leading }

pub view LeadingChoice() {
  <section class="leading" aria-label="Leading">
    <div class="segmented" role="group" aria-label="A drag moves">
      for leading in Leading.all {
        <button aria-pressed={dance.leading == leading} on.click={dance.set_leading(leading)}>
          {leading.title}
        </button>
      }
    </div>
    <p class="advice" class.is-urgent={dance.is_out_of_ribbon} role="status">
      {advice(dance.leading, dance.is_out_of_ribbon)}
    </p>
  </section>
}

table advice(leading: Leading, is_out_of_ribbon: Bool) -> Str {
  _      | true => "There's too little ribbon for another crossing. Dance back the way you came, or press Unwind."
  :rings | _    => "Drag a dancer round the pole, and both rings weave with her. Drag her back to unweave, or pull a ribbon to pluck it."
  :one   | _    => "Drag a dancer in and out among the others. Whoever is nearer the pole goes under."
}
