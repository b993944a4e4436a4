// Keeps the dance in the browser. If several tabs are open, the one that danced last is kept.
import storage
import ../rules/figure { Classic }
import ../rules/notation { Notation, Run }
import ../rules/score { Score }
import ./dance

// A first visit opens partway through a grand chain, so that there's a plait to see and to unwind.
const opening = Notation {
  troupe: :twelve,
  runs: [Run { cue: :rings(Classic.grand_chain.figure, :counterclockwise), beats: 178 }],
  beat: 178,
}

live slot = storage.slot("dance", opening)

var changes_saved = 0

pub fn saved_score() -> Score { @slot.value.score() }

fn save() {
  if @changes_saved == dance.changes { return }
  @changes_saved = dance.changes
  @slot.set(Notation.of_score(dance.score))
}

task save_at_rest {
  restart on dance.changes

  await sleep(500ms)
  save()
}

task save_on_leaving {
  loop {
    await Window.wait_for(["pagehide", "visibilitychange"])
    save()
  }
}
