// Keeps the dance in the browser. If several tabs are open, they all show that one dance.
import storage
import ../rules/figure { Classic }
import ../rules/notation { Notation, Run }
import ../rules/score { Score }
import ./dance

// A first visit opens partway through a grand chain, so that there's a plait to see and to unwind.
const opening = Notation {
  troupe: :twelve,
  runs: [Run { cue: :rings(Classic.grand_chain.figure, :counterclockwise), beats: 178 }],
  beat: 178,
}

live slot = storage.slot("dance", opening, on.outside_change: @is_behind = true)

var changes_saved = 0

// Whether another tab has saved since this one last read or saved the dance.
var is_behind = false

pub fn saved_score() -> Score { @slot.value.score() }

fn save() {
  if @changes_saved == dance.changes { return }
  @changes_saved = dance.changes
  @is_behind = false
  @slot.set(Notation.of_score(dance.score))
}

task catch_up_with_other_tabs {
  run while @is_behind

  // A long dance is slow to read, so that waits until someone is looking.
  while not Window.is_visible() { await Window.wait_for(["visibilitychange"]) }

  // What has been danced here and not yet saved is never dropped.
  is_all_saved = @changes_saved == dance.changes and not @slot.has_failed
  if is_all_saved and @slot.found is some(notation) { dance.open(notation.score()) }
  @is_behind = false
}

// A tab that's frozen, or waiting behind the Back button, doesn't hear of saves.
task look_again_on_return {
  loop {
    await Window.wait_for(["pageshow", "visibilitychange"])
    if Window.is_visible() { @slot.read_again() }
  }
}

task save_at_rest {
  restart on dance.changes

  await sleep(500ms)
  save()
}

task save_on_leaving {
  loop {
    await Window.wait_for(["pagehide", "visibilitychange"])
    save()
  }
}
