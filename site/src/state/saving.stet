// Keeps the dance in the browser. If several tabs are open, they all show that one dance.
import storage
import ../rules/figure { Classic }
import ../rules/notation { Notation, Run }
import ../rules/score { Score }
import ./dance
import ./keeping

// A first visit opens partway through a grand chain, so that there's a plait to see and to unwind.
const opening = Notation {
  troupe: :twelve,
  runs: [Run { cue: :rings(Classic.grand_chain.figure, :counterclockwise), beats: 178 }],
  beat: 178,
}

live slot = storage.slot("dance", opening, on.outside_change: @is_behind = true)
live keeper = keeping.keeper(@slot, "dance")

// The count of changes when a save was last tried.
var changes_tried = 0
live has_changed = @changes_tried != dance.changes
live is_unsaved = @has_changed or @slot.has_failed

// Whether another tab has saved since this one last read or saved the dance.
var is_behind = false

// The dance that's shown in place of a save that couldn't be read, until it changes. The count of
// changes won't tell when that is, since it counts a touch that moves nobody.
var stand_in: Notation? = none
pub live could_not_read = @stand_in is not none

pub fn saved_score() -> Score { @slot.value.score() }

fn save() {
  @changes_tried = dance.changes
  @is_behind = false
  @keeper.save(Notation.of_score(dance.score))
}

task stand_in_for_an_unreadable_save {
  run while @slot.is_unreadable

  @stand_in = Notation.of_score(dance.score)
}

task stop_standing_in {
  run while @stand_in is some(shown) and shown != Notation.of_score(dance.score)

  @stand_in = none
}

task catch_up_with_other_tabs {
  run while @is_behind

  // A long dance is slow to read, so that waits until someone is looking.
  while not Window.is_visible() { await Window.wait_for(["visibilitychange"]) }

  // What has been danced here and not yet saved is never dropped.
  if not @is_unsaved and @slot.found is some(notation) { dance.open(notation.score()) }
  @is_behind = false
}

task save_at_rest {
  run while @has_changed
  restart on dance.changes

  await sleep(500ms)
  save()
}

task save_on_the_move {
  run while @has_changed

  loop {
    await sleep(5s)
    save()
  }
}

task save_on_leaving {
  loop {
    await Window.wait_for(["pagehide", "visibilitychange"])
    if @has_changed or @keeper.should_try_again() { save() }
  }
}
